// Searches the cycles at which the hoist is busy. Far more orders of its moves fit a cycle that's a
// little longer, so those cycles are taken in narrow bands, shortest first.
part of search

// A band is about as wide as the hoist's load, divided by this.
const bands_per_load = 40

// Searches until the hoist has a third of its time to spare. Returns the shortest cycle that's left
// to search, if there is one.
fn Search.cover_busy_cycles(edit self, shortest: Fraction, longest: Fraction) -> Fraction? {
  claim every rival: Rival {
    if is_candidate(rival, @problem, shortest, longest) {
      is_matched(rival, @found)
        or (result is some(rest) and not rival.interval().is_below(rest.exact()))
    }
  }

  hoist = @problem.hoist else return shortest

  // The least time that the hoist's moves and empty trips take in a cycle.
  load = Tour(hoist).least_cycle(hoist, Int(longest.ceiling()))
  var from = shortest
  while from.floor() < load + load / 2 {
    invariant every rival: Rival {
      if is_candidate(rival, @problem, shortest, longest) {
        is_matched(rival, @found) or not rival.interval().is_below(from.exact())
      }
    }

    edge = edge_of_band(from, load, @problem.step)
    is_last = not edge.end.is_below(longest)
    to = if is_last { longest } else { edge.end }
    @cover_band(from, to)
    from = edge.next
    if is_last or longest.is_below(from) { return none }
  }

  from
}

// Where one band ends, and where the next starts.
data Edge { end: Fraction, next: Fraction }

// With a step, both sides of the edge are whole numbers of steps.
fn edge_of_band(from: Fraction, load: Int, step: Positive?) -> Edge {
  // No cycle that suits the step is lost between two bands.
  claim every cycle: Rational {
    if cycle.suits(step) and result.end.exact().is_below(cycle) {
      not cycle.is_below(result.next.exact())
    }
  }

  edge = max(from.floor(), load) + load / bands_per_load + 1
  ticks = step else return Edge { end: whole(edge), next: whole(edge) }
  end = edge - edge % ticks
  Edge { end: whole(end), next: whole(end + ticks) }
}

// Each way of searching is slow on some lines that the other finds easy, so they take turns and
// share what they find. Each covers the whole band, so it's over when either runs out.
fn Search.cover_band(edit self, shortest: Fraction, longest: Fraction) {
  claim every rival: Rival {
    if is_matched(rival, old @found) or is_candidate(rival, @problem, shortest, longest) {
      is_matched(rival, @found)
    }
  }

  @longest = longest
  first = Draft(@problem, shortest)
  root = first.plan(@problem, longest) else return
  var plans: List<Plan> = [root], drafts: List<Draft> = [first], turn = 0
  while not plans.is_empty() and not drafts.is_empty() {
    invariant every rival: Rival {
      if is_candidate(rival, @problem, shortest, longest) {
        is_matched(rival, @found)
          or (any plan in plans { plan.admits(rival) }
            and any draft in drafts { draft.admits(rival, @problem) })
      }
    }

    // A turn of either kind takes about as long. Drafts get two in three, as they usually win.
    if turn == 0 {
      next = plans.remove(plans.size - 1)
      plans.append(@explore(next))
    } else {
      next = drafts.remove(drafts.size - 1)
      drafts.append(@extend(next))
    }

    turn = (turn + 1) % 3
  }
}
