// Searches the cycles at which the hoist is busy. Far more orders of its moves fit a cycle that's a
// little longer, so those cycles are taken in narrow bands, shortest first.
part of search

// Each way of searching is slow on some lines that the other finds easy, so they take turns and
// share what they find. Each covers the whole band, so it's over when either runs out.
fn Search.cover_band(edit self, shortest: Fraction, longest: Fraction) {
  claim every rival: Rival {
    if is_matched(rival, old @found) or is_candidate(rival, @problem, shortest, longest) {
      is_matched(rival, @found)
    }
  }

  @longest = longest
  first = Draft(@problem, shortest)
  root = first.plan(@problem, longest) else return
  var plans: List<Plan> = [root], drafts: List<Draft> = [first], turn = 0
  while not plans.is_empty() and not drafts.is_empty() {
    invariant every rival: Rival {
      if is_candidate(rival, @problem, shortest, longest) {
        is_matched(rival, @found)
          or (any plan in plans { plan.admits(rival) }
            and any draft in drafts { draft.admits(rival, @problem) })
      }
    }

    // A turn of either kind takes about as long. Drafts get two in three, as they usually win.
    if turn == 0 {
      next = plans.remove(plans.size - 1)
      plans.append(@explore(next))
    } else {
      next = drafts.remove(drafts.size - 1)
      drafts.append(@extend(next))
    }

    turn = (turn + 1) % 3
  }
}
