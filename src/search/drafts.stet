// Searches by growing tours, a move at a time. Each tour's order adds gaps to the problem's own,
// and the tour is dropped if no timing that keeps them all could beat the best solution so far.
part of search

// A tour, and a timing that's no later than any that keeps its order.
data Draft { tour: Tour, timing: Timing }

// The draft hasn't ruled this rival out.
spec fn Draft.admits(self, rival: Rival, problem: Problem) -> Bool {
  opaque

  problem.hoist is some(hoist)
    and @tour.is_followed_by(rival, hoist)
    and is_no_later(@timing.exact(), rival)
}

fn hoist_of(problem: Problem) -> read Hoist {
  problem.hoist else panic("only a problem with a hoist has drafts")
}

// The first draft has just the first move, and rules out only the cycles below `shortest`.
fn Draft.new(problem: Problem, shortest: Fraction) -> Draft {
  Draft { tour: Tour(hoist_of(problem)), timing: unsettled(shortest, problem.move_count) }
}

// Returns the settled plan that keeps the draft's order, if it has a cycle up to `limit`.
fn Draft.plan(self, problem: Problem, limit: Fraction) -> Plan? {
  claim every rival: Rival {
    if problem.is_solved_by(rival) and @admits(rival, problem) and rival.has_cycle_within(limit) {
      result is some(plan) and plan.admits(rival)
    }
  } by {
    within_ceiling(rival, limit)
  }

  gaps = problem.gaps + @tour.gaps(hoist_of(problem), Int(limit.ceiling()))
  var plan = Plan { gaps, timing: @timing, step: problem.step }
  if plan.settle(limit) { plan } else { none }
}

// Drops a draft, or finishes it, or adds a move to it. Returns the drafts that replace it.
fn Search.extend(edit self, draft: Draft) -> List<Draft> {
  claim every rival: Rival {
    if is_matched(rival, old @found) { is_matched(rival, @found) }
  }

  claim every rival: Rival {
    if @wants(rival) and draft.admits(rival, @problem) {
      is_matched(rival, @found) or any next in result { next.admits(rival, @problem) }
    }
  } by {
    within_ceiling(rival, (old self).limit())
  }

  proof timing_bounds_its_rivals(draft.timing, @found)
  if @is_hopeless(draft.timing) { return [] }
  limit = @limit()
  plan = draft.plan(@problem, limit) else return []
  if draft.tour.is_complete(hoist_of(@problem)) {
    // A route that returns to a tank may still break that tank's rule.
    @exhaust(plan)
    return []
  }

  tours = draft.tour.extensions(hoist_of(@problem), Int(limit.ceiling()))
  tours.map(tour => Draft { tour, timing: plan.timing })
}
