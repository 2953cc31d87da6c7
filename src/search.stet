// Finds the best timing that solves a problem, by branch and bound. It has three parts:
// - search/splitting splits plans on the rules that they break. That's enough to solve any problem,
//   but it's slow when the hoist's moves nearly fill the cycle.
// - search/drafts tries the orders of the hoist's moves, which is usually quick there.
// - search/bands takes those busy cycles a band at a time, and runs both searches on each.
part search/bands, search/drafts, search/splitting, proofs/search

import ./fraction { Fraction, Positive, Rational, exactly, whole }
import ./plan { Plan, is_no_later, unsettled }
import ./problem { Problem, Rule, is_candidate, is_matched }
import ./timing { Rival, Timing }
import ./tour { Hoist, Tour }

// What the search carries from one plan, draft or band to the next.
type Search {
  problem: read Problem,
  longest: Fraction,       // of the cycles that it's looking at now
  rule_order: List<Size>,  // It looks for a broken rule in this order.
  found: Timing? = none,   // the best so far
}

// The rival is a solution, and its cycle isn't too long for now.
spec fn Search.wants(self, rival: Rival) -> Bool {
  @problem.is_solved_by(rival) and rival.has_cycle_within(@longest)
}

// The longest cycle that's still worth looking at.
fn Search.limit(self) -> Fraction { @found?.interval() else @longest }

// Nothing that starts from this timing can beat what's been found.
fn Search.is_hopeless(self, bound: Timing) -> Bool {
  @found is some(timing) and not bound.is_better_than(timing)
}

// Looks at every cycle from `shortest`, which has to suit the step, to `longest`. The claim says
// that it misses nothing better, and it's for the caller to check what it finds.
pub fn best(problem: Problem, shortest: Fraction, longest: Fraction) -> Timing? {
  claim every rival: Rival {
    if is_candidate(rival, problem, shortest, longest) { is_matched(rival, result) }
  }

  rule_order = List.filled_by(problem.rules.size, rule => Size(rule))
  var search = Search { problem, longest, rule_order }
  if search.cover_busy_cycles(shortest, longest) is some(rest) {
    search.cover_by_splitting(rest, longest)
  }

  search.found
}
