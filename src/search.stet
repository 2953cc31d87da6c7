// Finds the best timing that solves a problem, by branch and bound. It has three parts:
// - search/splitting splits plans on the rules that they break. That's enough to solve any problem,
//   but it's slow when the hoist's moves nearly fill the cycle.
// - search/drafts tries the orders of the hoist's moves, which is usually quick there.
// - search/bands takes those busy cycles a band at a time, and runs both searches on each.
part search/bands, search/drafts, search/splitting, proofs/search

import ./fraction { Fraction, Positive, exactly, whole }
import ./plan { Plan, is_no_later, unsettled }
import ./problem { Problem, Rule, is_candidate, is_matched }
import ./timing { Rival, Timing }
import ./tour { Hoist, Tour }

// What the search carries from one plan, draft or band to the next.
type Search {
  problem: read Problem,
  longest: Fraction,       // of the cycles that it's looking at now
  rule_order: List<Size>,  // It looks for a broken rule in this order.
  found: Timing? = none,   // the best so far
}

// The rival is a solution, and its cycle isn't too long for now.
spec fn Search.wants(self, rival: Rival) -> Bool {
  @problem.is_solved_by(rival) and rival.has_cycle_within(@longest)
}

// The longest cycle that's still worth looking at.
fn Search.limit(self) -> Fraction { @found?.interval() else @longest }

// Nothing that starts from this timing can beat what's been found.
fn Search.is_hopeless(self, bound: Timing) -> Bool {
  @found is some(timing) and not bound.is_better_than(timing)
}

// Looks at every cycle from `shortest`, which has to suit the step, to `longest`. The claim says
// that it misses nothing better, and it's for the caller to check what it finds.
pub fn best(problem: Problem, shortest: Fraction, longest: Fraction) -> Timing? {
  claim every rival: Rival {
    if is_candidate(rival, problem, shortest, longest) { is_matched(rival, result) }
  }

  rule_order = List.filled_by(problem.rules.size, rule => Size(rule))
  var search = Search { problem, longest, rule_order }, from = shortest
  if problem.hoist is some(hoist) {
    // Far more orders fit a cycle that's a little longer, so the busy cycles are taken in narrow
    // bands, shortest first. They end where the hoist has a third of its time to spare.
    load = Tour(hoist).least_cycle(hoist, Int(longest.ceiling()))
    while from.floor() < load + load / 2 {
      invariant search.problem == problem
      invariant every rival: Rival {
        if is_candidate(rival, problem, shortest, longest) {
          is_matched(rival, search.found) or not rival.interval().is_below(from.exact())
        }
      }

      edge = max(from.floor(), load) + load / 40 + 1
      end = edge - edge % (problem.step else 1)
      is_last = not whole(end).is_below(longest)
      to = if is_last { longest } else { whole(end) }
      search.cover_band(from, to)
      prove every rival: Rival {
        if is_candidate(rival, problem, shortest, longest) and not is_matched(rival, search.found) {
          not is_last and not rival.interval().is_below(exactly(end + (problem.step else 0)))
        }
      } by {
        prove not is_candidate(rival, problem, from, to)
        if problem.step is some(step) {
          fraction.next_step_is_no_later(rival.interval(), end, step)
        }
      }

      from = whole(end + (problem.step else 0))
      if is_last or longest.is_below(from) { return search.found }
    }
  }

  search.longest = longest
  start = unsettled(from, problem.move_count)
  var root = Plan { gaps: problem.gaps, timing: start, step: problem.step }
  if root.settle(longest) { search.exhaust(root) }
  search.found
}
