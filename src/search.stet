// Finds the best timing that keeps some gaps and obeys some rules, by branch and bound.
//
// It starts with the earliest timing that keeps the gaps. If that breaks a rule, any solution has
// to keep one of two more gaps, so it tries each. A gap can only make a timing later, so a plan
// that's no better than the best solution so far is dropped.
//
// That's slow when the hoist's moves nearly fill the cycle, so there it also tries their orders.
import ./fraction { Fraction, Positive, exactly, whole }
import ./plan { Plan, is_no_later, unsettled }
import ./timing { Gap, Rival, Timing }
import ./tour { Hoist, Tour }

// Two baskets need the same thing. However many cycles apart they enter, either the older one is
// done with it first, or the newer one is.
pub data Rule { older_first: Gap, newer_first: Gap }

pub fn Rule.older_leads(self, apart: Positive) -> Gap { Gap { ..@older_first, cycles: -apart } }

pub fn Rule.newer_leads(self, apart: Positive) -> Gap { Gap { ..@newer_first, cycles: apart } }

pub spec fn Rule.is_obeyed_by(self, rival: Rival) -> Bool {
  every apart: Positive {
    rival.keeps(@older_leads(apart)) or rival.keeps(@newer_leads(apart))
  }
}

// If there's a step, the cycle has to be a whole number of that many ticks.
pub data Problem {
  move_count: Size,
  gaps: List<Gap>,
  rules: List<Rule>,
  step: Positive? = none,
  hoist: Hoist? = none,  // It only repeats some of the gaps and rules, in the form that tours need.
}

pub spec fn Problem.is_solved_by(self, rival: Rival) -> Bool {
  rival.starts.size == @move_count
    and every start in rival.starts { start >= 0 }
    and rival.interval().suits(@step)
    and rival.keeps_all(@gaps)
    and every rule in @rules { rule.is_obeyed_by(rival) }
    and if @hoist is some(hoist) { hoist.is_obeyed_by(rival) }
}

pub spec fn is_candidate(
  rival: Rival,
  problem: Problem,
  shortest: Fraction,
  longest: Fraction,
) -> Bool {
  opaque

  problem.is_solved_by(rival)
    and not rival.interval().is_below(shortest.exact())
    and rival.has_cycle_within(longest)
}

// Looks at every cycle from `shortest`, which has to suit the step, to `longest`. The claim says
// that it misses nothing better, and it's for the caller to check what it finds.
pub fn best(problem: Problem, shortest: Fraction, longest: Fraction) -> Timing? {
  claim every rival: Rival {
    if is_candidate(rival, problem, shortest, longest) { is_matched(rival, result) }
  }

  var order = List.filled_by(problem.rules.size, rule => Size(rule))
  var from = shortest, found: Timing? = none
  if problem.hoist is some(hoist) {
    // Far more orders fit a cycle that's a little longer, so the busy cycles are taken in narrow
    // bands, shortest first. They end where the hoist has a third of its time to spare.
    load = Tour(hoist).least_cycle(hoist, Int(longest.ceiling()))
    while from.floor() < load + load / 2 {
      invariant every rival: Rival {
        if is_candidate(rival, problem, shortest, longest) {
          is_matched(rival, found) or not rival.interval().is_below(from.exact())
        }
      }

      edge = max(from.floor(), load) + load / 40 + 1
      end = edge - edge % (problem.step else 1)
      is_last = not whole(end).is_below(longest)
      to = if is_last { longest } else { whole(end) }
      search_band(problem, hoist, from, to, edit found, edit order)
      prove every rival: Rival {
        if is_candidate(rival, problem, shortest, longest) and not is_matched(rival, found) {
          not is_last and not rival.interval().is_below(exactly(end + (problem.step else 0)))
        }
      } by {
        prove not is_candidate(rival, problem, from, to)
        if problem.step is some(step) {
          fraction.next_step_is_no_later(rival.interval(), end, step)
        }
      }

      from = whole(end + (problem.step else 0))
      if is_last or longest.is_below(from) { return found }
    }
  }

  start = unsettled(from, problem.move_count)
  var root = Plan { gaps: problem.gaps, timing: start, step: problem.step }
  if root.settle(longest) { exhaust(problem, root, longest, edit found, edit order) }
  found
}

// A tour, and a timing that's no later than any that keeps its order.
data Draft { tour: Tour, timing: Timing }

// The draft hasn't ruled this rival out.
spec fn Draft.admits(self, rival: Rival, hoist: Hoist) -> Bool {
  opaque

  @tour.is_followed_by(rival, hoist) and is_no_later(@timing.exact(), rival)
}

// Each way of searching is slow on some lines that the other finds easy, so they take turns and
// share what they find. Each covers the whole band, so it's over when either runs out.
fn search_band(
  problem: Problem,
  hoist: Hoist,
  shortest: Fraction,
  longest: Fraction,
  edit found: Timing?,
  edit order: List<Size>,
) {
  proved require problem.hoist == hoist
  claim every rival: Rival {
    if is_matched(rival, old found) or is_candidate(rival, problem, shortest, longest) {
      is_matched(rival, found)
    }
  }

  first = Draft { tour: Tour(hoist), timing: unsettled(shortest, problem.move_count) }
  root = plan_for(problem, hoist, first, longest) else return
  var plans: List<Plan> = [root], drafts: List<Draft> = [first], turn = 0
  while not plans.is_empty() and not drafts.is_empty() {
    invariant every rival: Rival {
      if is_candidate(rival, problem, shortest, longest) {
        is_matched(rival, found)
          or (any plan in plans { plan.admits(rival) }
            and any draft in drafts { draft.admits(rival, hoist) })
      }
    }

    // A turn of either kind takes about as long. Drafts get two in three, as they usually win.
    if turn == 0 {
      next = plans.remove(plans.size - 1)
      plans.append(explore(problem, next, longest, edit found, edit order))
    } else {
      next = drafts.remove(drafts.size - 1)
      drafts.append(extend(problem, hoist, next, longest, edit found, edit order))
    }

    turn = (turn + 1) % 3
  }
}

// Returns the settled plan that keeps a draft's order, if it has a cycle up to `limit`.
fn plan_for(problem: Problem, hoist: Hoist, draft: Draft, limit: Fraction) -> Plan? {
  claim every rival: Rival {
    if problem.is_solved_by(rival)
        and draft.admits(rival, hoist)
        and rival.has_cycle_within(limit) {
      result is some(plan) and plan.admits(rival)
    }
  } by {
    within_ceiling(rival, limit)
  }

  gaps = problem.gaps + draft.tour.gaps(hoist, Int(limit.ceiling()))
  var plan = Plan { gaps, timing: draft.timing, step: problem.step }
  if plan.settle(limit) { plan } else { none }
}

// Drops a draft, or finishes it, or adds a move to it. Returns the drafts that replace it.
fn extend(
  problem: Problem,
  hoist: Hoist,
  draft: Draft,
  longest: Fraction,
  edit found: Timing?,
  edit order: List<Size>,
) -> List<Draft> {
  claim every rival: Rival {
    if is_matched(rival, old found) { is_matched(rival, found) }
  }

  claim every rival: Rival {
    if problem.is_solved_by(rival)
        and draft.admits(rival, hoist)
        and rival.has_cycle_within(longest) {
      is_matched(rival, found) or any next in result { next.admits(rival, hoist) }
    }
  } by {
    within_ceiling(rival, (old found)?.interval() else longest)
  }

  proof timing_bounds_its_rivals(draft.timing, found)
  if found is some(timing) and not draft.timing.is_better_than(timing) { return [] }
  limit = found?.interval() else longest
  plan = plan_for(problem, hoist, draft, limit) else return []
  if draft.tour.is_complete(hoist) {
    // A route that returns to a tank may still break that tank's rule.
    exhaust(problem, plan, longest, edit found, edit order)
    return []
  }

  tours = draft.tour.extensions(hoist, Int(limit.ceiling()))
  tours.map(tour => Draft { tour, timing: plan.timing })
}

// Explores a plan, and all that it splits into.
fn exhaust(
  problem: Problem,
  take root: Plan,
  longest: Fraction,
  edit found: Timing?,
  edit order: List<Size>,
) {
  claim every rival: Rival {
    if is_matched(rival, old found) { is_matched(rival, found) }
  }

  claim every rival: Rival {
    if problem.is_solved_by(rival)
        and (old root).admits(rival)
        and rival.has_cycle_within(longest) {
      is_matched(rival, found)
    }
  }

  var open: List<Plan> = [root]
  while not open.is_empty() {
    invariant every rival: Rival {
      if problem.is_solved_by(rival)
          and (old root).admits(rival)
          and rival.has_cycle_within(longest) {
        is_matched(rival, found) or any plan in open { plan.admits(rival) }
      }
    }

    next = open.remove(open.size - 1)
    open.append(explore(problem, next, longest, edit found, edit order))
  }
}

pub spec fn is_matched(rival: Rival, found: Timing?) -> Bool {
  found is some(timing)
    and timing.starts.size == rival.starts.size
    and not rival.beats(timing.exact())
}

// Drops a plan, or takes it as the best so far, or splits it. Returns the plans that replace it.
fn explore(
  problem: Problem,
  take plan: Plan,
  longest: Fraction,
  edit found: Timing?,
  edit order: List<Size>,
) -> List<Plan> {
  claim every rival: Rival {
    if is_matched(rival, old found) { is_matched(rival, found) }
  }

  claim every rival: Rival {
    if problem.is_solved_by(rival)
        and (old plan).admits(rival)
        and rival.has_cycle_within(longest) {
      is_matched(rival, found) or any next in result { next.admits(rival) }
    }
  }

  proof timing_bounds_its_rivals(plan.timing, found)
  if found is some(timing) and not plan.timing.is_better_than(timing) { return [] }
  (at, apart) = find_broken(problem.rules, order, plan.timing) else {
    found = plan.timing
    return []
  }

  plans = split(plan, problem.rules[order[at]], apart, found?.interval() else longest)

  // A rule that ends one plan tends to end others, so it moves halfway to the front.
  if plans.is_empty() {
    rule = order.remove(at)
    order.insert(at / 2, rule)
  }

  plans
}

// Returns the place in `order` of the first rule that's broken, and how many cycles apart.
fn find_broken(rules: [Rule], order: [Size], timing: Timing) -> (Size, Positive)? {
  for at, index in order {
    rule = rules[index]

    // This is the nearest basket that's too new to go first.
    apart = Positive(max(timing.slack(rule.newer_first), 0) / timing.cycle + 1)
    if timing.slack(rule.older_leads(apart)) < 0 { return (at, apart) }
  }

  none
}

// Returns a plan for each workable way to obey the rule, with the more promising one last.
fn split(take plan: Plan, rule: Rule, apart: Positive, limit: Fraction) -> List<Plan> {
  claim every rival: Rival {
    if (old plan).admits(rival) and rule.is_obeyed_by(rival) and rival.has_cycle_within(limit) {
      any next in result { next.admits(rival) }
    }
  }

  older = plan.narrowed(rule.older_leads(apart), limit)
  newer = plan.narrowed(rule.newer_leads(apart), limit)
  match take (older, newer) {
    (some(a), some(b)) => if a.timing.is_better_than(b.timing) { [b, a] } else { [a, b] }
    (some(only), none) | (none, some(only)) => [only]
    (none, none) => []
  }
}

proof fn within_ceiling(rival: Rival, limit: Fraction) {
  claim every ticks: Int {
    if rival.has_cycle_within(limit) and not exactly(ticks).is_below(limit.exact()) {
      rival.has_cycle_within_ticks(ticks)
    }
  }
}

proof fn timing_bounds_its_rivals(bound: Timing, found: Timing?) {
  claim every rival: Rival {
    if is_no_later(bound.exact(), rival) { is_matched(rival, bound) }
  } by {
    if rival.beats(bound.exact()) { timing.winner_is_sooner_somewhere(rival, bound.exact()) }
  }

  claim every rival: Rival {
    if found is some(other) and other.starts.size == bound.starts.size {
      if bound.exact().beats(other.exact()) {
        if is_matched(rival, found) { is_matched(rival, bound) }
      } else {
        if is_matched(rival, bound) { is_matched(rival, found) }
      }
    }
  } by {
    if found is some(other) and rival.starts.size == other.starts.size {
      timing.beating_chains(rival, bound.exact(), other.exact())
    }
  }
}
