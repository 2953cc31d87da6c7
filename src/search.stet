// Finds the best timing that keeps some gaps and obeys some rules, by branch and bound.
//
// It starts with the earliest timing that keeps the gaps. If that breaks a rule, any solution has
// to keep one of two more gaps, so it tries each. A gap can only make a timing later, so a plan
// that's no better than the best solution so far is dropped.
//
// That's slow when the hoist's moves nearly fill the cycle, so there it also tries their orders.
import ./fraction { Fraction, Positive, exactly, whole }
import ./plan { Plan, is_no_later, unsettled }
import ./timing { Gap, Rival, Timing }
import ./tour { Hoist, Tour }

// Two baskets need the same thing. However many cycles apart they enter, either the older one is
// done with it first, or the newer one is.
pub data Rule { older_first: Gap, newer_first: Gap }

pub fn Rule.older_leads(self, apart: Positive) -> Gap { Gap { ..@older_first, cycles: -apart } }

pub fn Rule.newer_leads(self, apart: Positive) -> Gap { Gap { ..@newer_first, cycles: apart } }

pub spec fn Rule.is_obeyed_by(self, rival: Rival) -> Bool {
  every apart: Positive {
    rival.keeps(@older_leads(apart)) or rival.keeps(@newer_leads(apart))
  }
}

// If there's a step, the cycle has to be a whole number of that many ticks.
pub data Problem {
  move_count: Size,
  gaps: List<Gap>,
  rules: List<Rule>,
  step: Positive? = none,
  hoist: Hoist? = none,  // It only repeats some of the gaps and rules, in the form that tours need.
}

pub spec fn Problem.is_solved_by(self, rival: Rival) -> Bool {
  rival.starts.size == @move_count
    and every start in rival.starts { start >= 0 }
    and rival.interval().suits(@step)
    and rival.keeps_all(@gaps)
    and every rule in @rules { rule.is_obeyed_by(rival) }
    and if @hoist is some(hoist) { hoist.is_obeyed_by(rival) }
}

pub spec fn is_candidate(
  rival: Rival,
  problem: Problem,
  shortest: Fraction,
  longest: Fraction,
) -> Bool {
  opaque

  problem.is_solved_by(rival)
    and not rival.interval().is_below(shortest.exact())
    and rival.has_cycle_within(longest)
}

// What the search carries from one plan, draft or band to the next.
type Search {
  problem: read Problem,
  longest: Fraction,       // of the cycles that it's looking at now
  rule_order: List<Size>,  // It looks for a broken rule in this order.
  found: Timing? = none,   // the best so far
}

// The rival is a solution, and its cycle isn't too long for now.
spec fn Search.wants(self, rival: Rival) -> Bool {
  @problem.is_solved_by(rival) and rival.has_cycle_within(@longest)
}

// The longest cycle that's still worth looking at.
fn Search.limit(self) -> Fraction { @found?.interval() else @longest }

// Nothing that starts from this timing can beat what's been found.
fn Search.is_hopeless(self, bound: Timing) -> Bool {
  @found is some(timing) and not bound.is_better_than(timing)
}

// Looks at every cycle from `shortest`, which has to suit the step, to `longest`. The claim says
// that it misses nothing better, and it's for the caller to check what it finds.
pub fn best(problem: Problem, shortest: Fraction, longest: Fraction) -> Timing? {
  claim every rival: Rival {
    if is_candidate(rival, problem, shortest, longest) { is_matched(rival, result) }
  }

  rule_order = List.filled_by(problem.rules.size, rule => Size(rule))
  var search = Search { problem, longest, rule_order }, from = shortest
  if problem.hoist is some(hoist) {
    // Far more orders fit a cycle that's a little longer, so the busy cycles are taken in narrow
    // bands, shortest first. They end where the hoist has a third of its time to spare.
    load = Tour(hoist).least_cycle(hoist, Int(longest.ceiling()))
    while from.floor() < load + load / 2 {
      invariant search.problem == problem
      invariant every rival: Rival {
        if is_candidate(rival, problem, shortest, longest) {
          is_matched(rival, search.found) or not rival.interval().is_below(from.exact())
        }
      }

      edge = max(from.floor(), load) + load / 40 + 1
      end = edge - edge % (problem.step else 1)
      is_last = not whole(end).is_below(longest)
      to = if is_last { longest } else { whole(end) }
      search.cover_band(from, to)
      prove every rival: Rival {
        if is_candidate(rival, problem, shortest, longest) and not is_matched(rival, search.found) {
          not is_last and not rival.interval().is_below(exactly(end + (problem.step else 0)))
        }
      } by {
        prove not is_candidate(rival, problem, from, to)
        if problem.step is some(step) {
          fraction.next_step_is_no_later(rival.interval(), end, step)
        }
      }

      from = whole(end + (problem.step else 0))
      if is_last or longest.is_below(from) { return search.found }
    }
  }

  search.longest = longest
  start = unsettled(from, problem.move_count)
  var root = Plan { gaps: problem.gaps, timing: start, step: problem.step }
  if root.settle(longest) { search.exhaust(root) }
  search.found
}

// Each way of searching is slow on some lines that the other finds easy, so they take turns and
// share what they find. Each covers the whole band, so it's over when either runs out.
fn Search.cover_band(edit self, shortest: Fraction, longest: Fraction) {
  claim every rival: Rival {
    if is_matched(rival, old @found) or is_candidate(rival, @problem, shortest, longest) {
      is_matched(rival, @found)
    }
  }

  @longest = longest
  first = Draft(@problem, shortest)
  root = first.plan(@problem, longest) else return
  var plans: List<Plan> = [root], drafts: List<Draft> = [first], turn = 0
  while not plans.is_empty() and not drafts.is_empty() {
    invariant every rival: Rival {
      if is_candidate(rival, @problem, shortest, longest) {
        is_matched(rival, @found)
          or (any plan in plans { plan.admits(rival) }
            and any draft in drafts { draft.admits(rival, @problem) })
      }
    }

    // A turn of either kind takes about as long. Drafts get two in three, as they usually win.
    if turn == 0 {
      next = plans.remove(plans.size - 1)
      plans.append(@explore(next))
    } else {
      next = drafts.remove(drafts.size - 1)
      drafts.append(@extend(next))
    }

    turn = (turn + 1) % 3
  }
}

// A tour, and a timing that's no later than any that keeps its order.
data Draft { tour: Tour, timing: Timing }

// The draft hasn't ruled this rival out.
spec fn Draft.admits(self, rival: Rival, problem: Problem) -> Bool {
  opaque

  problem.hoist is some(hoist)
    and @tour.is_followed_by(rival, hoist)
    and is_no_later(@timing.exact(), rival)
}

fn hoist_of(problem: Problem) -> read Hoist {
  problem.hoist else panic("only a problem with a hoist has drafts")
}

// The first draft has just the first move, and rules out only the cycles below `shortest`.
fn Draft.new(problem: Problem, shortest: Fraction) -> Draft {
  Draft { tour: Tour(hoist_of(problem)), timing: unsettled(shortest, problem.move_count) }
}

// Returns the settled plan that keeps the draft's order, if it has a cycle up to `limit`.
fn Draft.plan(self, problem: Problem, limit: Fraction) -> Plan? {
  claim every rival: Rival {
    if problem.is_solved_by(rival) and @admits(rival, problem) and rival.has_cycle_within(limit) {
      result is some(plan) and plan.admits(rival)
    }
  } by {
    within_ceiling(rival, limit)
  }

  gaps = problem.gaps + @tour.gaps(hoist_of(problem), Int(limit.ceiling()))
  var plan = Plan { gaps, timing: @timing, step: problem.step }
  if plan.settle(limit) { plan } else { none }
}

// Drops a draft, or finishes it, or adds a move to it. Returns the drafts that replace it.
fn Search.extend(edit self, draft: Draft) -> List<Draft> {
  claim every rival: Rival {
    if is_matched(rival, old @found) { is_matched(rival, @found) }
  }

  claim every rival: Rival {
    if @wants(rival) and draft.admits(rival, @problem) {
      is_matched(rival, @found) or any next in result { next.admits(rival, @problem) }
    }
  } by {
    within_ceiling(rival, (old self).limit())
  }

  proof timing_bounds_its_rivals(draft.timing, @found)
  if @is_hopeless(draft.timing) { return [] }
  limit = @limit()
  plan = draft.plan(@problem, limit) else return []
  if draft.tour.is_complete(hoist_of(@problem)) {
    // A route that returns to a tank may still break that tank's rule.
    @exhaust(plan)
    return []
  }

  tours = draft.tour.extensions(hoist_of(@problem), Int(limit.ceiling()))
  tours.map(tour => Draft { tour, timing: plan.timing })
}

// Explores a plan, and all that it splits into.
fn Search.exhaust(edit self, take root: Plan) {
  claim every rival: Rival {
    if is_matched(rival, old @found) { is_matched(rival, @found) }
  }

  claim every rival: Rival {
    if @wants(rival) and (old root).admits(rival) { is_matched(rival, @found) }
  }

  var open: List<Plan> = [root]
  while not open.is_empty() {
    invariant every rival: Rival {
      if @wants(rival) and (old root).admits(rival) {
        is_matched(rival, @found) or any plan in open { plan.admits(rival) }
      }
    }

    next = open.remove(open.size - 1)
    open.append(@explore(next))
  }
}

pub spec fn is_matched(rival: Rival, found: Timing?) -> Bool {
  found is some(timing)
    and timing.starts.size == rival.starts.size
    and not rival.beats(timing.exact())
}

// Drops a plan, or takes it as the best so far, or splits it. Returns the plans that replace it.
fn Search.explore(edit self, take plan: Plan) -> List<Plan> {
  claim every rival: Rival {
    if is_matched(rival, old @found) { is_matched(rival, @found) }
  }

  claim every rival: Rival {
    if @wants(rival) and (old plan).admits(rival) {
      is_matched(rival, @found) or any next in result { next.admits(rival) }
    }
  }

  proof timing_bounds_its_rivals(plan.timing, @found)
  if @is_hopeless(plan.timing) { return [] }
  (at, apart) = @find_broken(plan.timing) else {
    @found = plan.timing
    return []
  }

  plans = split(plan, @problem.rules[@rule_order[at]], apart, @limit())

  // A rule that ends one plan tends to end others, so it moves halfway to the front.
  if plans.is_empty() {
    rule = @rule_order.remove(at)
    @rule_order.insert(at / 2, rule)
  }

  plans
}

// Returns the place in `rule_order` of the first rule that's broken, and how many cycles apart.
fn Search.find_broken(self, timing: Timing) -> (Size, Positive)? {
  for at, index in @rule_order {
    rule = @problem.rules[index]

    // This is the nearest basket that's too new to go first.
    apart = Positive(max(timing.slack(rule.newer_first), 0) / timing.cycle + 1)
    if timing.slack(rule.older_leads(apart)) < 0 { return (at, apart) }
  }

  none
}

// Returns a plan for each workable way to obey the rule, with the more promising one last.
fn split(take plan: Plan, rule: Rule, apart: Positive, limit: Fraction) -> List<Plan> {
  claim every rival: Rival {
    if (old plan).admits(rival) and rule.is_obeyed_by(rival) and rival.has_cycle_within(limit) {
      any next in result { next.admits(rival) }
    }
  }

  older = plan.narrowed(rule.older_leads(apart), limit)
  newer = plan.narrowed(rule.newer_leads(apart), limit)
  match take (older, newer) {
    (some(a), some(b)) => if a.timing.is_better_than(b.timing) { [b, a] } else { [a, b] }
    (some(only), none) | (none, some(only)) => [only]
    (none, none) => []
  }
}

proof fn within_ceiling(rival: Rival, limit: Fraction) {
  claim every ticks: Int {
    if rival.has_cycle_within(limit) and not exactly(ticks).is_below(limit.exact()) {
      rival.has_cycle_within_ticks(ticks)
    }
  }
}

proof fn timing_bounds_its_rivals(bound: Timing, found: Timing?) {
  claim every rival: Rival {
    if is_no_later(bound.exact(), rival) { is_matched(rival, bound) }
  } by {
    if rival.beats(bound.exact()) { timing.winner_is_sooner_somewhere(rival, bound.exact()) }
  }

  claim every rival: Rival {
    if found is some(other) and other.starts.size == bound.starts.size {
      if bound.exact().beats(other.exact()) {
        if is_matched(rival, found) { is_matched(rival, bound) }
      } else {
        if is_matched(rival, bound) { is_matched(rival, found) }
      }
    }
  } by {
    if found is some(other) and rival.starts.size == other.starts.size {
      timing.beating_chains(rival, bound.exact(), other.exact())
    }
  }
}
