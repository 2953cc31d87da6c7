// Searches by splitting plans on the rules that they break.
//
// A plan has the earliest timing that keeps its gaps. If that breaks a rule, any solution has to
// keep one of two more gaps, so each is tried. A gap can only make a timing later, so a plan that's
// no better than the best solution so far is dropped.
part of search

fn Search.cover_by_splitting(edit self, shortest: Fraction, longest: Fraction) {
  claim every rival: Rival {
    if is_matched(rival, old @found) or is_candidate(rival, @problem, shortest, longest) {
      is_matched(rival, @found)
    }
  }

  @longest = longest
  start = unsettled(shortest, @problem.move_count)
  var root = Plan { gaps: @problem.gaps, timing: start, step: @problem.step }
  if root.settle(longest) { @exhaust(root) }
}

// Explores a plan, and all that it splits into.
fn Search.exhaust(edit self, take root: Plan) {
  claim every rival: Rival {
    if is_matched(rival, old @found) { is_matched(rival, @found) }
  }

  claim every rival: Rival {
    if @wants(rival) and (old root).admits(rival) { is_matched(rival, @found) }
  }

  var open: List<Plan> = [root]
  while not open.is_empty() {
    invariant every rival: Rival {
      if @wants(rival) and (old root).admits(rival) {
        is_matched(rival, @found) or any plan in open { plan.admits(rival) }
      }
    }

    next = open.remove(open.size - 1)
    open.append(@explore(next))
  }
}

// Drops a plan, or takes it as the best so far, or splits it. Returns the plans that replace it.
fn Search.explore(edit self, take plan: Plan) -> List<Plan> {
  claim every rival: Rival {
    if is_matched(rival, old @found) { is_matched(rival, @found) }
  }

  claim every rival: Rival {
    if @wants(rival) and (old plan).admits(rival) {
      is_matched(rival, @found) or any next in result { next.admits(rival) }
    }
  }

  proof timing_bounds_its_rivals(plan.timing, @found)
  if @is_hopeless(plan.timing) { return [] }
  (at, apart) = @find_broken(plan.timing) else {
    @found = plan.timing
    return []
  }

  plans = split(plan, @problem.rules[@rule_order[at]], apart, @limit())

  // A rule that ends one plan tends to end others, so it moves halfway to the front.
  if plans.is_empty() {
    rule = @rule_order.remove(at)
    @rule_order.insert(at / 2, rule)
  }

  plans
}

// Returns the place in `rule_order` of the first rule that's broken, and how many cycles apart.
fn Search.find_broken(self, timing: Timing) -> (Size, Positive)? {
  for at, index in @rule_order {
    rule = @problem.rules[index]

    // This is the nearest basket that's too new to go first.
    apart = Positive(max(timing.slack(rule.newer_first), 0) / timing.cycle + 1)
    if timing.slack(rule.older_leads(apart)) < 0 { return (at, apart) }
  }

  none
}

// Returns a plan for each workable way to obey the rule, with the more promising one last.
fn split(take plan: Plan, rule: Rule, apart: Positive, limit: Fraction) -> List<Plan> {
  claim every rival: Rival {
    if (old plan).admits(rival) and rule.is_obeyed_by(rival) and rival.has_cycle_within(limit) {
      any next in result { next.admits(rival) }
    }
  }

  older = plan.narrowed(rule.older_leads(apart), limit)
  newer = plan.narrowed(rule.newer_leads(apart), limit)
  match take (older, newer) {
    (some(a), some(b)) => if a.timing.is_better_than(b.timing) { [b, a] } else { [a, b] }
    (some(only), none) | (none, some(only)) => [only]
    (none, none) => []
  }
}
