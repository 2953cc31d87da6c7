// Finds the earliest timing that keeps a list of gaps: the one with the shortest cycle, in which
// each move then starts as soon as it can.
//
// Moves are delayed until every gap is kept, as in Bellman and Ford's method. If the delays go
// round in a loop, the gaps on it add up to a bound on the cycle alone, which then has to grow.
part proofs/plan

import ./fraction { Fraction, Positive, whole }
import ./timing { Gap, Rival, Timing }

// If there's a step, the cycle only grows to whole numbers of that many ticks.
pub data Plan { gaps: List<Gap>, timing: Timing, step: Positive? = none }

// The rival's cycle is no shorter, and if it's no longer either, none of its moves starts sooner.
pub spec fn is_no_later(timing: Rival, rival: Rival) -> Bool {
  rival.starts.size == timing.starts.size
    and every start in rival.starts { start >= 0 }
    and not rival.interval().is_below(timing.interval())
    and (timing.interval().is_below(rival.interval())
      or every move in 0..timing.starts.size { not rival.start(move).is_below(timing.start(move)) })
}

// The plan hasn't ruled this rival out.
pub spec fn Plan.admits(self, rival: Rival) -> Bool {
  opaque

  rival.keeps_all(@gaps) and rival.interval().suits(@step) and is_no_later(@timing.exact(), rival)
}

// Makes the timing later until it keeps every gap. Returns false if no cycle up to `limit` will do.
pub fn Plan.settle(edit self, limit: Fraction) -> Bool {
  claim @gaps == old @gaps and @timing.starts.size == old @timing.starts.size
  claim if result { @timing.exact().keeps_all(@gaps) }
  claim @timing.interval() == (old @timing).interval() or @timing.exact().has_cycle_within(limit)
  claim every rival: Rival {
    if (old self).admits(rival) and rival.has_cycle_within(limit) { result and @admits(rival) }
  }

  loop {
    round = @delay_moves() else return true
    if not @lengthen_cycle(round, limit) { return false }
  }
}

// Returns the plan with one more gap, settled.
pub fn Plan.narrowed(take self, gap: Gap, limit: Fraction) -> Plan? {
  claim every rival: Rival {
    if (old self).admits(rival) and rival.keeps(gap) and rival.has_cycle_within(limit) {
      result is some(plan) and plan.admits(rival)
    }
  }

  @gaps.insert(0, gap)  // The delays spread from it, so it goes first.

  if @settle(limit) { self } else { none }
}

// Returns none once every gap is kept, or else a gap from a move to itself that they add up to.
fn Plan.delay_moves(edit self) -> Gap? {
  claim @gaps == old @gaps and @timing.starts.size == old @timing.starts.size
  claim @timing.interval() == (old @timing).interval()
  claim every rival: Rival {
    if (old self).admits(rival) { @admits(rival) }
  }

  claim if result is some(round) {
    round.from == round.to and follows_from(@gaps, round)
  } else {
    @timing.exact().keeps_all(@gaps)
  }

  var causes = List<Size?>.filled(@timing.starts.size, none)  // the gap that last delayed each move
  loop {
    var delayed: Size? = none
    for at in 0..@gaps.size {
      gap = @gaps[at]
      if @timing.slack(gap) >= 0 { continue }
      @delay_for(at)
      causes[gap.to] = at
      delayed = gap.to
    }

    if find_loop(@gaps, causes, try delayed) is some(round) { return round }
  }
}

fn Plan.delay_for(edit self, at: Size) {
  claim every rival: Rival {
    if (old self).admits(rival) { @admits(rival) }
  } by {
    delay_is_needed((old @timing).exact(), @timing.exact(), rival, @gaps[at])
  }

  gap = @gaps[at]
  @timing.starts[gap.to] -= @timing.slack(gap)
}

spec fn follows_from(gaps: [Gap], gap: Gap) -> Bool {
  every rival: Rival {
    if rival.keeps_all(gaps) { rival.keeps(gap) }
  }
}

// Traces a move's delay back through its causes. If they go round in a loop, it adds up their gaps.
fn find_loop(gaps: [Gap], causes: [Size?], delayed: Size) -> Gap? {
  claim if result is some(round) { round.from == round.to and follows_from(gaps, round) }

  // After as many causes as there are moves, a trail that hasn't ended is on its loop.
  var move = delayed
  for _ in 0..causes.size { move = gaps[try causes[move]].from }

  var sum = gaps[try causes[move]]
  while sum.from != sum.to { sum = joined(gaps[try causes[sum.from]], sum) }

  sum
}

fn joined(first: Gap, second: Gap) -> Gap {
  require first.to == second.from
  claim every rival: Rival {
    if rival.keeps(first) and rival.keeps(second) { rival.keeps(result) }
  }

  Gap {
    from: first.from,
    to: second.to,
    ticks: first.ticks + second.ticks,
    cycles: first.cycles + second.cycles,
  }
}

// Starts again with the shortest cycle that keeps a gap from a move to itself, if there is one.
fn Plan.lengthen_cycle(edit self, round: Gap, limit: Fraction) -> Bool {
  require round.from == round.to
  claim @gaps == old @gaps and @timing.starts.size == old @timing.starts.size
  claim if result { @timing.exact().has_cycle_within(limit) } else { self == old self }

  claim every rival: Rival {
    if (old self).admits(rival) and rival.keeps(round) {
      if result { @admits(rival) } else { not rival.has_cycle_within(limit) }
    }
  } by {
    loop_bounds_cycle((old @timing).exact(), rival, round)
  }

  if @timing.slack(round) >= 0 { panic("a loop of delays has to break its own gap") }
  if round.cycles >= 0 { return false }
  least = Fraction { numerator: round.ticks, denominator: -round.cycles }
  cycle = if @step is some(step) { whole(least.round_up(step)) } else { least }
  if limit.is_below(cycle) { return false }
  @timing = unsettled(cycle, @timing.starts.size)
  true
}

// Every move starts at once, which is no later than in any timing with this cycle.
pub fn unsettled(cycle: Fraction, move_count: Size) -> Timing {
  claim result.interval() == cycle and result.starts.size == move_count
  claim every rival: Rival {
    if rival.starts.size == move_count
        and every start in rival.starts { start >= 0 }
        and not rival.interval().is_below(cycle.exact()) {
      is_no_later(result.exact(), rival)
    }
  }

  Timing { parts: cycle.denominator, cycle: cycle.numerator, starts: List.filled(move_count, 0) }
}
