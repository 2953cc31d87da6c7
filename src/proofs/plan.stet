// These lemmas show that delaying a move, or lengthening the cycle, rules out no rival.
part of plan

proof fn delay_is_needed(before: Rival, after: Rival, rival: Rival, gap: Gap) {
  require is_no_later(before, rival), rival.keeps(gap)
  require after.parts == before.parts, after.cycle == before.cycle
  require after.starts == before.starts.with_item_at(
    gap.to,
    before.starts[gap.from] + gap.ticks * before.parts + gap.cycles * before.cycle,
  )
  claim is_no_later(after, rival)

  if not before.interval().is_below(rival.interval()) {
    // The two cycles are equal, so the gap is as long in one timing as in the other.
    prove rival.cycle * before.parts == before.cycle * rival.parts
    prove not rival.start(gap.from).is_below(before.start(gap.from))
    prove gap.cycles * rival.cycle * before.parts == gap.cycles * before.cycle * rival.parts
    prove rival.starts[gap.to] * before.parts
      >= (rival.starts[gap.from] + gap.ticks * rival.parts + gap.cycles * rival.cycle)
        * before.parts
    prove not rival.start(gap.to).is_below(after.start(gap.to))
  }
}

proof fn loop_bounds_cycle(timing: Rival, rival: Rival, round: Gap) {
  require not rival.interval().is_below(timing.interval()), round.from == round.to
  require rival.keeps(round), round.ticks * timing.parts + round.cycles * timing.cycle > 0
  claim round.cycles < 0
    and not rival.interval().is_below(fraction.exactly(round.ticks).divided_by(-round.cycles))

  prove (round.ticks * rival.parts + round.cycles * rival.cycle) * timing.parts <= 0
}
