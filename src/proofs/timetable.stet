// These lemmas show that at a safe interval, each job leaves the hoist time for those after it.
part of timetable

proof fn in_order_leaves_time(job: Job, next: Job, cycles: Int, line: Line, interval: Fraction) {
  require interval.numerator > 0, is_safe(line, interval.exact())
  require job.is_on_time(line, interval), next.is_on_time(line, interval)
  require cycles == 1
    or (cycles == 0 and job.move != next.move and job.start.numerator <= next.start.numerator)
  claim job.leaves_time_for(next, cycles, line, interval)

  apart = job.age - next.age + cycles
  lag = interval.exact().times(apart)
  no_two_moves_clash(line, interval.exact(), job.move, next.move, apart)

  // `next` starts no sooner, so it can't lead. As the two don't clash, `job` has time to.
  prove exactly(-line.lag_needed(next.move, job.move)).is_below(lag)
}

// Safety speaks of a later basket. This extends it to an earlier one, and to the same one.
proof fn no_two_moves_clash(line: Line, interval: Rational, a: Size, b: Size, apart: Int) {
  require is_safe(line, interval), a < line.moves.size, b < line.moves.size
  require apart != 0 or a != b, -Int.max_value() <= apart <= Int.max_value()
  claim not hoist_clashes(line, a, b, interval.times(apart))

  if apart > 0 {
    safe_at(line, interval, apart)  // This case is the definition of safety.
  } else if apart < 0 {
    safe_at(line, interval, -apart)
    prove not hoist_clashes(line, b, a, interval.times(-apart))
  } else {
    one_basket_has_time(line, min(a, b), max(a, b))
  }
}

// A basket's own moves never clash, since the line has no shortcut by way of a move.
proof fn one_basket_has_time(line: Line, earlier: Size, later: Size) {
  require earlier < later < line.moves.size
  decreases later
  claim line.lag_needed(earlier, later) <= 0

  if earlier < later - 1 { one_basket_has_time(line, earlier, later - 1) }
}
