// Folds the moves of all the baskets on the line into one cycle of the hoist.
import ./fraction { Fraction, Rational, exactly }
import ./line { Line }
import ./safety { hoist_clashes, is_safe, safe_at }

// At `start` in each cycle, the hoist begins a move with the basket that entered `age` cycles ago.
pub data Job { move: Size, age: Size, start: Fraction }

// The job is within the cycle, and comes exactly when its basket's route says.
pub spec fn Job.is_on_time(self, line: Line, interval: Fraction) -> Bool {
  @move < line.moves.size
    and @start.denominator == interval.denominator
    and 0 <= @start.numerator < interval.numerator
    and @age * interval.numerator + @start.numerator
      == line.moves[@move].start * interval.denominator
}

// The hoist can finish the job and then travel empty to the start of `next`, `cycles` cycles on.
pub spec fn Job.leaves_time_for(
  self,
  next: Job,
  cycles: Int,
  line: Line,
  interval: Fraction,
) -> Bool {
  if @move >= line.moves.size or next.move >= line.moves.size { return false }
  move = line.moves[@move]
  needed = move.end - move.start + line.empty_times[move.to][line.moves[next.move].from]
  @start.numerator + needed * interval.denominator
    <= next.start.numerator + cycles * interval.numerator
}

// Returns the jobs in the order that the hoist does them.
pub fn jobs(line: Line, interval: Fraction) -> List<Job> {
  require interval.numerator > 0
  proved require is_safe(line, interval.exact())

  claim result.size == line.moves.size
  claim every move in 0..line.moves.size {
    any job in result { job.move == move }
  }

  claim every job in result { job.is_on_time(line, interval) }
  claim every later in 0..result.size {
    every earlier in 0..later {
      result[earlier].leaves_time_for(result[later], 0, line, interval)
    }
  } by {
    in_order_leaves_time(result[earlier], result[later], 0, line, interval)
  }

  claim every job in result {
    every next in result { job.leaves_time_for(next, 1, line, interval) }
  } by {
    // Every job of the next cycle starts after this one.
    in_order_leaves_time(job, next, 1, line, interval)
  }

  var all = List.filled_by(line.moves.size, move => job_for(line, move, interval))
  all.sort_by(job => job.start.numerator)
  all
}

fn job_for(line: Line, move: Size, interval: Fraction) -> Job {
  require move < line.moves.size, interval.numerator > 0
  claim result.move == move and result.is_on_time(line, interval)

  since_launch = i128(line.moves[move].start) * interval.denominator
  Job {
    move,
    age: Size(since_launch / interval.numerator),
    start: Fraction { ..interval, numerator: since_launch % interval.numerator },
  }
}

proof fn in_order_leaves_time(job: Job, next: Job, cycles: Int, line: Line, interval: Fraction) {
  require interval.numerator > 0, is_safe(line, interval.exact())
  require job.is_on_time(line, interval), next.is_on_time(line, interval)
  require cycles == 1
    or (cycles == 0 and job.move != next.move and job.start.numerator <= next.start.numerator)
  claim job.leaves_time_for(next, cycles, line, interval)

  apart = job.age - next.age + cycles
  lag = interval.exact().times(apart)
  no_two_moves_clash(line, interval.exact(), job.move, next.move, apart)

  // `next` starts no sooner, so it can't lead. As the two don't clash, `job` has time to.
  prove exactly(-line.lag_needed(next.move, job.move)).is_below(lag)
}

// Safety speaks of a later basket. This extends it to an earlier one, and to the same one.
proof fn no_two_moves_clash(line: Line, interval: Rational, a: Size, b: Size, apart: Int) {
  require is_safe(line, interval), a < line.moves.size, b < line.moves.size
  require apart != 0 or a != b, -Int.max_value() <= apart <= Int.max_value()
  claim not hoist_clashes(line, a, b, interval.times(apart))

  if apart > 0 {
    safe_at(line, interval, apart)  // This case is the definition of safety.
  } else if apart < 0 {
    safe_at(line, interval, -apart)
    prove not hoist_clashes(line, b, a, interval.times(-apart))
  } else {
    one_basket_has_time(line, min(a, b), max(a, b))
  }
}

// A basket's own moves never clash, since the line has no shortcut by way of a move.
proof fn one_basket_has_time(line: Line, earlier: Size, later: Size) {
  require earlier < later < line.moves.size
  decreases later
  claim line.lag_needed(earlier, later) <= 0

  if earlier < later - 1 { one_basket_has_time(line, earlier, later - 1) }
}
