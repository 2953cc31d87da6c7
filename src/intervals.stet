// Derives the forbidden launch intervals, and from them the permitted ones.
//
// Each pair of moves, and each pair of soaks in one tank, rules out a run of lags between two
// launches. An interval is forbidden if any whole multiple of it falls in such a run.
part proofs/intervals

import ./fraction { Fraction, Rational, exactly, whole }
import ./line { Line }
import ./safety { hoist_clashes, is_safe, is_safe_lag, tank_clashes }
import ./spans { Span, Spans }

// Both ends are included. The last range has no upper end.
pub data Range { from: Fraction, to: Fraction? }

pub spec fn Range.has(self, time: Rational) -> Bool {
  not time.is_below(@from.exact()) and if @to is some(to) { not to.exact().is_below(time) }
}

// No range is backwards, each ends before the next begins, and only the last has no end.
pub spec fn are_rising(ranges: [Range]) -> Bool {
  every at, range in ranges {
    if range.to is some(to) {
      not to.exact().is_below(range.from.exact())
        and at + 1 < ranges.size
        and to.exact().is_below(ranges[at + 1].from.exact())
    } else {
      at + 1 == ranges.size
    }
  }
}

// The ranges rise, and hold every safe interval and no other.
pub spec fn are_permitted(ranges: [Range], line: Line) -> Bool {
  are_rising(ranges) and every interval: Rational {
    if interval.numerator > 0 {
      is_safe(line, interval) == any range in ranges { range.has(interval) }
    }
  }
}

// The lags strictly between `low` and `high`.
data LagRun { low: i128, high: i128 } where low < high

spec fn LagRun.has(self, lag: Rational) -> Bool {
  exactly(@low).is_below(lag) and lag.is_below(exactly(@high))
}

// Returns the ranges in rising order, so the first one starts at the shortest cycle.
pub fn permitted(line: Line) -> List<Range> {
  claim are_permitted(result, line)
  claim result.size > 0 and result[0].from.numerator > 0 and is_safe(line, result[0].from.exact())
  claim every interval: Rational {
    if interval.numerator > 0 and interval.is_below(result[0].from.exact()) {
      not is_safe(line, interval)
    }
  }

  // The first forbidden span covers 0, so what's permitted is the gap after each span.
  gaps_after(forbidden_intervals(line))
}

// Returns the shortest interval in the ranges that's a whole number of steps. Rounding up the
// shortest cycle isn't enough, since that may land between two ranges.
pub fn first_in_steps(ranges: [Range], step: i128) -> i128 {
  require step > 0
  proved require are_rising(ranges), ranges.size > 0, ranges[0].from.numerator > 0
  claim result > 0 by { later_ranges_start_later(ranges, 0, ranges.size) }
  claim exactly(result).is_in_steps(step) and any range in ranges { range.has(exactly(result)) }
  claim every time: Rational {
    if time.is_in_steps(step) and any range in ranges { range.has(time) } {
      not time.is_below(exactly(result))
    }
  }

  for at, range in ranges {
    invariant every time: Rational {
      if time.is_in_steps(step) {
        every done in 0..at { not ranges[done].has(time) }
      }
    }

    proof later_ranges_start_later(ranges, at, ranges.size)
    rounded = range.from.round_up(step)
    if range.to is some(to) and to.is_below(whole(rounded)) { continue }
    return rounded
  }

  panic("the last range has no end")
}

fn gaps_after(forbidden: Spans) -> List<Range> {
  proved require forbidden.has(exactly(0))
  claim are_rising(result)
  claim result.size > 0 and result[0].from == forbidden.items[0].high
  claim every time: Rational {
    if time.numerator > 0 {
      forbidden.has(time) == not any range in result { range.has(time) }
    }
  }

  items = forbidden.items
  var ranges = List<Range>()
  for at, span in items {
    invariant every range in ranges {
      every time: Rational { not (range.has(time) and forbidden.has(time)) }
    }

    invariant every time: Rational {
      if time.numerator > 0 and not forbidden.has(time) {
        any range in ranges { range.has(time) }
          or (at < items.size and not time.is_below(items[at].high.exact()))
      }
    }

    ranges.push(Range { from: span.high, to: items.get(at + 1)?.low })
  }

  ranges
}

fn forbidden_intervals(line: Line) -> Spans {
  claim result.has(exactly(0))
  claim every interval: Rational {
    if interval.numerator >= 0 { result.has(interval) == not is_safe(line, interval) }
  }

  lags = forbidden_lags(line)
  longest = lags.items[lags.items.size - 1].high
  var forbidden = lags, cycles = 1

  // Once the longest lag divided by the cycles is within the first span, more cycles add nothing.
  while forbidden.items[0].high.is_below(longest.divided_by(cycles + 1)) {
    invariant cycles >= 1 and forbidden.has(exactly(0))
    invariant every interval: Rational {
      forbidden.has(interval) == has_multiple(lags, interval, cycles)
    }

    cycles += 1
    forbidden = forbidden.union(lags.divided_by(cycles))
  }

  prove every interval: Rational {
    if interval.numerator >= 0 { forbidden.has(interval) == not is_safe(line, interval) }
  } by {
    if interval.is_below(forbidden.items[0].high.exact()) {
      first_span_has(forbidden, interval)
    } else {
      far_multiples_are_free(lags, interval, cycles + 1)
    }
  }

  forbidden
}

spec fn has_multiple(lags: Spans, interval: Rational, most_cycles: Int) -> Bool {
  claim result == any cycles in 1..=most_cycles { lags.has(interval.times(cycles)) }

  most_cycles >= 1
    and (lags.has(interval.times(most_cycles)) or has_multiple(lags, interval, most_cycles - 1))
}

fn forbidden_lags(line: Line) -> Spans {
  claim result.has(exactly(0))
  claim every lag: Rational {
    if lag.numerator >= 0 { result.has(lag) == not is_safe_lag(line, lag) }
  }

  merged(forbidden_runs(line))
}

fn merged(take runs: List<LagRun>) -> Spans {
  claim every lag: Rational {
    if lag.numerator >= 0 {
      result.has(lag) == any run in old runs { run.has(lag) }
    }
  }

  runs.retain(run => run.high > 0)
  runs.sort_by(run => run.low)
  var lags = Spans()
  for at, run in runs {
    invariant if at < runs.size { lags.all_start_by(whole(runs[at].low)) }
    invariant every lag: Rational {
      lags.has(lag) == any i in 0..at { runs[i].has(lag) }
    }

    lags.add(Span { low: whole(run.low), high: whole(run.high) })
  }

  lags
}

fn forbidden_runs(line: Line) -> List<LagRun> {
  claim every lag: Rational {
    is_safe_lag(line, lag) == not any run in result { run.has(lag) }
  }

  var runs = List<LagRun>()
  for first in 0..line.moves.size {
    for second in 0..line.moves.size {
      runs.push(hoist_run(line, first, second))
      if share_a_tank(line, first, second) { runs.push(tank_run(line, first, second)) }
    }
  }

  runs
}

fn hoist_run(line: Line, first: Size, second: Size) -> LagRun {
  require first < line.moves.size, second < line.moves.size
  claim every lag: Rational { result.has(lag) == hoist_clashes(line, first, second, lag) }

  LagRun { low: -line.lag_needed(second, first), high: line.lag_needed(first, second) }
}

fn share_a_tank(line: Line, first: Size, second: Size) -> Bool {
  first < line.soak_count()
    and second < line.soak_count()
    and line.soak(first).tank == line.soak(second).tank
}

// Two soaks clash even if they only touch, but a run leaves out its ends. So this one is widened
// to take in the moves into and out of the tank. That forbids nothing new, since at each lag that
// it adds, the hoist would be carrying one basket in and the other out.
fn tank_run(line: Line, first: Size, second: Size) -> LagRun {
  require share_a_tank(line, first, second)
  claim every lag: Rational {
    if tank_clashes(line, first, second, lag) { result.has(lag) }
  }

  claim every lag: Rational {
    if result.has(lag) {
      tank_clashes(line, first, second, lag)
        or hoist_clashes(line, first + 1, second, lag)
        or hoist_clashes(line, first, second + 1, lag)
    }
  }

  LagRun {
    low: line.moves[first].start - line.moves[second + 1].end,
    high: line.moves[first + 1].end - line.moves[second].start,
  }
}
