// What it means for an interval to be safe. The claims are stated in these terms, and no code uses
// them. Each rule compares two baskets, of which the second is launched `lag` after the first.
import ./fraction { Rational, exactly }
import ./line { Line }

// Whichever of the two moves the hoist does first, it can't reach the other in time.
pub spec fn hoist_clashes(line: Line, first: Int, second: Int, lag: Rational) -> Bool {
  if not (0 <= first < line.moves.size and 0 <= second < line.moves.size) { return false }
  a = line.moves[first]
  b = line.moves[second]
  first_can_lead = not lag.is_below(exactly(a.end + line.travel(first, second) - b.start))
  second_can_lead = not exactly(a.start - b.end - line.travel(second, first)).is_below(lag)
  not first_can_lead and not second_can_lead
}

// The two soaks are in one tank, and share at least an instant.
pub spec fn tank_clashes(line: Line, first: Int, second: Int, lag: Rational) -> Bool {
  if not (0 <= first < line.soak_count() and 0 <= second < line.soak_count()) { return false }
  a = line.soak(first)
  b = line.soak(second)
  first_is_out_before = exactly(a.end - b.start).is_below(lag)
  second_is_out_before = lag.is_below(exactly(a.start - b.end))
  a.tank == b.tank and not first_is_out_before and not second_is_out_before
}

pub spec fn is_safe_lag(line: Line, lag: Rational) -> Bool {
  every first in 0..line.moves.size {
    every second in 0..line.moves.size {
      not hoist_clashes(line, first, second, lag) and not tank_clashes(line, first, second, lag)
    }
  }
}

// No two baskets clash, however many cycles apart they are.
pub spec fn is_safe(line: Line, interval: Rational) -> Bool {
  every cycles: Int {
    if cycles >= 1 { is_safe_lag(line, interval.times(cycles)) }
  }
}
