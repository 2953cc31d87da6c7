// What it means for an interval to be safe. The claims are stated in these terms. They read only
// the line's data, so that a slip in one of its helpers can't change both the code and the claim.
//
// Each rule compares two baskets, of which the second is launched `lag` after the first.
part proofs/safety

import ./fraction { Rational, exactly }
import ./line { Line }

// Whichever of the two moves the hoist does first, it can't reach the other in time.
pub spec fn hoist_clashes(line: Line, first: Int, second: Int, lag: Rational) -> Bool {
  if not (0 <= first < line.moves.size and 0 <= second < line.moves.size) { return false }
  a = line.moves[first]
  b = line.moves[second]
  first_can_lead = not lag.is_below(exactly(a.end + line.empty_times[a.to][b.from] - b.start))
  second_can_lead = not exactly(a.start - b.end - line.empty_times[b.to][a.from]).is_below(lag)
  not first_can_lead and not second_can_lead
}

// The soaks that follow these two moves are in one tank, and neither basket leaves it before the
// other arrives.
pub spec fn tank_clashes(line: Line, first: Int, second: Int, lag: Rational) -> Bool {
  moves = line.moves
  if not (0 <= first < moves.size - 1 and 0 <= second < moves.size - 1) { return false }
  first_leaves_sooner = exactly(moves[first + 1].start - moves[second].end).is_below(lag)
  second_leaves_sooner = lag.is_below(exactly(moves[first].end - moves[second + 1].start))
  moves[first].to == moves[second].to and not first_leaves_sooner and not second_leaves_sooner
}

pub spec fn is_safe_lag(line: Line, lag: Rational) -> Bool {
  every first in 0..line.moves.size {
    every second in 0..line.moves.size {
      not hoist_clashes(line, first, second, lag) and not tank_clashes(line, first, second, lag)
    }
  }
}

// No two baskets clash, however many cycles apart they are.
pub spec fn is_safe(line: Line, interval: Rational) -> Bool {
  every cycles: Int {
    if cycles >= 1 { is_safe_lag(line, interval.times(cycles)) }
  }
}

// The same for an interval in ticks, whatever parts of a tick the line counts in.
pub spec fn permits(line: Line, ticks: Rational) -> Bool {
  ticks.numerator > 0 and is_safe(line, ticks.times(line.parts))
}

// The rule for tanks again, with instants in place of lags, as a check on the definitions above.
pub proof fn no_tank_holds_two(line: Line, interval: Rational, a: Visit, b: Visit, now: Rational) {
  require is_safe(line, interval)
  require a.is_under_way(line, interval, now), b.is_under_way(line, interval, now)
  claim if line.moves[a.soak].to == line.moves[b.soak].to { a.basket == b.basket }

  if line.moves[a.soak].to == line.moves[b.soak].to and a.basket != b.basket {
    (earlier, later) = if a.basket < b.basket { (a, b) } else { (b, a) }
    sharing_is_a_clash(line, interval, earlier, later, now)
    safe_at(line, interval, later.basket - earlier.basket)
  }
}

// One soak of the basket that's launched `basket` cycles after the first.
pub data Visit { basket: Size, soak: Size }

// The basket has been set down by `now`, and wasn't lifted out before it.
pub spec fn Visit.is_under_way(self, line: Line, interval: Rational, now: Rational) -> Bool {
  launch = interval.times(@basket)
  @soak + 1 < line.moves.size
    and not now.is_below(launch.plus(line.moves[@soak].end))
    and not launch.plus(line.moves[@soak + 1].start).is_below(now)
}
