// What it means for an interval to be safe. The claims are stated in these terms. They read only
// the line's data, so that a slip in one of its helpers can't change both the code and the claim.
//
// Each rule compares two baskets, of which the second is launched `lag` after the first.
import ./fraction { Rational, exactly }
import ./line { Line }

// Whichever of the two moves the hoist does first, it can't reach the other in time.
pub spec fn hoist_clashes(line: Line, first: Int, second: Int, lag: Rational) -> Bool {
  if not (0 <= first < line.moves.size and 0 <= second < line.moves.size) { return false }
  a = line.moves[first]
  b = line.moves[second]
  first_can_lead = not lag.is_below(exactly(a.end + line.empty_times[a.to][b.from] - b.start))
  second_can_lead = not exactly(a.start - b.end - line.empty_times[b.to][a.from]).is_below(lag)
  not first_can_lead and not second_can_lead
}

// The soaks that follow these two moves are in one tank, and neither basket leaves it before the
// other arrives.
pub spec fn tank_clashes(line: Line, first: Int, second: Int, lag: Rational) -> Bool {
  moves = line.moves
  if not (0 <= first < moves.size - 1 and 0 <= second < moves.size - 1) { return false }
  first_leaves_sooner = exactly(moves[first + 1].start - moves[second].end).is_below(lag)
  second_leaves_sooner = lag.is_below(exactly(moves[first].end - moves[second + 1].start))
  moves[first].to == moves[second].to and not first_leaves_sooner and not second_leaves_sooner
}

pub spec fn is_safe_lag(line: Line, lag: Rational) -> Bool {
  every first in 0..line.moves.size {
    every second in 0..line.moves.size {
      not hoist_clashes(line, first, second, lag) and not tank_clashes(line, first, second, lag)
    }
  }
}

// No two baskets clash, however many cycles apart they are.
pub spec fn is_safe(line: Line, interval: Rational) -> Bool {
  every cycles: Int {
    if cycles >= 1 { is_safe_lag(line, interval.times(cycles)) }
  }
}
