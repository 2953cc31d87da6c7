// When a basket's moves start and how often baskets enter, and the bounds that the search puts on
// those times.
import ./fraction { Fraction, Positive, Rational }

// Its times count in parts of a tick, from the basket's launch.
pub data Timing { parts: Positive, cycle: i128, starts: List<i128> }

// A timing of any size, so that a claim can cover every one that the search might have missed.
pub spec data Rival { parts: Int, cycle: Int, starts: List<Int> } where parts > 0

pub fn Timing.interval(self) -> Fraction { Fraction { numerator: @cycle, denominator: @parts } }

pub spec fn Timing.exact(self) -> Rival { Rival { parts: @parts, cycle: @cycle, starts: @starts } }

pub spec fn Rival.interval(self) -> Rational { Rational { numerator: @cycle, denominator: @parts } }

pub spec fn Rival.start(self, move: Int) -> Rational {
  require 0 <= move < @starts.size

  Rational { numerator: @starts[move], denominator: @parts }
}

// Move `to` starts at least this many ticks and cycles after move `from`. Either may be negative.
pub data Gap { from: Size, to: Size, ticks: Int, cycles: Int = 0 }

pub spec fn Rival.keeps(self, gap: Gap) -> Bool {
  gap.from < @starts.size
    and gap.to < @starts.size
    and @starts[gap.to] >= @starts[gap.from] + gap.ticks * @parts + gap.cycles * @cycle
}

pub spec fn Rival.keeps_all(self, gaps: [Gap]) -> Bool {
  every gap in gaps { @keeps(gap) }
}

// How much later move `to` starts than the gap asks. It's negative if the gap isn't kept.
pub fn Timing.slack(self, gap: Gap) -> i128 {
  @starts[gap.to] - @starts[gap.from] - i128(gap.ticks) * @parts - gap.cycles * @cycle
}
