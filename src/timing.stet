// When a basket's moves start and how often baskets enter, and the bounds that the search puts on
// those times.
part proofs/timing

import ./fraction { Fraction, Positive, Rational }

// Its times count in parts of a tick, from the basket's launch.
pub data Timing { parts: Positive, cycle: i128, starts: List<i128> }

// A timing of any size, so that a claim can cover every one that the search might have missed.
pub spec data Rival { parts: Int, cycle: Int, starts: List<Int> } where parts > 0

pub fn Timing.interval(self) -> Fraction { Fraction { numerator: @cycle, denominator: @parts } }

pub spec fn Timing.exact(self) -> Rival { Rival { parts: @parts, cycle: @cycle, starts: @starts } }

pub spec fn Rival.interval(self) -> Rational { Rational { numerator: @cycle, denominator: @parts } }

pub spec fn Rival.has_cycle_within(self, limit: Fraction) -> Bool {
  not limit.exact().is_below(@interval())
}

pub spec fn Rival.has_cycle_within_ticks(self, ticks: Int) -> Bool { @cycle <= ticks * @parts }

pub spec fn Rival.start(self, move: Int) -> Rational {
  require 0 <= move < @starts.size

  Rational { numerator: @starts[move], denominator: @parts }
}

// Move `to` starts at least this many ticks and cycles after move `from`. Either may be negative.
pub data Gap { from: Size, to: Size, ticks: Int, cycles: Int = 0 }

pub spec fn Rival.keeps(self, gap: Gap) -> Bool {
  gap.from < @starts.size
    and gap.to < @starts.size
    and @starts[gap.to] >= @starts[gap.from] + gap.ticks * @parts + gap.cycles * @cycle
}

pub spec fn Rival.keeps_all(self, gaps: [Gap]) -> Bool {
  every gap in gaps { @keeps(gap) }
}

// How much later move `to` starts than the gap asks. It's negative if the gap isn't kept.
pub fn Timing.slack(self, gap: Gap) -> i128 {
  @starts[gap.to] - @starts[gap.from] - i128(gap.ticks) * @parts - gap.cycles * @cycle
}

// The shorter cycle wins, then the sooner last move, then the sooner second move, and so on. Moves
// have fixed lengths, so that's the least total soak time, then the shortest soak 1, and so on.
pub spec fn Rival.beats(self, other: Rival) -> Bool {
  opaque

  last = @starts.size - 1
  if last < 0 or @starts.size != other.starts.size { return false }
  if @interval().is_below(other.interval()) { return true }
  if other.interval().is_below(@interval()) { return false }
  if @start(last).is_below(other.start(last)) { return true }
  not other.start(last).is_below(@start(last)) and @leads_from(0, other)
}

spec fn Rival.leads_from(self, move: Int, other: Rival) -> Bool {
  decreases @starts.size - move

  if not (0 <= move < @starts.size and move < other.starts.size) { return false }
  @start(move).is_below(other.start(move))
    or (not other.start(move).is_below(@start(move)) and @leads_from(move + 1, other))
}

pub fn Timing.is_better_than(self, other: Timing) -> Bool {
  require @starts.size == other.starts.size, @starts.size > 0
  claim result == @exact().beats(other.exact())

  if @is_sooner(@cycle, other.cycle, other.parts) is some(is_better) { return is_better }
  last = @starts.size - 1
  if @is_sooner(@starts[last], other.starts[last], other.parts) is some(is_better) {
    return is_better
  }

  for move, start in @starts {
    invariant @exact().leads_from(0, other.exact()) == @exact().leads_from(move, other.exact())

    if @is_sooner(start, other.starts[move], other.parts) is some(is_better) { return is_better }
  }

  false
}

pub fn Timing.has_cycle_between(self, shortest: Fraction, longest: Fraction) -> Bool {
  @is_sooner(@cycle, shortest.numerator, shortest.denominator) != true
    and @is_sooner(@cycle, longest.numerator, longest.denominator) != false
}

// Compares a time of this timing with one in other parts. Returns none if they're equal.
fn Timing.is_sooner(self, mine: i128, theirs: i128, their_parts: Positive) -> Bool? {
  spec a = Rational { numerator: mine, denominator: @parts }
  spec b = Rational { numerator: theirs, denominator: their_parts }
  claim (result == true) == a.is_below(b) and (result == false) == b.is_below(a)

  // With `--interval`, all timings have the same parts, which may be too many to multiply by.
  lead = if @parts == their_parts { theirs - mine } else { theirs * @parts - mine * their_parts }
  if lead == 0 { none } else { lead > 0 }
}
