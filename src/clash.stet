// Tests one interval, and finds the two moves or soaks that rule it out.
import ./fraction { Fraction, Rational, exactly, whole }
import ./line { Line, Move, Time }
import ./safety { hoist_clashes, is_safe, is_safe_lag, tank_clashes }

pub type Resource = hoist | tank

// `first` and `second` are moves for the hoist, and soaks for a tank. The second belongs to the
// basket that's launched `cycles` cycles after the first's.
pub data Clash { over: Resource, first: Size, second: Size, cycles: Int }

pub spec fn Clash.happens(self, line: Line, interval: Fraction) -> Bool {
  lag = interval.exact().times(@cycles)
  @cycles >= 1 and match @over {
    :hoist => hoist_clashes(line, @first, @second, lag)
    :tank => tank_clashes(line, @first, @second, lag)
  }
}

// Returns a clash between the closest two baskets that have one, over a tank if there's a choice.
pub fn find(line: Line, interval: Fraction) -> Clash? {
  require interval.numerator > 0

  claim (result is none) == is_safe(line, interval.exact())
  claim if result is some(clash) { clash.happens(line, interval) }
  claim if result is some(clash) {
    every fewer in 1..clash.cycles { is_safe_lag(line, interval.exact().times(fewer)) }
  }

  claim if result is some(clash) and clash.over is :hoist {
    every first in 0..line.moves.size {
      every second in 0..line.moves.size {
        not tank_clashes(line, first, second, interval.exact().times(clash.cycles))
      }
    }
  }

  // After this, the first basket has left and the hoist can be anywhere.
  horizon = whole(line.route_time() + line.longest_travel())
  var cycles = 1
  while interval.times(cycles).is_below(horizon) {
    invariant cycles >= 1
    invariant every done in 1..cycles { is_safe_lag(line, interval.exact().times(done)) }

    lag = interval.times(cycles)
    if soaks_that_clash(line, lag) is some((first, second)) {
      return Clash { over: :tank, first, second, cycles }
    }

    if moves_that_clash(line, lag) is some((first, second)) {
      return Clash { over: :hoist, first, second, cycles }
    }

    cycles += 1
  }

  none
}

fn soaks_that_clash(line: Line, lag: Fraction) -> (Size, Size)? {
  claim if result is some((first, second)) { tank_clashes(line, first, second, lag.exact()) }
  claim if result is none {
    every first in 0..line.moves.size {
      every second in 0..line.moves.size { not tank_clashes(line, first, second, lag.exact()) }
    }
  }

  (floor, ceiling) = (lag.floor(), lag.ceiling())
  for first in 0..line.soak_count() {
    for second in 0..line.soak_count() {
      a = line.soak(first)
      b = line.soak(second)
      if a.tank != b.tank { continue }
      if a.start - b.end <= floor and ceiling <= a.end - b.start { return (first, second) }
    }
  }

  none
}

fn moves_that_clash(line: Line, lag: Fraction) -> (Size, Size)? {
  claim if result is some((first, second)) { hoist_clashes(line, first, second, lag.exact()) }
  claim if result is none {
    every first in 0..line.moves.size {
      every second in 0..line.moves.size { not hoist_clashes(line, first, second, lag.exact()) }
    }
  }

  (floor, ceiling) = (lag.floor(), lag.ceiling())
  for first in 0..line.moves.size {
    for second in 0..line.moves.size {
      if floor < line.lag_needed(first, second) and -line.lag_needed(second, first) < ceiling {
        return (first, second)
      }
    }
  }

  none
}

// An empty trip that the hoist would have to make between two moves, in less time than it takes.
pub data Shortfall { from: Size, to: Size, needs: Time, has: Fraction }

// It's the trip and the time from `earlier` to `later`, whose basket is launched `lag` afterward.
pub spec fn Shortfall.is_between(self, earlier: Move, later: Move, lag: Rational) -> Bool {
  @from == earlier.to and @to == later.from and @has.exact() == lag.plus(later.start - earlier.end)
}

// Says why two moves clash. Returns none if they overlap, so that no trip comes between them.
pub fn Clash.shortfall(self, line: Line, interval: Fraction) -> Shortfall? {
  proved require @over is :hoist and @happens(line, interval)

  spec a = line.moves[@first]
  spec b = line.moves[@second]
  spec launch = interval.exact().times(@cycles)

  // Each starts before the other ends.
  claim (result is none)
    == (exactly(a.start).is_below(launch.plus(b.end))
      and launch.plus(b.start).is_below(exactly(a.end)))

  claim if result is some(trip) {
    (trip.is_between(a, b, launch) or trip.is_between(b, a, launch.times(-1)))
      and trip.needs == line.empty_times[trip.from][trip.to]
      and trip.has.numerator >= 0
      and trip.has.exact().is_below(exactly(trip.needs))
  }

  first = line.moves[@first]
  second = line.moves[@second]
  lag = interval.times(@cycles)
  trip_between(line, first, second, lag) else trip_between(line, second, first, lag.times(-1))
}

// Returns none if `later` starts before `earlier` has ended.
fn trip_between(line: Line, earlier: Move, later: Move, lag: Fraction) -> Shortfall? {
  gap = lag.plus(later.start - earlier.end)
  if gap.numerator < 0 { return none }
  Shortfall {
    from: earlier.to,
    to: later.from,
    needs: line.empty_times[earlier.to][later.from],
    has: gap,
  }
}
