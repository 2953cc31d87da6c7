import ./line { Move }
import ./samples { Sample, runs_cleanly }

// A basket is in the tank from 3 to 13, and the hoist needs 2 to get from Out to In.
fn one_tank() -> Line {
  moves: List<Move> = [
    Move { from: 0, to: 1, start: 0, end: 3 },
    Move { from: 1, to: 2, start: 13, end: 16 },
  ]

  Line(["In", "Rinse", "Out"], moves, [[0, 1, 2], [1, 0, 1], [2, 1, 0]])
}

test "a basket can't be set down at the instant that another is lifted out" {
  expect find(one_tank(), whole(10)) == Clash { over: :tank, first: 0, second: 0, cycles: 1 }
}

test "the hoist needs its empty travel, and not a moment more" {
  expect find(one_tank(), Fraction { numerator: 17_999, denominator: 1000 })
    == Clash { over: :hoist, first: 1, second: 0, cycles: 1 }
  expect find(one_tank(), whole(18)) is none
}

test "the tiniest and the largest intervals are judged at once" {
  expect find(one_tank(), Fraction { numerator: 1, denominator: Int.max_value() }) is not none
  expect find(one_tank(), whole(Int.max_value())) is none
}

test "an interval has a clash just when a simulated line goes wrong" (sample: Sample) {
  generated = sample.line()
  for halves in 1..=2 * (generated.route_time() + 8) {
    interval = Fraction { numerator: halves, denominator: 2 }
    expect (find(generated, interval) is none) == runs_cleanly(generated, halves, 2)
  }
}
