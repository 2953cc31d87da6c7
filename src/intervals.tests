import ./clash
import ./samples { Sample, runs_cleanly }

fn is_listed(ranges: [Range], interval: Fraction) -> Bool {
  ranges.any(
    range => not interval.is_below(range.from) and not (range.to else interval).is_below(interval)
  )
}

test "an interval is listed just when a simulated line runs cleanly" (sample: Sample) {
  generated = sample.line()
  ranges = permitted(generated)
  for thirds in 1..=3 * (generated.route_time() + 8) {
    interval = Fraction { numerator: thirds, denominator: 3 }
    expect is_listed(ranges, interval) == runs_cleanly(generated, thirds, 3)
  }
}

test "each end of a range runs cleanly, and a hair beyond it has a clash" (sample: Sample) {
  generated = sample.line()
  for range in permitted(generated) {
    var ends: List<(Fraction, Int)> = [(range.from, -1)]
    if range.to is some(to) { ends.push((to, 1)) }
    for (end, outward) in ends {
      expect runs_cleanly(generated, end.numerator, end.denominator)
      beyond = Fraction {
        numerator: end.numerator * 1000 + outward,
        denominator: end.denominator * 1000,
      }

      expect clash.find(generated, beyond) is not none
    }
  }
}

test "the ranges rise without touching, and only the last has no end" (sample: Sample) {
  ranges = permitted(sample.line())
  expect ranges[ranges.size - 1].to is none
  for i in 1..ranges.size {
    end = ranges[i - 1].to else panic("a range before the last has no end")
    expect not end.is_below(ranges[i - 1].from) and end.is_below(ranges[i].from)
  }
}

type Step = Int where 1 <= it <= 60

test "the first interval in steps is the first at which a simulated line runs cleanly" (
  sample: Sample,
  step: Step,
) {
  generated = sample.line()
  var expected: i128 = step
  while not runs_cleanly(generated, expected, 1) { expected += step }
  expect first_in_steps(permitted(generated), step) == expected
}
