// Exact fractions. The shortest cycle is a time divided by a number of cycles, so it's often
// something like 100/3, and rounding it either way can land on a forbidden interval.
part proofs/fraction

pub type Positive = Int where it > 0

// It needn't be in lowest terms, so `==` doesn't say whether two fractions have the same value.
pub data Fraction { numerator: i128, denominator: Positive = 1 }

pub fn whole(number: i128) -> Fraction { Fraction { numerator: number } }

pub fn Fraction.is_below(self, other: Fraction) -> Bool {
  claim result == @exact().is_below(other.exact())

  @numerator * other.denominator < other.numerator * @denominator
}

pub fn Fraction.times(self, factor: Int) -> Fraction {
  Fraction { ..self, numerator: @numerator * factor }
}

pub fn Fraction.divided_by(self, divisor: Positive) -> Fraction {
  claim result.numerator == @numerator and result.exact() == @exact().divided_by(divisor)

  Fraction { ..self, denominator: @denominator * divisor }
}

pub fn Fraction.plus(self, number: i128) -> Fraction {
  Fraction { ..self, numerator: @numerator + number * @denominator }
}

// A loop that compares one fraction with many whole numbers can use these, and needn't multiply.
pub fn Fraction.floor(self) -> i128 {
  claim every number: i128 { @exact().is_below(exactly(number)) == (result < number) }

  @numerator.floor_div(@denominator)
}

pub fn Fraction.ceiling(self) -> i128 {
  claim every number: i128 { exactly(number).is_below(@exact()) == (number < result) }

  (@numerator - 1).floor_div(@denominator) + 1
}

// The least whole number of steps that's no shorter.
pub fn Fraction.round_up(self, step: i128) -> i128 {
  require step > 0
  claim exactly(result).is_in_steps(step) and not exactly(result).is_below(@exact())
  claim every other: Rational {
    if other.is_in_steps(step) and not other.is_below(@exact()) {
      not other.is_below(exactly(result))
    }
  } by {
    next_step_is_no_later(other, result - step, step)
  }

  count = (@ceiling() - 1).floor_div(step) + 1
  prove exactly((count - 1) * step).is_below(@exact())
  count * step
}

// A fraction of any size, so that a claim can cover every interval.
pub spec data Rational { numerator: Int, denominator: Int } where denominator > 0

pub spec fn Fraction.exact(self) -> Rational {
  Rational { numerator: @numerator, denominator: @denominator }
}

pub spec fn exactly(number: Int) -> Rational { Rational { numerator: number, denominator: 1 } }

pub spec fn Rational.is_below(self, other: Rational) -> Bool {
  opaque

  @numerator * other.denominator < other.numerator * @denominator
}

pub spec fn Rational.times(self, factor: Int) -> Rational {
  Rational { numerator: @numerator * factor, denominator: @denominator }
}

pub spec fn Rational.plus(self, number: Int) -> Rational {
  Rational { numerator: @numerator + number * @denominator, denominator: @denominator }
}

pub spec fn Rational.divided_by(self, divisor: Int) -> Rational {
  require divisor > 0

  Rational { numerator: @numerator, denominator: @denominator * divisor }
}

// It's exactly a whole number of steps.
pub spec fn Rational.is_in_steps(self, step: Int) -> Bool {
  opaque

  step > 0 and @numerator % (@denominator * step) == 0
}

// With no step, any time will do.
pub spec fn Rational.suits(self, step: Positive?) -> Bool {
  if step is some(ticks) { @is_in_steps(ticks) }
}

expect Fraction { numerator: 100, denominator: 3 }.is_below(whole(34))
expect not Fraction { numerator: 100, denominator: 3 }.times(3).is_below(whole(100))
expect not whole(100).is_below(Fraction { numerator: 100, denominator: 3 }.times(3))
expect Fraction { numerator: 100, denominator: 3 }.round_up(1) == 34
expect Fraction { numerator: 91, denominator: 3 }.round_up(5) == 35
expect Fraction { numerator: 90, denominator: 3 }.round_up(5) == 30
expect whole(89).round_up(200) == 200
