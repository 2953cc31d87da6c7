// Exact fractions. The shortest cycle is a time divided by a number of cycles, so it's often
// something like 100/3, and rounding it either way can land on a forbidden interval.

pub type Positive = Int where it > 0

// It needn't be in lowest terms, so `==` doesn't say whether two fractions have the same value.
pub data Fraction { numerator: i128, denominator: Positive = 1 }

pub fn whole(number: Int) -> Fraction { Fraction { numerator: number } }

pub fn Fraction.is_below(self, other: Fraction) -> Bool {
  claim result == @exact().is_below(other.exact())

  @numerator * other.denominator < other.numerator * @denominator
}

pub fn Fraction.times(self, factor: Int) -> Fraction {
  Fraction { ..self, numerator: @numerator * factor }
}

pub fn Fraction.plus(self, number: Int) -> Fraction {
  Fraction { ..self, numerator: @numerator + i128(number) * @denominator }
}

// A fraction of any size, so that a claim can cover every interval.
pub spec data Rational { numerator: Int, denominator: Int } where denominator > 0

pub spec fn Fraction.exact(self) -> Rational {
  Rational { numerator: @numerator, denominator: @denominator }
}

pub spec fn exactly(number: Int) -> Rational { Rational { numerator: number, denominator: 1 } }

pub spec fn Rational.is_below(self, other: Rational) -> Bool {
  @numerator * other.denominator < other.numerator * @denominator
}

pub spec fn Rational.times(self, factor: Int) -> Rational {
  Rational { numerator: @numerator * factor, denominator: @denominator }
}

expect Fraction { numerator: 100, denominator: 3 }.is_below(whole(34))
expect not Fraction { numerator: 100, denominator: 3 }.times(3).is_below(whole(100))
expect not whole(100).is_below(Fraction { numerator: 100, denominator: 3 }.times(3))
