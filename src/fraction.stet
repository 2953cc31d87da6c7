// Exact fractions. The shortest cycle is a time divided by a number of cycles, so it's often
// something like 100/3, and rounding it either way can land on a forbidden interval.

pub type Positive = Int where it > 0

// It needn't be in lowest terms, so `==` doesn't say whether two fractions have the same value.
pub data Fraction { numerator: i128, denominator: Positive = 1 }

pub fn Fraction.is_below(self, other: Fraction) -> Bool {
  @numerator * other.denominator < other.numerator * @denominator
}

expect Fraction { numerator: 100, denominator: 3 }.is_below(Fraction { numerator: 34 })

expect not Fraction { numerator: 2, denominator: 4 }.is_below(Fraction {
  numerator: 1,
  denominator: 2,
})
