// What a written time means. The claims about reading and writing are stated in these terms, which
// share nothing with the code that they judge.
part proofs/notation

import ./fraction { Rational }

pub spec fn is_digits(text: [u8]) -> Bool {
  text.size > 0 and every byte in text { '0' <= byte <= '9' }
}

// Such as "40" or "2.5".
pub spec fn decimal_value(text: [u8]) -> Rational? {
  (whole, after_point) = text.cut('.')
  if not is_digits(whole) { return none }
  decimals = after_point
    else return Rational { numerator: value_of_digits(whole, 10), denominator: 1 }
  if not is_digits(decimals) { return none }
  scale = 10.power(decimals.size)
  Rational {
    numerator: value_of_digits(whole, 10) * scale + value_of_digits(decimals, 10),
    denominator: scale,
  }
}

// Such as "100/3".
pub spec fn ratio_value(text: [u8]) -> Rational? {
  (above, some(below)) = text.cut('/') else return none
  if not is_digits(above) or not is_digits(below) or value_of_digits(below, 10) == 0 { return none }
  Rational { numerator: value_of_digits(above, 10), denominator: value_of_digits(below, 10) }
}

// A decimal, a ratio, or a mixed number such as "33 1/3".
pub spec fn value(text: [u8]) -> Rational? {
  words = text.word_list()
  if words.size == 1 {
    return if words[0].has('/') { ratio_value(words[0]) } else { decimal_value(words[0]) }
  }

  if words.size != 2 or not is_digits(words[0]) { return none }
  part = ratio_value(words[1]) else return none
  part.plus(value_of_digits(words[0], 10))
}

// `units` is a number, and is exactly this many millionths.
pub spec fn is_worth(units: Rational?, ticks: Rational) -> Bool {
  units is some(number)
    and number.numerator * 1_000_000 * ticks.denominator == ticks.numerator * number.denominator
}
