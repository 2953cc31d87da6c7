// Reads and writes times, without rounding. The engineer picks the unit, and the program counts in
// ticks, which are millionths of it.
import ./fraction { Fraction, Positive, exactly }
import ./notation { decimal_value, is_digits, is_worth }

const places = 6
const ticks_per_unit = 1_000_000

// These limits keep every product of a time and a denominator inside an i128. An interval's limit
// is the higher, because a cycle may be longer than the route.
pub const max_time = 1_000_000_000
pub const max_interval = 10 * max_time

pub type Ticks = Int where 0 <= it <= max_time * ticks_per_unit

// Reads a time of the line, such as "40" or "2.5".
pub fn parse_time(text: Str) -> Ticks? {
  claim if result is some(ticks) { is_worth(decimal_value(text), exactly(ticks)) }

  // Every time that the README allows is accepted.
  claim if decimal_value(text) is some(units)
      and units.denominator <= 1_000_000
      and units.numerator <= 1_000_000_000 * units.denominator {
    result is not none
  }

  units = try parse_decimal(text)
  ticks = units.numerator * ticks_per_unit
  if ticks % units.denominator != 0 { return none }
  Ticks.of(try Int.of(ticks / units.denominator))
}

// Reads a positive number of units, such as "33.5", "100/3" or "33 1/3", and returns it in ticks.
pub fn parse_interval(text: Str) -> Fraction? {
  claim if result is some(ticks) {
    ticks.numerator > 0 and is_worth(notation.value(text), ticks.exact())
  }

  units = try match text.words().list() {
    [word] => if word.has('/') { parse_ratio(word) } else { parse_decimal(word) }
    [whole, ratio] => parse_mixed(whole, ratio)
    else => none
  }

  if not (0 < units.numerator <= i128(max_interval) * units.denominator) { return none }
  Fraction { numerator: units.numerator * ticks_per_unit, denominator: units.denominator }
}

fn parse_decimal(text: Str) -> Fraction? {
  (whole, after_point) = text.cut('.')
  decimals = after_point else "0"
  part = Fraction {
    numerator: try decimals.parse_digits(10),
    denominator: try 10.checked_pow(decimals.size),
  }

  add_whole(try whole.parse_digits(10), part)
}

fn parse_ratio(text: Str) -> Fraction? {
  (above, some(below)) = text.cut('/') else return none
  Fraction {
    numerator: try above.parse_digits(10),
    denominator: try Positive.of(try below.parse_digits(10)),
  }
}

fn parse_mixed(whole: Str, ratio: Str) -> Fraction? {
  part = try parse_ratio(ratio)
  if part.numerator >= part.denominator { return none }
  add_whole(try whole.parse_digits(10), part)
}

fn add_whole(whole: Int, part: Fraction) -> Fraction? {
  if whole > max_interval { return none }
  Fraction { ..part, numerator: i128(whole) * part.denominator + part.numerator }
}

// Writes a number of ticks in units: as a decimal if it's a whole number of ticks, and otherwise as
// a mixed number such as "33 1/3".
pub fn show(ticks: Fraction) -> Text {
  require ticks.numerator >= 0
  claim is_worth(notation.value(result), ticks.exact())

  per_unit = i128(ticks.denominator) * ticks_per_unit
  whole = ticks.numerator / per_unit
  rest = ticks.numerator % per_unit
  prove ticks.numerator == whole * per_unit + rest
  if rest == 0 { return "{whole}" }

  if rest % ticks.denominator == 0 {
    decimals = decimal_places(Int(rest / ticks.denominator))
    proof notation.value_of_decimal(whole, decimals)
    return "{whole}.{decimals}"
  }

  divisor = gcd(rest, per_unit)
  ratio = "{rest / divisor}/{per_unit / divisor}"
  prove rest == rest / divisor * divisor and per_unit == per_unit / divisor * divisor
  proof notation.value_of_ratio(whole, rest / divisor, per_unit / divisor)
  if whole == 0 { ratio } else { "{whole} {ratio}" }
}

// Writes what comes after the point, with no zeros at the end.
fn decimal_places(ticks: Int) -> Text {
  require 0 < ticks < ticks_per_unit
  claim is_digits(result)
  claim value_of_digits(result, 10) * ticks_per_unit == ticks * 10.power(result.size)

  var decimals = ticks.zero_pad(places)
  proof number_reads_back(ticks, places)
  while decimals.ends_with("0") {
    invariant decimals.size <= places and is_digits(decimals)
    invariant value_of_digits(decimals, 10) * ticks_per_unit == ticks * 10.power(decimals.size)

    _ = decimals.pop()
  }

  decimals
}

pub fn show_ticks(ticks: i128) -> Text { show(fraction.whole(ticks)) }

fn gcd(a: i128, b: i128) -> i128 {
  require a >= 0, b >= 0, a > 0 or b > 0
  claim result > 0 and a % result == 0 and b % result == 0

  if b == 0 { a } else { gcd(b, a % b) }
}
