fn reprinted(text: Str) -> Text? { show(try parse_interval(text)) }

expect parse_time("40") == 40_000_000
expect parse_time("2.5") == 2_500_000
expect parse_time("0") == 0
expect parse_time("0.0000010") == 1
expect parse_time("1000000000") == 1_000_000_000_000_000

test "a time that would be rounded, or isn't a plain number in range, is refused" {
  text = each("", "-1", "+1", "1.", ".5", "1.2.3", "1e3", "1/2", "0.0000001", "1000000000.000001")
  expect parse_time(text) is none
}

expect reprinted("100/3") == "33 1/3"
expect reprinted("33 2/6") == "33 1/3"
expect reprinted("2/6") == "1/3"
expect reprinted("85/2") == "42.5"
expect reprinted("007.050") == "7.05"
expect reprinted("33.3333333") == "33 3333333/10000000"
expect reprinted("10000000000") == "10000000000"
expect reprinted("9999999999 1/9223372036854775807") == "9999999999 1/9223372036854775807"

test "an interval has to be a positive number in range" {
  text = each(
    "",
    "0",
    "0/3",
    "1/0",
    "-5",
    "1 3/2",
    "1 2",
    "1.5/2",
    "1 1/2 1/2",
    "10000000000.1",
    "9223372036854775807.999999999999999999",
    "1.0000000000000000001",
  )
  expect parse_interval(text) is none
}

test "a printed time reads back exactly" (ticks: Ticks) {
  expect parse_time(show_ticks(ticks)) == ticks
}

test "a printed interval reads back exactly" (ticks: Ticks, cycles: u32) {
  interval = Fraction { numerator: ticks + 1, denominator: Int(cycles) + 1 }
  again = parse_interval(show(interval)) else panic("it doesn't read back")
  expect not again.is_below(interval) and not interval.is_below(again)
}
