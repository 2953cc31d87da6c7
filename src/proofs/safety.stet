// These lemmas apply the definition of safety to two particular baskets.
part of safety

pub proof fn safe_at(line: Line, interval: Rational, cycles: Int) {
  require is_safe(line, interval), 1 <= cycles <= Int.max_value()
  claim is_safe_lag(line, interval.times(cycles))
}

proof fn sharing_is_a_clash(line: Line, interval: Rational, a: Visit, b: Visit, now: Rational) {
  require a.is_under_way(line, interval, now), b.is_under_way(line, interval, now)
  require line.moves[a.soak].to == line.moves[b.soak].to, a.basket < b.basket
  claim tank_clashes(line, a.soak, b.soak, interval.times(b.basket - a.basket))

  moves = line.moves
  a_launch = interval.times(a.basket)
  b_launch = interval.times(b.basket)

  // The later basket arrives by `now`, and so by the time that the earlier one leaves.
  fraction.below_chains(
    b_launch.plus(moves[b.soak].end),
    now,
    a_launch.plus(moves[a.soak + 1].start),
  )
}
