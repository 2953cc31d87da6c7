// These lemmas compare fractions, so that other proofs needn't multiply anything out.
part of fraction

// With this and `below_chains`, a proof can treat `is_below` as an order.
pub proof fn below_is_one_way(a: Rational, b: Rational) {
  about a.is_below(b)
  claim not (a.is_below(b) and b.is_below(a))
}

pub proof fn below_chains(a: Rational, b: Rational, c: Rational) {
  about a.is_below(b), b.is_below(c)
  claim if a.is_below(b) and not c.is_below(b) { a.is_below(c) }
  claim if not b.is_below(a) and b.is_below(c) { a.is_below(c) }
  claim if not b.is_below(a) and not c.is_below(b) { not c.is_below(a) }
}

pub proof fn dividing_keeps_order(a: Rational, b: Rational, divisor: Int) {
  require divisor > 0
  claim a.divided_by(divisor).is_below(b.divided_by(divisor)) == a.is_below(b)
}

pub proof fn dividing_undoes_multiplying(a: Rational, b: Rational, factor: Int) {
  require factor > 0
  claim a.divided_by(factor).is_below(b) == a.is_below(b.times(factor))
  claim b.is_below(a.divided_by(factor)) == b.times(factor).is_below(a)
}

pub proof fn next_step_is_no_later(time: Rational, ticks: Int, step: Int) {
  require time.is_in_steps(step), exactly(ticks).is_in_steps(step), exactly(ticks).is_below(time)
  claim not time.is_below(exactly(ticks + step))
}
