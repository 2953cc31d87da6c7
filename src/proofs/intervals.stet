// These lemmas show that ranges start in order, and that far multiples of an interval can't clash.
part of intervals

proof fn later_ranges_start_later(ranges: [Range], at: Int, end: Int) {
  require are_rising(ranges), 0 <= at < end <= ranges.size
  decreases end
  claim every later in at..end {
    not ranges[later].from.exact().is_below(ranges[at].from.exact())
  }

  if at + 1 < end { later_ranges_start_later(ranges, at, end - 1) }
}

proof fn first_span_has(set: Spans, time: Rational) {
  require set.has(exactly(0)), time.numerator >= 0, time.is_below(set.items[0].high.exact())
  claim set.has(time)
}

proof fn far_multiples_are_free(lags: Spans, interval: Rational, far: Int) {
  require lags.items.size > 0, far > 0, interval.numerator >= 0
  require not interval.is_below(lags.items[lags.items.size - 1].high.exact().divided_by(far))
  claim every cycles: Int {
    if cycles >= far { not lags.has(interval.times(cycles)) }
  } by {
    longest = lags.items[lags.items.size - 1].high.exact()
    fraction.dividing_undoes_multiplying(longest, interval, far)
  }
}
