import ./fraction { whole }

type Small = Int where 1 <= it <= 12

fn spans_of(ends: [(Int, Int)]) -> Spans {
  require ends.all(((low, high)) => low < high and high > 0)

  var set = Spans()
  for (low, high) in ends.sorted() { set.add(Span { low: whole(low), high: whole(high) }) }
  set
}

test "spans that overlap merge, and spans that only touch don't" {
  expect spans_of([(0, 5), (1, 2), (4, 6), (6, 7)]).items
    == [Span { low: whole(0), high: whole(6) }, Span { low: whole(6), high: whole(7) }]
}

test "a union with a divided set has just the times of the two" (
  left: List<(Small, Small)>,
  right: List<(Small, Small)>,
) {
  a = left.map(((low, width)) => (Int(low), low + width))
  b = right.map(((low, width)) => (Int(low), low + width))
  set = spans_of(a).union(spans_of(b).divided_by(3))
  for sixths in 0..=150 {
    time = Fraction { numerator: sixths, denominator: 6 }
    expected = a.any(((low, high)) => 6 * low < sixths < 6 * high)
      or b.any(((low, high)) => 2 * low < sixths < 2 * high)
    expect set.items.any(span => span.low.is_below(time) and time.is_below(span.high)) == expected
  }
}
