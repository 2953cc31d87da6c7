// Sets of times, as lists of open spans.
import ./fraction { Fraction, Positive, Rational }

// The times strictly between `low` and `high`. Some of them are positive.
pub data Span { low: Fraction, high: Fraction }

pub spec fn Span.has(self, time: Rational) -> Bool {
  @low.exact().is_below(time) and time.is_below(@high.exact())
}

pub spec fn Span.is_proper(self) -> Bool {
  @low.exact().is_below(@high.exact()) and @high.numerator > 0
}

fn Span.divided_by(self, divisor: Positive) -> Span {
  claim if @is_proper() { result.is_proper() } by {
    fraction.dividing_keeps_order(@low.exact(), @high.exact(), divisor)
  }

  Span { low: @low.divided_by(divisor), high: @high.divided_by(divisor) }
}

// Two neighbors may touch. The time where they do is in neither, so it isn't in the set.
pub type Spans { pub readonly items: List<Span> = [] }
  claim every span in @items { span.is_proper() }
  claim every later in 0..@items.size {
    every earlier in 0..later {
      not @items[later].low.exact().is_below(@items[earlier].high.exact())
    }
  }

pub spec fn Spans.has(self, time: Rational) -> Bool {
  any span in @items { span.has(time) }
}

pub spec fn Spans.all_start_by(self, time: Fraction) -> Bool {
  every span in @items { not time.exact().is_below(span.low.exact()) }
}

pub fn Spans.new() -> Spans {
  claim result.items.is_empty()

  Spans {}
}

// Spans have to be added in the order that they start.
pub fn Spans.add(edit self, span: Span) {
  proved require span.is_proper(), @all_start_by(span.low)
  claim every time: Rational { @has(time) == ((old self).has(time) or span.has(time)) }
  claim @all_start_by(span.low)

  last = @items.size - 1
  if last < 0 or not span.low.is_below(@items[last].high) {
    @items.push(span)
  } else if @items[last].high.is_below(span.high) {
    @items[last].high = span.high
  }
}

pub fn Spans.union(self, other: Spans) -> Spans {
  claim every time: Rational { result.has(time) == (@has(time) or other.has(time)) }

  var both = Spans(), mine = 0, theirs = 0
  while mine < @items.size or theirs < other.items.size {
    invariant 0 <= mine <= @items.size and 0 <= theirs <= other.items.size
    invariant if mine < @items.size { both.all_start_by(@items[mine].low) }
    invariant if theirs < other.items.size { both.all_start_by(other.items[theirs].low) }
    invariant every time: Rational {
      both.has(time)
        == (any i in 0..mine { @items[i].has(time) }
          or any i in 0..theirs { other.items[i].has(time) })
    }

    if theirs == other.items.size
        or (mine < @items.size and @items[mine].low.is_below(other.items[theirs].low)) {
      both.add(@items[mine])
      mine += 1
    } else {
      both.add(other.items[theirs])
      theirs += 1
    }
  }

  both
}

pub fn Spans.divided_by(self, divisor: Positive) -> Spans {
  claim every time: Rational { result.has(time) == @has(time.times(divisor)) }

  items = @items.map(span => span.divided_by(divisor))

  prove every later in 0..items.size {
    every earlier in 0..later {
      not items[later].low.exact().is_below(items[earlier].high.exact())
    }
  } by {
    fraction.dividing_keeps_order(@items[later].low.exact(), @items[earlier].high.exact(), divisor)
  }

  prove every time: Rational {
    every i in 0..items.size { items[i].has(time) == @items[i].has(time.times(divisor)) }
  } by {
    fraction.dividing_undoes_multiplying(@items[i].low.exact(), time, divisor)
    fraction.dividing_undoes_multiplying(@items[i].high.exact(), time, divisor)
  }

  Spans { items }
}
