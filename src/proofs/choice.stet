// These lemmas restate a line's times, which count in its own parts, as those of a timing.
part of choice

// What the line has to spare over a gap, before any cycles are counted.
spec fn spare(gap: Gap, line: Line) -> Int {
  require gap.from < line.moves.size, gap.to < line.moves.size

  line.moves[gap.to].start - line.moves[gap.from].start - gap.ticks * line.parts
}

spec fn is_clear(rule: Rule, line: Line, lag: Rational) -> Bool {
  (older, newer) = (rule.older_first, rule.newer_first)
  max(max(older.from, older.to), max(newer.from, newer.to)) < line.moves.size
    and not (lag.is_below(fraction.exactly(-spare(older, line)))
      and fraction.exactly(spare(newer, line)).is_below(lag))
}

proof fn needed_by_every_line(gap: Gap, recipe: Recipe) {
  require gap.from < recipe.line.moves.size, gap.to < recipe.line.moves.size, gap.cycles == 0
  require every other: Line {
    if recipe.allows(other) { spare(gap, other) >= 0 }
  }

  claim is_needed(gap, recipe)
}

proof fn binding_on_every_line(rule: Rule, recipe: Recipe) {
  require every other: Line {
    every lag: Rational {
      if recipe.allows(other) and safety.is_safe_lag(other, lag) { is_clear(rule, other, lag) }
    }
  }

  claim is_binding(rule, recipe)

  prove every other: Line {
    every ticks: Rational {
      every apart: Positive {
        if is_workable(recipe, other, ticks) {
          timing_of(other, ticks).keeps(rule.older_leads(apart))
            or timing_of(other, ticks).keeps(rule.newer_leads(apart))
        }
      }
    }
  } by {
    someone_leads(rule, other, ticks, apart)
  }
}

proof fn someone_leads(rule: Rule, line: Line, ticks: Rational, apart: Positive) {
  require is_clear(rule, line, ticks.times(line.parts).times(apart))
  claim timing_of(line, ticks).keeps(rule.older_leads(apart))
    or timing_of(line, ticks).keeps(rule.newer_leads(apart))
}

proof fn same_interval(line: Line, ticks: Rational) {
  claim not timing_of(line, ticks).interval().is_below(ticks)
  claim not ticks.is_below(timing_of(line, ticks).interval())
}

// The first move takes a tick or more, and has to end before it starts again.
proof fn cycle_is_a_tick_or_more(recipe: Recipe, line: Line, ticks: Rational) {
  require is_workable(recipe, line, ticks)
  claim not ticks.is_below(fraction.exactly(1))

  safe_at(line, ticks.times(line.parts), 1)
}

proof fn works_in_ticks(recipe: Recipe, choice: Choice, ticks: Rational) {
  require recipe.allows(choice.line), choice.interval.numerator > 0
  require is_safe(choice.line, choice.interval.exact())
  require not ticks.is_below(choice.ticks()), not choice.ticks().is_below(ticks)
  claim is_workable(recipe, choice.line, ticks)

  (given, scaled) = (choice.interval.exact(), ticks.times(choice.line.parts))
  prove every cycles: Int {
    if cycles >= 1 { safety.is_safe_lag(choice.line, scaled.times(cycles)) }
  } by {
    equal_lag_is_safe(choice.line, given.times(cycles), scaled.times(cycles))
  }
}

// The shortest cycle of the quickest soaks is the shortest of any.
pub proof fn quickest_is_unbeaten(recipe: Recipe, choice: Choice) {
  require is_quickest(recipe, choice.line)
  require choice.interval.numerator > 0, is_safe(choice.line, choice.interval.exact())
  require every other: Rational {
    if other.numerator > 0 and other.is_below(choice.interval.exact()) {
      not is_safe(choice.line, other)
    }
  }

  claim is_workable(recipe, choice.line, choice.ticks())
    and is_unbeaten(recipe, choice.ticks(), none)

  works_in_ticks(recipe, choice, choice.ticks())
  prove every ticks: Rational {
    if is_workable(recipe, choice.line, ticks) { not ticks.is_below(choice.ticks()) }
  }
}

proof fn equal_lag_is_safe(line: Line, a: Rational, b: Rational) {
  require safety.is_safe_lag(line, a), a.numerator * b.denominator == b.numerator * a.denominator
  claim safety.is_safe_lag(line, b)

  prove not a.is_below(b) and not b.is_below(a)
}
