// These lemmas relate a choice's interval, which counts in its line's parts, to cycles in ticks.
part of choice

proof fn same_interval(line: Line, ticks: Rational) {
  claim not timing_of(line, ticks).interval().is_below(ticks)
  claim not ticks.is_below(timing_of(line, ticks).interval())
}

// The first move takes a tick or more, and has to end before it starts again.
proof fn no_cycle_is_under_a_tick(recipe: Recipe) {
  claim every line: Line {
    every ticks: Rational {
      if is_workable(recipe, line, ticks) { not ticks.is_below(exactly(1)) }
    }
  }
}

proof fn works_in_ticks(recipe: Recipe, choice: Choice, ticks: Rational) {
  require choice.works_for(recipe)
  require not ticks.is_below(choice.ticks()), not choice.ticks().is_below(ticks)
  claim is_workable(recipe, choice.line, ticks)

  (given, scaled) = (choice.interval.exact(), ticks.times(choice.line.parts))
  prove every cycles: Int {
    if cycles >= 1 { safety.is_safe_lag(choice.line, scaled.times(cycles)) }
  } by {
    equal_lag_is_safe(choice.line, given.times(cycles), scaled.times(cycles))
  }
}

// If these are the only soaks, or they permit the shortest cycle, that's their first safe interval.
proof fn first_safe_is_shortest(recipe: Recipe, choice: Choice) {
  require choice.works_for(recipe)
  require not recipe.has_windows or any cycle: Rational {
    is_workable(recipe, choice.line, cycle) and is_shortest(recipe, cycle, none)
  }

  require every other: Rational {
    if other.numerator > 0 and other.is_below(choice.interval.exact()) {
      not is_safe(choice.line, other)
    }
  }

  claim is_shortest(recipe, choice.ticks(), none)

  works_in_ticks(recipe, choice, choice.ticks())
  prove every ticks: Rational {
    if is_workable(recipe, choice.line, ticks) { not ticks.is_below(choice.ticks()) }
  }
}

proof fn equal_lag_is_safe(line: Line, a: Rational, b: Rational) {
  require safety.is_safe_lag(line, a), a.numerator * b.denominator == b.numerator * a.denominator
  claim safety.is_safe_lag(line, b)

  prove not a.is_below(b) and not b.is_below(a)
}
