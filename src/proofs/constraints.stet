// These lemmas show that the timing of a workable line keeps each gap, and obeys each rule and the
// hoist. A line's times count in its own parts, so they first have to be restated as a timing's.
part of constraints

// What the line has to spare over a gap, before any cycles are counted.
spec fn spare(gap: Gap, line: Line) -> Int {
  require gap.from < line.moves.size, gap.to < line.moves.size

  line.moves[gap.to].start - line.moves[gap.from].start - gap.ticks * line.parts
}

spec fn is_clear(rule: Rule, line: Line, lag: Rational) -> Bool {
  (older, newer) = (rule.older_first, rule.newer_first)
  max(max(older.from, older.to), max(newer.from, newer.to)) < line.moves.size
    and not (lag.is_below(fraction.exactly(-spare(older, line)))
      and fraction.exactly(spare(newer, line)).is_below(lag))
}

proof fn hoist_rule_is_clear(
  rule: Rule,
  recipe: Recipe,
  line: Line,
  lag: Rational,
  older: Size,
  newer: Size,
) {
  require recipe.allows(line), safety.is_safe_lag(line, lag), max(older, newer) < line.moves.size
  require rule.older_first == hoist_gap(recipe.line, older, newer)
  require rule.newer_first == hoist_gap(recipe.line, newer, older)
  claim is_clear(rule, line, lag)

  prove not hoist_clashes(line, older, newer, lag)
}

proof fn tank_rule_is_clear(
  rule: Rule,
  recipe: Recipe,
  line: Line,
  lag: Rational,
  older: Size,
  newer: Size,
) {
  require recipe.allows(line), safety.is_safe_lag(line, lag), max(older, newer) < recipe.most.size
  require line.moves[older].to == line.moves[newer].to
  require rule.older_first == tank_gap(recipe.line, older, newer)
  require rule.newer_first == tank_gap(recipe.line, newer, older)
  claim is_clear(rule, line, lag)

  prove not tank_clashes(line, older, newer, lag)
  prove not hoist_clashes(line, older + 1, newer, lag)
  prove not hoist_clashes(line, older, newer + 1, lag)

  (a, b) = (line.moves[older + 1], line.moves[newer + 1])
  prove rule.older_first.ticks * line.parts == a.end - a.start
  prove rule.newer_first.ticks * line.parts == b.end - b.start
}

proof fn needed_by_every_line(gap: Gap, recipe: Recipe) {
  require gap.from < recipe.line.moves.size, gap.to < recipe.line.moves.size, gap.cycles == 0
  require every other: Line {
    if recipe.allows(other) { spare(gap, other) >= 0 }
  }

  claim is_needed(gap, recipe)
}

proof fn binding_on_every_line(rule: Rule, recipe: Recipe) {
  require every other: Line {
    every lag: Rational {
      if recipe.allows(other) and safety.is_safe_lag(other, lag) { is_clear(rule, other, lag) }
    }
  }

  claim is_binding(rule, recipe)

  prove every other: Line {
    every ticks: Rational {
      every apart: Positive {
        if is_workable(recipe, other, ticks) {
          timing_of(other, ticks).keeps(rule.older_leads(apart))
            or timing_of(other, ticks).keeps(rule.newer_leads(apart))
        }
      }
    }
  } by {
    someone_leads(rule, other, ticks, apart)
  }
}

proof fn someone_leads(rule: Rule, line: Line, ticks: Rational, apart: Positive) {
  require is_clear(rule, line, ticks.times(line.parts).times(apart))
  claim timing_of(line, ticks).keeps(rule.older_leads(apart))
    or timing_of(line, ticks).keeps(rule.newer_leads(apart))
}

proof fn line_obeys_hoist(hoist: Hoist, recipe: Recipe, line: Line, ticks: Rational) {
  spec moves = recipe.line.moves

  require is_workable(recipe, line, ticks), hoist.leads.size == moves.size
  require every a in 0..moves.size {
    every b in 0..moves.size {
      hoist.leads[a][b]
        == moves[a].end - moves[a].start + recipe.line.empty_times[moves[a].to][moves[b].from]
    }
  }

  require every soak, window in hoist.soaks {
    window.least == moves[soak + 1].start - moves[soak].end and window.most == recipe.most[soak]
  }

  claim hoist.is_obeyed_by(timing_of(line, ticks))

  rival = timing_of(line, ticks)
  prove every a in 0..moves.size {
    every b in 0..moves.size {
      hoist.leads[a][b] * line.parts
        == line.moves[a].end
          - line.moves[a].start
          + line.empty_times[line.moves[a].to][line.moves[b].from]
    }
  }

  prove hoist.leads[0][0] * rival.parts <= rival.cycle
  prove every soak in 0..hoist.soaks.size { hoist.soaks_properly(rival, soak) } by {
    turnaround_fits(line, ticks.times(line.parts), soak)
    prove hoist.leads[soak][soak + 1] * line.parts == line.moves[soak].end - line.moves[soak].start
    taken = line.moves[soak + 1].start - line.moves[soak].start
    prove (hoist.leads[soak][soak + 1] + hoist.soaks[soak].least) * line.parts <= taken
    prove taken <= (hoist.leads[soak][soak + 1] + hoist.soaks[soak].most) * line.parts
    prove taken * ticks.denominator <= rival.cycle
  }

  prove every older in 0..moves.size {
    every newer in 0..older {
      every apart: Positive { hoist.takes_turns(rival, older, newer, apart) }
    }
  } by {
    moves_take_turns(hoist, line, ticks, older, newer, apart)
  }
}

// A basket is lifted out of its tank before the next one's move into that tank starts.
proof fn turnaround_fits(line: Line, interval: Rational, soak: Size) {
  require is_safe(line, interval), interval.numerator > 0, soak + 1 < line.moves.size
  claim not interval.is_below(exactly(line.moves[soak + 1].start - line.moves[soak].start))

  safe_at(line, interval, 1)

  // The tank puts the move out before the end of the next move in.
  prove not tank_clashes(line, soak, soak, interval.times(1))

  // The hoist then puts it before that move's start.
  prove not hoist_clashes(line, soak + 1, soak, interval.times(1))
}

proof fn moves_take_turns(
  hoist: Hoist,
  line: Line,
  ticks: Rational,
  older: Size,
  newer: Size,
  apart: Positive,
) {
  require permits(line, ticks), newer < older < line.moves.size, hoist.leads.size == line.moves.size

  spec a = line.moves[older]
  spec b = line.moves[newer]

  require hoist.leads[older][newer] * line.parts == a.end - a.start + line.empty_times[a.to][b.from]
  require hoist.leads[newer][older] * line.parts == b.end - b.start + line.empty_times[b.to][a.from]

  claim hoist.takes_turns(timing_of(line, ticks), older, newer, apart)

  prove not hoist_clashes(line, older, newer, ticks.times(line.parts).times(apart))
}
