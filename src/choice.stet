// Chooses the soaks, by putting a recipe to the search as gaps and rules between its moves.
part proofs/choice

import ./clash
import ./fraction { Fraction, Positive, Rational, exactly, whole }
import ./intervals
import ./line { Line }
import ./problem { Problem, Rule }
import ./recipe { Recipe }
import ./safety { hoist_clashes, is_safe, permits, safe_at, tank_clashes }
import ./search
import ./timing { Gap, Rival }
import ./tour { Hoist, Lead, Window }

// A line with chosen soaks, and the interval that they were chosen for, in the line's own parts.
pub data Choice { line: Line, interval: Fraction }

pub spec fn Choice.ticks(self) -> Rational { @interval.exact().divided_by(@line.parts) }

// The soaks are within their windows, and baskets can enter every `ticks`.
pub spec fn is_workable(recipe: Recipe, line: Line, ticks: Rational) -> Bool {
  opaque

  recipe.allows(line) and permits(line, ticks)
}

pub spec fn timing_of(line: Line, ticks: Rational) -> Rival {
  Rival {
    parts: line.parts * ticks.denominator,
    cycle: ticks.numerator * line.parts,
    starts: line.moves.map(move => move.start * ticks.denominator),
  }
}

// The soaks are within their windows, and permit an interval that no other soaks can shorten.
pub spec fn is_quickest(recipe: Recipe, line: Line) -> Bool {
  any cycle: Rational {
    is_workable(recipe, line, cycle) and every other: Line {
      every ticks: Rational {
        if is_workable(recipe, other, ticks) { not ticks.is_below(cycle) }
      }
    }
  }
}

// No soaks within the windows permit a shorter cycle that suits the step.
pub spec fn is_unbeaten(recipe: Recipe, cycle: Rational, step: Positive?) -> Bool {
  every other: Line {
    every ticks: Rational {
      if is_workable(recipe, other, ticks) and ticks.suits(step) { not ticks.is_below(cycle) }
    }
  }
}

pub fn for_shortest_cycle(recipe: Recipe) -> Choice {
  claim recipe.allows(result.line)
  claim result.interval.numerator > 0 and is_safe(result.line, result.interval.exact())
  claim every other: Line {
    every ticks: Rational {
      if is_workable(recipe, other, ticks) { not ticks.is_below(result.ticks()) }
    }
  } by {
    cycle_is_a_tick_or_more(recipe, other, ticks)
  }

  claim is_workable(recipe, result.line, result.ticks()) and is_quickest(recipe, result.line) by {
    works_in_ticks(recipe, result, result.ticks())
  }

  at_least_soaks = intervals.permitted(recipe.line)[0].from
  best_between(recipe, whole(1), at_least_soaks) else panic("the search missed the least soaks")
}

// Chooses for the shortest cycle that's a whole number of steps, given the choice for the shortest
// of all. After the first, it doesn't try each step in turn.
pub fn for_step(recipe: Recipe, quickest: Choice, step: Positive) -> Choice {
  proved require is_unbeaten(recipe, quickest.ticks(), none)
  claim recipe.allows(result.line)
  claim result.interval.numerator > 0 and is_safe(result.line, result.interval.exact())
  claim result.ticks().is_in_steps(step) and is_unbeaten(recipe, result.ticks(), step)
  claim is_workable(recipe, result.line, result.ticks()) by {
    works_in_ticks(recipe, result, result.ticks())
  }

  parts = quickest.line.parts
  rounded = quickest.interval.divided_by(parts).round_up(step)

  // That's usually permitted, and a search of longer cycles too could lose itself among them.
  if best_between(recipe, whole(rounded), whole(rounded), step) is some(choice) { return choice }
  prove every ticks: Rational {
    if ticks.is_in_steps(step) and exactly(rounded).is_below(ticks) {
      not ticks.is_below(exactly(rounded + step))
    }
  } by {
    fraction.next_step_is_no_later(ticks, rounded, step)
  }

  at_same_soaks = intervals.first_in_steps(intervals.permitted(quickest.line), i128(step) * parts)
  best_between(recipe, whole(rounded + step), whole(at_same_soaks / parts), step)
    else panic("the search missed the quickest soaks")
}

pub fn for_interval(recipe: Recipe, ticks: Fraction) -> Choice? {
  claim if result is some(choice) {
    recipe.allows(choice.line)
      and is_safe(choice.line, choice.interval.exact())
      and is_between(choice.ticks(), ticks, ticks)
  } else {
    every other: Line { not is_workable(recipe, other, ticks.exact()) }
  }

  claim if result is some(choice) { is_workable(recipe, choice.line, ticks.exact()) } by {
    if result is some(found) { works_in_ticks(recipe, found, ticks.exact()) }
  }

  best_between(recipe, ticks, ticks)
}

pub spec fn is_between(ticks: Rational, shortest: Fraction, longest: Fraction) -> Bool {
  not ticks.is_below(shortest.exact()) and not longest.exact().is_below(ticks)
}

fn best_between(
  recipe: Recipe,
  shortest: Fraction,
  longest: Fraction,
  step: Positive? = none,
) -> Choice? {
  claim if result is some(choice) {
    recipe.allows(choice.line)
      and choice.interval.numerator > 0
      and is_safe(choice.line, choice.interval.exact())
      and is_between(choice.ticks(), shortest, longest)
      and choice.ticks().suits(step)
  }

  // No other choice has a shorter cycle, or wins the tie.
  claim every other: Line {
    every ticks: Rational {
      if is_workable(recipe, other, ticks)
          and is_between(ticks, shortest, longest)
          and ticks.suits(step) {
        result is some(choice)
          and not ticks.is_below(choice.ticks())
          and not timing_of(other, ticks).beats(Rival {
            parts: choice.line.parts,
            cycle: choice.interval.numerator,
            starts: choice.line.moves.map(move => move.start),
          })
      }
    }
  } by {
    same_interval(other, ticks)
  }

  found = try search.best(problem_for(recipe, step), shortest, longest)
  line = recipe.line.retimed(found.starts, found.parts)
  prove line.moves.map(move => move.start) == found.starts

  // What the search finds is checked here, so it only has to prove that it misses nothing.
  if not found.has_cycle_between(shortest, longest) { panic("the chosen cycle is out of range") }
  if step is some(ticks) and found.cycle % (i128(ticks) * found.parts) != 0 {
    panic("the chosen cycle isn't a whole number of steps")
  }

  if not is_within_windows(recipe, line) { panic("a chosen soak is outside its window") }
  if clash.find(line, whole(found.cycle)) is not none { panic("the chosen soaks clash") }
  Choice { line, interval: whole(found.cycle) }
}

fn is_within_windows(recipe: Recipe, line: Line) -> Bool {
  claim if result and line.is_retiming_of(recipe.line) { recipe.allows(line) }

  for i, most in recipe.most {
    least = recipe.line.soak(i).length()
    if not (least * line.parts <= line.soak(i).length() <= i128(most) * line.parts) { return false }
  }

  true
}

fn problem_for(recipe: Recipe, step: Positive?) -> Problem {
  claim every other: Line {
    every ticks: Rational {
      if is_workable(recipe, other, ticks) and ticks.suits(step) {
        result.is_solved_by(timing_of(other, ticks))
      }
    }
  }

  Problem {
    move_count: recipe.line.moves.size,
    gaps: gaps_for(recipe),
    rules: rules_for(recipe),
    step,
    hoist: if recipe.line.moves.size <= tour.max_moves { hoist_for(recipe) } else { none },
  }
}

fn hoist_for(recipe: Recipe) -> Hoist {
  claim every other: Line {
    every ticks: Rational {
      if is_workable(recipe, other, ticks) { result.is_obeyed_by(timing_of(other, ticks)) }
    }
  } by {
    line_obeys_hoist(result, recipe, other, ticks)
  }

  line = recipe.line
  count = line.moves.size
  Hoist(
    List.filled_by(
      count,
      from => List.filled_by(count, to => Lead(hoist_gap(line, from, to).ticks)),
    ),
    List.filled_by(count - 1, soak => Window {
      least: Int(line.soak(soak).length()),
      most: recipe.most[soak],
    }),
  )
}

spec fn is_needed(gap: Gap, recipe: Recipe) -> Bool {
  opaque

  every other: Line {
    every ticks: Rational {
      if is_workable(recipe, other, ticks) { timing_of(other, ticks).keeps(gap) }
    }
  }
}

spec fn is_binding(rule: Rule, recipe: Recipe) -> Bool {
  opaque

  every other: Line {
    every ticks: Rational {
      if is_workable(recipe, other, ticks) { rule.is_obeyed_by(timing_of(other, ticks)) }
    }
  }
}

// In this order, one pass carries a delay all the way along the route, and all the way back.
fn gaps_for(recipe: Recipe) -> List<Gap> {
  claim every gap in result { is_needed(gap, recipe) }

  var gaps = List<Gap>()
  for soak in 0..recipe.most.size { gaps.push(least_gap(recipe, soak)) }
  for soak in reverse 0..recipe.most.size {
    gaps.push(most_gap(recipe, soak))
    gaps.push(turnaround_gap(recipe, soak))
  }

  gaps
}

fn least_gap(recipe: Recipe, soak: Size) -> Gap {
  require soak < recipe.most.size
  claim is_needed(result, recipe)

  moves = recipe.line.moves
  gap = Gap { from: soak, to: soak + 1, ticks: Int(moves[soak + 1].start - moves[soak].start) }
  proof needed_by_every_line(gap, recipe)
  gap
}

fn most_gap(recipe: Recipe, soak: Size) -> Gap {
  require soak < recipe.most.size
  claim is_needed(result, recipe)

  longest = Int(recipe.line.moves[soak].length()) + recipe.most[soak]
  gap = Gap { from: soak + 1, to: soak, ticks: -longest }
  proof needed_by_every_line(gap, recipe)
  gap
}

// A basket is carried out of its tank before the next is carried in for the same soak.
fn turnaround_gap(recipe: Recipe, soak: Size) -> Gap {
  require soak < recipe.most.size
  claim is_needed(result, recipe)

  rule = tank_rule(recipe, soak, soak)

  rule.older_leads(1)
}

// Only an older basket's later step can clash with a newer one's. The search is quickest with the
// tanks first, and then the hoist's moves from the end of the route.
fn rules_for(recipe: Recipe) -> List<Rule> {
  claim every rule in result { is_binding(rule, recipe) }

  moves = recipe.line.moves
  var rules = List<Rule>()
  for older in 0..recipe.most.size {
    for newer in 0..older {
      if moves[older].to == moves[newer].to { rules.push(tank_rule(recipe, older, newer)) }
    }
  }

  for newer in reverse 0..moves.size {
    for older in newer..moves.size { rules.push(hoist_rule(recipe, older, newer)) }
  }

  rules
}

fn hoist_rule(recipe: Recipe, older: Size, newer: Size) -> Rule {
  require older < recipe.line.moves.size, newer < recipe.line.moves.size
  claim is_binding(result, recipe)

  line = recipe.line
  rule = Rule {
    older_first: hoist_gap(line, older, newer),
    newer_first: hoist_gap(line, newer, older),
  }

  prove every other: Line {
    every lag: Rational {
      if recipe.allows(other) and safety.is_safe_lag(other, lag) { is_clear(rule, other, lag) }
    }
  } by {
    prove not hoist_clashes(other, older, newer, lag)
  }

  proof binding_on_every_line(rule, recipe)
  rule
}

// The hoist finishes one move, and travels empty to the other.
fn hoist_gap(line: Line, from: Size, to: Size) -> Gap {
  Gap { from, to, ticks: Int(line.moves[from].length() + line.travel(from, to)) }
}

fn tank_rule(recipe: Recipe, older: Size, newer: Size) -> Rule {
  require older < recipe.most.size, newer < recipe.most.size
  require recipe.line.moves[older].to == recipe.line.moves[newer].to
  claim is_binding(result, recipe)

  line = recipe.line
  rule = Rule {
    older_first: tank_gap(line, older, newer),
    newer_first: tank_gap(line, newer, older),
  }

  prove every other: Line {
    every lag: Rational {
      if recipe.allows(other) and safety.is_safe_lag(other, lag) { is_clear(rule, other, lag) }
    }
  } by {
    prove not tank_clashes(other, older, newer, lag)
    prove not hoist_clashes(other, older + 1, newer, lag)
    prove not hoist_clashes(other, older, newer + 1, lag)
    (a, b) = (other.moves[older + 1], other.moves[newer + 1])
    prove rule.older_first.ticks * other.parts == a.end - a.start
    prove rule.newer_first.ticks * other.parts == b.end - b.start
  }

  proof binding_on_every_line(rule, recipe)
  rule
}

// The hoist has one hook, so the move out of one soak ends before the move into the other starts.
fn tank_gap(line: Line, leaving: Size, arriving: Size) -> Gap {
  Gap { from: leaving + 1, to: arriving, ticks: Int(line.moves[leaving + 1].length()) }
}
