// Chooses the line and the interval that each option answers for. With fixed soaks, that's the
// file's own line. With windows, the search chooses the soaks, and what it finds is checked here.
part proofs/choice

import ./clash { Clash }
import ./constraints { problem_for, timing_of }
import ./fraction { Fraction, Positive, Rational, exactly, whole }
import ./intervals { Range }
import ./line { Line }
import ./recipe { Recipe, is_shortest, is_workable }
import ./safety { is_safe, safe_at }
import ./search
import ./timing { Rival }

// A line with chosen soaks, and the interval that they were chosen for, in the line's own parts.
pub data Choice { line: Frozen<Line>, interval: Fraction }

pub spec fn Choice.ticks(self) -> Rational { @interval.exact().divided_by(@line.parts) }

// The soaks are within their windows, and are safe at the interval.
pub spec fn Choice.works_for(self, recipe: Recipe) -> Bool {
  recipe.allows(@line) and @interval.numerator > 0 and is_safe(@line, @interval.exact())
}

// The choice for the shortest cycle, and all the intervals that its soaks permit.
pub data Quickest { choice: Choice, permitted: List<Range> }

pub fn for_shortest_cycle(recipe: Recipe) -> Quickest {
  claim result.choice.works_for(recipe) and is_shortest(recipe, result.choice.ticks(), none)
  claim intervals.are_permitted(result.permitted, result.choice.line)
    and result.permitted.size > 0
    and result.choice.interval == result.permitted[0].from
  claim every interval: Rational {
    if interval.numerator > 0 and interval.is_below(result.choice.interval.exact()) {
      not is_safe(result.choice.line, interval)
    }
  }

  line = if recipe.has_windows { search_shortest(recipe).line } else { recipe.line }
  permitted = intervals.permitted(line)
  choice = Choice { line, interval: permitted[0].from }
  proof first_safe_is_shortest(recipe, choice)
  Quickest { choice, permitted }
}

// The shortest cycle, in ticks, and the choice for the shortest that's a whole number of steps.
pub data Setting { shortest: Fraction, to_set: Choice }

pub fn for_step(recipe: Recipe, step: Positive) -> Setting {
  claim is_shortest(recipe, result.shortest.exact(), none)
  claim result.to_set.works_for(recipe) and is_shortest(recipe, result.to_set.ticks(), step)

  if recipe.has_windows {
    quickest = search_shortest(recipe)
    shortest = quickest.interval.divided_by(quickest.line.parts)
    return Setting { shortest, to_set: search_in_steps(recipe, quickest, step) }
  }

  permitted = for_shortest_cycle(recipe).permitted
  to_set = Choice { line: recipe.line, interval: whole(intervals.first_in_steps(permitted, step)) }
  proof works_in_ticks(recipe, to_set, to_set.ticks())
  Setting { shortest: permitted[0].from, to_set }
}

// A forbidden interval's clash is that of the recipe's own line, with every soak at its least.
pub type Verdict = permitted(Choice) | forbidden(Clash)

pub fn for_interval(recipe: Recipe, ticks: Fraction) -> Verdict {
  require ticks.numerator > 0
  claim (result is :permitted(_))
      == any line: Line { is_workable(recipe, line, ticks.exact()) } by {
    if result is :permitted(choice) { works_in_ticks(recipe, choice, ticks.exact()) }
  }

  claim match result {
    :permitted(choice) => choice.works_for(recipe) and is_between(choice.ticks(), ticks, ticks)
    :forbidden(found) => found.happens(recipe.line, ticks)
  }

  if recipe.has_windows and best_between(recipe, ticks, ticks) is some(choice) {
    return :permitted(choice)
  }

  if clash.find(recipe.line, ticks) is some(found) { return :forbidden(found) }
  if recipe.has_windows { panic("the search missed the least soaks") }
  :permitted(Choice { line: recipe.line, interval: ticks })
}

fn search_shortest(recipe: Recipe) -> Choice {
  proved require recipe.has_windows
  claim result.works_for(recipe)
      and is_workable(recipe, result.line, result.ticks())
      and is_shortest(recipe, result.ticks(), none) by {
    works_in_ticks(recipe, result, result.ticks())
    no_cycle_is_under_a_tick(recipe)
  }

  at_least_soaks = intervals.permitted(recipe.line)[0].from
  best_between(recipe, whole(1), at_least_soaks) else panic("the search missed the least soaks")
}

// Tries the shortest cycle rounded up to a whole number of steps. If that's forbidden, one search
// covers all the longer ones, however fine the step is.
fn search_in_steps(recipe: Recipe, quickest: Choice, step: Positive) -> Choice {
  proved require recipe.has_windows, is_shortest(recipe, quickest.ticks(), none)
  claim result.works_for(recipe) and is_shortest(recipe, result.ticks(), step) by {
    works_in_ticks(recipe, result, result.ticks())
  }

  parts = quickest.line.parts
  rounded = quickest.interval.divided_by(parts).round_up(step)

  // That's usually permitted, and a search of longer cycles too could lose itself among them.
  if best_between(recipe, whole(rounded), whole(rounded), step) is some(choice) { return choice }

  // The next cycle to try is a whole step later.
  prove every ticks: Rational {
    if ticks.is_in_steps(step) and exactly(rounded).is_below(ticks) {
      not ticks.is_below(exactly(rounded + step))
    }
  } by {
    fraction.next_step_is_no_later(ticks, rounded, step)
  }

  at_same_soaks = intervals.first_in_steps(intervals.permitted(quickest.line), i128(step) * parts)
  best_between(recipe, whole(rounded + step), whole(at_same_soaks / parts), step)
    else panic("the search missed the quickest soaks")
}

pub spec fn is_between(ticks: Rational, shortest: Fraction, longest: Fraction) -> Bool {
  not ticks.is_below(shortest.exact()) and not longest.exact().is_below(ticks)
}

fn best_between(
  recipe: Recipe,
  shortest: Fraction,
  longest: Fraction,
  step: Positive? = none,
) -> Choice? {
  proved require recipe.has_windows
  claim if result is some(choice) {
    choice.works_for(recipe)
      and is_between(choice.ticks(), shortest, longest)
      and choice.ticks().suits(step)
  }

  // No other choice has a shorter cycle, or wins the tie.
  claim every other: Line {
    every ticks: Rational {
      if is_workable(recipe, other, ticks)
          and is_between(ticks, shortest, longest)
          and ticks.suits(step) {
        result is some(choice)
          and not ticks.is_below(choice.ticks())
          and not timing_of(other, ticks).beats(Rival {
            parts: choice.line.parts,
            cycle: choice.interval.numerator,
            starts: choice.line.moves.map(move => move.start),
          })
      }
    }
  } by {
    same_interval(other, ticks)
  }

  found = try search.best(problem_for(recipe, step), shortest, longest)
  line = recipe.line.retimed(found.starts, found.parts)
  prove line.moves.map(move => move.start) == found.starts

  // What the search finds is checked here, so it only has to prove that it misses nothing.
  if not found.has_cycle_between(shortest, longest) { panic("the chosen cycle is out of range") }
  if step is some(ticks) and found.cycle % (i128(ticks) * found.parts) != 0 {
    panic("the chosen cycle isn't a whole number of steps")
  }

  if not is_within_windows(recipe, line) { panic("a chosen soak is outside its window") }
  if clash.find(line, whole(found.cycle)) is not none { panic("the chosen soaks clash") }
  Choice { line: Frozen.of(line), interval: whole(found.cycle) }
}

fn is_within_windows(recipe: Recipe, line: Line) -> Bool {
  proved require recipe.has_windows
  claim if result and line.is_retiming_of(recipe.line) { recipe.allows(line) }

  for i, most in recipe.most {
    least = recipe.line.soak(i).length()
    if not (least * line.parts <= line.soak(i).length() <= i128(most) * line.parts) { return false }
  }

  true
}
