// Chooses the soaks, and checks what the search finds.
part proofs/choice

import ./clash
import ./constraints { problem_for, timing_of }
import ./fraction { Fraction, Positive, Rational, exactly, whole }
import ./intervals
import ./line { Line }
import ./recipe { Recipe, is_workable }
import ./safety { is_safe, safe_at }
import ./search
import ./timing { Rival }

// A line with chosen soaks, and the interval that they were chosen for, in the line's own parts.
pub data Choice { line: Line, interval: Fraction }

pub spec fn Choice.ticks(self) -> Rational { @interval.exact().divided_by(@line.parts) }

// The soaks are within their windows, and permit an interval that no other soaks can shorten.
pub spec fn is_quickest(recipe: Recipe, line: Line) -> Bool {
  any cycle: Rational {
    is_workable(recipe, line, cycle) and every other: Line {
      every ticks: Rational {
        if is_workable(recipe, other, ticks) { not ticks.is_below(cycle) }
      }
    }
  }
}

// No soaks within the windows permit a shorter cycle that suits the step.
pub spec fn is_unbeaten(recipe: Recipe, cycle: Rational, step: Positive?) -> Bool {
  every other: Line {
    every ticks: Rational {
      if is_workable(recipe, other, ticks) and ticks.suits(step) { not ticks.is_below(cycle) }
    }
  }
}

pub fn for_shortest_cycle(recipe: Recipe) -> Choice {
  claim recipe.allows(result.line)
  claim result.interval.numerator > 0 and is_safe(result.line, result.interval.exact())
  claim every other: Line {
    every ticks: Rational {
      if is_workable(recipe, other, ticks) { not ticks.is_below(result.ticks()) }
    }
  } by {
    cycle_is_a_tick_or_more(recipe, other, ticks)
  }

  claim is_workable(recipe, result.line, result.ticks()) and is_quickest(recipe, result.line) by {
    works_in_ticks(recipe, result, result.ticks())
  }

  at_least_soaks = intervals.permitted(recipe.line)[0].from
  best_between(recipe, whole(1), at_least_soaks) else panic("the search missed the least soaks")
}

// Chooses for the shortest cycle that's a whole number of steps, given the choice for the shortest
// of all. After the first, it doesn't try each step in turn.
pub fn for_step(recipe: Recipe, quickest: Choice, step: Positive) -> Choice {
  proved require is_unbeaten(recipe, quickest.ticks(), none)
  claim recipe.allows(result.line)
  claim result.interval.numerator > 0 and is_safe(result.line, result.interval.exact())
  claim result.ticks().is_in_steps(step) and is_unbeaten(recipe, result.ticks(), step)
  claim is_workable(recipe, result.line, result.ticks()) by {
    works_in_ticks(recipe, result, result.ticks())
  }

  parts = quickest.line.parts
  rounded = quickest.interval.divided_by(parts).round_up(step)

  // That's usually permitted, and a search of longer cycles too could lose itself among them.
  if best_between(recipe, whole(rounded), whole(rounded), step) is some(choice) { return choice }
  prove every ticks: Rational {
    if ticks.is_in_steps(step) and exactly(rounded).is_below(ticks) {
      not ticks.is_below(exactly(rounded + step))
    }
  } by {
    fraction.next_step_is_no_later(ticks, rounded, step)
  }

  at_same_soaks = intervals.first_in_steps(intervals.permitted(quickest.line), i128(step) * parts)
  best_between(recipe, whole(rounded + step), whole(at_same_soaks / parts), step)
    else panic("the search missed the quickest soaks")
}

pub fn for_interval(recipe: Recipe, ticks: Fraction) -> Choice? {
  claim if result is some(choice) {
    recipe.allows(choice.line)
      and is_safe(choice.line, choice.interval.exact())
      and is_between(choice.ticks(), ticks, ticks)
  } else {
    every other: Line { not is_workable(recipe, other, ticks.exact()) }
  }

  claim if result is some(choice) { is_workable(recipe, choice.line, ticks.exact()) } by {
    if result is some(found) { works_in_ticks(recipe, found, ticks.exact()) }
  }

  best_between(recipe, ticks, ticks)
}

pub spec fn is_between(ticks: Rational, shortest: Fraction, longest: Fraction) -> Bool {
  not ticks.is_below(shortest.exact()) and not longest.exact().is_below(ticks)
}

fn best_between(
  recipe: Recipe,
  shortest: Fraction,
  longest: Fraction,
  step: Positive? = none,
) -> Choice? {
  claim if result is some(choice) {
    recipe.allows(choice.line)
      and choice.interval.numerator > 0
      and is_safe(choice.line, choice.interval.exact())
      and is_between(choice.ticks(), shortest, longest)
      and choice.ticks().suits(step)
  }

  // No other choice has a shorter cycle, or wins the tie.
  claim every other: Line {
    every ticks: Rational {
      if is_workable(recipe, other, ticks)
          and is_between(ticks, shortest, longest)
          and ticks.suits(step) {
        result is some(choice)
          and not ticks.is_below(choice.ticks())
          and not timing_of(other, ticks).beats(Rival {
            parts: choice.line.parts,
            cycle: choice.interval.numerator,
            starts: choice.line.moves.map(move => move.start),
          })
      }
    }
  } by {
    same_interval(other, ticks)
  }

  found = try search.best(problem_for(recipe, step), shortest, longest)
  line = recipe.line.retimed(found.starts, found.parts)
  prove line.moves.map(move => move.start) == found.starts

  // What the search finds is checked here, so it only has to prove that it misses nothing.
  if not found.has_cycle_between(shortest, longest) { panic("the chosen cycle is out of range") }
  if step is some(ticks) and found.cycle % (i128(ticks) * found.parts) != 0 {
    panic("the chosen cycle isn't a whole number of steps")
  }

  if not is_within_windows(recipe, line) { panic("a chosen soak is outside its window") }
  if clash.find(line, whole(found.cycle)) is not none { panic("the chosen soaks clash") }
  Choice { line, interval: whole(found.cycle) }
}

fn is_within_windows(recipe: Recipe, line: Line) -> Bool {
  claim if result and line.is_retiming_of(recipe.line) { recipe.allows(line) }

  for i, most in recipe.most {
    least = recipe.line.soak(i).length()
    if not (least * line.parts <= line.soak(i).length() <= i128(most) * line.parts) { return false }
  }

  true
}
