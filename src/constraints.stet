// Puts a recipe to the search, as gaps and rules between its moves.
part proofs/constraints

import ./clash { Resource }
import ./fraction { Positive, Rational, exactly }
import ./line { Line }
import ./problem { Problem, Rule }
import ./recipe { Recipe, is_workable }
import ./safety { hoist_clashes, is_safe, permits, safe_at, tank_clashes }
import ./timing { Gap, Rival }
import ./tour { Hoist, Lead, Window }

pub spec fn timing_of(line: Line, ticks: Rational) -> Rival {
  Rival {
    parts: line.parts * ticks.denominator,
    cycle: ticks.numerator * line.parts,
    starts: line.moves.map(move => move.start * ticks.denominator),
  }
}

// The problem rules out no workable line.
pub fn problem_for(recipe: Recipe, step: Positive?) -> Problem {
  claim every other: Line {
    every ticks: Rational {
      if is_workable(recipe, other, ticks) and ticks.suits(step) {
        result.is_solved_by(timing_of(other, ticks))
      }
    }
  }

  Problem {
    move_count: recipe.line.moves.size,
    gaps: gaps_for(recipe),
    rules: rules_for(recipe),
    step,
    hoist: if recipe.line.moves.size <= tour.max_moves { hoist_for(recipe) } else { none },
  }
}

fn hoist_for(recipe: Recipe) -> Hoist {
  claim every other: Line {
    every ticks: Rational {
      if is_workable(recipe, other, ticks) { result.is_obeyed_by(timing_of(other, ticks)) }
    }
  } by {
    line_obeys_hoist(result, recipe, other, ticks)
  }

  line = recipe.line
  count = line.moves.size
  Hoist(
    List.filled_by(
      count,
      from => List.filled_by(count, to => Lead(hoist_gap(line, from, to).ticks)),
    ),
    List.filled_by(count - 1, soak => Window {
      least: Int(line.soak(soak).length()),
      most: recipe.most[soak],
    }),
  )
}

spec fn is_needed(gap: Gap, recipe: Recipe) -> Bool {
  opaque

  every other: Line {
    every ticks: Rational {
      if is_workable(recipe, other, ticks) { timing_of(other, ticks).keeps(gap) }
    }
  }
}

spec fn is_binding(rule: Rule, recipe: Recipe) -> Bool {
  opaque

  every other: Line {
    every ticks: Rational {
      if is_workable(recipe, other, ticks) { rule.is_obeyed_by(timing_of(other, ticks)) }
    }
  }
}

// In this order, one pass carries a delay all the way along the route, and all the way back.
fn gaps_for(recipe: Recipe) -> List<Gap> {
  claim every gap in result { is_needed(gap, recipe) }

  var gaps = List<Gap>()
  for soak in 0..recipe.most.size { gaps.push(least_gap(recipe, soak)) }
  for soak in reverse 0..recipe.most.size {
    gaps.push(most_gap(recipe, soak))
    gaps.push(turnaround_gap(recipe, soak))
  }

  gaps
}

fn least_gap(recipe: Recipe, soak: Size) -> Gap {
  require soak < recipe.most.size
  claim is_needed(result, recipe)

  moves = recipe.line.moves
  gap = Gap { from: soak, to: soak + 1, ticks: Int(moves[soak + 1].start - moves[soak].start) }
  proof needed_by_every_line(gap, recipe)
  gap
}

fn most_gap(recipe: Recipe, soak: Size) -> Gap {
  require soak < recipe.most.size
  claim is_needed(result, recipe)

  longest = Int(recipe.line.moves[soak].length()) + recipe.most[soak]
  gap = Gap { from: soak + 1, to: soak, ticks: -longest }
  proof needed_by_every_line(gap, recipe)
  gap
}

// A basket is carried out of its tank before the next is carried in for the same soak.
fn turnaround_gap(recipe: Recipe, soak: Size) -> Gap {
  require soak < recipe.most.size
  claim is_needed(result, recipe)

  rule_for(recipe, :tank, soak, soak).older_leads(1)
}

// Only an older basket's later move or soak can clash with a newer one's. The search is quickest
// with the tanks first, and then the hoist's moves from the end of the route.
fn rules_for(recipe: Recipe) -> List<Rule> {
  claim every rule in result { is_binding(rule, recipe) }

  moves = recipe.line.moves
  var rules = List<Rule>()
  for older in 0..recipe.most.size {
    for newer in 0..older {
      if moves[older].to == moves[newer].to { rules.push(rule_for(recipe, :tank, older, newer)) }
    }
  }

  for newer in reverse 0..moves.size {
    for older in newer..moves.size { rules.push(rule_for(recipe, :hoist, older, newer)) }
  }

  rules
}

// `older` and `newer` are moves for the hoist, and soaks for a tank.
fn rule_for(recipe: Recipe, over: Resource, older: Size, newer: Size) -> Rule {
  require older < recipe.line.moves.size, newer < recipe.line.moves.size
  require if over is :tank {
    max(older, newer) < recipe.most.size
      and recipe.line.moves[older].to == recipe.line.moves[newer].to
  }

  claim is_binding(result, recipe)

  line = recipe.line.value
  (older_first, newer_first) = match over {
    :hoist => (hoist_gap(line, older, newer), hoist_gap(line, newer, older))
    :tank => (tank_gap(line, older, newer), tank_gap(line, newer, older))
  }

  rule = Rule { older_first, newer_first }
  prove every other: Line {
    every lag: Rational {
      if recipe.allows(other) and safety.is_safe_lag(other, lag) { is_clear(rule, other, lag) }
    }
  } by {
    match over {
      :hoist => hoist_rule_is_clear(rule, recipe, other, lag, older, newer)
      :tank => tank_rule_is_clear(rule, recipe, other, lag, older, newer)
    }
  }

  proof binding_on_every_line(rule, recipe)
  rule
}

// The hoist finishes one move, and travels empty to the other.
fn hoist_gap(line: Line, from: Size, to: Size) -> Gap {
  Gap { from, to, ticks: Int(line.moves[from].length() + line.travel(from, to)) }
}

// The hoist has one hook, so the move out of one soak ends before the move into the other starts.
fn tank_gap(line: Line, leaving: Size, arriving: Size) -> Gap {
  Gap { from: leaving + 1, to: arriving, ticks: Int(line.moves[leaving + 1].length()) }
}
