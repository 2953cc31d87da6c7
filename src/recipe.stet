// A line whose soaks may each be chosen within a window, and what it means to choose them well.
import ./fraction { Positive, Rational }
import ./line { Line }
import ./safety { permits }
import ./times { Ticks }

pub data Recipe {
  line: Frozen<Line>,  // with every soak at its least. A choice can share it without a copy.
  most: List<Ticks>,   // for each soak. A fixed soak is its own least and most.
  has_windows: Bool,   // The file has one, if only `30 to 30`.
}
  where line.parts == 1
    and most.size == line.moves.size - 1
    and every i, ticks in most { line.moves[i + 1].start - line.moves[i].end <= ticks }

// The choice is the recipe's line, with each soak somewhere in its window. With no windows, it's
// that very line.
pub spec fn Recipe.allows(self, choice: Line) -> Bool {
  (@has_windows or choice == @line.value)
    and choice.is_retiming_of(@line)
    and every i, most in @most {
      (@line.moves[i + 1].start - @line.moves[i].end) * choice.parts
        <= choice.moves[i + 1].start - choice.moves[i].end
        <= most * choice.parts
    }
}

// The soaks are within their windows, and baskets can enter every `ticks`.
pub spec fn is_workable(recipe: Recipe, line: Line, ticks: Rational) -> Bool {
  opaque

  recipe.allows(line) and permits(line, ticks)
}

// Some soaks within the windows permit this cycle, and none permit a shorter one. If there's a
// step, only whole numbers of it count.
pub spec fn is_shortest(recipe: Recipe, cycle: Rational, step: Positive?) -> Bool {
  cycle.suits(step) and any line: Line { is_workable(recipe, line, cycle) } and every other: Line {
    every ticks: Rational {
      if is_workable(recipe, other, ticks) and ticks.suits(step) { not ticks.is_below(cycle) }
    }
  }
}
