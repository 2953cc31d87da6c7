// A line whose soaks may each be chosen within a window.
import ./fraction { Rational }
import ./line { Line }
import ./safety { permits }
import ./times { Ticks }

pub data Recipe {
  line: Line,         // with every soak at its least
  most: List<Ticks>,  // for each soak. A fixed soak is its own least and most.
  has_windows: Bool,  // The file has one, if only `30 to 30`.
} where line.parts == 1 and most.size == line.moves.size - 1

// The choice is the recipe's line, with each soak somewhere in its window.
pub spec fn Recipe.allows(self, choice: Line) -> Bool {
  choice.is_retiming_of(@line) and every i, most in @most {
    (@line.moves[i + 1].start - @line.moves[i].end) * choice.parts
      <= choice.moves[i + 1].start - choice.moves[i].end
      <= most * choice.parts
  }
}

// The soaks are within their windows, and baskets can enter every `ticks`.
pub spec fn is_workable(recipe: Recipe, line: Line, ticks: Rational) -> Bool {
  opaque

  recipe.allows(line) and permits(line, ticks)
}
