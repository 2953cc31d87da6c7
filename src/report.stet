// Words the results. Moves, soaks and baskets are numbered from 1.
import unicode
import ./clash { Clash, Shortfall }
import ./fraction { Fraction, whole }
import ./intervals { Range }
import ./line { Line, Time }
import ./recipe { Recipe }
import ./times
import ./timetable { Entry }

// Writes a time that counts in the line's parts.
pub fn show(line: Line, time: Fraction) -> Text { times.show(time.divided_by(line.parts)) }

// The table and the blank line after it, or nothing if the recipe has no window.
pub fn chosen_soaks(recipe: Recipe, line: Line) -> Text {
  if not recipe.has_windows { return "" }
  var rows: List<List<Text>> = [["Soak", "Tank", "Least", "Most", "Chosen"]]
  for index, most in recipe.most {
    soak = line.soak(index)
    rows.push([
      "{index + 1}",
      line.stations[soak.tank],
      times.show_ticks(recipe.line.soak(index).length()),
      times.show_ticks(most),
      show(line, whole(soak.length())),
    ])
  }

  "Chosen soaks:\n{in_columns(rows)}\n"
}

fn in_columns(rows: [List<Text>]) -> Text {
  var text = ""
  for row in unicode.format_table(rows, []).lines() { text.add("  {row}\n") }
  text
}

pub fn ranges(recipe: Recipe, line: Line, permitted: [Range]) -> Text {
  var text = if recipe.has_windows {
    "Permitted intervals with these soaks:\n"
  } else {
    "Permitted intervals:\n"
  }

  for range in permitted { text.add("  {range_text(line, range)}\n") }
  text
}

fn range_text(line: Line, range: Range) -> Text {
  to = range.to else return "{show(line, range.from)} or more"
  if range.from.is_below(to) {
    "{show(line, range.from)} to {show(line, to)}"
  } else {
    "exactly {show(line, to)}"
  }
}

// `shortest` is in ticks, and `to_set` is in the line's parts.
pub fn cycles(shortest: Fraction, line: Line, to_set: Fraction) -> Text {
  "Shortest cycle: {times.show(shortest)}\nCycle to set: {show(line, to_set)}\n"
}

pub fn hoist_cycle(line: Line, interval: Fraction, entries: [Entry]) -> Text {
  var rows: List<List<Text>> = [["Start", "End", "Basket", "Hoist"]]
  for entry in entries {
    (basket, action) = match entry.action {
      :carry(job) => (basket_name(job.age), move_name(line, job.move))
      :travel => ("", "empty ({trip(line, entry.from, entry.to)})")
      :wait => ("", "wait at {line.stations[entry.to]}")
    }

    rows.push([show(line, entry.start), show(line, entry.end), basket, action])
  }

  "The hoist repeats this every {show(line, interval)}. Basket n enters at 0, and n-1 a cycle before.\n"
    + in_columns(rows)
}

fn basket_name(age: Size) -> Text {
  if age == 0 { "n" } else { "n-{age}" }
}

pub fn rejection(recipe: Recipe, interval: Fraction, clash: Clash) -> Text {
  proved require clash.happens(recipe.line, interval)

  line = recipe.line.value
  lag = interval.times(clash.cycles)
  (first, second, problem) = match clash.over {
    :hoist => (
      move_text(line, clash.first, whole(0)),
      move_text(line, clash.second, lag),
      hoist_problem(line, clash.shortfall(line, interval)),
    )
    :tank => (
      soak_text(line, clash.first, whole(0)),
      soak_text(line, clash.second, lag),
      "{line.stations[line.soak(clash.first).tank]} would hold both baskets at once.",
    )
  }

  no_choice = if recipe.has_windows {
    "\nNo choice of soaks permits it. With every soak at its least:"
  } else {
    ""
  }

  """
    An interval of {show(line, interval)} is forbidden.{no_choice}
    Baskets 1 and {clash.cycles + 1} enter {clash.cycles.with_noun("cycle", "cycles")} apart, at 0 and {show(line, lag)}.
      Basket 1: {first}
      Basket {clash.cycles + 1}: {second}
    {problem}

    """
}

fn move_text(line: Line, index: Size, launch: Fraction) -> Text {
  move = line.moves[index]
  "{move_name(line, index)} {during(line, launch, move.start, move.end)}"
}

fn move_name(line: Line, index: Size) -> Text {
  "move {index + 1} ({trip(line, line.moves[index].from, line.moves[index].to)})"
}

fn soak_text(line: Line, index: Size, launch: Fraction) -> Text {
  soak = line.soak(index)
  "soak {index + 1} ({line.stations[soak.tank]}) {during(line, launch, soak.start, soak.end)}"
}

fn trip(line: Line, from: Size, to: Size) -> Text { "{line.stations[from]} to {line.stations[to]}" }

fn during(line: Line, launch: Fraction, start: Time, end: Time) -> Text {
  "from {show(line, launch.plus(start))} to {show(line, launch.plus(end))}"
}

fn hoist_problem(line: Line, shortfall: Shortfall?) -> Text {
  short = shortfall else return "The hoist would have to carry both at once."
  "Between them, the hoist needs {show(line, whole(short.needs))} to travel empty from "
    + "{trip(line, short.from, short.to)}, and has {show(line, short.has)}."
}
