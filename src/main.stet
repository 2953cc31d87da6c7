// hoist [FILE] [--interval TIME | --step TIME]
//
// Exits with 1 if the interval is forbidden, 2 for bad input, and 3 if the output was lost.
import cli
import io
import system
import ./choice { is_between, is_quickest, is_unbeaten }
import ./clash
import ./fraction { Fraction, Positive, Rational, whole }
import ./intervals
import ./line { Line }
import ./line_file
import ./recipe { Recipe, is_workable }
import ./report
import ./safety { is_safe, permits }
import ./times
import ./timetable

// Finds the intervals at which baskets can enter a line of tanks that has one hoist.
data Options {
  file: cli.File?,  // the line's route and travel times (standard input if there's none)
  interval: Text?,  // test this interval, such as 42.5 or 100/3
  // find the shortest cycle for a timer with this step, such as 0.1 or 5
  step: Text?,
}

Options is cli.Cli {
  file as "FILE", interval as "-i --interval TIME", step as "--step TIME"
}

type BadInput { message: Text }

data Answer { text: Text, exit_code: u8 = 0 }

fn read_line(file: cli.File?) -> Recipe {
  bytes = io.reader_or_stdin(file?.path()).read_all() catch e { fail BadInput { message: "{e}" } }
  text = bytes.utf8() else fail BadInput { message: "the input isn't UTF-8 text" }
  line_file.parse(text) catch e {
    fail BadInput { message: "line {e.line_number}: {e.message}" }
  }
}

fn read_interval(text: Str) -> Fraction {
  times.parse_interval(text) else fail BadInput {
    message: "--interval has to be a time such as 42.5 or 100/3, above 0 and at most {times.max_interval}",
  }
}

fn read_step(text: Str) -> Positive {
  if times.parse_time(text) is some(ticks) and ticks > 0 { return ticks }
  fail BadInput {
    message: "--step has to be a time such as 0.1 or 5, above 0 and at most {times.max_time}, with up to 6 decimal places",
  }
}

// It's the shortest of the cycles that suit the step, and at which the recipe can be run.
spec fn is_shortest(recipe: Recipe, ticks: Rational, step: Positive?) -> Bool {
  ticks.suits(step)
    and if recipe.has_windows {
      any line: Line { is_workable(recipe, line, ticks) } and is_unbeaten(recipe, ticks, step)
    } else {
      permits(recipe.line, ticks) and every other: Rational {
        if permits(recipe.line, other) and other.suits(step) { not other.is_below(ticks) }
      }
    }
}

fn solve(recipe: Recipe) -> Answer {
  // The timetable is for the shortest cycle. `timetable.steps` itself requires that it's safe.
  claim before timetable.steps(line, chosen) {
    every interval: Rational {
      if interval.numerator > 0 and interval.is_below(chosen.exact()) {
        not is_safe(line, interval)
      }
    }
  }

  // So it's the same shortest cycle that `solve_in_steps` gives.
  claim before timetable.steps(line, chosen) {
    is_shortest(recipe, chosen.exact().divided_by(line.parts), none)
  }

  if not recipe.has_windows { return solution(recipe, recipe.line) }
  solution(recipe, choice.for_shortest_cycle(recipe).line)
}

fn solution(recipe: Recipe, line: Line) -> Answer {
  proved require if recipe.has_windows { is_quickest(recipe, line) } else { line == recipe.line }

  // The soaks, the ranges and the timetable are all those of one line.
  claim before report.chosen_soaks(_, shown) { shown == line }
  claim before intervals.permitted(shown) { shown == line }
  claim before timetable.steps(shown, _) { shown == line }

  permitted = intervals.permitted(line)
  shortest = permitted[0].from
  proof shortest_of_quickest(recipe, line, shortest)
  cycle = report.hoist_cycle(line, shortest, timetable.steps(line, shortest))
  soaks = report.chosen_soaks(recipe, line)
  ranges = report.ranges(line, permitted, recipe.has_windows)
  Answer { text: "{soaks}{ranges}\nShortest cycle: {report.show(line, shortest)}\n\n{cycle}" }
}

proof fn shortest_of_quickest(recipe: Recipe, line: Line, cycle: Fraction) {
  require if recipe.has_windows { is_quickest(recipe, line) } else { line == recipe.line }
  require cycle.numerator > 0, is_safe(line, cycle.exact())
  require every other: Rational {
    if other.numerator > 0 and other.is_below(cycle.exact()) { not is_safe(line, other) }
  }

  claim is_shortest(recipe, cycle.exact().divided_by(line.parts), none)

  if recipe.has_windows {
    choice.quickest_is_unbeaten(recipe, choice.Choice { line, interval: cycle })
  }
}

fn solve_in_steps(recipe: Recipe, step: Positive) -> Answer {
  claim before setting(_, shortest, _, _) { is_shortest(recipe, shortest.exact(), none) }
  claim before timetable.steps(line, to_set) {
    is_shortest(recipe, to_set.exact().divided_by(line.parts), step)
      and if recipe.has_windows { recipe.allows(line) } else { line == recipe.line }
  }

  if recipe.has_windows {
    quickest = choice.for_shortest_cycle(recipe)
    chosen = choice.for_step(recipe, quickest, step)
    shortest = quickest.interval.divided_by(quickest.line.parts)
    return setting(recipe, shortest, chosen.line, chosen.interval)
  }

  permitted = intervals.permitted(recipe.line)
  to_set = whole(intervals.first_in_steps(permitted, step))
  setting(recipe, permitted[0].from, recipe.line, to_set)
}

// `shortest` is in ticks, and `to_set` is in the line's parts.
fn setting(recipe: Recipe, shortest: Fraction, line: Line, to_set: Fraction) -> Answer {
  proved require is_safe(line, to_set.exact())
  claim before report.chosen_soaks(_, shown) { shown == line }
  claim before timetable.steps(shown, interval) { shown == line and interval == to_set }

  cycles = "Shortest cycle: {times.show(shortest)}\nCycle to set: {report.show(line, to_set)}\n"
  soaks = report.chosen_soaks(recipe, line)
  cycle = report.hoist_cycle(line, to_set, timetable.steps(line, to_set))
  Answer { text: "{cycles}\n{soaks}{cycle}" }
}

fn judge(recipe: Recipe, interval: Fraction) -> Answer {
  spec is_permitted = if recipe.has_windows {
    any line: Line { is_workable(recipe, line, interval.exact()) }
  } else {
    is_safe(recipe.line, interval.exact())
  }

  claim result.exit_code == if is_permitted { 0 } else { 1 }
  claim before timetable.steps(line, chosen) {
    if recipe.has_windows {
      recipe.allows(line) and is_between(chosen.exact().divided_by(line.parts), interval, interval)
    } else {
      line == recipe.line and chosen == interval
    }
  }

  if recipe.has_windows and choice.for_interval(recipe, interval) is some(chosen) {
    return approval(recipe, chosen.line, chosen.interval)
  }

  if clash.find(recipe.line, interval) is some(found) {
    text = report.rejection(recipe.line, interval, found, recipe.has_windows)
    return Answer { text, exit_code: 1 }
  }

  if recipe.has_windows { panic("the search missed the least soaks") }
  approval(recipe, recipe.line, interval)
}

fn approval(recipe: Recipe, line: Line, interval: Fraction) -> Answer {
  proved require is_safe(line, interval.exact())
  claim before report.chosen_soaks(_, shown) { timetable.steps(shown, _) called }

  cycle = report.hoist_cycle(line, interval, timetable.steps(line, interval))
  soaks = report.chosen_soaks(recipe, line)
  Answer { text: "An interval of {report.show(line, interval)} is permitted.\n\n{soaks}{cycle}" }
}

fn answer(options: Options) -> Answer {
  if options.step is some(written) {
    if options.interval is not none {
      fail BadInput { message: "--step can't be used with --interval" }
    }

    step = read_step(written)
    return solve_in_steps(read_line(options.file), step)
  }

  text = options.interval else return solve(read_line(options.file))
  interval = read_interval(text)
  judge(read_line(options.file), interval)
}

fn main() -> u8 {
  options = cli.read<Options>("hoist") catch e { return cli.report(e) }
  result = answer(options) catch e {
    return io.report(2, "hoist: {system.unquoted_line(e.message)}")
  }

  io.with_stdout(add => add(result.text)) catch e {
    return io.report(3, "hoist: the output is incomplete: {e}")
  }

  result.exit_code
}
