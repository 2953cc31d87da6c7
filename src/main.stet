// hoist [FILE] [--interval TIME | --step TIME]
//
// Exits with 1 if the interval is forbidden, 2 for bad input, and 3 if the output was lost.
import cli
import io
import system
import ./choice { Choice, is_between }
import ./fraction { Fraction, Positive, Rational }
import ./intervals
import ./line { Line }
import ./line_file
import ./recipe { Recipe, is_shortest, is_workable }
import ./report
import ./safety { is_safe }
import ./times
import ./timetable

// Finds the intervals at which baskets can enter a line of tanks that has one hoist.
data Options {
  file: cli.File?,  // the line's route and travel times (standard input if there's none)
  interval: Text?,  // test this interval, such as 42.5 or 100/3
  // find the shortest cycle for a timer with this step, such as 0.1 or 5
  step: Text?,
}

Options is cli.Cli {
  file as "FILE", interval as "-i --interval TIME", step as "--step TIME"
}

type BadInput { message: Text }

data Answer { text: Text, exit_code: u8 = 0 }

fn read_recipe(file: cli.File?) -> Recipe {
  bytes = io.reader_or_stdin(file?.path()).read_all() catch e { fail BadInput { message: "{e}" } }
  text = bytes.utf8() else fail BadInput { message: "the input isn't UTF-8 text" }
  line_file.parse(text) catch e {
    fail BadInput { message: "line {e.line_number}: {e.message}" }
  }
}

fn read_interval(text: Str) -> Fraction {
  times.parse_interval(text) else fail BadInput {
    message: "--interval has to be a time such as 42.5 or 100/3, above 0 and at most {times.max_interval}",
  }
}

fn read_step(text: Str) -> Positive {
  if times.parse_time(text) is some(ticks) and ticks > 0 { return ticks }
  fail BadInput {
    message: "--step has to be a time such as 0.1 or 5, above 0 and at most {times.max_time}, with up to 6 decimal places",
  }
}

fn answer_shortest_cycle(recipe: Recipe) -> Answer {
  // The timetable is for the shortest cycle.
  claim before timetable.entries(line, cycle) {
    recipe.allows(line) and is_shortest(recipe, cycle.exact().divided_by(line.parts), none)
  }

  // Its own soaks are safe at no shorter one.
  claim before timetable.entries(line, cycle) {
    every interval: Rational {
      if interval.numerator > 0 and interval.is_below(cycle.exact()) { not is_safe(line, interval) }
    }
  }

  // The ranges are for the same soaks as the timetable.
  claim before report.ranges(_, line, ranges) {
    intervals.are_permitted(ranges, line) and timetable.entries(line, _) called
  }

  quickest = choice.for_shortest_cycle(recipe)
  chosen = quickest.choice
  (soaks, moves) = soaks_and_timetable(recipe, chosen)
  ranges = report.ranges(recipe, chosen.line, quickest.permitted)
  shortest = report.show(chosen.line, chosen.interval)
  Answer { text: "{soaks}{ranges}\nShortest cycle: {shortest}\n\n{moves}" }
}

fn answer_step(recipe: Recipe, step: Positive) -> Answer {
  claim before report.cycles(shortest, line, to_set) {
    is_shortest(recipe, shortest.exact(), none) and timetable.entries(line, to_set) called
  }

  claim before timetable.entries(line, to_set) {
    recipe.allows(line) and is_shortest(recipe, to_set.exact().divided_by(line.parts), step)
  }

  setting = choice.for_step(recipe, step)
  (soaks, moves) = soaks_and_timetable(recipe, setting.to_set)
  cycles = report.cycles(setting.shortest, setting.to_set.line, setting.to_set.interval)
  Answer { text: "{cycles}\n{soaks}{moves}" }
}

fn answer_interval(recipe: Recipe, interval: Fraction) -> Answer {
  spec is_permitted = any line: Line { is_workable(recipe, line, interval.exact()) }

  claim result.exit_code == if is_permitted { 0 } else { 1 }
  claim before timetable.entries(line, cycle) {
    recipe.allows(line) and is_between(cycle.exact().divided_by(line.parts), interval, interval)
  }

  match choice.for_interval(recipe, interval) {
    :permitted(chosen) => {
      (soaks, moves) = soaks_and_timetable(recipe, chosen)
      shown = report.show(chosen.line, chosen.interval)
      Answer { text: "An interval of {shown} is permitted.\n\n{soaks}{moves}" }
    }
    :forbidden(clash) => Answer { text: report.rejection(recipe, interval, clash), exit_code: 1 }
  }
}

// Every option gets both from here, so they're always those of one line that the recipe allows.
fn soaks_and_timetable(recipe: Recipe, chosen: Choice) -> (Text, Text) {
  proved require chosen.works_for(recipe)
  claim before report.chosen_soaks(_, line) { line == chosen.line.value }
  claim before timetable.entries(line, interval) {
    line == chosen.line.value and interval == chosen.interval
  }

  entries = timetable.entries(chosen.line, chosen.interval)
  (
    report.chosen_soaks(recipe, chosen.line),
    report.hoist_cycle(chosen.line, chosen.interval, entries),
  )
}

fn answer(options: Options) -> Answer {
  if options.step is some(written) {
    if options.interval is not none {
      fail BadInput { message: "--step can't be used with --interval" }
    }

    step = read_step(written)
    return answer_step(read_recipe(options.file), step)
  }

  text = options.interval else return answer_shortest_cycle(read_recipe(options.file))
  interval = read_interval(text)
  answer_interval(read_recipe(options.file), interval)
}

fn main() -> u8 {
  options = cli.read<Options>("hoist") catch e { return cli.report(e) }
  result = answer(options) catch e {
    return io.report(2, "hoist: {system.unquoted_line(e.message)}")
  }

  io.with_stdout(add => add(result.text)) catch e {
    return io.report(3, "hoist: the output is incomplete: {e}")
  }

  result.exit_code
}
