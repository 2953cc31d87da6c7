// hoist [FILE] [--interval TIME]
//
// Exits with 1 if the interval is forbidden, 2 for bad input, and 3 if the output was lost.
import cli
import io
import system
import ./clash
import ./fraction { Fraction, Rational }
import ./intervals
import ./line { Line }
import ./line_file
import ./report
import ./safety { is_safe }
import ./times
import ./timetable

// Finds the intervals at which baskets can enter a line of tanks that has one hoist.
data Options {
  file: cli.File?,  // the line's route and travel times (standard input if there's none)
  interval: Text?,  // test this interval, such as 42.5 or 100/3
}

Options is cli.Cli { file as "FILE", interval as "-i --interval TIME" }

type BadInput { message: Text }

data Answer { text: Text, exit_code: u8 = 0 }

fn read_line(file: cli.File?) -> Line {
  bytes = io.reader_or_stdin(file?.path()).read_all() catch e { fail BadInput { message: "{e}" } }
  text = bytes.utf8() else fail BadInput { message: "the input isn't UTF-8 text" }
  line_file.parse(text) catch e {
    fail BadInput { message: "line {e.line_number}: {e.message}" }
  }
}

fn read_interval(text: Str) -> Fraction {
  times.parse_interval(text) else fail BadInput {
    message: "--interval has to be a time such as 42.5 or 100/3, above 0 and at most {times.max_interval}",
  }
}

fn solve(line: Line) -> Answer {
  // The timetable is for the shortest cycle. `timetable.steps` itself requires that it's safe.
  claim before timetable.steps(_, chosen) {
    every interval: Rational {
      if interval.numerator > 0 and interval.is_below(chosen.exact()) {
        not is_safe(line, interval)
      }
    }
  }

  permitted = intervals.permitted(line)
  shortest = permitted[0].from
  cycle = report.hoist_cycle(line, shortest, timetable.steps(line, shortest))
  Answer {
    text: "{report.ranges(line, permitted)}\nShortest cycle: {times.show(shortest)}\n\n{cycle}",
  }
}

fn judge(line: Line, interval: Fraction) -> Answer {
  claim result.exit_code == if is_safe(line, interval.exact()) { 0 } else { 1 }
  claim before timetable.steps(_, chosen) { chosen == interval }

  if clash.find(line, interval) is some(found) {
    return Answer { text: report.rejection(line, interval, found), exit_code: 1 }
  }

  cycle = report.hoist_cycle(line, interval, timetable.steps(line, interval))
  Answer { text: "An interval of {times.show(interval)} is permitted.\n\n{cycle}" }
}

fn answer(options: Options) -> Answer {
  text = options.interval else return solve(read_line(options.file))
  interval = read_interval(text)
  judge(read_line(options.file), interval)
}

fn main() -> u8 {
  options = cli.read<Options>("hoist") catch e { return cli.report(e) }
  result = answer(options) catch e {
    return io.report(2, "hoist: {system.unquoted_line(e.message)}")
  }

  io.with_stdout(add => add(result.text)) catch e {
    return io.report(3, "hoist: the output is incomplete: {e}")
  }

  result.exit_code
}
