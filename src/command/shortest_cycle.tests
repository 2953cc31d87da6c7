// Fixed soaks with no option: the permitted ranges, the shortest cycle and its timetable.
import server/scenarios { CommandResult, run_command }
import ../intervals
import ../line_file
import ../main { with_tool }
import ../model
import ../sample_files { SampleFile }
import ./fixtures { long_file, round_trip, shared_rinse }

test "prints the permitted ranges, the shortest cycle and the hoist's moves" with scenarios {
  with_tool(() => {
    expect run_command("", input: shared_rinse) == CommandResult {
      stdout: """
        Permitted intervals:
          102 2/3 to 103
          exactly 112
          197 to 206
          224 to 237
          256 to 294
          308 or more

        Shortest cycle: 102 2/3

        The hoist repeats this every 102 2/3. Basket n enters at 0, and n-1 a cycle before.
          Start   End      Basket  Hoist
          0       3        n       move 1 (Dock to Clean)
          3       6                empty (Clean to Neutral)
          6       6 2/3            wait at Neutral
          6 2/3   10 2/3   n-2     move 5 (Neutral to Rinse)
          10 2/3  35 2/3           wait at Rinse
          35 2/3  40 2/3   n-2     move 6 (Rinse to Seal)
          40 2/3  44 2/3           empty (Seal to Clean)
          44 2/3  53               wait at Clean
          53      56       n       move 2 (Clean to Rinse)
          56      57               empty (Rinse to Etch)
          57      66 1/3           wait at Etch
          66 1/3  69 1/3   n-1     move 4 (Etch to Neutral)
          69 1/3  71 1/3           empty (Neutral to Rinse)
          71 1/3  86               wait at Rinse
          86      89       n       move 3 (Rinse to Etch)
          89      91               empty (Etch to Seal)
          91      95 2/3           wait at Seal
          95 2/3  102 2/3  n-2     move 7 (Seal to Dock)

        """,
    }
  })
}

test "a route may return to a tank and to its dock, with slower trips back" with scenarios {
  with_tool(() => {
    expect run_command("", input: round_trip) == CommandResult {
      stdout: """
        Permitted intervals:
          106 to 113
          130 to 135
          150 or more

        Shortest cycle: 106

        The hoist repeats this every 106. Basket n enters at 0, and n-1 a cycle before.
          Start  End  Basket  Hoist
          0      5    n       move 1 (Dock to Clean)
          5      7            empty (Clean to Etch)
          7      14           wait at Etch
          14     20   n-1     move 4 (Etch to Rinse)
          20     35           wait at Rinse
          35     44   n-1     move 5 (Rinse to Dock)
          44     45           empty (Dock to Clean)
          45     50   n       move 2 (Clean to Rinse)
          50     60           wait at Rinse
          60     65   n       move 3 (Rinse to Etch)
          65     71           empty (Etch to Dock)
          71     106          wait at Dock

        """,
    }
  })
}

test "a route with no tanks only needs the hoist to get back" with scenarios {
  input = "load A\nmove 2.5\nunload B\nempty A B\nA 0 1\nB 0.25 0\n"
  with_tool(() => {
    expect run_command("", input: input).stdout
      .starts_with("Permitted intervals:\n  2.75 or more\n")
  })
}

// The ranges come from the proved function, but on a line that never went through the reader.
test "a generated file gets its ranges and timetable, to the last digit" (file: SampleFile)
    with scenarios {
  meant = file.line()
  with_tool(() => {
    expect run_command("", input: file.text())
      == CommandResult { stdout: model.solution(meant, intervals.permitted(meant)) }
  })
}

// Generated lines seldom have more than a few ranges.
test "a long line gets every one of its many ranges" with scenarios {
  long = line_file.parse(long_file()).line
  ranges = intervals.permitted(long)
  expect ranges.size > 20
  with_tool(() => {
    expect run_command("", input: long_file())
      == CommandResult { stdout: model.solution(long, ranges) }
  })
}
