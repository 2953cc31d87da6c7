// Fixed soaks with `--interval`: its timetable, or the clash that forbids it.
import server/scenarios { CommandResult, run_command }
import ../fraction { Fraction }
import ../intervals
import ../line_file
import ../main { forbidden, with_tool }
import ../model
import ../sample_files { Nudge, SampleFile }
import ./fixtures { long_file, rinse_with, round_trip }

test "a permitted interval gets its own timetable" with scenarios {
  with_tool(() => {
    expect run_command("rinse -i 103") == CommandResult {
      stdout: """
        An interval of 103 is permitted.

        The hoist repeats this every 103. Basket n enters at 0, and n-1 a cycle before.
          Start  End  Basket  Hoist
          0      6    n       move 1 (In to Degrease)
          6      10           empty (Degrease to Rinse)
          10     16   n-1     move 4 (Rinse to Out)
          16     22           empty (Out to Degrease)
          22     36           wait at Degrease
          36     42   n       move 2 (Degrease to Etch)
          42     62           wait at Etch
          62     68   n       move 3 (Etch to Rinse)
          68     74           empty (Rinse to In)
          74     103          wait at In

        """,
    }
  })
}

test "the last interval counts" with scenarios {
  with_tool(() => {
    expect run_command("--interval 1 --interval 113", input: round_trip) == CommandResult {
      stdout: """
        An interval of 113 is permitted.

        The hoist repeats this every 113. Basket n enters at 0, and n-1 a cycle before.
          Start  End  Basket  Hoist
          0      5    n       move 1 (Dock to Clean)
          5      7            empty (Clean to Etch)
          7      13   n-1     move 4 (Etch to Rinse)
          13     28           wait at Rinse
          28     37   n-1     move 5 (Rinse to Dock)
          37     38           empty (Dock to Clean)
          38     45           wait at Clean
          45     50   n       move 2 (Clean to Rinse)
          50     60           wait at Rinse
          60     65   n       move 3 (Rinse to Etch)
          65     71           empty (Etch to Dock)
          71     113          wait at Dock

        """,
    }
  })
}

test "an empty trip takes the time of its own direction" with scenarios {
  with_tool(() => {
    expect run_command("uphill -i 90").stdout.ends_with("""
        70     78   n       move 4 (Rinse to Out)
        78     85           empty (Out to In)
        85     90           wait at In

      """)
    expect run_command("uphill -i 84.5").stdout
      .ends_with("the hoist needs 7 to travel empty from Out to In, and has 6.5.\n")
  })
}

test "a clash in a tank names the two soaks" with scenarios {
  with_tool(() => {
    expect run_command("rinse -i 100/3") == forbidden("""
      An interval of 33 1/3 is forbidden.
      Baskets 1 and 2 enter 1 cycle apart, at 0 and 33 1/3.
        Basket 1: soak 3 (Rinse) from 68 to 113
        Basket 2: soak 3 (Rinse) from 101 1/3 to 146 1/3
      Rinse would hold both baskets at once.
      """)
  })
}

test "on a route that returns to a tank, each basket's own soak is named" with scenarios {
  with_tool(() => {
    expect run_command("uphill -i 55") == forbidden("""
      An interval of 55 is forbidden.
      Baskets 1 and 2 enter 1 cycle apart, at 0 and 55.
        Basket 1: soak 3 (Rinse) from 58 to 70
        Basket 2: soak 1 (Rinse) from 60 to 70
      Rinse would hold both baskets at once.
      """)
  })
}

test "a clash in a shared tank may be at a fraction" with scenarios {
  with_tool(() => {
    expect run_command("-i 199/3", input: round_trip) == forbidden("""
      An interval of 66 1/3 is forbidden.
      Baskets 1 and 2 enter 1 cycle apart, at 0 and 66 1/3.
        Basket 1: soak 4 (Rinse) from 126 to 141
        Basket 2: soak 2 (Rinse) from 116 1/3 to 126 1/3
      Rinse would hold both baskets at once.
      """)
  })
}

test "a clash over the hoist names the two moves, whichever comes first" with scenarios {
  with_tool(() => {
    expect run_command("rinse -i 60") == forbidden("""
      An interval of 60 is forbidden.
      Baskets 1 and 2 enter 1 cycle apart, at 0 and 60.
        Basket 1: move 3 (Etch to Rinse) from 62 to 68
        Basket 2: move 1 (In to Degrease) from 60 to 66
      The hoist would have to carry both at once.
      """)
    expect run_command("rinse -i 73.5") == forbidden("""
      An interval of 73.5 is forbidden.
      Baskets 1 and 2 enter 1 cycle apart, at 0 and 73.5.
        Basket 1: move 3 (Etch to Rinse) from 62 to 68
        Basket 2: move 1 (In to Degrease) from 73.5 to 79.5
      Between them, the hoist needs 6 to travel empty from Rinse to In, and has 5.5.
      """)
    expect run_command("rinse -i 106") == forbidden("""
      An interval of 106 is forbidden.
      Baskets 1 and 2 enter 1 cycle apart, at 0 and 106.
        Basket 1: move 4 (Rinse to Out) from 113 to 119
        Basket 2: move 1 (In to Degrease) from 106 to 112
      Between them, the hoist needs 4 to travel empty from Degrease to Rinse, and has 1.
      """)
  })
}

test "two moves that only touch lack time to travel, and aren't carried at once" with scenarios {
  with_tool(() => {
    expect run_command("uphill -i 78") == forbidden("""
      An interval of 78 is forbidden.
      Baskets 1 and 2 enter 1 cycle apart, at 0 and 78.
        Basket 1: move 4 (Rinse to Out) from 70 to 78
        Basket 2: move 1 (In to Rinse) from 78 to 83
      Between them, the hoist needs 7 to travel empty from Out to In, and has 0.
      """)
    expect run_command("rinse -i 107") == forbidden("""
      An interval of 107 is forbidden.
      Baskets 1 and 2 enter 1 cycle apart, at 0 and 107.
        Basket 1: move 4 (Rinse to Out) from 113 to 119
        Basket 2: move 1 (In to Degrease) from 107 to 113
      Between them, the hoist needs 4 to travel empty from Degrease to Rinse, and has 0.
      """)
  })
}

test "a clash may be several cycles apart" with scenarios {
  input = rinse_with("Etch 20", "Etch 40")
  with_tool(() => {
    expect run_command("-i 66", input: input) == forbidden("""
      An interval of 66 is forbidden.
      Baskets 1 and 3 enter 2 cycles apart, at 0 and 132.
        Basket 1: move 4 (Rinse to Out) from 133 to 139
        Basket 3: move 1 (In to Degrease) from 132 to 138
      The hoist would have to carry both at once.
      """)
  })
}

test "an end of a range gets its timetable, and a hair beyond it gets a true clash" (
  file: SampleFile,
  pick: u8,
  is_upper_end: Bool,
) with scenarios {
  ranges = intervals.permitted(file.line())
  range = ranges[pick % ranges.size]
  (end, outward) = if is_upper_end and range.to is some(to) { (to, 1) } else { (range.from, -1) }
  with_tool(() => {
    expect_verdict(file, end)
    expect_verdict(file, Fraction {
      numerator: end.numerator * 101 + outward,
      denominator: end.denominator * 101,
    })
  })
}

type Cycles = Int where 1 <= it <= 4

test "an interval at which two moves touch, or nearly do, gets a true verdict" (
  file: SampleFile,
  picks: (u8, u8),
  cycles: Cycles,
  nudge: Nudge,
) with scenarios {
  moves = file.line().moves
  lag = (moves[picks.0 % moves.size].end - moves[picks.1 % moves.size].start).abs()
  interval = Fraction { numerator: max(7 * lag + nudge, 1), denominator: 7 * cycles }
  with_tool(() => expect_verdict(file, interval))
}

// Generated lines are too short to clash more than two cycles apart, except by luck.
test "a long line gets true verdicts, with clashes up to eight cycles apart" with scenarios {
  input = long_file()
  long = line_file.parse(input).line
  with_tool(() => {
    var printed = ""
    for thirds in 150..300 {
      interval = Fraction { numerator: thirds * 1_000_000, denominator: 3 }
      result = run_command("-i {thirds}/3", input: input)
      expect model.verdicts(long, interval).has(result.stdout)
      printed.add(result.stdout)
    }

    for cycles in 2..=8 { expect printed.contains("enter {cycles} cycles apart") }
  })
}

// Asks about the interval as the program would print it, and then as a ratio in no lowest terms.
fn expect_verdict(file: SampleFile, interval: Fraction) {
  verdicts = model.verdicts(file.line(), interval)
  exit_code: u8 = if verdicts[0].contains("is permitted") { 0 } else { 1 }
  ratio = "{interval.numerator}/{interval.denominator * 1_000_000}"
  for spelling in [model.written_fraction(interval), ratio] {
    result = run_command("-i '{spelling}'", input: file.text())
    expect verdicts.has(result.stdout)
    expect result == CommandResult { exit_code, stdout: result.stdout }
  }
}
