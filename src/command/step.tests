// `--step`: the cycle to set, first with fixed soaks and then with windows.
import server/scenarios { CommandResult, run_command }
import ../fraction { whole }
import ../line_file
import ../main { with_tool }
import ../model
import ../sample_files { SampleFile }
import ./fixtures { evenly_spaced, four_laps, rinse, shared_rinse, twelve_tanks, windows }

test "a step brings the cycle up, and the timetable is for that cycle" with scenarios {
  with_tool(() => {
    expect run_command("rinse --step 5") == CommandResult {
      stdout: """
        Shortest cycle: 89
        Cycle to set: 90

        The hoist repeats this every 90. Basket n enters at 0, and n-1 a cycle before.
          Start  End  Basket  Hoist
          0      6    n       move 1 (In to Degrease)
          6      10           empty (Degrease to Rinse)
          10     23           wait at Rinse
          23     29   n-1     move 4 (Rinse to Out)
          29     35           empty (Out to Degrease)
          35     36           wait at Degrease
          36     42   n       move 2 (Degrease to Etch)
          42     62           wait at Etch
          62     68   n       move 3 (Etch to Rinse)
          68     74           empty (Rinse to In)
          74     90           wait at In

        """,
    }
  })
}

test "a cycle that's a whole number of steps stays as it is" with scenarios {
  with_tool(() => {
    expect run_command("rinse --step 0.5") == CommandResult {
      stdout: """
        Shortest cycle: 89
        Cycle to set: 89

        The hoist repeats this every 89. Basket n enters at 0, and n-1 a cycle before.
          Start  End  Basket  Hoist
          0      6    n       move 1 (In to Degrease)
          6      10           empty (Degrease to Rinse)
          10     24           wait at Rinse
          24     30   n-1     move 4 (Rinse to Out)
          30     36           empty (Out to Degrease)
          36     42   n       move 2 (Degrease to Etch)
          42     62           wait at Etch
          62     68   n       move 3 (Etch to Rinse)
          68     74           empty (Rinse to In)
          74     89           wait at In

        """,
    }
  })
}

test "a cycle in thirds is brought up to a tenth" with scenarios {
  input = """
    load In
    move 3
    soak Clean 35
    move 3
    soak Rinse 40
    move 3
    soak Etch 50
    move 3
    soak Seal 40
    move 3
    unload Out
    {evenly_spaced("In Clean Rinse Etch Seal Out", "1")}
    """
  with_tool(() => {
    expect run_command("--step 0.1", input: input) == CommandResult {
      stdout: """
        Shortest cycle: 61 2/3
        Cycle to set: 61.7

        The hoist repeats this every 61.7. Basket n enters at 0, and n-1 a cycle before.
          Start  End   Basket  Hoist
          0      3     n       move 1 (In to Clean)
          3      5             empty (Clean to Etch)
          5      10.6          wait at Etch
          10.6   13.6  n-2     move 4 (Etch to Seal)
          13.6   15.6          empty (Seal to Rinse)
          15.6   19.3          wait at Rinse
          19.3   22.3  n-1     move 3 (Rinse to Etch)
          22.3   24.3          empty (Etch to Clean)
          24.3   38            wait at Clean
          38     41    n       move 2 (Clean to Rinse)
          41     43            empty (Rinse to Seal)
          43     53.6          wait at Seal
          53.6   56.6  n-2     move 5 (Seal to Out)
          56.6   61.6          empty (Out to In)
          61.6   61.7          wait at In

        """,
    }
  })
}

test "a step may be longer than the cycle" with scenarios {
  with_tool(() => {
    expect run_command("rinse --step 200") == CommandResult {
      stdout: """
        Shortest cycle: 89
        Cycle to set: 200

        The hoist repeats this every 200. Basket n enters at 0, and n-1 a cycle before.
          Start  End  Basket  Hoist
          0      6    n       move 1 (In to Degrease)
          6      36           wait at Degrease
          36     42   n       move 2 (Degrease to Etch)
          42     62           wait at Etch
          62     68   n       move 3 (Etch to Rinse)
          68     113          wait at Rinse
          113    119  n       move 4 (Rinse to Out)
          119    127          empty (Out to In)
          127    200          wait at In

        """,
    }
  })
}

test "a route with no tanks gets a cycle to set" with scenarios {
  input = """
    load In
    move 2.5
    unload Out
    empty In Out
    In 0 1
    Out 0.25 0
    """
  with_tool(() => {
    expect run_command("--step 2", input: input) == CommandResult {
      stdout: """
        Shortest cycle: 2.75
        Cycle to set: 4

        The hoist repeats this every 4. Basket n enters at 0, and n-1 a cycle before.
          Start  End   Basket  Hoist
          0      2.5   n       move 1 (In to Out)
          2.5    2.75          empty (Out to In)
          2.75   4             wait at In

        """,
    }
  })
}

test "the last step counts" with scenarios {
  with_tool(() => {
    expect run_command("rinse --step {each("200", "0")} --step 5") == run_command("rinse --step 5")
  })
}

test "a forbidden number of steps is passed over" with scenarios {
  with_tool(() => {
    expect_setting(rinse, "103", "89", "103")
    expect_setting(rinse, "103.000001", "89", "206.000002")
    expect_setting(rinse, "35", "89", "140")
    expect_setting(shared_rinse, "2", "102 2/3", "112")
    expect_setting(shared_rinse, "5", "102 2/3", "200")
  })
}

type Sevenths = Int where 7 <= it <= 400

test "a generated file gets the first number of steps that has no clash" (
  file: SampleFile,
  sevenths: Sevenths,
) with scenarios {
  meant = file.line()
  step = file.scale.ticks * sevenths / 7
  var to_set = whole(step)
  while model.verdicts(meant, to_set)[0].contains("is forbidden") { to_set = to_set.plus(step) }
  with_tool(() => {
    shortest = run_command("", input: file.text()).stdout.split_text("\n\n").list()[1]
    expect run_command("--step {model.written(step)}", input: file.text()) == CommandResult {
      stdout: "{shortest}\nCycle to set: {model.written_fraction(to_set)}\n\n"
        + model.timetable(meant, to_set),
    }
  })
}

test "the soaks are chosen for the cycle to set" with scenarios {
  with_tool(() => {
    expect run_command("windows --step 5") == CommandResult {
      stdout: """
        Shortest cycle: 74
        Cycle to set: 75

        Chosen soaks:
          Soak  Tank      Least  Most  Chosen
          1     Degrease  30     40    30
          2     Etch      20     20    20
          3     Rinse     45     60    51

        The hoist repeats this every 75. Basket n enters at 0, and n-1 a cycle before.
          Start  End  Basket  Hoist
          0      6    n       move 1 (In to Degrease)
          6      36           wait at Degrease
          36     42   n       move 2 (Degrease to Etch)
          42     44           empty (Etch to Rinse)
          44     50   n-1     move 4 (Rinse to Out)
          50     54           empty (Out to Etch)
          54     62           wait at Etch
          62     68   n       move 3 (Etch to Rinse)
          68     74           empty (Rinse to In)
          74     75           wait at In

        """,
    }
  })
}

test "twelve tanks get soaks for a cycle in whole seconds" with scenarios {
  with_tool(() => {
    expect run_command("--step 1", input: twelve_tanks) == CommandResult {
      stdout: """
        Shortest cycle: 491 2/3
        Cycle to set: 492

        Chosen soaks:
          Soak  Tank  Least  Most  Chosen
          1     T1    300    330   300
          2     T2    180    180   180
          3     T3    120    120   120
          4     T4    45     45    45
          5     T5    300    330   300
          6     T6    45     75    69
          7     T7    300    330   309
          8     T8    120    240   126
          9     T9    60     60    60
          10    T10   300    600   360
          11    T11   180    180   180
          12    T12   120    150   120

        The hoist repeats this every 492. Basket n enters at 0, and n-1 a cycle before.
          Start  End  Basket  Hoist
          0      17   n       move 1 (Dock to T1)
          17     19           empty (T1 to T2)
          19     22           wait at T2
          22     39   n-1     move 3 (T2 to T3)
          39     43           empty (T3 to T5)
          43     46           wait at T5
          46     63   n-2     move 6 (T5 to T6)
          63     71           empty (T6 to T10)
          71     88   n-4     move 11 (T10 to T11)
          88     94           empty (T11 to T8)
          94     109          wait at T8
          109    126  n-3     move 9 (T8 to T9)
          126    132          empty (T9 to T6)
          132    149  n-2     move 7 (T6 to T7)
          149    157          empty (T7 to T3)
          157    159          wait at T3
          159    176  n-1     move 4 (T3 to T4)
          176    186          empty (T4 to T9)
          186    203  n-3     move 10 (T9 to T10)
          203    215          empty (T10 to T4)
          215    221          wait at T4
          221    238  n-1     move 5 (T4 to T5)
          238    250          empty (T5 to T11)
          250    268          wait at T11
          268    285  n-4     move 12 (T11 to T12)
          285    307          empty (T12 to T1)
          307    317          wait at T1
          317    334  n       move 2 (T1 to T2)
          334    354          empty (T2 to T12)
          354    405          wait at T12
          405    444  n-4     move 13 (T12 to Dock)
          444    458          empty (Dock to T7)
          458    475  n-2     move 8 (T7 to T8)
          475    491          empty (T8 to Dock)
          491    492          wait at Dock

        """,
    }
  })
}

test "with windows, a number of steps is passed over only if no soaks permit it" with scenarios {
  with_tool(() => {
    expect_setting(windows, "17", "74", "102")   // No soaks permit 85.
    expect_setting(windows, "22.5", "74", "90")  // Those for 74 don't permit 90.
    expect_setting(windows, "35", "74", "105")   // The least soaks don't permit 105.
  })
}

test "a line with too many moves for tours still gets its cycle to set" with scenarios {
  var soaks = "Chosen soaks:\n  Soak  Tank  Least  Most  Chosen\n"
  for soak in 1..=64 {
    tank = (soak - 1) % 16 + 1
    (most, chosen) = (if tank == 8 { 30 } else { 20 }, if soak == 40 { 21 } else { 20 })
    soaks.add("  {"{soak}".pad_end(6)}{"T{tank}".pad_end(6)}20     {most}    {chosen}\n")
  }

  moves = model.timetable(line_file.parse(four_laps("21")).line, whole(280_000_000))
  with_tool(() => {
    expect run_command("--step 10", input: four_laps("20 to 30"))
      == CommandResult { stdout: "Shortest cycle: 204.25\nCycle to set: 280\n\n{soaks}\n{moves}" }
  })
}

// Expects these two cycles, and then the soaks and timetable that `--interval` gives for the
// second.
pub fn expect_setting(input: Str, step: Str, shortest: Str, to_set: Str) {
  verdict = run_command("-i {to_set}", input: input).stdout
  rest =
    verdict.strip_prefix("An interval of {to_set} is permitted.\n") else panic("it's forbidden")
  expect run_command("--step {step}", input: input)
    == CommandResult { stdout: "Shortest cycle: {shortest}\nCycle to set: {to_set}\n{rest}" }
}
