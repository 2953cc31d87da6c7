// Runs the real main on a simulated machine. The tests in command/ use this, with a file for each
// subject.
import server/scenarios { CommandResult, run_command, start_command }
import ./fraction { whole }
import ./model
import ./sample_files { SampleFile }
import ./command/fixtures {
  evenly_spaced, four_laps, like_tanks, rinse, shared_rinse, twelve_tanks, uphill, widest_window,
  windows,
}

pub fn with_tool(scene: fn()) {
  scenarios.run(
    main,
    autostart: false,
    files: [("rinse", rinse), ("uphill", uphill), ("windows", windows)],
    scene,
  )
}

pub fn forbidden(text: Str) -> CommandResult { CommandResult { exit_code: 1, stdout: "{text}\n" } }

pub fn refused(message: Str) -> CommandResult {
  CommandResult { exit_code: 2, stderr: "hoist: {message}\n" }
}

test "the longest times and the finest fraction don't overflow" with scenarios {
  input = """
    load A
    move 0.000001
    soak T 999999999.999998
    move 0.000001
    unload B
    empty A T B
    A 0 0 0
    T 1000000000 0 0
    B 1000000000 1000000000 0
    """
  with_tool(() => {
    expect run_command("", input: input).stdout.contains("Shortest cycle: 2000000000\n")
    finest = "'1999999999 9223372036854775806/9223372036854775807'"
    expect run_command("-i {finest}", input: input).exit_code == 1
    expect run_command("-i {finest.replace("1999", "9999")}", input: input).exit_code == 0
  })
}

test "a reader that goes away ends the tool with 141" with scenarios {
  with_tool(() => {
    process = start_command("rinse -i 1")
    process.close_output()
    expect process.wait_for_exit(1m) == 141
  })
}

test "the soaks are chosen for the shortest cycle" with scenarios {
  with_tool(() => {
    expect run_command("windows") == CommandResult {
      stdout: """
        Chosen soaks:
          Soak  Tank      Least  Most  Chosen
          1     Degrease  30     40    30
          2     Etch      20     20    20
          3     Rinse     45     60    50

        Permitted intervals with these soaks:
          exactly 74
          94 to 108
          132 or more

        Shortest cycle: 74

        The hoist repeats this every 74. Basket n enters at 0, and n-1 a cycle before.
          Start  End  Basket  Hoist
          0      6    n       move 1 (In to Degrease)
          6      36           wait at Degrease
          36     42   n       move 2 (Degrease to Etch)
          42     44           empty (Etch to Rinse)
          44     50   n-1     move 4 (Rinse to Out)
          50     54           empty (Out to Etch)
          54     62           wait at Etch
          62     68   n       move 3 (Etch to Rinse)
          68     74           empty (Rinse to In)

        """,
    }
  })
}

test "the soaks are chosen afresh for an interval" with scenarios {
  with_tool(() => {
    expect run_command("windows --interval '104 1/3'") == CommandResult {
      stdout: """
        An interval of 104 1/3 is permitted.

        Chosen soaks:
          Soak  Tank      Least  Most  Chosen
          1     Degrease  30     40    30
          2     Etch      20     20    20
          3     Rinse     45     60    46 1/3

        The hoist repeats this every 104 1/3. Basket n enters at 0, and n-1 a cycle before.
          Start  End      Basket  Hoist
          0      6        n       move 1 (In to Degrease)
          6      10               empty (Degrease to Rinse)
          10     16       n-1     move 4 (Rinse to Out)
          16     22               empty (Out to Degrease)
          22     36               wait at Degrease
          36     42       n       move 2 (Degrease to Etch)
          42     62               wait at Etch
          62     68       n       move 3 (Etch to Rinse)
          68     74               empty (Rinse to In)
          74     104 1/3          wait at In

        """,
    }
  })
}

test "an interval above the shortest cycle may have no choice" with scenarios {
  with_tool(() => {
    expect run_command("windows --interval 85") == forbidden("""
      An interval of 85 is forbidden.
      No choice of soaks permits it. With every soak at its least:
      Baskets 1 and 2 enter 1 cycle apart, at 0 and 85.
        Basket 1: move 4 (Rinse to Out) from 113 to 119
        Basket 2: move 2 (Degrease to Etch) from 121 to 127
      Between them, the hoist needs 6 to travel empty from Out to Degrease, and has 2.
      """)
  })
}

test "each visit to a tank has its own window" with scenarios {
  input = """
    load Dock
    move 3
    soak Clean 50 to 60
    move 3
    soak Rinse 30 to 45
    move 3
    soak Etch 80
    move 3
    soak Neutral 40 to 60
    move 4
    soak Rinse 25 to 30
    move 5
    soak Seal 55 to 70
    move 7
    unload Dock
    {evenly_spaced("Dock Clean Rinse Etch Neutral Seal", "1")}
    """
  with_tool(() => {
    expect run_command("", input: input) == CommandResult {
      stdout: """
        Chosen soaks:
          Soak  Tank     Least  Most  Chosen
          1     Clean    50     60    53
          2     Rinse    30     45    30
          3     Etch     80     80    80
          4     Neutral  40     60    43
          5     Rinse    25     30    25
          6     Seal     55     70    55

        Permitted intervals with these soaks:
          exactly 100
          104 2/3 to 106
          200 to 212
          227 to 243
          259 to 300
          314 or more

        Shortest cycle: 100

        The hoist repeats this every 100. Basket n enters at 0, and n-1 a cycle before.
          Start  End  Basket  Hoist
          0      3    n       move 1 (Dock to Clean)
          3      7            empty (Clean to Seal)
          7      14   n-3     move 7 (Seal to Dock)
          14     18           empty (Dock to Neutral)
          18     22   n-2     move 5 (Neutral to Rinse)
          22     47           wait at Rinse
          47     52   n-2     move 6 (Rinse to Seal)
          52     56           empty (Seal to Clean)
          56     59   n       move 2 (Clean to Rinse)
          59     60           empty (Rinse to Etch)
          60     72           wait at Etch
          72     75   n-1     move 4 (Etch to Neutral)
          75     77           empty (Neutral to Rinse)
          77     89           wait at Rinse
          89     92   n       move 3 (Rinse to Etch)
          92     95           empty (Etch to Dock)
          95     100          wait at Dock

        """,
    }
  })
}

test "a tie goes to the least total soak time" with scenarios {
  input = """
    load In
    move 3
    soak A 10 to 20
    move 3
    soak B 35 to 45
    move 3
    soak C 20 to 40
    move 3
    soak D 5 to 25
    move 3
    unload Out
    {evenly_spaced("In A B C D Out", "1")}
    """
  with_tool(() => {
    expect run_command("", input: input) == CommandResult {
      stdout: """
        Chosen soaks:
          Soak  Tank  Least  Most  Chosen
          1     A     10     20    14
          2     B     35     45    35
          3     C     20     40    20
          4     D     5      25    11

        Permitted intervals with these soaks:
          exactly 43
          50 to 51
          67 to 70
          85 to 86
          100 or more

        Shortest cycle: 43

        The hoist repeats this every 43. Basket n enters at 0, and n-1 a cycle before.
          Start  End  Basket  Hoist
          0      3    n       move 1 (In to A)
          3      6            empty (A to D)
          6      9    n-2     move 5 (D to Out)
          9      12           empty (Out to B)
          12     15   n-1     move 3 (B to C)
          15     17           empty (C to A)
          17     20   n       move 2 (A to B)
          20     21           empty (B to C)
          21     35           wait at C
          35     38   n-1     move 4 (C to D)
          38     42           empty (D to In)
          42     43           wait at In

        """,
    }
  })
}

test "a tie in the total goes to the shortest early soaks" with scenarios {
  input = """
    load In
    move 3
    soak A 10 to 15
    move 3
    soak B 20 to 40
    move 3
    soak C 15 to 35
    move 3
    soak D 35 to 45
    move 3
    unload Out
    {evenly_spaced("In A B C D Out", "1")}
    """
  with_tool(() => {
    expect run_command("", input: input) == CommandResult {
      stdout: """
        Chosen soaks:
          Soak  Tank  Least  Most  Chosen
          1     A     10     15    10
          2     B     20     40    20
          3     C     15     35    27
          4     D     35     45    35

        Permitted intervals with these soaks:
          exactly 43
          exactly 49
          59 to 61
          74 to 86
          exactly 98
          112 or more

        Shortest cycle: 43

        The hoist repeats this every 43. Basket n enters at 0, and n-1 a cycle before.
          Start  End  Basket  Hoist
          0      3    n       move 1 (In to A)
          3      13           wait at A
          13     16   n       move 2 (A to B)
          16     18           empty (B to D)
          18     21   n-2     move 5 (D to Out)
          21     23           empty (Out to C)
          23     26   n-1     move 4 (C to D)
          26     28           empty (D to B)
          28     36           wait at B
          36     39   n       move 3 (B to C)
          39     42           empty (C to In)
          42     43           wait at In

        """,
    }
  })
}

test "twelve tanks get soaks in thirds" with scenarios {
  with_tool(() => {
    expect run_command("", input: twelve_tanks) == CommandResult {
      stdout: """
        Chosen soaks:
          Soak  Tank  Least  Most  Chosen
          1     T1    300    330   300
          2     T2    180    180   180
          3     T3    120    120   120
          4     T4    45     45    45
          5     T5    300    330   300
          6     T6    45     75    68 2/3
          7     T7    300    330   309 1/3
          8     T8    120    240   125 1/3
          9     T9    60     60    60
          10    T10   300    600   360
          11    T11   180    180   180
          12    T12   120    150   120

        Permitted intervals with these soaks:
          exactly 491 2/3
          898 1/3 to 899 2/3
          exactly 983 1/3
          1475 to 1493 1/3
          1619 1/3 to 1628 1/3
          1766 1/3 to 1823 1/3
          1957 1/3 to 2003 1/3
          2096 1/3 to 2198 1/3
          2276 1/3 to 2333 1/3
          2411 1/3 or more

        Shortest cycle: 491 2/3

        The hoist repeats this every 491 2/3. Basket n enters at 0, and n-1 a cycle before.
          Start    End      Basket  Hoist
          0        17       n       move 1 (Dock to T1)
          17       19               empty (T1 to T2)
          19       22 1/3           wait at T2
          22 1/3   39 1/3   n-1     move 3 (T2 to T3)
          39 1/3   43 1/3           empty (T3 to T5)
          43 1/3   46 2/3           wait at T5
          46 2/3   63 2/3   n-2     move 6 (T5 to T6)
          63 2/3   71 2/3           empty (T6 to T10)
          71 2/3   88 2/3   n-4     move 11 (T10 to T11)
          88 2/3   94 2/3           empty (T11 to T8)
          94 2/3   109 1/3          wait at T8
          109 1/3  126 1/3  n-3     move 9 (T8 to T9)
          126 1/3  132 1/3          empty (T9 to T6)
          132 1/3  149 1/3  n-2     move 7 (T6 to T7)
          149 1/3  157 1/3          empty (T7 to T3)
          157 1/3  159 1/3          wait at T3
          159 1/3  176 1/3  n-1     move 4 (T3 to T4)
          176 1/3  186 1/3          empty (T4 to T9)
          186 1/3  203 1/3  n-3     move 10 (T9 to T10)
          203 1/3  215 1/3          empty (T10 to T4)
          215 1/3  221 1/3          wait at T4
          221 1/3  238 1/3  n-1     move 5 (T4 to T5)
          238 1/3  250 1/3          empty (T5 to T11)
          250 1/3  268 2/3          wait at T11
          268 2/3  285 2/3  n-4     move 12 (T11 to T12)
          285 2/3  307 2/3          empty (T12 to T1)
          307 2/3  317              wait at T1
          317      334      n       move 2 (T1 to T2)
          334      354              empty (T2 to T12)
          354      405 2/3          wait at T12
          405 2/3  444 2/3  n-4     move 13 (T12 to Dock)
          444 2/3  458 2/3          empty (Dock to T7)
          458 2/3  475 2/3  n-2     move 8 (T7 to T8)
          475 2/3  491 2/3          empty (T8 to Dock)

        """,
    }
  })
}

test "windows with no room give the answers of fixed soaks" (file: SampleFile) with scenarios {
  meant = file.line()
  if meant.soak_count() == 0 { return }
  rows: List<Text> = file.text().lines().map(row => {
    if row.words().list() is ["soak", _, time] { "{row} to {time}" } else { "{row}" }
  })

  fixed = model.solution(meant, intervals.permitted(meant))
  with_tool(() => {
    printed = run_command("", input: rows.join("\n")).stdout
    expect printed.starts_with("Chosen soaks:\n")
    expect printed.cut_text("\n\n").1 == fixed.replace("intervals:", "intervals with these soaks:")
  })
}

test "a soak is chosen as finely as the interval is written" with scenarios {
  part = each("1/9223372036854775807", "9223372036854775806/9223372036854775807")
  with_tool(() => {
    printed = run_command("windows -i '104 {part}'").stdout
    expect printed.starts_with("An interval of 104 {part} is permitted.\n")
    expect printed.contains("  3     Rinse     45     60    46 {part}\n")
    expect run_command("windows -i {part}").exit_code == 1
  })
}

test "the widest window and the finest fraction don't overflow" with scenarios {
  input = widest_window
  part = "9223372036854775806/9223372036854775807"
  with_tool(() => {
    expect run_command("", input: input).stdout.contains("Shortest cycle: 1500000000.000003\n")
    expect run_command("-i 1/9223372036854775807", input: input).exit_code == 1
    expect run_command("-i '1499999999 {part}'", input: input).exit_code == 1
    expect run_command("-i '9999999999 {part}'", input: input).exit_code == 0
  })
}

test "a step brings the cycle up, and the timetable is for that cycle" with scenarios {
  with_tool(() => {
    expect run_command("rinse --step 5") == CommandResult {
      stdout: """
        Shortest cycle: 89
        Cycle to set: 90

        The hoist repeats this every 90. Basket n enters at 0, and n-1 a cycle before.
          Start  End  Basket  Hoist
          0      6    n       move 1 (In to Degrease)
          6      10           empty (Degrease to Rinse)
          10     23           wait at Rinse
          23     29   n-1     move 4 (Rinse to Out)
          29     35           empty (Out to Degrease)
          35     36           wait at Degrease
          36     42   n       move 2 (Degrease to Etch)
          42     62           wait at Etch
          62     68   n       move 3 (Etch to Rinse)
          68     74           empty (Rinse to In)
          74     90           wait at In

        """,
    }
  })
}

test "a cycle that's a whole number of steps stays as it is" with scenarios {
  with_tool(() => {
    expect run_command("rinse --step 0.5") == CommandResult {
      stdout: """
        Shortest cycle: 89
        Cycle to set: 89

        The hoist repeats this every 89. Basket n enters at 0, and n-1 a cycle before.
          Start  End  Basket  Hoist
          0      6    n       move 1 (In to Degrease)
          6      10           empty (Degrease to Rinse)
          10     24           wait at Rinse
          24     30   n-1     move 4 (Rinse to Out)
          30     36           empty (Out to Degrease)
          36     42   n       move 2 (Degrease to Etch)
          42     62           wait at Etch
          62     68   n       move 3 (Etch to Rinse)
          68     74           empty (Rinse to In)
          74     89           wait at In

        """,
    }
  })
}

test "a cycle in thirds is brought up to a tenth" with scenarios {
  input = """
    load In
    move 3
    soak Clean 35
    move 3
    soak Rinse 40
    move 3
    soak Etch 50
    move 3
    soak Seal 40
    move 3
    unload Out
    {evenly_spaced("In Clean Rinse Etch Seal Out", "1")}
    """
  with_tool(() => {
    expect run_command("--step 0.1", input: input) == CommandResult {
      stdout: """
        Shortest cycle: 61 2/3
        Cycle to set: 61.7

        The hoist repeats this every 61.7. Basket n enters at 0, and n-1 a cycle before.
          Start  End   Basket  Hoist
          0      3     n       move 1 (In to Clean)
          3      5             empty (Clean to Etch)
          5      10.6          wait at Etch
          10.6   13.6  n-2     move 4 (Etch to Seal)
          13.6   15.6          empty (Seal to Rinse)
          15.6   19.3          wait at Rinse
          19.3   22.3  n-1     move 3 (Rinse to Etch)
          22.3   24.3          empty (Etch to Clean)
          24.3   38            wait at Clean
          38     41    n       move 2 (Clean to Rinse)
          41     43            empty (Rinse to Seal)
          43     53.6          wait at Seal
          53.6   56.6  n-2     move 5 (Seal to Out)
          56.6   61.6          empty (Out to In)
          61.6   61.7          wait at In

        """,
    }
  })
}

test "a step may be longer than the cycle" with scenarios {
  with_tool(() => {
    expect run_command("rinse --step 200") == CommandResult {
      stdout: """
        Shortest cycle: 89
        Cycle to set: 200

        The hoist repeats this every 200. Basket n enters at 0, and n-1 a cycle before.
          Start  End  Basket  Hoist
          0      6    n       move 1 (In to Degrease)
          6      36           wait at Degrease
          36     42   n       move 2 (Degrease to Etch)
          42     62           wait at Etch
          62     68   n       move 3 (Etch to Rinse)
          68     113          wait at Rinse
          113    119  n       move 4 (Rinse to Out)
          119    127          empty (Out to In)
          127    200          wait at In

        """,
    }
  })
}

test "the soaks are chosen for the cycle to set" with scenarios {
  with_tool(() => {
    expect run_command("windows --step 5") == CommandResult {
      stdout: """
        Shortest cycle: 74
        Cycle to set: 75

        Chosen soaks:
          Soak  Tank      Least  Most  Chosen
          1     Degrease  30     40    30
          2     Etch      20     20    20
          3     Rinse     45     60    51

        The hoist repeats this every 75. Basket n enters at 0, and n-1 a cycle before.
          Start  End  Basket  Hoist
          0      6    n       move 1 (In to Degrease)
          6      36           wait at Degrease
          36     42   n       move 2 (Degrease to Etch)
          42     44           empty (Etch to Rinse)
          44     50   n-1     move 4 (Rinse to Out)
          50     54           empty (Out to Etch)
          54     62           wait at Etch
          62     68   n       move 3 (Etch to Rinse)
          68     74           empty (Rinse to In)
          74     75           wait at In

        """,
    }
  })
}

test "twelve tanks get soaks for a cycle in whole seconds" with scenarios {
  with_tool(() => {
    expect run_command("--step 1", input: twelve_tanks) == CommandResult {
      stdout: """
        Shortest cycle: 491 2/3
        Cycle to set: 492

        Chosen soaks:
          Soak  Tank  Least  Most  Chosen
          1     T1    300    330   300
          2     T2    180    180   180
          3     T3    120    120   120
          4     T4    45     45    45
          5     T5    300    330   300
          6     T6    45     75    69
          7     T7    300    330   309
          8     T8    120    240   126
          9     T9    60     60    60
          10    T10   300    600   360
          11    T11   180    180   180
          12    T12   120    150   120

        The hoist repeats this every 492. Basket n enters at 0, and n-1 a cycle before.
          Start  End  Basket  Hoist
          0      17   n       move 1 (Dock to T1)
          17     19           empty (T1 to T2)
          19     22           wait at T2
          22     39   n-1     move 3 (T2 to T3)
          39     43           empty (T3 to T5)
          43     46           wait at T5
          46     63   n-2     move 6 (T5 to T6)
          63     71           empty (T6 to T10)
          71     88   n-4     move 11 (T10 to T11)
          88     94           empty (T11 to T8)
          94     109          wait at T8
          109    126  n-3     move 9 (T8 to T9)
          126    132          empty (T9 to T6)
          132    149  n-2     move 7 (T6 to T7)
          149    157          empty (T7 to T3)
          157    159          wait at T3
          159    176  n-1     move 4 (T3 to T4)
          176    186          empty (T4 to T9)
          186    203  n-3     move 10 (T9 to T10)
          203    215          empty (T10 to T4)
          215    221          wait at T4
          221    238  n-1     move 5 (T4 to T5)
          238    250          empty (T5 to T11)
          250    268          wait at T11
          268    285  n-4     move 12 (T11 to T12)
          285    307          empty (T12 to T1)
          307    317          wait at T1
          317    334  n       move 2 (T1 to T2)
          334    354          empty (T2 to T12)
          354    405          wait at T12
          405    444  n-4     move 13 (T12 to Dock)
          444    458          empty (Dock to T7)
          458    475  n-2     move 8 (T7 to T8)
          475    491          empty (T8 to Dock)
          491    492          wait at Dock

        """,
    }
  })
}

test "the last step counts" with scenarios {
  with_tool(() => {
    expect run_command("rinse --step {each("200", "0")} --step 5") == run_command("rinse --step 5")
  })
}

// Expects these two cycles, and then the soaks and timetable that `--interval` gives for the
// second.
fn expect_setting(input: Str, step: Str, shortest: Str, to_set: Str) {
  verdict = run_command("-i {to_set}", input: input).stdout
  rest =
    verdict.strip_prefix("An interval of {to_set} is permitted.\n") else panic("it's forbidden")
  expect run_command("--step {step}", input: input)
    == CommandResult { stdout: "Shortest cycle: {shortest}\nCycle to set: {to_set}\n{rest}" }
}

test "a forbidden number of steps is passed over" with scenarios {
  with_tool(() => {
    expect_setting(rinse, "103", "89", "103")
    expect_setting(rinse, "103.000001", "89", "206.000002")
    expect_setting(rinse, "35", "89", "140")
    expect_setting(shared_rinse, "2", "102 2/3", "112")
    expect_setting(shared_rinse, "5", "102 2/3", "200")
  })
}

test "with windows, a number of steps is passed over only if no soaks permit it" with scenarios {
  with_tool(() => {
    expect_setting(windows, "17", "74", "102")   // No soaks permit 85.
    expect_setting(windows, "22.5", "74", "90")  // Those for 74 don't permit 90.
    expect_setting(windows, "35", "74", "105")   // The least soaks don't permit 105.
  })
}

test "the finest and the longest steps work, even with the longest times" with scenarios {
  with_tool(() => {
    expect_setting(twelve_tanks, "0.000001", "491 2/3", "491.666667")
    expect_setting(twelve_tanks, "1000000000", "491 2/3", "1000000000")
    expect_setting(widest_window, "0.000001", "1500000000.000003", "1500000000.000003")
    expect_setting(widest_window, "1000000000", "1500000000.000003", "2000000000")
  })
}

type Sevenths = Int where 7 <= it <= 400

test "a generated file gets the first number of steps that has no clash" (
  file: SampleFile,
  sevenths: Sevenths,
) with scenarios {
  meant = file.line()
  step = file.scale.ticks * sevenths / 7
  var to_set = whole(step)
  while model.verdicts(meant, to_set)[0].contains("is forbidden") { to_set = to_set.plus(step) }
  with_tool(() => {
    shortest = run_command("", input: file.text()).stdout.split_text("\n\n").list()[1]
    expect run_command("--step {model.written(step)}", input: file.text()) == CommandResult {
      stdout: "{shortest}\nCycle to set: {model.written_fraction(to_set)}\n\n"
        + model.timetable(meant, to_set),
    }
  })
}

// The last column of the table of chosen soaks.
fn chosen_soaks(options: Str, input: Str) -> Text {
  rows = run_command(options, input: input).stdout.lines().map(row => "{row}")
  header = rows.find_where(row => row == "Chosen soaks:") else panic("no soaks were chosen")
  rows[header + 2..header + 22].map(row => "{row.cut_last(' ').1 else ""}").join(" ")
}

// test/busy.sh times these lines, and checks all that they print.
test "a busy line of like tanks gets the best soaks" with scenarios {
  set_time_limit(120s)
  with_tool(() => {
    expect chosen_soaks("", like_tanks(move: "20", hop: "0", soak: "280"))
      == "280 280 280 280 280 280 300 280 280 280 " + "280 280 280 300 280 280 280 280 280 280"
    expect chosen_soaks("--step 5", like_tanks(move: "25", hop: "1", soak: "470"))
      == "532 533 533 533 533 533 533 533 533 533 " + "533 533 533 533 533 533 533 533 533 533"
    expect chosen_soaks("--interval 480", like_tanks(move: "20", hop: "0.5", soak: "360"))
      == "360 437 439 370.5 439 439 370.5 368.5 360 368.5 "
        + "439 439 370.5 439 439 411.5 439 439 381.5 439"
  })
}

test "a window with no room still gets the table of soaks, and a soak may be 0" with scenarios {
  input = """
    load In
    move 4
    soak Dip 0
    move 4
    soak Rinse 30 to 30
    move 4
    unload Out
    {evenly_spaced("In Dip Rinse Out", "1")}
    """
  with_tool(() => {
    expect run_command("", input: input) == CommandResult {
      stdout: """
        Chosen soaks:
          Soak  Tank   Least  Most  Chosen
          1     Dip    0      0     0
          2     Rinse  30     30    30

        Permitted intervals with these soaks:
          45 or more

        Shortest cycle: 45

        The hoist repeats this every 45. Basket n enters at 0, and n-1 a cycle before.
          Start  End  Basket  Hoist
          0      4    n       move 1 (In to Dip)
          4      8    n       move 2 (Dip to Rinse)
          8      38           wait at Rinse
          38     42   n       move 3 (Rinse to Out)
          42     45           empty (Out to In)

        """,
    }
  })
}

test "a route with no tanks gets a cycle to set" with scenarios {
  input = """
    load In
    move 2.5
    unload Out
    empty In Out
    In 0 1
    Out 0.25 0
    """
  with_tool(() => {
    expect run_command("--step 2", input: input) == CommandResult {
      stdout: """
        Shortest cycle: 2.75
        Cycle to set: 4

        The hoist repeats this every 4. Basket n enters at 0, and n-1 a cycle before.
          Start  End   Basket  Hoist
          0      2.5   n       move 1 (In to Out)
          2.5    2.75          empty (Out to In)
          2.75   4             wait at In

        """,
    }
  })
}

test "a line with too many moves for tours still gets its cycle to set" with scenarios {
  var soaks = "Chosen soaks:\n  Soak  Tank  Least  Most  Chosen\n"
  for soak in 1..=64 {
    tank = (soak - 1) % 16 + 1
    (most, chosen) = (if tank == 8 { 30 } else { 20 }, if soak == 40 { 21 } else { 20 })
    soaks.add("  {"{soak}".pad_end(6)}{"T{tank}".pad_end(6)}20     {most}    {chosen}\n")
  }

  moves = model.timetable(line_file.parse(four_laps("21")).line, whole(280_000_000))
  with_tool(() => {
    expect run_command("--step 10", input: four_laps("20 to 30"))
      == CommandResult { stdout: "Shortest cycle: 204.25\nCycle to set: 280\n\n{soaks}\n{moves}" }
  })
}
