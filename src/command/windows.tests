// Choosing the soaks within their windows, with no option or with `--interval`.
import server/scenarios { CommandResult, run_command }
import ../intervals
import ../main { forbidden, with_tool }
import ../model
import ../sample_files { SampleFile }
import ./fixtures { evenly_spaced, like_tanks, twelve_tanks }

test "the soaks are chosen for the shortest cycle" with scenarios {
  with_tool(() => {
    expect run_command("windows") == CommandResult {
      stdout: """
        Chosen soaks:
          Soak  Tank      Least  Most  Chosen
          1     Degrease  30     40    30
          2     Etch      20     20    20
          3     Rinse     45     60    50

        Permitted intervals with these soaks:
          exactly 74
          94 to 108
          132 or more

        Shortest cycle: 74

        The hoist repeats this every 74. Basket n enters at 0, and n-1 a cycle before.
          Start  End  Basket  Hoist
          0      6    n       move 1 (In to Degrease)
          6      36           wait at Degrease
          36     42   n       move 2 (Degrease to Etch)
          42     44           empty (Etch to Rinse)
          44     50   n-1     move 4 (Rinse to Out)
          50     54           empty (Out to Etch)
          54     62           wait at Etch
          62     68   n       move 3 (Etch to Rinse)
          68     74           empty (Rinse to In)

        """,
    }
  })
}

test "each visit to a tank has its own window" with scenarios {
  input = """
    load Dock
    move 3
    soak Clean 50 to 60
    move 3
    soak Rinse 30 to 45
    move 3
    soak Etch 80
    move 3
    soak Neutral 40 to 60
    move 4
    soak Rinse 25 to 30
    move 5
    soak Seal 55 to 70
    move 7
    unload Dock
    {evenly_spaced("Dock Clean Rinse Etch Neutral Seal", "1")}
    """
  with_tool(() => {
    expect run_command("", input: input) == CommandResult {
      stdout: """
        Chosen soaks:
          Soak  Tank     Least  Most  Chosen
          1     Clean    50     60    53
          2     Rinse    30     45    30
          3     Etch     80     80    80
          4     Neutral  40     60    43
          5     Rinse    25     30    25
          6     Seal     55     70    55

        Permitted intervals with these soaks:
          exactly 100
          104 2/3 to 106
          200 to 212
          227 to 243
          259 to 300
          314 or more

        Shortest cycle: 100

        The hoist repeats this every 100. Basket n enters at 0, and n-1 a cycle before.
          Start  End  Basket  Hoist
          0      3    n       move 1 (Dock to Clean)
          3      7            empty (Clean to Seal)
          7      14   n-3     move 7 (Seal to Dock)
          14     18           empty (Dock to Neutral)
          18     22   n-2     move 5 (Neutral to Rinse)
          22     47           wait at Rinse
          47     52   n-2     move 6 (Rinse to Seal)
          52     56           empty (Seal to Clean)
          56     59   n       move 2 (Clean to Rinse)
          59     60           empty (Rinse to Etch)
          60     72           wait at Etch
          72     75   n-1     move 4 (Etch to Neutral)
          75     77           empty (Neutral to Rinse)
          77     89           wait at Rinse
          89     92   n       move 3 (Rinse to Etch)
          92     95           empty (Etch to Dock)
          95     100          wait at Dock

        """,
    }
  })
}

test "twelve tanks get soaks in thirds" with scenarios {
  with_tool(() => {
    expect run_command("", input: twelve_tanks) == CommandResult {
      stdout: """
        Chosen soaks:
          Soak  Tank  Least  Most  Chosen
          1     T1    300    330   300
          2     T2    180    180   180
          3     T3    120    120   120
          4     T4    45     45    45
          5     T5    300    330   300
          6     T6    45     75    68 2/3
          7     T7    300    330   309 1/3
          8     T8    120    240   125 1/3
          9     T9    60     60    60
          10    T10   300    600   360
          11    T11   180    180   180
          12    T12   120    150   120

        Permitted intervals with these soaks:
          exactly 491 2/3
          898 1/3 to 899 2/3
          exactly 983 1/3
          1475 to 1493 1/3
          1619 1/3 to 1628 1/3
          1766 1/3 to 1823 1/3
          1957 1/3 to 2003 1/3
          2096 1/3 to 2198 1/3
          2276 1/3 to 2333 1/3
          2411 1/3 or more

        Shortest cycle: 491 2/3

        The hoist repeats this every 491 2/3. Basket n enters at 0, and n-1 a cycle before.
          Start    End      Basket  Hoist
          0        17       n       move 1 (Dock to T1)
          17       19               empty (T1 to T2)
          19       22 1/3           wait at T2
          22 1/3   39 1/3   n-1     move 3 (T2 to T3)
          39 1/3   43 1/3           empty (T3 to T5)
          43 1/3   46 2/3           wait at T5
          46 2/3   63 2/3   n-2     move 6 (T5 to T6)
          63 2/3   71 2/3           empty (T6 to T10)
          71 2/3   88 2/3   n-4     move 11 (T10 to T11)
          88 2/3   94 2/3           empty (T11 to T8)
          94 2/3   109 1/3          wait at T8
          109 1/3  126 1/3  n-3     move 9 (T8 to T9)
          126 1/3  132 1/3          empty (T9 to T6)
          132 1/3  149 1/3  n-2     move 7 (T6 to T7)
          149 1/3  157 1/3          empty (T7 to T3)
          157 1/3  159 1/3          wait at T3
          159 1/3  176 1/3  n-1     move 4 (T3 to T4)
          176 1/3  186 1/3          empty (T4 to T9)
          186 1/3  203 1/3  n-3     move 10 (T9 to T10)
          203 1/3  215 1/3          empty (T10 to T4)
          215 1/3  221 1/3          wait at T4
          221 1/3  238 1/3  n-1     move 5 (T4 to T5)
          238 1/3  250 1/3          empty (T5 to T11)
          250 1/3  268 2/3          wait at T11
          268 2/3  285 2/3  n-4     move 12 (T11 to T12)
          285 2/3  307 2/3          empty (T12 to T1)
          307 2/3  317              wait at T1
          317      334      n       move 2 (T1 to T2)
          334      354              empty (T2 to T12)
          354      405 2/3          wait at T12
          405 2/3  444 2/3  n-4     move 13 (T12 to Dock)
          444 2/3  458 2/3          empty (Dock to T7)
          458 2/3  475 2/3  n-2     move 8 (T7 to T8)
          475 2/3  491 2/3          empty (T8 to Dock)

        """,
    }
  })
}

test "a tie goes to the least total soak time" with scenarios {
  input = """
    load In
    move 3
    soak A 10 to 20
    move 3
    soak B 35 to 45
    move 3
    soak C 20 to 40
    move 3
    soak D 5 to 25
    move 3
    unload Out
    {evenly_spaced("In A B C D Out", "1")}
    """
  with_tool(() => {
    expect run_command("", input: input) == CommandResult {
      stdout: """
        Chosen soaks:
          Soak  Tank  Least  Most  Chosen
          1     A     10     20    14
          2     B     35     45    35
          3     C     20     40    20
          4     D     5      25    11

        Permitted intervals with these soaks:
          exactly 43
          50 to 51
          67 to 70
          85 to 86
          100 or more

        Shortest cycle: 43

        The hoist repeats this every 43. Basket n enters at 0, and n-1 a cycle before.
          Start  End  Basket  Hoist
          0      3    n       move 1 (In to A)
          3      6            empty (A to D)
          6      9    n-2     move 5 (D to Out)
          9      12           empty (Out to B)
          12     15   n-1     move 3 (B to C)
          15     17           empty (C to A)
          17     20   n       move 2 (A to B)
          20     21           empty (B to C)
          21     35           wait at C
          35     38   n-1     move 4 (C to D)
          38     42           empty (D to In)
          42     43           wait at In

        """,
    }
  })
}

test "a tie in the total goes to the shortest early soaks" with scenarios {
  input = """
    load In
    move 3
    soak A 10 to 15
    move 3
    soak B 20 to 40
    move 3
    soak C 15 to 35
    move 3
    soak D 35 to 45
    move 3
    unload Out
    {evenly_spaced("In A B C D Out", "1")}
    """
  with_tool(() => {
    expect run_command("", input: input) == CommandResult {
      stdout: """
        Chosen soaks:
          Soak  Tank  Least  Most  Chosen
          1     A     10     15    10
          2     B     20     40    20
          3     C     15     35    27
          4     D     35     45    35

        Permitted intervals with these soaks:
          exactly 43
          exactly 49
          59 to 61
          74 to 86
          exactly 98
          112 or more

        Shortest cycle: 43

        The hoist repeats this every 43. Basket n enters at 0, and n-1 a cycle before.
          Start  End  Basket  Hoist
          0      3    n       move 1 (In to A)
          3      13           wait at A
          13     16   n       move 2 (A to B)
          16     18           empty (B to D)
          18     21   n-2     move 5 (D to Out)
          21     23           empty (Out to C)
          23     26   n-1     move 4 (C to D)
          26     28           empty (D to B)
          28     36           wait at B
          36     39   n       move 3 (B to C)
          39     42           empty (C to In)
          42     43           wait at In

        """,
    }
  })
}

test "a window with no room still gets the table of soaks, and a soak may be 0" with scenarios {
  input = """
    load In
    move 4
    soak Dip 0
    move 4
    soak Rinse 30 to 30
    move 4
    unload Out
    {evenly_spaced("In Dip Rinse Out", "1")}
    """
  with_tool(() => {
    expect run_command("", input: input) == CommandResult {
      stdout: """
        Chosen soaks:
          Soak  Tank   Least  Most  Chosen
          1     Dip    0      0     0
          2     Rinse  30     30    30

        Permitted intervals with these soaks:
          45 or more

        Shortest cycle: 45

        The hoist repeats this every 45. Basket n enters at 0, and n-1 a cycle before.
          Start  End  Basket  Hoist
          0      4    n       move 1 (In to Dip)
          4      8    n       move 2 (Dip to Rinse)
          8      38           wait at Rinse
          38     42   n       move 3 (Rinse to Out)
          42     45           empty (Out to In)

        """,
    }
  })
}

test "windows with no room give the answers of fixed soaks" (file: SampleFile) with scenarios {
  meant = file.line()
  if meant.soak_count() == 0 { return }
  rows: List<Text> = file.text().lines().map(row => {
    if row.words().list() is ["soak", _, time] { "{row} to {time}" } else { "{row}" }
  })

  fixed = model.solution(meant, intervals.permitted(meant))
  with_tool(() => {
    printed = run_command("", input: rows.join("\n")).stdout
    expect printed.starts_with("Chosen soaks:\n")
    expect printed.cut_text("\n\n").1 == fixed.replace("intervals:", "intervals with these soaks:")
  })
}

test "the soaks are chosen afresh for an interval" with scenarios {
  with_tool(() => {
    expect run_command("windows --interval '104 1/3'") == CommandResult {
      stdout: """
        An interval of 104 1/3 is permitted.

        Chosen soaks:
          Soak  Tank      Least  Most  Chosen
          1     Degrease  30     40    30
          2     Etch      20     20    20
          3     Rinse     45     60    46 1/3

        The hoist repeats this every 104 1/3. Basket n enters at 0, and n-1 a cycle before.
          Start  End      Basket  Hoist
          0      6        n       move 1 (In to Degrease)
          6      10               empty (Degrease to Rinse)
          10     16       n-1     move 4 (Rinse to Out)
          16     22               empty (Out to Degrease)
          22     36               wait at Degrease
          36     42       n       move 2 (Degrease to Etch)
          42     62               wait at Etch
          62     68       n       move 3 (Etch to Rinse)
          68     74               empty (Rinse to In)
          74     104 1/3          wait at In

        """,
    }
  })
}

test "an interval above the shortest cycle may have no choice" with scenarios {
  with_tool(() => {
    expect run_command("windows --interval 85") == forbidden("""
      An interval of 85 is forbidden.
      No choice of soaks permits it. With every soak at its least:
      Baskets 1 and 2 enter 1 cycle apart, at 0 and 85.
        Basket 1: move 4 (Rinse to Out) from 113 to 119
        Basket 2: move 2 (Degrease to Etch) from 121 to 127
      Between them, the hoist needs 6 to travel empty from Out to Degrease, and has 2.
      """)
  })
}

// test/busy.sh times these lines, and checks all that they print.
test "a busy line of like tanks gets the best soaks" with scenarios {
  set_time_limit(120s)
  with_tool(() => {
    expect chosen_soaks("", like_tanks(move: "20", hop: "0", soak: "280"))
      == "280 280 280 280 280 280 300 280 280 280 " + "280 280 280 300 280 280 280 280 280 280"
    expect chosen_soaks("--step 5", like_tanks(move: "25", hop: "1", soak: "470"))
      == "532 533 533 533 533 533 533 533 533 533 " + "533 533 533 533 533 533 533 533 533 533"
    expect chosen_soaks("--interval 480", like_tanks(move: "20", hop: "0.5", soak: "360"))
      == "360 437 439 370.5 439 439 370.5 368.5 360 368.5 "
        + "439 439 370.5 439 439 411.5 439 439 381.5 439"
  })
}

// The last column of the table of chosen soaks.
fn chosen_soaks(options: Str, input: Str) -> Text {
  rows = run_command(options, input: input).stdout.lines().map(row => "{row}")
  header = rows.find_where(row => row == "Chosen soaks:") else panic("no soaks were chosen")
  rows[header + 2..header + 22].map(row => "{row.cut_last(' ').1 else ""}").join(" ")
}
