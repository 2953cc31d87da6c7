// Input that the command refuses, with exit code 2.
import server/scenarios { run_command }
import ../main { refused, with_tool }
import ../model
import ../sample_files { Nudge, SampleFile }
import ./fixtures { rinse_with, windows }

test "bad input exits with 2" with scenarios {
  with_tool(() => {
    expect run_command("x -i 1") == refused("\"x\": no such file or folder")
    expect run_command("-i 1", input: "load In\nmove 0")
      == refused("line 2: a move has to take some time")
    expect run_command("rinse -i 0") == refused(
      "--interval has to be a time such as 42.5 or 100/3, above 0 and at most 10000000000"
    )
  })
}

test "a comment that would swallow a soak and a move is bad input" with scenarios {
  etch = "\nsoak   Etch 20\nmove   6"
  message = "a comment has more text after a line break that isn't a line feed"
  with_tool(() => {
    expect run_command("", input: rinse_with(etch, "\n# was 25\rsoak   Etch 20\rmove   6"))
      == refused("line 7: {message}")
    expect run_command(
      "",
      input: rinse_with("\nmove   6\nsoak   Etch", "  # hot\u{2028}move   6\u{2028}soak   Etch"),
    ) == refused("line 5: {message}")
  })
}

test "a comment may end in line breaks and blanks" with scenarios {
  input = rinse_with("Etch 20", "Etch 20  # was\t25\r ").replace("\n", "\r\n")
  with_tool(() => { expect run_command("", input: input) == run_command("rinse") })
}

test "a loaded move that beats the empty trip is bad input" with scenarios {
  input = """
    load Dock
    move 3
    soak Rinse 10
    move 4
    unload Dock
    empty Dock Rinse
    Dock 0 1
    Rinse 9 0
    """
  with_tool(() => {
    expect run_command("", input: input) == refused(
      "line 8: empty travel from Rinse to Dock takes 9, but the hoist could get there in 4 by way of move 2"
    )
  })
}

type Station = Int where 0 <= it <= 5
type Travel = Int where 0 <= it <= 12

test "a file is refused just when its table has a shortcut, and the message is true" (
  file: SampleFile,
  changes: List<(Station, Station, Travel)>,
  nudge: Nudge,
) with scenarios {
  meant = file.line()
  var empty_times = copy meant.empty_times
  for (from, to, time) in changes {
    if from != to {
      empty_times[from][to] = max(time * file.scale.ticks + nudge, 0)
    }
  }

  input = file.text_with(empty_times)
  refusals = model.shortcuts(meant, empty_times).map(((station, message)) => {
    row = input.lines().find_where(row => row.starts_with("{station} ")) else panic("it has no row")
    refused("line {row + 1}: {message}")
  })

  with_tool(() => {
    result = run_command("", input: input)
    if refusals.is_empty() { expect result.exit_code == 0 } else { expect refusals.has(result) }
  })
}

test "a most below its least is bad input" with scenarios {
  input = windows.lines()[2..].join("\n").replace("45 to 60", "45 to 44")
  with_tool(() => {
    expect run_command("", input: input)
      == refused("line 7: a soak's most can't be below its least")
  })
}

test "a step that's 0 or malformed is bad input" with scenarios {
  step = each("0", "0.000000", "", "-5", "five", "1/3", "1 1/2", "0.0000001", "1000000000.000001")
  with_tool(() => {
    expect run_command("rinse --step '{step}'") == refused(
      "--step has to be a time such as 0.1 or 5, above 0 and at most 1000000000, with up to 6 decimal places"
    )
  })
}

test "a step can't go with an interval, even a bad one" with scenarios {
  options = each("--step 5 --interval 90", "-i 90 --step 5", "-i 0 --step 5")
  with_tool(() => {
    expect run_command("rinse {options}") == refused("--step can't be used with --interval")
  })
}
