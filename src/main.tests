// These tests run the real main on a simulated machine.
import server/scenarios { CommandResult, run_command, start_command }

const rinse: [u8] = embed "../examples/rinse.txt"
const shared_rinse: [u8] = embed "../examples/shared-rinse.txt"

fn with_tool(scene: fn()) {
  scenarios.run(main, autostart: false, files: [("rinse", rinse.utf8_lossy())], scene)
}

fn forbidden(text: Str) -> CommandResult { CommandResult { exit_code: 1, stdout: "{text}\n" } }

fn refused(message: Str) -> CommandResult {
  CommandResult { exit_code: 2, stderr: "hoist: {message}\n" }
}

test "prints the permitted ranges and the shortest cycle" with scenarios {
  with_tool(() => {
    expect run_command("", input: shared_rinse.utf8_lossy()) == CommandResult {
      stdout: """
        Permitted intervals:
          102 2/3 to 103
          exactly 112
          197 to 206
          224 to 237
          256 to 294
          308 or more

        Shortest cycle: 102 2/3

        """,
    }
  })
}

test "a clash in a tank names the two soaks" with scenarios {
  with_tool(() => {
    expect run_command("rinse -i 100/3") == forbidden("""
      An interval of 33 1/3 is forbidden.
      Baskets 1 and 2 enter 1 cycle apart, at 0 and 33 1/3.
        Basket 1: soak 3 (Rinse) from 68 to 113
        Basket 2: soak 3 (Rinse) from 101 1/3 to 146 1/3
      Rinse would hold both baskets at once.
      """)
  })
}

test "a clash over the hoist names the two moves, whichever comes first" with scenarios {
  with_tool(() => {
    expect run_command("rinse -i 60") == forbidden("""
      An interval of 60 is forbidden.
      Baskets 1 and 2 enter 1 cycle apart, at 0 and 60.
        Basket 1: move 3 (Etch to Rinse) from 62 to 68
        Basket 2: move 1 (In to Degrease) from 60 to 66
      The hoist would have to carry both at once.
      """)
    expect run_command("rinse -i 73.5") == forbidden("""
      An interval of 73.5 is forbidden.
      Baskets 1 and 2 enter 1 cycle apart, at 0 and 73.5.
        Basket 1: move 3 (Etch to Rinse) from 62 to 68
        Basket 2: move 1 (In to Degrease) from 73.5 to 79.5
      Between them, the hoist needs 6 to travel empty from Rinse to In, and has 5.5.
      """)
    expect run_command("rinse -i 106") == forbidden("""
      An interval of 106 is forbidden.
      Baskets 1 and 2 enter 1 cycle apart, at 0 and 106.
        Basket 1: move 4 (Rinse to Out) from 113 to 119
        Basket 2: move 1 (In to Degrease) from 106 to 112
      Between them, the hoist needs 4 to travel empty from Degrease to Rinse, and has 1.
      """)
  })
}

test "a clash may be several cycles apart" with scenarios {
  input = rinse.utf8_lossy().replace("Etch 20", "Etch 40")
  with_tool(() => {
    expect run_command("-i 66", input: input) == forbidden("""
      An interval of 66 is forbidden.
      Baskets 1 and 3 enter 2 cycles apart, at 0 and 132.
        Basket 1: move 4 (Rinse to Out) from 133 to 139
        Basket 3: move 1 (In to Degrease) from 132 to 138
      The hoist would have to carry both at once.
      """)
  })
}

test "a permitted interval is accepted" with scenarios {
  with_tool(() => {
    expect run_command("rinse -i 127")
      == CommandResult { stdout: "An interval of 127 is permitted.\n" }
  })
}

test "bad input exits with 2" with scenarios {
  with_tool(() => {
    expect run_command("x -i 1") == refused("\"x\": no such file or folder")
    expect run_command("-i 1", input: "load In\nmove 0")
      == refused("line 2: a move has to take some time")
    expect run_command("rinse -i 0") == refused(
      "--interval has to be a time such as 42.5 or 100/3, above 0 and at most 10000000000"
    )
  })
}

test "a reader that goes away ends the tool with 141" with scenarios {
  with_tool(() => {
    process = start_command("rinse -i 1")
    process.close_output()
    expect process.wait_for_exit(1m) == 141
  })
}
