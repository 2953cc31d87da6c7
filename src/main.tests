// Runs the real main on a simulated machine. The tests in command/ use this, with a file for each
// subject.
import server/scenarios { CommandResult, start_command }
import ./command/fixtures { rinse, uphill, windows }

pub fn with_tool(scene: fn()) {
  scenarios.run(
    main,
    autostart: false,
    files: [("rinse", rinse), ("uphill", uphill), ("windows", windows)],
    scene,
  )
}

pub fn forbidden(text: Str) -> CommandResult { CommandResult { exit_code: 1, stdout: "{text}\n" } }

pub fn refused(message: Str) -> CommandResult {
  CommandResult { exit_code: 2, stderr: "hoist: {message}\n" }
}

test "a reader that goes away ends the tool with 141" with scenarios {
  with_tool(() => {
    process = start_command("rinse -i 1")
    process.close_output()
    expect process.wait_for_exit(1m) == 141
  })
}
