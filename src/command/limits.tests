// The longest times and the finest fractions, with each option.
import server/scenarios { run_command }
import ../main { with_tool }
import ./fixtures { twelve_tanks, widest_window }
import ./step { expect_setting }

test "the longest times and the finest fraction don't overflow" with scenarios {
  input = """
    load A
    move 0.000001
    soak T 999999999.999998
    move 0.000001
    unload B
    empty A T B
    A 0 0 0
    T 1000000000 0 0
    B 1000000000 1000000000 0
    """
  with_tool(() => {
    expect run_command("", input: input).stdout.contains("Shortest cycle: 2000000000\n")
    finest = "'1999999999 9223372036854775806/9223372036854775807'"
    expect run_command("-i {finest}", input: input).exit_code == 1
    expect run_command("-i {finest.replace("1999", "9999")}", input: input).exit_code == 0
  })
}

test "the widest window and the finest fraction don't overflow" with scenarios {
  input = widest_window
  part = "9223372036854775806/9223372036854775807"
  with_tool(() => {
    expect run_command("", input: input).stdout.contains("Shortest cycle: 1500000000.000003\n")
    expect run_command("-i 1/9223372036854775807", input: input).exit_code == 1
    expect run_command("-i '1499999999 {part}'", input: input).exit_code == 1
    expect run_command("-i '9999999999 {part}'", input: input).exit_code == 0
  })
}

test "a soak is chosen as finely as the interval is written" with scenarios {
  part = each("1/9223372036854775807", "9223372036854775806/9223372036854775807")
  with_tool(() => {
    printed = run_command("windows -i '104 {part}'").stdout
    expect printed.starts_with("An interval of 104 {part} is permitted.\n")
    expect printed.contains("  3     Rinse     45     60    46 {part}\n")
    expect run_command("windows -i {part}").exit_code == 1
  })
}

test "the finest and the longest steps work, even with the longest times" with scenarios {
  with_tool(() => {
    expect_setting(twelve_tanks, "0.000001", "491 2/3", "491.666667")
    expect_setting(twelve_tanks, "1000000000", "491 2/3", "1000000000")
    expect_setting(widest_window, "0.000001", "1500000000.000003", "1500000000.000003")
    expect_setting(widest_window, "1000000000", "1500000000.000003", "2000000000")
  })
}
