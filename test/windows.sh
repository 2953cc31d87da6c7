#!/bin/sh
# Runs lines with uneven soaks, and as many windows as a real one has.
. "$(dirname "$0")/helpers.sh"

# Takes the number of tanks, and how many times its least each soak may be.
check_line() {
  write_line tanks="$1" move=10 hop=2 soak=60 spread=241 stretch="$2" back=$((8 + 2 * $1))
  expect_exit 0 line
  expect_move_count $(($1 + 1))
  expect_options_agree 0.000001 0.7 5 60
}

check_line 12 2
check_line 20 1.25
