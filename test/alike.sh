#!/bin/sh
# Runs a spread of ordinary lines with like soaks and a busy hoist. Each has to be answered soon with
# each option, and the answers have to agree.
. "$(dirname "$0")/helpers.sh"

# Takes the move, the hop, the least soak and a step.
check_line() {
  write_line tanks=20 move="$1" hop="$2" soak="$3" spread=31 seed="$3" stretch=1.25
  expect_options_agree "$4"
}

for hop in 0 0.5 1; do
  check_line 12 "$hop" 200 1
  check_line 15 "$hop" 200 60
  check_line 20 "$hop" 300 5
  check_line 25 "$hop" 420 10
done
