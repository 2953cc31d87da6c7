#!/bin/sh
# Runs lines whose moves nearly fill the cycle. A great many orders of their moves nearly fit, so
# they're the hardest for the search.
. "$(dirname "$0")/helpers.sh"

# Takes the move, the hop and the least soak, which also name the line's files in expected/.
busy_line() {
  write_line tanks=20 move="$1" hop="$2" soak="$3" stretch=1.25
  name=$1-$2-$3
}

# Gives a run $1 seconds. It has to print the row $2, and all that its file in expected/ has. Those
# files are from a search that only split on broken rules, and was left to finish.
check() {
  time_limit=$1 row=$2
  shift 2
  case $row in *forbidden*) expect_exit 1 line "$@" ;; *) expect_exit 0 line "$@" ;; esac
  expect_text out "$row"
  expected=$name${1:+-${1#--}-$2}.txt
  diff -u "$(dirname "$0")/expected/$expected" out || fail "the output differs from $expected"
}

busy_line 25 1 470
check 2 'Shortest cycle: 584'
check 2 'Cycle to set: 585' --step 5

busy_line 12 0.5 210
check 2 'Shortest cycle: 281.5'
check 2 'Cycle to set: 282' --step 1

busy_line 20 0 280
check 2 'Shortest cycle: 420'

busy_line 25 0.5 400
check 10 'Shortest cycle: 586.5'

busy_line 20 0.5 360
check 2 'Shortest cycle: 449.5'
check 5 'An interval of 480 is permitted.' --interval 480
check 5 'Cycle to set: 480' --step 60

busy_line 20 0.5 350
check 2 'Shortest cycle: 449.5'
check 5 'An interval of 480 is permitted.' --interval 480
check 5 'Cycle to set: 480' --step 60

busy_line 20 1 400
check 2 'Shortest cycle: 479'
check 5 'An interval of 550 is forbidden.' --interval 550

# This is the longest line whose orders are tried. Its 64 moves fill the whole cycle.
write_line tanks=63 move=20 hop=0 soak=1200 stretch=1.25
time_limit=2
expect_exit 0 line
expect_printed 'Shortest cycle' 1280
