#!/bin/sh
# Runs lines whose moves nearly fill the cycle. A great many orders of their moves nearly fit, so
# they're the hardest for the search.
. "$(dirname "$0")/helpers.sh"

# Gives a run $1 seconds. It has to print the row $2, and all that it prints has to have the checksum
# $3. The checksums come from the search that only split on broken rules, and was left to finish.
check() {
  time_limit=$1 row=$2 checksum=$3
  shift 3
  case $row in *forbidden*) expect_exit 1 line "$@" ;; *) expect_exit 0 line "$@" ;; esac
  expect_text out "$row"
  expect_same "$checksum" "$(cksum < out | cut -d ' ' -f 1)"
}

write_line tanks=20 move=25 hop=1 soak=470 stretch=1.25
check 2 'Shortest cycle: 584' 1781947349
check 2 'Cycle to set: 585' 4117951456 --step 5

write_line tanks=20 move=12 hop=0.5 soak=210 stretch=1.25
check 2 'Shortest cycle: 281.5' 1631751826
check 2 'Cycle to set: 282' 880501997 --step 1

write_line tanks=20 move=20 hop=0 soak=280 stretch=1.25
check 2 'Shortest cycle: 420' 3567558745

write_line tanks=20 move=25 hop=0.5 soak=400 stretch=1.25
check 10 'Shortest cycle: 586.5' 3186231907

write_line tanks=20 move=20 hop=0.5 soak=360 stretch=1.25
check 2 'Shortest cycle: 449.5' 747490301
check 5 'An interval of 480 is permitted.' 3150728330 --interval 480
check 5 'Cycle to set: 480' 613315536 --step 60

write_line tanks=20 move=20 hop=0.5 soak=350 stretch=1.25
check 2 'Shortest cycle: 449.5' 2465090191
check 5 'An interval of 480 is permitted.' 3940766094 --interval 480
check 5 'Cycle to set: 480' 3216254487 --step 60

write_line tanks=20 move=20 hop=1 soak=400 stretch=1.25
check 2 'Shortest cycle: 479' 1022079817
check 5 'An interval of 550 is forbidden.' 271406770 --interval 550

# This is the longest line whose orders are tried. Its 64 moves fill the whole cycle.
write_line tanks=63 move=20 hop=0 soak=1200 stretch=1.25
time_limit=2
expect_exit 0 line
expect_printed 'Shortest cycle' 1280
