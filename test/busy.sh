#!/bin/sh
# Runs lines whose moves nearly fill the cycle through the built program, $PROGRAM. A great many
# orders of their moves nearly fit, so they're the hardest for the search.
set -eu

# Writes a row of $4 tanks, or 20, with moves of $1 and $2 of empty travel from each station to the
# next. Each soak is at least $3, and may run 25% longer.
write_line() {
  awk -v move="$1" -v hop="$2" -v soak="$3" -v tanks="${4:-20}" 'BEGIN {
    print "load S0"
    for (i = 1; i <= tanks; i++) print "move " move "\nsoak S" i, soak, "to", soak * 1.25
    print "move " move "\nunload S" tanks + 1
    for (i = 0; i <= tanks + 1; i++) names = names " S" i
    print "empty" names
    for (i = 0; i <= tanks + 1; i++) {
      row = "S" i
      for (j = 0; j <= tanks + 1; j++) row = row " " hop * (i < j ? j - i : i - j)
      print row
    }
  }' > line
}

# Gives a run $1 seconds of processor time, so that other work on the machine doesn't count. It has
# to print the row $2, and all that it prints has to have the checksum $3. The checksums come from
# the search that only split on broken rules, and was left to finish.
check() {
  seconds=$1 row=$2 checksum=$3
  shift 3
  code=0
  (ulimit -t "$seconds"; exec "$PROGRAM" line "$@") > out || code=$?
  case $row in *forbidden*) expected_code=1 ;; *) expected_code=0 ;; esac
  [ "$code" = "$expected_code" ] || { echo "$row: exit code $code, with a limit of $seconds s"; exit 1; }
  grep -qF "$row" out || { echo "expected '$row', but got: $(cat out)"; exit 1; }
  [ "$(cksum < out | cut -d ' ' -f 1)" = "$checksum" ] || { echo "$row: other soaks or moves"; exit 1; }
}

write_line 25 1 470
check 2 'Shortest cycle: 584' 1781947349
check 2 'Cycle to set: 585' 4117951456 --step 5

write_line 12 0.5 210
check 2 'Shortest cycle: 281.5' 1631751826
check 2 'Cycle to set: 282' 880501997 --step 1

write_line 20 0 280
check 2 'Shortest cycle: 420' 3567558745

write_line 25 0.5 400
check 10 'Shortest cycle: 586.5' 3186231907

write_line 20 0.5 360
check 2 'Shortest cycle: 449.5' 747490301
check 5 'An interval of 480 is permitted.' 3150728330 --interval 480
check 5 'Cycle to set: 480' 613315536 --step 60

write_line 20 0.5 350
check 2 'Shortest cycle: 449.5' 2465090191
check 5 'An interval of 480 is permitted.' 3940766094 --interval 480
check 5 'Cycle to set: 480' 3216254487 --step 60

write_line 20 1 400
check 2 'Shortest cycle: 479' 1022079817
check 5 'An interval of 550 is forbidden.' 271406770 --interval 550

# This is the longest line whose orders are tried. Its 64 moves fill the whole cycle.
write_line 20 0 1200 63
(ulimit -t 2; exec "$PROGRAM" line) > out
grep -qx 'Shortest cycle: 1280' out
