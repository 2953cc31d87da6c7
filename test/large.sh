#!/bin/sh
# Runs lines that are far longer than any real one through the built program, $PROGRAM.
set -eu

# Writes a line of $1 tanks, with moves of $2 and instant empty travel. Each soak is $3, plus an
# uneven amount below $4.
write_line() {
  awk -v tanks="$1" -v move="$2" -v soak="$3" -v spread="$4" 'BEGIN {
    print "load S0"
    for (i = 1; i <= tanks; i++) print "move " move "\nsoak S" i, soak + (i * i * 7919) % spread
    print "move " move "\nunload S0"
    for (i = 0; i <= tanks; i++) { names = names " S" i; zeros = zeros " 0" }
    print "empty" names
    for (i = 0; i <= tanks; i++) print "S" i zeros
  }' > line
}

expect_verdict() {
  code=0
  "$PROGRAM" line --interval "$2" > verdict || code=$?
  [ "$code" = "$1" ] || { echo "--interval $2: expected exit code $1, but got $code"; exit 1; }
}

# A tank is tied up for its soak and two moves. At that interval, each move falls just before the
# one that precedes it on the route, so all 1,001 fit.
write_line 1000 1 10000 1
"$PROGRAM" line > out
grep -qx 'Shortest cycle: 10002' out
[ "$(grep -c ' move ' out)" = 1001 ]
expect_verdict 1 10001.999999
"$PROGRAM" line --step 0.000001 > out
grep -qx 'Cycle to set: 10002' out

# A hoist this fast leaves a great many narrow ranges. Testing single intervals has to agree.
write_line 150 0.001 1000 8999
"$PROGRAM" line > out
sed -n 's/^  \([0-9][0-9 ./]*\) to \([0-9 ./]*\)$/\1\n\2/p' out > ends
[ "$(wc -l < ends)" -gt 100000 ]
awk 'NR % 9973 == 1' ends | while read -r end; do expect_verdict 0 "$end"; done
"$PROGRAM" line --step 1 > out
expect_verdict 0 "$(sed -n 's/^Cycle to set: //p' out)"
