#!/bin/sh
# Runs lines that are far longer than any real one.
. "$(dirname "$0")/helpers.sh"

time_limit=60

# A tank is tied up for its soak and two moves. At that interval, each move falls just before the
# one that precedes it on the route, so all 1,001 fit.
write_line tanks=1000 move=1 hop=0 soak=10000 back=1
expect_exit 0 line
expect_printed 'Shortest cycle' 10002
expect_move_count 1001
expect_exit 1 line --interval 10001.999999
expect_exit 0 line --step 0.000001
expect_printed 'Cycle to set' 10002

# A hoist this fast leaves a great many narrow ranges. Testing single intervals has to agree.
write_line tanks=150 move=0.001 hop=0 soak=1000 spread=8999 back=0.001
expect_exit 0 line
sed -n 's/^  \([0-9][0-9 ./]*\) to \([0-9 ./]*\)$/\1\n\2/p' out > ends
[ "$(wc -l < ends)" -gt 100000 ] || fail "its ranges have only $(wc -l < ends) ends"
awk 'NR % 9973 == 1' ends | while read -r end; do expect_exit 0 line --interval "$end"; done
expect_exit 0 line --step 1
expect_exit 0 line --interval "$(printed 'Cycle to set')"
