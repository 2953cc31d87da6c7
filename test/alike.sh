#!/bin/sh
# Runs a spread of ordinary lines with like soaks and a busy hoist through the built program,
# $PROGRAM. Each has to be answered soon with each option, and the answers have to agree.
set -eu

# Writes a row of 20 tanks, with moves of $1 and $2 of empty travel from each station to the next.
# Each soak is at least $3, plus an uneven amount up to 30, and may run 25% longer.
write_line() {
  described="moves of $1, hops of $2 and soaks from $3"
  awk -v move="$1" -v hop="$2" -v soak="$3" 'BEGIN {
    print "load S0"
    for (i = 1; i <= 20; i++) {
      least = soak + (i * i * 7919 + soak) % 31
      print "move " move "\nsoak S" i, least, "to", least * 1.25
    }
    print "move " move "\nunload S21"
    for (i = 0; i <= 21; i++) names = names " S" i
    print "empty" names
    for (i = 0; i <= 21; i++) {
      row = "S" i
      for (j = 0; j <= 21; j++) row = row " " hop * (i < j ? j - i : i - j)
      print row
    }
  }' > line
}

# The limit is on processor time, so that other work on the machine doesn't count.
run() {
  (ulimit -t 20; exec "$PROGRAM" line "$@") \
    || { echo "$described, with options '$*': exit code $?" >&2; exit 1; }
}

expect_same() { [ "$1" = "$2" ] || { echo "$described: expected $1, but got $2"; exit 1; }; }

check_line() {
  write_line "$@"
  run > out
  run --interval "$(sed -n 's/^Shortest cycle: //p' out)" > verdict
  expect_same "$(sed '/^Permitted/,/^Shortest/d; /^$/d' out)" "$(sed '1d; /^$/d' verdict)"
  run --step "$4" > setting
  expect_same "$(grep '^Shortest' out)" "$(sed -n 1p setting)"
  run --interval "$(sed -n 's/^Cycle to set: //p' setting)" > verdict
  expect_same "$(sed 1d verdict)" "$(sed 1,2d setting)"
}

for hop in 0 0.5 1; do
  check_line 12 "$hop" 200 1
  check_line 15 "$hop" 200 60
  check_line 20 "$hop" 300 5
  check_line 25 "$hop" 420 10
done
