#!/bin/sh
# Runs lines with as many windows as a real one has through the built program, $PROGRAM.
set -eu

# Writes a line of $1 tanks in a row, whose soaks may each be $2 times as long.
write_line() {
  awk -v tanks="$1" -v stretch="$2" 'BEGIN {
    print "load S0"
    for (i = 1; i <= tanks; i++) {
      least = 60 + (i * i * 7919) % 241
      print "move 10\nsoak S" i, least, "to", least * stretch
    }
    print "move " 8 + 2 * tanks "\nunload S0"
    for (i = 0; i <= tanks; i++) names = names " S" i
    print "empty" names
    for (i = 0; i <= tanks; i++) {
      row = "S" i
      for (j = 0; j <= tanks; j++) row = row " " 2 * (i < j ? j - i : i - j)
      print row
    }
  }' > line
}

# Asking about the shortest cycle has to give the same soaks and timetable.
check_line() {
  write_line "$1" "$2"
  timeout 20 "$PROGRAM" line > out
  [ "$(grep -c ' move ' out)" = $(($1 + 1)) ]
  timeout 20 "$PROGRAM" line --interval "$(sed -n 's/^Shortest cycle: //p' out)" > verdict
  [ "$(sed '/^Permitted/,/^Shortest/d; /^$/d' out)" = "$(sed '1d; /^$/d' verdict)" ]
  for step in 0.000001 0.7 5 60; do check_step "$step"; done
}

# A step leaves the shortest cycle alone, and has the soaks and timetable of the cycle to set.
check_step() {
  timeout 20 "$PROGRAM" line --step "$1" > setting
  [ "$(sed -n 1p setting)" = "$(grep '^Shortest' out)" ]
  timeout 20 "$PROGRAM" line --interval "$(sed -n 's/^Cycle to set: //p' setting)" > verdict
  [ "$(sed 1,2d setting)" = "$(sed 1d verdict)" ]
}

check_line 12 2
check_line 20 1.25
