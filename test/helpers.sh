# What the scripts in this folder share. Each runs the built program, $PROGRAM, in an empty folder.
set -eu

described='the line'

fail() {
  echo "$described: $*" >&2
  exit 1
}

# Writes the file `line`, for a row of tanks between S0 and one more station. It takes NAME=VALUE:
#   tanks, move  how many tanks there are, and how long each move takes
#   hop          the empty travel from each station to the next
#   soak         the least time of each soak
#   spread       adds an uneven amount below this to each soak, and `seed` varies those amounts
#   stretch      gives each soak a window, up to this many times its least
#   back         has the last move take this long and return to S0, which is then the only dock
write_line() {
  described="the line with $*"
  awk 'BEGIN { spread = 1 } END {
    print "load S0"
    for (i = 1; i <= tanks; i++) {
      least = soak + (i * i * 7919 + seed) % spread
      print "move " move "\nsoak S" i, least (stretch ? " to " least * stretch : "")
    }
    last = back ? tanks : tanks + 1
    print "move " (back ? back : move) "\nunload S" (back ? 0 : last)
    printf "empty"
    for (i = 0; i <= last; i++) printf " S%d", i
    for (i = 0; i <= last; i++) {
      printf "\nS%d", i
      for (j = 0; j <= last; j++) printf " %s", hop * (i < j ? j - i : i - j)
    }
    print ""
  }' "$@" /dev/null > line
}

# Each run gets this many seconds of processor time, so that other work on the machine doesn't count.
# Without --thorough, the scripts get a build that's about three times slower.
time_limit=20

# Runs the program, which has to exit with $1, on the other arguments. It prints to `out` and `err`.
expect_exit() {
  expected_code=$1
  shift
  code=0
  (ulimit -t "$time_limit"; exec "$PROGRAM" "$@") > out 2> err || code=$?
  [ "$code" = "$expected_code" ] \
    || fail "'$*' exited with $code and not $expected_code, given $time_limit s: $(cat err)"
}

expect_same() { [ "$1" = "$2" ] || fail "expected $1, but got $2"; }

# The file $1 has to contain the text $2.
expect_text() { grep -qF -- "$2" "$1" || fail "expected '$2' in $1, but got: $(cat "$1")"; }

# What the last run printed after the label $1.
printed() { sed -n "s/^$1: //p" out; }

expect_printed() { expect_same "$2" "$(printed "$1")"; }

expect_move_count() { expect_same "$1" "$(grep -c ' move ' out)"; }

# Runs a line that has windows with no option, and then with each step that's given. A step has to
# leave the shortest cycle alone, and each cycle has to get the same soaks and timetable from
# --interval.
expect_options_agree() {
  expect_exit 0 line
  shortest=$(printed 'Shortest cycle')
  chosen=$(sed '/^Permitted/,/^Shortest/d; /^$/d' out)
  expect_exit 0 line --interval "$shortest"
  expect_same "$chosen" "$(sed '1d; /^$/d' out)"
  for step in "$@"; do
    expect_exit 0 line --step "$step"
    expect_same "Shortest cycle: $shortest" "$(sed -n 1p out)"
    chosen=$(sed 1,2d out)
    expect_exit 0 line --interval "$(printed 'Cycle to set')"
    expect_same "$chosen" "$(sed 1d out)"
  done
}
