#!/bin/sh
# Tests the output and exit codes of the built program, $PROGRAM. It runs in an empty folder.
set -eu

# Runs a command, saves what it prints in the files out and err, and checks its exit code.
expect_exit() {
  expected_code=$1
  shift
  code=0
  "$@" > out 2> err || code=$?
  if [ "$code" != "$expected_code" ]; then
    echo "$*: expected exit code $expected_code, but got $code: $(cat err)"
    exit 1
  fi
}

expect_text() {
  grep -qF -- "$2" "$1" || { echo "expected '$2' in $1, but got: $(cat "$1")"; exit 1; }
}

cat > line <<'END'
load In
move 3
soak Rinse 10
move 3
unload Out
empty In Rinse Out
In 0 1 2
Rinse 1 0 1
Out 2 1 0
END

expect_exit 0 "$PROGRAM" line --interval 18
expect_text out 'An interval of 18 is permitted.'

expect_exit 1 "$PROGRAM" --interval '17 2/3' < line
expect_text out 'needs 2 to travel empty from Out to In, and has 1 2/3.'

printf '\377' > binary
expect_exit 2 "$PROGRAM" binary --interval 18
expect_text err "isn't UTF-8"

expect_exit 0 "$PROGRAM" --help
expect_text out usage
expect_text out '--step TIME'

expect_exit 2 "$PROGRAM" line --step
expect_text err --step

# A timetable that was cut short mustn't look like an answer.
if [ -w /dev/full ]; then
  expect_exit 3 sh -c '"$PROGRAM" line > /dev/full'
  expect_text err 'the output is incomplete'
fi
