#!/bin/sh
# Tests the output and exit codes that only the built program shows.
. "$(dirname "$0")/helpers.sh"

cat > line <<'END'
load In
move 3
soak Rinse 10
move 3
unload Out
empty In Rinse Out
In 0 1 2
Rinse 1 0 1
Out 2 1 0
END

expect_exit 0 line --interval 18
expect_text out 'An interval of 18 is permitted.'

expect_exit 1 --interval '17 2/3' < line
expect_text out 'needs 2 to travel empty from Out to In, and has 1 2/3.'

printf '\377' > binary
expect_exit 2 binary --interval 18
expect_text err "isn't UTF-8"

expect_exit 0 --help
expect_text out usage
expect_text out '--step TIME'

expect_exit 2 line --step
expect_text err --step

# A timetable that was cut short mustn't look like an answer.
if [ -w /dev/full ]; then
  ln -sf /dev/full out
  expect_exit 3 line
  expect_text err 'the output is incomplete'
fi
