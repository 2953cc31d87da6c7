# Notes

## Rules that must always hold
1. The hoist is never needed in two places, and always has time to travel empty between jobs.
2. No tank holds two baskets at once.
3. Nothing that works is missed. The ranges hold every interval that works with their soaks, and an
   interval is called forbidden only if no choice within the windows permits it. No choice has a cycle
   below the shortest cycle, which is the same with `--step` as without it.
4. Any rejected interval is explained by two specific moves or soaks and the number of cycles between them.
5. The hoist's timetable has each move once, and gives every basket exactly its soak times.
6. No time is ever rounded, on the way in or on the way out.
7. Every chosen soak is within its window, and the ranges and timetable printed are for exactly the soaks printed.
8. The cycle to set is exactly a whole number of steps, and is the first that any choice within the
   windows permits. Forbidden ones are passed over with no remark.
9. Nothing that follows a line break is silently lost in a comment.

## Other rules
The line:
- A basket can't be set down in a tank at the instant that another is lifted out.
- The hoist may arrive at the very moment that its next move starts.
- A move has to take some time. A soak may be 0, and the basket still occupies the tank for that instant.
- Neither the load station nor the unload station can also be a tank.
- If a line is refused because a loaded move beats an empty trip, the message names the trip and the move.
- Empty travel from a station to itself is 0. The table may have stations that the route doesn't use.
- Names are case-sensitive, and can't have control characters.
- A window's two ends are written like any other time in the file, so neither can be a fraction.
  Windows and fixed soaks may be mixed, and the limit on the whole route counts each soak at its most.
- A comment runs to the next line feed. The file is refused if more text follows a carriage return,
  vertical tab, form feed, U+0085, U+2028 or U+2029 within a comment. Spaces, tabs and those six don't
  count as more text, so Windows line endings work. The message names the line, counted by line feeds.

The options:
- `--interval` is above 0 and at most 10,000,000,000, with up to 18 decimal places. Each part of a
  fraction is a whole number below 2^63.
- `--step` is in the file's unit, is written like a time in the file, and is above 0. It can't be used
  with `--interval`.
- If an option is given twice, the last one counts, and the first isn't looked at.

What's printed:
- A time prints as a decimal if 6 places hold it exactly, and otherwise as a mixed number such as `33 1/3`.
- Moves and soaks are numbered from 1 along the route, and soak 1 follows move 1.
- If a tank and the hoist both clash at the fewest cycles apart, the tank's clash is the one shown.
- With `--step`, the ranges are left out. Soaks and the timetable's times needn't be whole steps.
