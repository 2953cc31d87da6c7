# Notes

## Open questions
None.

## Rules that must always hold
1. The hoist is never needed in two places, and always has time to travel empty between jobs.
2. No tank holds two baskets at once.
3. Every interval that works is listed as permitted, so nothing shorter than the shortest cycle works.
4. Any rejected interval is explained by two specific moves or soaks and the number of cycles between them.
5. The hoist's timetable has each move once, and gives every basket exactly its soak times.
6. No time is ever rounded, on the way in or on the way out.
7. Every chosen soak is within its window, and the ranges and timetable printed are for exactly the soaks printed.
8. No choice within the windows has a shorter cycle than the one given.
9. An interval is called forbidden only if no choice within the windows permits it.
10. The cycle to set is exactly a whole number of steps, and is permitted. No smaller number of steps
    is permitted by any choice within the windows.
11. The shortest cycle printed is the same with `--step` as without it.
12. Nothing that follows a line break is silently lost in a comment. README.md lists the line breaks.

## Other rules
- A basket can't be set down in a tank at the instant that another is lifted out.
- A line is refused if the hoist is quicker by way of a loaded move than it is empty. The message
  names the travel time and the move.
- A direct empty trip takes the table's time, with no warning, even where two trips are quicker.
  Tables rounded to whole seconds are commonly like that.
- The load and unload stations hold any number of baskets, and may be the same station. So neither
  can also be a tank.
- One basket enters in each cycle.
- A move has to take some time. A soak may be 0, and the basket still occupies the tank for that instant.
- The hoist may arrive at the very moment that its next move starts. No margin is added.
- Empty travel from a station to itself is 0. The table may have stations that the route doesn't use.
- Names are case-sensitive, and can't have control characters.
- A time prints as a decimal if 6 places hold it exactly, and otherwise as a mixed number such as `33 1/3`.
- `--interval` is above 0 and at most 10,000,000,000, with up to 18 decimal places. Each part of a
  fraction is a whole number below 2^63. If it's given twice, the last one counts.
- Of an interval's clashes, the one shown has the fewest cycles between its baskets, and a tank's
  comes before the hoist's.
- In the timetable, the hoist travels empty as soon as it's free, and waits where its next move starts.
- Moves and soaks are numbered from 1 along the route, and soak 1 follows move 1.
- A window's two ends are written like any other time in the file, so neither can be a fraction.
- A rejection on a line with windows shows a clash of the line with every soak at its least. Another
  choice may avoid that clash, but then has one of its own.
- `--step` has the limits of a time in the file, so it's at most 1,000,000,000 and can't be a fraction.
  If it's given twice, the last one counts, and the first isn't looked at.
- `--step` passes over a forbidden cycle to the first whole number of steps that's permitted, and
  prints no remark about it.
