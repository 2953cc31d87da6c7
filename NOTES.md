# Notes

## Open questions
SPEC.md is silent on these. Each has the answer that the program gives today.

- **May one basket be set down in a tank at the instant that another is lifted out?** No. The hoist
  has one hook, so the tank would hold both for that instant. Some textbook formulas allow it.
- **What if the hoist is quicker by way of a loaded move than it is empty?** The line is refused,
  and the message names the travel time and the move. On such a line a third move could rescue two
  that clash, so two moves would no longer explain a rejection. It's most likely a typing mistake.
- **What if two empty trips are quicker than the direct one?** The table's direct time is used, with
  no warning. So a mistyped time that isn't refused as above can make the shortest cycle too long.
  The program could refuse such a table, or take the quicker way.
- **How many baskets do the load and unload stations hold?** Any number, and they may be the same
  station. So neither can also be a tank. A dock with room for one basket may not be able to follow
  the timetable: at the shortest cycle of examples/shared-rinse.txt, the hoist sets a finished basket
  down at Dock at the instant that it lifts a new one there.
- **Could a cycle launch several baskets at uneven gaps?** No. One basket enters in each cycle.
  Uneven gaps can give more throughput on some lines, and aren't searched for.

## Rules that must always hold
1. The hoist is never needed in two places, and always has time to travel empty between jobs.
2. No tank holds two baskets at once.
3. Every interval that works is listed as permitted, so nothing shorter than the shortest cycle works.
4. Any rejected interval is explained by two specific moves or soaks and the number of cycles between them.
5. The hoist's timetable has each move once, and gives every basket exactly its soak times.
6. No time is ever rounded, on the way in or on the way out.

## Other rules
- A move has to take some time. A soak may be 0, and the basket still occupies the tank for that instant.
- The hoist may arrive at the very moment that its next move starts. No margin is added.
- Empty travel from a station to itself is 0. The table may have stations that the route doesn't use.
- Names are case-sensitive, and can't have control characters.
- A time prints as a decimal if 6 places hold it exactly, and otherwise as a mixed number such as `33 1/3`.
- `--interval` is above 0 and at most 10,000,000,000, with up to 18 decimal places. Each part of a
  fraction is a whole number below 2^63. If it's given twice, the last one counts.
- Of an interval's clashes, the one shown has the fewest cycles between its baskets, and a tank's
  comes before the hoist's.
- In the timetable, the hoist travels empty as soon as it's free, and waits where its next move starts.
- Moves and soaks are numbered from 1 along the route, and soak 1 follows move 1.
