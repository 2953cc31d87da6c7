# Notes

## Open questions
SPEC.md is silent on these. Each has the answer that the program gives today.

- **May one basket be set down in a tank at the instant that another is lifted out?** No. The hoist
  has one hook, so the tank would hold both for that instant. Some textbook formulas allow it.
- **What if the hoist is quicker by way of a loaded move than it is empty?** The line is refused,
  and the message names the travel time and the move. On such a line a third move could rescue two
  that clash, so two moves would no longer explain a rejection. It's most likely a typing mistake.
- **How many baskets do the load and unload stations hold?** Any number, and they may be the same
  station. So neither can also be a tank.
- **Could a cycle launch several baskets at uneven gaps?** No. One basket enters in each cycle.
  Uneven gaps can give more throughput on some lines, and aren't searched for.

## Rules that must always hold
1. The hoist is never needed in two places, and always has time to travel empty between jobs.
2. No tank holds two baskets at once.
3. Every interval that works is listed as permitted, so nothing shorter than the shortest cycle works.
4. Any rejected interval is explained by two specific moves or soaks and the number of cycles between them.
5. The hoist's timetable has each move once, and gives every basket exactly its soak times.
6. No time is ever rounded, on the way in or on the way out.
