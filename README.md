# hoist

One hoist carries every basket along a line of dipping tanks, and each soak has a fixed length.
`hoist` finds the intervals at which baskets can enter, the shortest of them, and the moves that the
hoist then repeats. Its answers are exact, even when they're fractions. If a recipe gives its soaks
a least and a most, `hoist` chooses their lengths too.

Build it with `stet release -o out/hoist`.

## Describe the line

This is examples/rinse.txt:

```
# A three-tank line. Times are in seconds.

load   In
move   6
soak   Degrease 30
move   6
soak   Etch 20
move   6
soak   Rinse 45
move   6
unload Out

# Empty travel, from the row's station to the column's.
empty     In  Degrease  Etch  Rinse  Out
In        0   2         4     6      8
Degrease  2   0         2     4      6
Etch      4   2         0     2      4
Rinse     6   4         2     0      2
Out       8   6         4     2      0
```

- The route comes first. Each `move` is a loaded trip, including lifting and lowering. A route may
  return to a tank and may unload where it loaded, as examples/shared-rinse.txt does.
- A tank holds one basket. The load and unload stations are taken to have room for any number.
- The table has its rows in the order of its columns. The two directions may differ. An empty trip
  takes the table's time, even if going by way of another station would be quicker.
- Use any one unit of time. Times have up to 6 decimal places, and neither a time nor the whole route
  may be over 1,000,000,000. A name is one word, and `#` starts a comment.
- A comment runs to the next line feed. Some editors also end a row at a carriage return, vertical
  tab, form feed, U+0085, U+2028 or U+2029, so the file is refused if more text follows one of those
  within a comment. Spaces, tabs and those six characters don't count as more text, so Windows line
  endings work. The message names the line, counted by line feeds.

## Find the shortest cycle

```
$ out/hoist examples/rinse.txt
Permitted intervals:
  89 to 103
  127 or more

Shortest cycle: 89

The hoist repeats this every 89. Basket n enters at 0, and n-1 a cycle before.
  Start  End  Basket  Hoist
  0      6    n       move 1 (In to Degrease)
  6      10           empty (Degrease to Rinse)
  10     24           wait at Rinse
  24     30   n-1     move 4 (Rinse to Out)
  30     36           empty (Out to Degrease)
  36     42   n       move 2 (Degrease to Etch)
  42     62           wait at Etch
  62     68   n       move 3 (Etch to Rinse)
  68     74           empty (Rinse to In)
  74     89           wait at In
```

A range includes both its ends. A longer interval isn't always safe, so don't round one up without
looking: here 103 works and 104 doesn't. With no file, `hoist` reads standard input.

## Ask about one interval

`--interval` (or `-i`) takes `42.5`, `100/3` or `"33 1/3"`. A permitted interval gets its timetable,
and a forbidden one gets the two moves or soaks that clash:

```
$ out/hoist examples/shared-rinse.txt --interval 102.5
An interval of 102.5 is forbidden.
Baskets 1 and 4 enter 3 cycles apart, at 0 and 307.5.
  Basket 1: move 7 (Seal to Dock) from 301 to 308
  Basket 4: move 1 (Dock to Clean) from 307.5 to 310.5
The hoist would have to carry both at once.
```

The exit code is 0 for an answer, 1 for a forbidden interval, 2 for bad input and 3 if the output
couldn't be written. A pipe that closes early, as with `| head`, gives 141.

## Let it choose the soaks

A soak may be a window, such as `soak Rinse 45 to 60`, which includes both ends. Windows and fixed
soaks may be mixed, and the limit on the whole route counts each soak at its most.

Each soak gets one exact length, the same for every basket. `hoist` takes the choice with the shortest
cycle, then the least total soak time, then the shortest soak 1, and so on. Two windows bring the
cycle of examples/rinse.txt down from 89 to 74:

```
$ out/hoist examples/windows.txt
Chosen soaks:
  Soak  Tank      Least  Most  Chosen
  1     Degrease  30     40    30
  2     Etch      20     20    20
  3     Rinse     45     60    50

Permitted intervals with these soaks:
  exactly 74
  94 to 108
  132 or more

Shortest cycle: 74
```

The timetable follows. The ranges are for those soaks only, so `--interval` chooses afresh for the
interval that it's given. If no choice permits it, which can happen above the shortest cycle too, it
exits with 1 and shows a clash of the line with every soak at its least.

## Get a cycle that the timer can take

If the controller's timer is set in steps, give one with `--step`. It's in the file's unit, is written
like a time in the file, and is above 0. It can't be used with `--interval`.

```
$ out/hoist examples/rinse.txt --step 5
Shortest cycle: 89
Cycle to set: 90
```

The timetable for the cycle to set follows, and the ranges are left out. If the file has windows, the
soaks are chosen for that cycle, and their table comes before the timetable. Soaks and the timetable's
times stay exact, so they needn't be whole steps.

The cycle to set is the shortest *permitted* one that's a whole number of steps, so it may be more
than a step above the shortest cycle. Here `--step 35` gives 140, because 105 is forbidden. With
windows, a cycle is passed over only if no choice of soaks permits it.

## What's proved

An interval is *safe* if no two baskets are ever in a tank together, and for any two of their moves,
the hoist can finish the earlier one and travel empty to the later one in time (src/safety.stet).
The rules below hold whenever the program reaches an answer. Some of the work around them, such as
printing that answer, is only tested, and is listed in the next section.

- **Reading.** An accepted line has exactly the stations, moves, soaks and empty travel times that its
  file gives, with each trip in the direction that the table says. Each window has exactly its
  least and its most, and an accepted `--interval` or `--step` has exactly its written value.
- **Shortcuts.** A line is refused if an empty trip between two moves is slower than going by way of
  a loaded move. When it's refused for that, the move that was found really makes the trip quicker.
- **Ranges.** The permitted ranges hold every safe interval, and no other. They rise without
  touching, and only the last has no end. With windows, they're for the chosen soaks alone.
- **The shortest cycle** is safe, and no shorter interval is. With no option, the timetable is made for it.
- **Tanks.** At a safe interval, there's no instant at which a tank holds two baskets.
- **Rejections.** `--interval` rejects an interval just when it's unsafe. With windows, that means
  unsafe for every choice of soaks.
- **The clash that's found** is real, at the number of cycles that it gives. No baskets clash at fewer
  cycles. If both a tank and the hoist clash at that number, the tank's clash is the one found.
- **Why two moves clash.** They're counted as carried at once just when they overlap. Otherwise the
  time between them is less than the table's time for the empty trip from the earlier to the later.
- **The timetable** is only made for a safe interval, which with `--interval` is the one asked about.
  It has each move once, at exactly the time that its basket's soaks require, and each empty trip
  takes the table's time for its direction. Each row starts when and where the one before it ends.
  Together they last one interval, and leave the hoist where it began.
- **No quicker soaks.** No soaks within the windows are safe at a cycle below the shortest cycle.
- **Ties.** Among soaks with the same cycle, the search finds the least total soak time, then the
  shortest soak 1, and so on. That the command goes on to use those very soaks, and not others with
  the same cycle, is only tested.
- **One set of soaks.** The table of chosen soaks, the ranges and the timetable are made from the
  same line, which differs from the file's only in its soaks.
- **The cycle to set** is exactly a whole number of steps, and is safe. No smaller number of steps is
  safe, with any soaks within the windows. The table of soaks and the timetable are made for that
  cycle. The shortest cycle is the same as without `--step`.
- **Writing a time** gives a number with exactly that value (src/notation.stet).

With windows, three things are checked on every run: the chosen soaks are within their windows, they're
safe at the interval that they were chosen for, and a cycle to set is a whole number of steps. It's
proved that no answer is given if that check fails.

Where a rule speaks of any soaks within the windows, it includes fractions, as long as they have a
common denominator below 2^63 when they're counted in millionths.

## What's only tested

- That the search ends, and that its soaks pass the check above. On generated lines, its choice is
  compared with trying every choice on a grid. Busy lines of 20 tanks are timed, with each option.
- Splitting the file into words, refusing a comment that could hide a row, handing what was read to
  the solver, and the exit code.
- Printing: the wording, the layout, and that every value appears in its right place. This includes
  working out when a rejection's two baskets enter, and when their moves or soaks start and end.
  Generated files are run through the command, and all that it prints is compared with a plain version
  (src/model.tests). The table of chosen soaks is tested on examples.
- That a good file, interval or step is accepted and a malformed one isn't, and each message about
  bad input, including the times in a shortcut's.
- That the hoist travels before it waits, and that a time is written in its shortest form.
- That the program finishes without an overflow. Arithmetic is checked as it runs, so an overflow
  would stop the program and not give a wrong answer.
- That "safe" asks no more than it should. The ranges and verdicts are compared with a simulation of
  the hoist and tanks on generated lines.

## How long it takes

With fixed soaks, a line of 1,000 tanks takes about a second. A hoist that's nearly instant takes
longer, because it leaves so many ranges: 400 such tanks gave 5 million, in 20 seconds and 700 MB.

Choosing soaks is a search that never settles for less than the best, so its time varies widely.
It's hardest when the soaks are alike and the hoist's moves nearly fill the cycle, since a great many
orders of the moves nearly fit. These lines are rows of 20 like tanks, whose soaks may run 25% longer.
The hop is the empty travel from one station to the next.

| Move | Hop | Soak | Shortest cycle | No option | With an option |
|-|-|-|-|-|-|
| 25 | 1 | 470 to 587.5 | 584 | 3 ms | `--step 5`: 4 ms |
| 12 | 0.5 | 210 to 262.5 | 281.5 | 6 ms | `--step 1`: 4 ms |
| 20 | 0 | 280 to 350 | 420 | 4 ms | `--interval 420`: 2 ms |
| 25 | 0.5 | 400 to 500 | 586.5 | 1.3 s | `--interval 586`: 0.6 s |
| 20 | 0.5 | 360 to 450 | 449.5 | 6 ms | `--interval 480` or `--step 60`: 0.4 s |
| 20 | 0.5 | 350 to 437.5 | 449.5 | 4 ms | `--interval 480` or `--step 60`: 0.6 s |
| 20 | 1 | 400 to 500 | 479 | 3 ms | `--interval 550`: 1.2 s |

The next table is for generated lines with a window on every soak. *Alike* lines are rows like those
above, with soaks of 12 to 20 moves' length that differ by up to 30. *Varied* lines have soaks of 20 to
1,200 and hoists from quick to slow, and some return to a tank. Each line was asked about one interval,
from 3% below its shortest cycle (if that was found) to 25% above, and one step of 1, 5, 10 or 60.
Each run had one core.

| Soaks, and how long each may run | Option | Lines | Median | 9 in 10 within | Over 3 s | Slowest |
|-|-|-|-|-|-|-|
| 20 alike, 25% longer | none | 400 | 38 ms | 0.9 s | 0 | 2.4 s |
| | `--interval` | 400 | 4 ms | 0.2 s | 0 | 1.6 s |
| | `--step` | 400 | 81 ms | 1.2 s | 5 | 3.7 s |
| 20 varied, 25% longer | none | 1,000 | 2 ms | 21 ms | 0 | 1.8 s |
| | `--interval` | 1,000 | 1 ms | 6 ms | 0 | 0.7 s |
| | `--step` | 1,000 | 2 ms | 25 ms | 0 | 1.7 s |
| 12 varied, double | none | 1,000 | 1 ms | 5 ms | 0 | 83 ms |
| | `--interval` | 1,000 | 1 ms | 3 ms | 0 | 34 ms |
| | `--step` | 1,000 | 1 ms | 7 ms | 0 | 0.1 s |
| 12 varied, 10 times | none | 40 | 2 ms | 5 ms | 0 | 0.1 s |
| | `--interval` | 40 | 2 ms | 5 ms | 0 | 18 ms |
| | `--step` | 40 | 2 ms | 9 ms | 0 | 0.3 s |
| 16 varied, double | none | 40 | 2 ms | 58 ms | 0 | 0.4 s |
| | `--interval` | 40 | 2 ms | 8 ms | 0 | 29 ms |
| | `--step` | 40 | 2 ms | 61 ms | 0 | 0.4 s |
| 30 varied, 25% longer | none | 40 | 37 ms | 4.0 s | 5 | 1 stopped at 20 s |
| | `--interval` | 39 | 2 ms | 0.2 s | 0 | 1.4 s |
| | `--step` | 40 | 42 ms | 5.8 s | 5 | 1 stopped at 20 s |
| 20 varied, double | none | 40 | 7 ms | 1.9 s | 3 | 1 stopped at 20 s |
| | `--interval` | 39 | 2 ms | 0.8 s | 1 | 1 stopped at 20 s |
| | `--step` | 40 | 11 ms | 4.1 s | 4 | 2 stopped at 20 s |

So it can still be slow with 30 soaks, or with 20 wide windows. A line that's instant with no option
may take longer with `--interval`, because more orders fit a longer cycle.

A line of more than 63 soaks gets a simpler search, which is slow if the hoist is busy. On a very long
line even one window can be slow: 1,000 like tanks took 5 s, and 700 uneven ones were stopped at 40 s.

`--step` adds no time with fixed soaks. With windows, if the shortest cycle rounded up is permitted,
it takes about as long as a run with no option and one with `--interval` at that cycle. If not, it goes
on to a third search, which doesn't try each step in turn, however fine they are.
