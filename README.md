# hoist

`hoist` is a command for planning a line of dipping tanks in which one hoist carries every basket. You
give it the route, the soak times and the hoist's travel times. It tells you the intervals at which
baskets can enter, the shortest of them, and the moves that the hoist then repeats. Its answers are
exact, even when they're fractions.

## Find the shortest cycle

Describe the line in a text file. This is examples/rinse.txt:

```
# A three-tank line. Times are in seconds.

load   In
move   6
soak   Degrease 30
move   6
soak   Etch 20
move   6
soak   Rinse 45
move   6
unload Out

# Empty travel, from the row's station to the column's.
empty     In  Degrease  Etch  Rinse  Out
In        0   2         4     6      8
Degrease  2   0         2     4      6
Etch      4   2         0     2      4
Rinse     6   4         2     0      2
Out       8   6         4     2      0
```

Build the command with `stet release -o out/hoist`, and give it the file, by name or on standard input:

```
$ out/hoist examples/rinse.txt
Permitted intervals:
  89 to 103
  127 or more

Shortest cycle: 89

The hoist repeats this every 89. Basket n enters at 0, and n-1 a cycle before.
  Start  End  Basket  Hoist
  0      6    n       move 1 (In to Degrease)
  6      10           empty (Degrease to Rinse)
  10     24           wait at Rinse
  24     30   n-1     move 4 (Rinse to Out)
  30     36           empty (Out to Degrease)
  36     42   n       move 2 (Degrease to Etch)
  42     62           wait at Etch
  62     68   n       move 3 (Etch to Rinse)
  68     74           empty (Rinse to In)
  74     89           wait at In
```

One basket enters in each cycle, and a range includes both its ends. A longer interval isn't always
safe: here 103 works and 104 doesn't.

## Describe your own line

- The route comes first. Each `move` is a loaded trip, including lifting and lowering. A route may
  return to a tank and may unload where it loaded, as examples/shared-rinse.txt does.
- A tank holds one basket. The load and unload stations have room for any number.
- The table has its rows in the order of its columns, and the two directions may differ. An empty trip
  takes the table's time, even if going by way of another station would be quicker.
- Use any one unit of time. Times have up to 6 decimal places, and neither a time nor the whole route
  may be over 1,000,000,000. A name is one word, and `#` starts a comment.
- A soak may be a *window*, such as `soak Rinse 45 to 60`, which includes both its ends. `hoist` then
  chooses one length for each soak, the same for every basket, and prints those first. It takes the
  shortest cycle, then the least total soak time, then the shortest soak 1, and so on. The two windows
  in examples/windows.txt bring the cycle above down from 89 to 74.

## Ask about one interval, or a timer's steps

`--interval` (or `-i`) takes a time such as `42.5`, `100/3` or `"33 1/3"`. A permitted interval gets its
timetable, with soaks chosen afresh if there are windows. A forbidden one gets two moves or soaks that clash:

```
$ out/hoist examples/shared-rinse.txt --interval 102.5
An interval of 102.5 is forbidden.
Baskets 1 and 4 enter 3 cycles apart, at 0 and 307.5.
  Basket 1: move 7 (Seal to Dock) from 301 to 308
  Basket 4: move 1 (Dock to Clean) from 307.5 to 310.5
The hoist would have to carry both at once.
```

If the controller's timer is set in steps, use `--step` instead. It gives the *cycle to set*, which is
the shortest permitted cycle that's a whole number of steps, with its soaks and timetable. For
examples/rinse.txt, `--step 5` gives 90, but `--step 35` gives 140, because 105 is forbidden.

The exit code is 0 for an answer, 1 for a forbidden interval, 2 for bad input, 3 if the output couldn't
be written, and 141 if a pipe closed early.

## What's proved

An interval is *safe* if no two baskets are ever in a tank together, and for any two of their moves,
the hoist can finish the earlier one and travel empty to the later one in time. These rules are proved
of every answer that the program works out, before it's printed.

- **Reading.** An accepted line has exactly the stations, times and windows that its file's rows give,
  and an accepted `--interval` or `--step` has exactly its written value. A line is refused if a loaded
  move would get the hoist from one move to another sooner than its empty trip does.
- **The ranges** hold every safe interval and no other, in rising order. With windows, they're for the
  chosen soaks alone. At a safe interval, there's no instant at which a tank holds two baskets.
- **The shortest cycle** is safe, and no shorter one is, with any soaks within the windows. That holds
  with `--step` too.
- **The cycle to set** is safe and is exactly a whole number of steps. No smaller number of steps is
  safe, with any soaks within the windows.
- **An interval is forbidden** just when no soaks within the windows make it safe. The clash that's
  found is real, and no baskets clash at fewer cycles apart. Two moves that clash either overlap or
  leave too little time to travel. With windows, the clash is for every soak at its least.
- **The timetable** is for the shortest cycle, the cycle to set or the interval that you asked about,
  and for the same soaks as the table and the ranges. It has each move once, at exactly the time that
  its basket's soaks require, and each empty trip takes the table's time. Each row starts when and
  where the last one ends, and together they last one cycle and leave the hoist where it began.
- **Ties.** Among soaks with the same cycle, the search finds the least total soak time, then the
  shortest soak 1, and so on. That the command goes on to use those very soaks is only tested.
- **A time is written** as a number with exactly its value.

With windows, three things are checked on every run: the chosen soaks are within their windows, they're
safe at their interval, and a cycle to set is a whole number of steps. If that check failed, the program
would stop with no answer. "Any soaks" includes fractions of a millionth, as long as they have a common
denominator below 2^63.

## What's only tested

- The program reaches an answer: the search ends, its soaks pass that check, and nothing overflows. An
  overflow would stop the program, and wouldn't give a wrong answer.
- A good file or option is accepted, and a malformed one is refused with the right message. That
  includes splitting the file into rows and words, and refusing a comment that could hide a row.
- What was read is handed on unchanged, and the command exits with the right code.
- Each value is printed in its right place and its shortest form, including the times in a clash. Fixed
  soaks are compared with a plain version of the program on generated files, and the table of chosen
  soaks is tested on examples.
- In the timetable, the hoist travels empty as soon as it's free, and waits where its next move starts.
- "Safe" asks no more than it should. Generated lines are compared with a simulation of the hoist and tanks.

## How long it takes

With fixed soaks, 1,000 tanks take one to three seconds. A hoist that's nearly instant takes longer, because
it leaves so many ranges: 400 such tanks gave 5 million, in 20 seconds and 700 MB.

Choosing soaks is a search that never settles for less than the best, so its time varies widely. These
times are for 40 to 1,000 generated lines of each kind, with a window on every soak and no option.

| Soaks | Each may run | Half within | 9 in 10 within | Slowest |
|-|-|-|-|-|
| 12 varied | 10 times as long | 2 ms | 5 ms | 0.1 s |
| 20 varied | 25% longer | 2 ms | 21 ms | 1.8 s |
| 20 alike, with a busy hoist | 25% longer | 38 ms | 0.9 s | 2.4 s |
| 20 varied | twice as long | 7 ms | 1.9 s | stopped at 20 s |
| 30 varied | 25% longer | 37 ms | 4.0 s | stopped at 20 s |

With windows, `--step` can take two or three times as long as these. `--interval` is usually quicker,
but can take a second on a line that's instant without it. A line of more than 63 soaks gets a simpler
search, which is slow if the hoist is busy. On a very long line even one window can be slow: 1,000 like
tanks took 5 s, and 700 uneven ones were stopped at 40 s.

## Changing the program

Start at src/main.stet, which has a function for each option. The claims' terms are defined in
src/safety.stet and src/recipe.stet, and their lemmas are in src/proofs. The tests of the whole command
are in src/command, and the scripts in test/ time the built program. NOTES.md has the finer rules.
Check a change with `stet prove --thorough` and `stet test --thorough --scripts`.
