# hoist

One hoist carries every basket along a line of dipping tanks, and each soak has a fixed length.
`hoist` finds the intervals at which baskets can enter, the shortest of them, and the moves that the
hoist then repeats. Its answers are exact, even when they're fractions.

Build it with `stet release -o out/hoist`.

## Describe the line

This is examples/rinse.txt:

```
# A three-tank line. Times are in seconds.

load   In
move   6
soak   Degrease 30
move   6
soak   Etch 20
move   6
soak   Rinse 45
move   6
unload Out

# Empty travel, from the row's station to the column's.
empty     In  Degrease  Etch  Rinse  Out
In        0   2         4     6      8
Degrease  2   0         2     4      6
Etch      4   2         0     2      4
Rinse     6   4         2     0      2
Out       8   6         4     2      0
```

- The route comes first. Each `move` is a loaded trip, including lifting and lowering. A route may
  return to a tank and may unload where it loaded, as examples/shared-rinse.txt does.
- The table has its rows in the order of its columns. The two directions may differ.
- Use any one unit of time. Times have up to 6 decimal places, and neither a time nor the whole route
  may be over 1,000,000,000. A name is one word, and `#` starts a comment.

## Find the shortest cycle

```
$ out/hoist examples/rinse.txt
Permitted intervals:
  89 to 103
  127 or more

Shortest cycle: 89

The hoist repeats this every 89. Basket n enters at 0, and n-1 a cycle before.
  Start  End  Basket  Hoist
  0      6    n       move 1 (In to Degrease)
  6      10           empty (Degrease to Rinse)
  10     24           wait at Rinse
  24     30   n-1     move 4 (Rinse to Out)
  30     36           empty (Out to Degrease)
  36     42   n       move 2 (Degrease to Etch)
  42     62           wait at Etch
  62     68   n       move 3 (Etch to Rinse)
  68     74           empty (Rinse to In)
  74     89           wait at In
```

A range includes both its ends. A longer interval isn't always safe, so don't round one up without
looking: here 103 works and 104 doesn't. With no file, `hoist` reads standard input.

## Ask about one interval

`--interval` (or `-i`) takes `42.5`, `100/3` or `"33 1/3"`. A permitted interval gets its timetable,
and a forbidden one gets the two moves or soaks that clash:

```
$ out/hoist examples/shared-rinse.txt --interval 102.5
An interval of 102.5 is forbidden.
Baskets 1 and 4 enter 3 cycles apart, at 0 and 307.5.
  Basket 1: move 7 (Seal to Dock) from 301 to 308
  Basket 4: move 1 (Dock to Clean) from 307.5 to 310.5
The hoist would have to carry both at once.
```

The exit code is 0 for an answer, 1 for a forbidden interval, 2 for bad input and 3 if the output
couldn't be written.

## What's proved

An interval is *safe* if no two baskets are ever in a tank together, and for any two of their moves,
the hoist can finish the earlier one and travel empty to the later one in time (src/safety.stet). For
every line that's accepted, whenever the program reaches an answer:

- The permitted ranges hold every safe interval, and no other.
- The shortest cycle is safe, and no shorter interval is.
- `--interval` rejects just the unsafe intervals. The two moves or soaks that it finds really clash,
  at the number of cycles that it gives.
- A timetable is only made for a safe interval. It has each move once, at exactly the time that its
  basket's soaks require. After each move, the hoist has time to travel empty to the next one,
  including the first of the next cycle.

## What's only tested

- Reading the file and the numbers, and wording the results, including the timetable's rows for empty
  travel and waiting.
- That the ranges come in rising order, and that the program finishes without an overflow. Arithmetic
  is checked as it runs, so an overflow would stop the program and not give a wrong answer.
- That "safe" means what it should. The ranges and verdicts are compared with a simulation of the
  hoist and tanks on generated lines.

A line of 1,000 tanks takes about a second. A hoist that's nearly instant takes longer, because it
leaves so many ranges: 400 such tanks gave 5 million, in 20 seconds and 700 MB.
