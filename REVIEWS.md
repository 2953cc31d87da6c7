# Reviews

## 2027-01-09, of e3df3dc

One bug was found, in speed. No wrong answer or panic was seen.

### Bug: `--step` can take over 1,000 times as long as a run without it

This shell function writes a row of equal tanks. `line 20 25 1 470 587.5` has 20 tanks, moves of 25,
empty travel of 1 for each tank, and soaks of `470 to 587.5`.

```sh
line() { awk -v n=$1 -v move=$2 -v hop=$3 -v least=$4 -v most=$5 'BEGIN {
  print "load S0"
  for (i = 1; i <= n; i++) print "move " move "\nsoak S" i, least, "to", most
  print "move " move "\nunload S" n + 1
  printf "empty"; for (i = 0; i <= n + 1; i++) printf " S" i; print ""
  for (i = 0; i <= n + 1; i++) {
    printf "S" i; for (j = 0; j <= n + 1; j++) printf " " hop * (i < j ? j - i : i - j); print ""
  }
}'; }
```

The ticket for `--step` says "The answer should come about as quickly as it does without `--step`".
These lines have 20 soaks that may each run 25% longer, which the ticket for windows calls ordinary.
So each should take about the time in the "Without" column. Times are of `stet build`, one run at a time.

| Line | Step | Shortest | To set | Without | With `--step` | `--interval` at the cycle to set |
|-|-|-|-|-|-|-|
| `line 20 25 1 470 587.5` | 5 | 584 | 585 | 0.005 s | **7.4 s** | 0.003 s |
| `line 20 15 0.5 270 337.5` | 1 | 344.5 | 345 | 0.12 s | **9.2 s** | 0.10 s |
| `line 20 12 0.5 210 262.5` | 1 | 281.5 | 282 | 0.61 s | **12.5 s** | 0.59 s |

The cycles are right, and each is just the shortest rounded up. The two runs by hand that `--step`
replaces are far quicker. It also happens when the soaks differ by up to 30. Of 900 lines whose moves
nearly fill the cycle, about 40 took over 2 s and over 5 times as long with a step of 1, 5 or 10.
README.md's worst figures are 2.3 times as long, and 0.12 s to 0.86 s.

### For the owner to decide
README.md or NOTES.md names each of these.
- **Some ordinary lines are slow with no option.** The ticket for windows asked for a few seconds.
  `line 20 25 0.5 400 500` takes 39 s, and 17 s with `--interval 586`. For that size, README.md's slowest
  are 12 s and 0.2 s. A looser line, `line 16 20 1 180 360`, was stopped at 2 minutes. Nothing is
  printed during the wait.
- **`--step` passes over forbidden cycles without a remark.** examples/rinse.txt with `--step 52` gives
  156 for a shortest cycle of 89, since 104 is forbidden. That's the safe answer, but nothing says why
  the cycle grew by 75%. It's the open question in NOTES.md.
- **A slip in the travel table can cost time without a warning.** In examples/windows.txt, change Rinse
  to In from 6 to 14. The shortest cycle goes from 74 to 82, though going by way of Etch still takes 6.
  The ticket for windows settled this rule, so it's listed only for what it can cost.

### What was tried
- About 6,000 generated lines against a separate model in exact fractions, with shared tanks, soaks
  of 0, unequal directions and times from a millionth to the limit. It checked the ranges' ends, every
  row of the timetables, rejections, `--step`, and `--interval` with denominators up to 2^63 - 1. On
  the small half, it checked the chosen soaks and their ties against every choice on a grid. All agreed.
- Times of about 3,000 lines of 12 and 20 windows, with and without options, and lines of 1,000 tanks
  up to the route's limit.
- Odd text: CRLF, tabs, Chinese names, tanks named `to`, `empty` or `7`, malformed windows, a file
  given twice or cut short, and the command's own output. Odd and repeated options, a folder, a missing
  file and a full disk. Each got a right answer or a refusal.

### What README.md calls proved
It called the tie-break proved all the way to the answer, with `--step` too. The claims state it for
the search (`best_between`), and no claim of its callers carries it on. README.md now says so. The other
rules match their claims.

## 2027-01-09, a second review, of d27e564

No new bug was found, and no panic. The `--step` bug above is still there: its first row took 5.3 s.

### For the owner to decide
The first two add to the slow lines above, and use the same `line` function. Each line has 20 soaks that
may run 25% longer, for which the ticket for windows asks a few seconds. None took a minute, and README.md
warns of a busy hoist, so they aren't counted as bugs. Times are of `stet build`, one run at a time.

- **`--interval` can be slow on a line that's instant without it.** README.md's only figure for it is
  "at most 0.2 s". This also bears on the `--step` bug: in the first two rows `--step 60` gives 480, so
  making it as quick as `--interval` at the cycle to set wouldn't cure them.

  | Line | No option | `--interval` | `--step 60` |
  |-|-|-|-|
  | `line 20 20 0.5 360 450` | 0.01 s | 5.9 s to permit 480 | 6.0 s |
  | `line 20 20 0.5 350 437.5` | 0.13 s | 14 s to permit 480 | 14 s |
  | `line 20 20 1 400 500` | 0.002 s | 5.9 s to forbid 550 | |

- **Slow lines are common when the soaks are alike and the hoist is busy.** Of 400 such lines, 52 took
  over 3 s with no option (four runs at a time). README.md has 3 in 1,000 for its own mix. The slowest seen was
  `line 20 20 0 280 350`, which takes 49 s to find 420. That's just its 21 moves of 20 added up, and
  `--interval 420` permits it in 0.002 s.
- **A comment runs on past a lone carriage return.** Where an editor shows that as a new line, steps that
  look like part of the route are left out with no warning. This file has all the rows of
  examples/rinse.txt, but gives 63 and not 89, since Etch is skipped. It takes mixed line endings, and a
  soak and a move both have to be lost, so it's unlikely. The same example with only CR endings is refused.

  ```sh
  sed 's/^soak   Etch 20$/# was 25\rsoak   Etch 20\rmove   6/; 8d' examples/rinse.txt | tmp/main
  ```

### What was tried
- 3,000 lines of 6 to 14 windows, which is too many soaks for a grid, with shared tanks, one-way loops and
  tanks out of order. The printed soaks and moves were checked in exact fractions. Then one thing was changed
  and the answers compared: another unit, the route run backward, a wider window, windows narrowed around
  the choice, `--interval` at and just below the cycle, and `--step` against `--interval`. All agreed.
- Times of 4,400 lines with varied soaks: shared tanks, a few tanks used over and over, half the soaks
  fixed, one window among 80 soaks, `30 to 30` throughout, a most of 9999, and a nearly instant hoist.
  The slowest took 0.12 s. Of 2,200 lines with soaks alike, none with 12 soaks took over 3 s.
- Long routes through four tanks. With fixed soaks, 1,000 dips take 0.5 s, 2,000 take 3.5 s and 4,000 take 28 s.
- Files through a link, a loop of links and a slow pipe, closed input and output, and output cut off by a
  size limit. A byte-order mark, UTF-16, Latin-1, decimal commas, an unquoted `100 1/3`, and names with
  joiners, accents, emoji or `#`. Each got a right answer or a refusal.
