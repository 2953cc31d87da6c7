// A slow, plain version of what the command prints. It reads only a line's data, and shares no
// arithmetic or wording with the program.
import ./fraction { Fraction }
import ./intervals { Range }
import ./line { Line, Time }

// Writes `count / parts` ticks in units.
pub fn written(count: i128, parts: Int = 1) -> Text {
  below = parts * 1_000_000
  whole = count / below
  above = Int(count % below)
  if above % parts == 0 {
    return "{whole}.{(above / parts).zero_pad(6)}".trim_end_chars("0").trim_suffix(".")
  }

  ratio = "{above / above.gcd(below)}/{below / above.gcd(below)}"
  if whole == 0 { ratio } else { "{whole} {ratio}" }
}

pub fn written_fraction(time: Fraction) -> Text { written(time.numerator, time.denominator) }

// What's printed for fixed soaks with no option, given the permitted ranges.
pub fn solution(line: Line, ranges: [Range]) -> Text {
  var text = "Permitted intervals:\n"
  for range in ranges {
    from = written_fraction(range.from)
    text.add(match range.to.map(to => written_fraction(to)) {
      none => "  {from} or more\n"
      some(to) if to == from => "  exactly {from}\n"
      some(to) => "  {from} to {to}\n"
    })
  }

  shortest = ranges[0].from
  "{text}\nShortest cycle: {written_fraction(shortest)}\n\n{timetable(line, shortest)}"
}

// Launches baskets until the line is full, and then follows the hoist for one cycle.
pub fn timetable(line: Line, interval: Fraction) -> Text {
  parts = interval.denominator
  var due = List<(i128, Size, Int)>()
  for index, move in line.moves {
    var start = i128(move.start) * parts, age = 0
    while start >= interval.numerator {
      start -= interval.numerator
      age += 1
    }

    due.push((start, index, age))
  }

  due.sort()
  due.push((interval.numerator, 0, 0))
  var rows: List<List<Text>> = [["Start", "End", "Basket", "Hoist"]]
  for i in 1..due.size {
    (start, index, age) = due[i - 1]
    (next_start, next_index, _) = due[i]
    move = line.moves[index]
    (here, there) = (move.to, line.moves[next_index].from)
    free = start + i128(move.end - move.start) * parts
    ready = free + i128(line.empty_times[here][there]) * parts
    expect ready <= next_start

    basket = if age == 0 { "n" } else { "n-{age}" }
    rows.push([written(start, parts), written(free, parts), basket, move_name(line, index)])
    if here != there {
      trip = "empty ({line.stations[here]} to {line.stations[there]})"
      rows.push([written(free, parts), written(ready, parts), "", trip])
    }

    if ready != next_start {
      wait = "wait at {line.stations[there]}"
      rows.push([written(ready, parts), written(next_start, parts), "", wait])
    }
  }

  "The hoist repeats this every {written_fraction(interval)}. "
    + "Basket n enters at 0, and n-1 a cycle before.\n{in_columns(rows)}"
}

fn move_name(line: Line, index: Size) -> Text {
  move = line.moves[index]
  "move {index + 1} ({line.stations[move.from]} to {line.stations[move.to]})"
}

fn in_columns(rows: [List<Text>]) -> Text {
  var text = ""
  for row in rows {
    for column in 0..3 {
      width = rows.map(other => other[column].size).max() else panic("there are no rows")
      text.add("  {row[column].pad_end(width)}")
    }

    text.add("  {row[3]}\n")
  }

  text
}

// Everything that `--interval` may print. Two baskets may have several clashes, and any will do.
pub fn verdicts(line: Line, interval: Fraction) -> List<Text> {
  shown = written_fraction(interval)
  parts = interval.denominator
  slowest_trip = line.empty_times.flat_map(row => copy row).max() else panic("there's no station")
  all_clear = i128(line.moves[line.moves.size - 1].end + slowest_trip) * parts
  var cycles = 1
  while cycles * interval.numerator <= all_clear {
    lag = cycles * interval.numerator
    in_tanks = tank_clashes(line, lag, parts)
    clashes = if in_tanks.is_empty() { hoist_clashes(line, lag, parts) } else { in_tanks }
    apart = if cycles == 1 { "1 cycle" } else { "{cycles} cycles" }
    if not clashes.is_empty() {
      return clashes.map(((first, second, problem)) => """
        An interval of {shown} is forbidden.
        Baskets 1 and {cycles + 1} enter {apart} apart, at 0 and {written(lag, parts)}.
          Basket 1: {first}
          Basket {cycles + 1}: {second}
        {problem}

        """)
    }

    cycles += 1
  }

  ["An interval of {shown} is permitted.\n\n{timetable(line, interval)}"]
}

// A move or a soak of one basket, with its times in parts of a tick.
data Booking { from: Size, to: Size, start: i128, end: i128, text: Text }

fn moves_of(line: Line, launch: i128, parts: Int) -> List<Booking> {
  List.filled_by(line.moves.size, index => {
    move = line.moves[index]
    start = launch + i128(move.start) * parts
    end = launch + i128(move.end) * parts
    text = "{move_name(line, index)} from {written(start, parts)} to {written(end, parts)}"
    Booking { from: move.from, to: move.to, start, end, text }
  })
}

fn soaks_of(line: Line, launch: i128, parts: Int) -> List<Booking> {
  moves = moves_of(line, launch, parts)
  List.filled_by(moves.size - 1, index => {
    (tank, start, end) = (moves[index].to, moves[index].end, moves[index + 1].start)
    name = "soak {index + 1} ({line.stations[tank]})"
    text = "{name} from {written(start, parts)} to {written(end, parts)}"
    Booking { from: tank, to: tank, start, end, text }
  })
}

// Each clash is what the first basket is doing, what the second is, and why they can't both.
fn tank_clashes(line: Line, lag: i128, parts: Int) -> List<(Text, Text, Text)> {
  var clashes = List<(Text, Text, Text)>()
  seconds = soaks_of(line, lag, parts)
  for a in soaks_of(line, 0, parts) {
    for b in seconds {
      if a.to == b.to and max(a.start, b.start) <= min(a.end, b.end) {
        clashes.push((a.text, b.text, "{line.stations[a.to]} would hold both baskets at once."))
      }
    }
  }

  clashes
}

fn hoist_clashes(line: Line, lag: i128, parts: Int) -> List<(Text, Text, Text)> {
  var clashes = List<(Text, Text, Text)>()
  seconds = moves_of(line, lag, parts)
  for a in moves_of(line, 0, parts) {
    for b in seconds {
      (earlier, later) = if a.start < b.start { (a, b) } else { (b, a) }
      needs = line.empty_times[earlier.to][later.from]
      has = later.start - earlier.end
      if has < 0 {
        clashes.push((a.text, b.text, "The hoist would have to carry both at once."))
      } else if has < i128(needs) * parts {
        trip = "from {line.stations[earlier.to]} to {line.stations[later.from]}"
        problem = "Between them, the hoist needs {written(needs)} to travel empty {trip}, "
          + "and has {written(has, parts)}."
        clashes.push((a.text, b.text, problem))
      }
    }
  }

  clashes
}

// Each shortcut that the line would have with this table: the station that it starts at, and what's
// wrong with that station's row.
pub fn shortcuts(line: Line, empty_times: [List<Time>]) -> List<(Text, Text)> {
  var found = List<(Text, Text)>()
  for from in Set.of(line.moves.map(move => move.to)) {
    for to in Set.of(line.moves.map(move => move.from)) {
      for index, via in line.moves {
        direct = empty_times[from][to]
        loaded = empty_times[from][via.from] + via.end - via.start + empty_times[via.to][to]
        if loaded >= direct { continue }
        message = "empty travel from {line.stations[from]} to {line.stations[to]} takes "
          + "{written(direct)}, but the hoist could get there in {written(loaded)} "
          + "by way of move {index + 1}"
        found.push((line.stations[from], message))
      }
    }
  }

  found
}
