// A slow, plain version of what the command prints. It reads only a line's data, and shares no
// arithmetic or wording with the program.
import ./fraction { Fraction }
import ./intervals { Range }
import ./line { Line }

// Writes `count / parts` ticks in units.
pub fn written(count: i128, parts: Int = 1) -> Text {
  below = parts * 1_000_000
  whole = count / below
  above = Int(count % below)
  if above % parts == 0 {
    return "{whole}.{(above / parts).zero_pad(6)}".trim_end_chars("0").trim_suffix(".")
  }

  ratio = "{above / above.gcd(below)}/{below / above.gcd(below)}"
  if whole == 0 { ratio } else { "{whole} {ratio}" }
}

pub fn written_fraction(time: Fraction) -> Text { written(time.numerator, time.denominator) }

// What's printed with no `--interval`, given the permitted ranges.
pub fn solution(line: Line, ranges: [Range]) -> Text {
  var text = "Permitted intervals:\n"
  for range in ranges {
    from = written_fraction(range.from)
    text.add(match range.to.map(to => written_fraction(to)) {
      none => "  {from} or more\n"
      some(to) if to == from => "  exactly {from}\n"
      some(to) => "  {from} to {to}\n"
    })
  }

  shortest = ranges[0].from
  "{text}\nShortest cycle: {written_fraction(shortest)}\n\n{timetable(line, shortest)}"
}

// Launches baskets until the line is full, and then follows the hoist for one cycle.
pub fn timetable(line: Line, interval: Fraction) -> Text {
  parts = interval.denominator
  var due = List<(i128, Size, Int)>()
  for index, move in line.moves {
    var start = i128(move.start) * parts, age = 0
    while start >= interval.numerator {
      start -= interval.numerator
      age += 1
    }

    due.push((start, index, age))
  }

  due.sort()
  due.push((interval.numerator, 0, 0))
  var rows: List<List<Text>> = [["Start", "End", "Basket", "Hoist"]]
  for i in 1..due.size {
    (start, index, age) = due[i - 1]
    (next_start, next_index, _) = due[i]
    move = line.moves[index]
    (here, there) = (move.to, line.moves[next_index].from)
    free = start + i128(move.end - move.start) * parts
    ready = free + i128(line.empty_times[here][there]) * parts
    expect ready <= next_start

    basket = if age == 0 { "n" } else { "n-{age}" }
    rows.push([written(start, parts), written(free, parts), basket, move_name(line, index)])
    if here != there {
      trip = "empty ({line.stations[here]} to {line.stations[there]})"
      rows.push([written(free, parts), written(ready, parts), "", trip])
    }

    if ready != next_start {
      wait = "wait at {line.stations[there]}"
      rows.push([written(ready, parts), written(next_start, parts), "", wait])
    }
  }

  "The hoist repeats this every {written_fraction(interval)}. "
    + "Basket n enters at 0, and n-1 a cycle before.\n{in_columns(rows)}"
}

fn move_name(line: Line, index: Size) -> Text {
  move = line.moves[index]
  "move {index + 1} ({line.stations[move.from]} to {line.stations[move.to]})"
}

fn in_columns(rows: [List<Text>]) -> Text {
  var text = ""
  for row in rows {
    for column in 0..3 {
      width = rows.map(other => other[column].size).max() else panic("there are no rows")
      text.add("  {row[column].pad_end(width)}")
    }

    text.add("  {row[3]}\n")
  }

  text
}
