// Reads the file that describes a line: first the route, and then the table of empty travel times.
import ./fraction { exactly }
import ./line { Line, Move, Shortcut }
import ./notation { decimal_value, is_worth }
import ./recipe { Recipe }
import ./times { Ticks, max_time, parse_time, show_ticks }

pub data Mistake { line_number: Int, message: Text }

// A line of the file that has more than a comment on it.
data Row { number: Int, words: List<Text> } where words.size > 0

data Rows { all: List<Row>, taken: Size = 0, last_line_number: Int }

// A move whose stations are still names. Each row is the one that names the station.
data Leg { from: Row, to: Row, start: Ticks, end: Ticks }

data Table { stations: List<Text>, times: List<List<Ticks>>, row_numbers: List<Int> }

spec fn Row.has_name(self, at: Int, name: Text) -> Bool {
  0 <= at < @words.size and @words[at] == name
}

spec fn Row.has_time(self, at: Int, ticks: Int) -> Bool {
  0 <= at < @words.size and is_worth(decimal_value(@words[at]), exactly(ticks))
}

// Each move's row comes between the rows of its two stations, and a tank's row has its soak.
spec fn gives_route(rows: [Row], line: Line) -> Bool {
  rows.size > 2 * line.moves.size and every i, move in line.moves {
    rows[2 * i].has_name(1, line.stations[move.from])
      and (i == 0 or rows[2 * i].has_time(2, move.start - line.moves[i - 1].end))
      and rows[2 * i + 1].has_time(1, move.end - move.start)
      and rows[2 * i + 2].has_name(1, line.stations[move.to])
  }
}

// A soak's most is the last word of its row, whether or not it has a window.
spec fn gives_windows(rows: [Row], recipe: Recipe) -> Bool {
  rows.size > 2 * recipe.most.size
    and every i, most in recipe.most {
      rows[2 * i + 2].has_time(rows[2 * i + 2].words.size - 1, most)
    }
    and recipe.has_windows == any i in 0..recipe.most.size { rows[2 * i + 2].words.size > 3 }
}

// The rows from `header` on are the table, whose row is where a trip starts.
spec fn gives_table(rows: [Row], header: Int, stations: [Text], times: [List<Int>]) -> Bool {
  header >= 0
    and rows.size == header + 1 + stations.size
    and times.size == stations.size
    and rows[header].words[1..] == stations
    and every from, row_times in times {
      rows[header + 1 + from].has_name(0, stations[from])
        and every to, time in row_times { rows[header + 1 + from].has_time(1 + to, time) }
    }
}

pub fn parse(text: Str) -> Recipe { recipe_from(split_rows(text.trim_prefix("\u{feff}"))) }

// The line has just the stations and the times that the rows give, and no row is left out.
fn recipe_from(take file: Rows) -> Recipe {
  proved require file.taken == 0
  claim if succeeds {
    line = result.line
    gives_route(old file.all, line)
      and gives_table(old file.all, 2 * line.moves.size + 1, line.stations, line.empty_times)
  }

  claim if succeeds { gives_windows(old file.all, result) }

  var rows = file  // A local is freed after its last use, which is before the table is copied.
  legs = read_route(edit rows)
  empty = read_table(edit rows)
  var moves = List<Move>()
  for leg in legs {
    moves.push(Move {
      from: empty.station_of(leg.from),
      to: empty.station_of(leg.to),
      start: leg.start,
      end: leg.end,
    })
  }

  line = Line(empty.stations, moves, empty.times) catch shortcut {
    fail empty.explain(shortcut, moves[shortcut.via])
  }

  soaks = List.filled_by(line.soak_count(), soak => legs[soak].to)
  most = soaks.map(row => row.last_time())
  prove every i, row in soaks { row.has_time(row.words.size - 1, most[i]) }
  Recipe { line: Frozen.of(line), most, has_windows: soaks.any(row => row.words.size > 3) }
}

fn split_rows(text: Str) -> Rows {
  lines = text.lines()
  var all = List<Row>()
  for index, text_line in lines {
    (content, comment) = text_line.cut('#')
    if comment is some(remark) and hides_text(remark) {
      fail Mistake {
        line_number: index + 1,
        message: "a comment has more text after a line break that isn't a line feed",
      }
    }

    words: List<Text> = content.words().map(word => "{word}")
    if words.is_empty() { continue }
    row = Row { number: index + 1, words }
    if words.any(word => word.char_list().any(char => char.is_unsafe_to_print())) {
      fail row.mistake("there's a control character here")
    }

    all.push(row)
  }

  Rows { all, last_line_number: max(lines.size, 1) }
}

// Some editors start a new row at these characters, so what follows one may not look like a
// comment.
fn hides_text(comment: Str) -> Bool {
  var is_after_break = false
  for char in comment.chars {
    match char {
      '\r' | '\u{b}' | '\u{c}' | '\u{85}' | '\u{2028}' | '\u{2029}' => is_after_break = true
      ' ' | '\t' => {}
      else => if is_after_break { return true }
    }
  }

  false
}

fn Rows.next(edit self, expected: Str) -> Row {
  row = @all.get(@taken)
    else fail Mistake { line_number: @last_line_number, message: "the file ends before {expected}" }

  @taken += 1
  row
}

fn Row.mistake(self, message: Str) -> Mistake { Mistake { line_number: @number, message } }

// The row is this keyword, followed by this many words.
fn Row.has_form(self, keyword: Str, operands: Int) -> Bool {
  @words[0] == keyword and @words.size == operands + 1
}

fn Row.station(self) -> Str { @words[1] }

fn Row.time(self, word: Str) -> Ticks {
  parse_time(word)
    else fail @mistake("`{word}` isn't a time from 0 to {max_time} with at most 6 decimal places")
}

fn Row.last_time(self) -> Ticks {
  claim if succeeds { @has_time(@words.size - 1, result) }

  @time(@words[@words.size - 1])
}

// Returns when the move or soak on this row ends, if it takes its most.
fn Row.end_after(self, start: Ticks) -> Ticks {
  Ticks.of(start + @last_time()) else fail @mistake("the route takes longer than {max_time}")
}

fn Row.least_soak(self, expected: Str) -> Ticks {
  if @words[0] == "soak" and @words.size > 3 and @words[2..].has("to") {
    if @words.size != 5 or @words[3] != "to" { fail @mistake("expected `soak TANK LEAST to MOST`") }
  } else if not @has_form("soak", 2) {
    fail @mistake("expected {expected}")
  }

  least = @time(@words[2])
  if @last_time() < least { fail @mistake("a soak's most can't be below its least") }
  least
}

// The same as `gives_route`, before the stations have been looked up.
spec fn gives_legs(rows: [Row], legs: [Leg]) -> Bool {
  rows.size > 2 * legs.size and every i, leg in legs {
    leg.from == rows[2 * i]
      and (i == 0 or rows[2 * i].has_time(2, leg.start - legs[i - 1].end))
      and rows[2 * i + 1].has_time(1, leg.end - leg.start)
      and leg.to == rows[2 * i + 2]
  }
}

fn read_route(edit rows: Rows) -> List<Leg> {
  proved require rows.taken == 0
  claim rows.all == old rows.all
  claim if succeeds {
    rows.taken == 2 * result.size + 1 and gives_legs(rows.all, result)
  }

  load = rows.next("`load STATION`")
  if not load.has_form("load", 1) { fail load.mistake("expected `load STATION`") }

  var legs = List<Leg>(), from = load, start: Ticks = 0
  var latest: Ticks = 0  // The route's limit counts each soak at its most.
  loop {
    invariant gives_legs(rows.all, legs) and from == rows.all[2 * legs.size]
    invariant if legs.last() is some(last) { from.has_time(2, start - last.end) }

    move = rows.next("`move TIME`")
    if not move.has_form("move", 1) { fail move.mistake("expected `move TIME`") }
    latest = move.end_after(latest)
    end = Ticks(start + move.last_time())
    if end == start { fail move.mistake("a move has to take some time") }

    expected = "`soak TANK TIME` or `unload STATION`"
    to = rows.next(expected)
    legs.push(Leg { from, to, start, end })
    if to.has_form("unload", 1) { break }
    least = to.least_soak(expected)
    latest = to.end_after(latest)
    start = end + least
    from = to
  }

  unload = legs[legs.size - 1].to
  for leg in legs[1..] {
    tank = leg.from.station()
    if tank == load.station() or tank == unload.station() {
      fail leg.from.mistake("{tank} loads or unloads, so it can't also be a tank")
    }
  }

  legs
}

fn read_table(edit rows: Rows) -> Table {
  claim if succeeds {
    gives_table(old rows.all, old rows.taken, result.stations, result.times)
  }

  expected = "`empty` and the names of the stations"
  header = rows.next(expected)
  if header.words[0] != "empty" { fail header.mistake("expected {expected}") }
  stations = copy header.words[1..]
  var seen = Set<Text>()
  for name in stations {
    if seen.has(name) { fail header.mistake("{name} has two columns") }
    seen.add(name)
  }

  var times = List<List<Ticks>>(), row_numbers = List<Int>()
  for index, name in stations {
    invariant rows.all == old rows.all and rows.taken == old rows.taken + 1 + index
    invariant times.size == index and rows.taken <= rows.all.size
    invariant every from, row_times in times {
      rows.all[old rows.taken + 1 + from].has_name(0, stations[from])
        and every to, time in row_times {
          rows.all[old rows.taken + 1 + from].has_time(1 + to, time)
        }
    }

    row = rows.next("the row for {name}")
    if not row.has_form(name, stations.size) {
      fail row.mistake("expected `{name}` and {stations.size.with_noun("time", "times")}")
    }

    row_times = row.words[1..].map(word => row.time(word))
    if row_times[index] != 0 {
      fail row.mistake("the time from {name} to itself has to be 0")
    }

    times.push(row_times)
    row_numbers.push(row.number)
  }

  if rows.all.get(rows.taken) is some(extra) {
    fail extra.mistake("expected nothing after the table's last row")
  }

  Table { stations, times, row_numbers }
}

fn Table.station_of(self, row: Row) -> Size {
  @stations.find_where(name => name == row.station())
    else fail row.mistake("{row.station()} isn't in the table of empty travel times")
}

fn Table.explain(self, shortcut: Shortcut, via: Move) -> Mistake {
  direct = @times[shortcut.from][shortcut.to]
  indirect = @times[shortcut.from][via.from] + (via.end - via.start) + @times[via.to][shortcut.to]
  Mistake {
    line_number: @row_numbers[shortcut.from],
    message: "empty travel from {@stations[shortcut.from]} to {@stations[shortcut.to]} takes "
      + "{show_ticks(direct)}, but the hoist could get there in {show_ticks(indirect)} by way of "
      + "move {shortcut.via + 1}",
  }
}
