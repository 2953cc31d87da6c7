// Generated files, with times of every size that a file may have.
import ./line { Line, Move, Time }
import ./model { written }
import ./samples { Sample }
import ./times { Ticks }

// How many ticks each of a sample's own units is worth.
pub table Scale | ticks: Int {
  whole_units   | 1_000_000
  quarters      | 250_000
  millionths    | 1
  six_places    | 1_234_567
  huge          | 3_499_999_999_999  // The longest route then comes near the limit.
}

// Takes a generated time to just below a boundary, or onto it, or just above it.
pub type Nudge = Int where -1 <= it <= 1

type Turn = Int where 0 <= it <= 5

pub data SampleFile {
  sample: Sample,
  scale: Scale,
  is_uneven: Bool,  // Each soak and move gets a little extra, so that no unit divides them all.
  turn: Turn,       // The table's stations are rotated this far from the route's order.
  has_trailing_zeros: Bool,
}

// What the file is meant to say.
pub fn SampleFile.line(self) -> Line {
  small = @sample.line()
  unit = @scale.ticks
  var moves = List<Move>()
  for index, move in small.moves {
    extra = if @is_uneven { unit / 17 } else { 0 }
    moves.push(Move {
      ..move,
      start: move.start * unit + 2 * index * extra,
      end: move.end * unit + (2 * index + 1) * extra,
    })
  }

  Line(small.stations, moves, small.empty_times.map(row => row.map(time => Ticks(time * unit))))
}

pub fn SampleFile.text(self) -> Text { @text_with(@line().empty_times) }

// The same route, with another table of empty travel times.
pub fn SampleFile.text_with(self, empty_times: [List<Time>]) -> Text {
  meant = @line()
  names = meant.stations
  var text = "load {names[meant.moves[0].from]}\n"
  for index, move in meant.moves {
    text.add("move {@time(move.end - move.start)}\n")
    text.add(match meant.moves.get(index + 1) {
      some(next) => "soak {names[move.to]} {@time(next.start - move.end)}\n"
      none => "unload {names[move.to]}\n"
    })
  }

  order = List.filled_by(names.size, at => (at + @turn) % names.size)
  text.add("empty {order.map(station => names[station]).join(" ")}\n")
  for from in order {
    text.add("{names[from]} {order.map(to => @time(empty_times[from][to])).join(" ")}\n")
  }

  text
}

fn SampleFile.time(self, ticks: i128) -> Text {
  if not @has_trailing_zeros { return written(ticks) }
  "{ticks / 1_000_000}.{Int(ticks % 1_000_000).zero_pad(6)}"
}
