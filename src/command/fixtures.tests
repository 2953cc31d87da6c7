// The files that the command's tests give it.
import ../model { written }
import ../times

const rinse_bytes: [u8] = embed "../../examples/rinse.txt"
const shared_rinse_bytes: [u8] = embed "../../examples/shared-rinse.txt"
const windows_bytes: [u8] = embed "../../examples/windows.txt"

pub const rinse: Text = rinse_bytes.utf8_lossy()
pub const shared_rinse: Text = shared_rinse_bytes.utf8_lossy()
pub const windows: Text = windows_bytes.utf8_lossy()

// The three-tank line, with some of its text replaced.
pub fn rinse_with(part: Str, replacement: Str) -> Text { rinse.replace(part, replacement) }

// No empty trip takes as long as the trip back, and the route returns to Rinse.
pub const uphill = """
  load In
  move 5
  soak Rinse 10
  move 6
  soak Etch 30
  move 7
  soak Rinse 12
  move 8
  unload Out
  empty In Rinse Etch Out
  In    0  1     2    3
  Rinse 4  0     1    2
  Etch  5  3     0    1
  Out   7  5     2.5  0
  """

// The route returns to Rinse and to its dock, and a trip back takes twice as long.
pub const round_trip = """
  load Dock
  move 5
  soak Clean 40
  move 5
  soak Rinse 10
  move 5
  soak Etch 55
  move 6
  soak Rinse 15
  move 9
  unload Dock
  empty Dock Clean Rinse Etch
  Dock 0 1 2 3
  Clean 2 0 1 2
  Rinse 4 2 0 1
  Etch 6 4 2 0
  """

// The longest times that a file may have, with a window as wide as they allow.
pub const widest_window = """
  load A
  move 0.000001
  soak T 0 to 499999999
  move 0.000001
  soak U 500000000 to 500000000.999997
  move 0.000001
  unload B
  empty A T U B
  A 0 0 0 0
  T 1000000000 0 0 0
  U 1000000000 1000000000 0 0
  B 1000000000 1000000000 1000000000 0
  """

// Its shortest cycle is in thirds.
pub const twelve_tanks: Text = """
  load Dock
  move 17
  soak T1 300 to 330
  move 17
  soak T2 180
  move 17
  soak T3 120
  move 17
  soak T4 45
  move 17
  soak T5 300 to 330
  move 17
  soak T6 45 to 75
  move 17
  soak T7 300 to 330
  move 17
  soak T8 120 to 240
  move 17
  soak T9 60
  move 17
  soak T10 300 to 600
  move 17
  soak T11 180
  move 17
  soak T12 120 to 150
  move 39
  unload Dock
  {evenly_spaced("Dock T1 T2 T3 T4 T5 T6 T7 T8 T9 T10 T11 T12", "2")}
  """

// Twelve tanks and a quick hoist.
pub fn long_file() -> Text {
  var text = "load S0\n"
  for tank in 1..=12 { text.add("move 1\nsoak S{tank} {40 + tank * tank % 13}\n") }
  travel = travel_table(numbered(13), (from, to) => ticks(if to < from { "0.5" } else { "0.25" }))
  "{text}move 1\nunload S0\n{travel}"
}

// Twenty like tanks in a row. Each soak may run 25% longer.
pub fn like_tanks(move: Str, hop: Str, soak: Str) -> Text {
  most = written(ticks(soak) * 5 / 4)
  var text = "load S0\n"
  for tank in 1..=20 { text.add("move {move}\nsoak S{tank} {soak} to {most}\n") }
  "{text}move {move}\nunload S21\n{evenly_spaced(numbered(22).join(" "), hop)}"
}

// Four laps of 16 tanks, with a window on each soak in T8. Soak 40 is the third of those.
pub fn four_laps(soak_40: Str) -> Text {
  var text = "load Dock\n"
  for soak in 1..=64 {
    tank = (soak - 1) % 16 + 1
    time = if soak == 40 { soak_40 } else if tank == 8 { "20 to 30" } else { "20" }
    text.add("move 2\nsoak T{tank} {time}\n")
  }

  stations = List.filled_by(17, at => if at == 0 { "Dock" } else { "T{at}" })
  "{text}move 2\nunload Dock\n{travel_table(stations, (_, _) => ticks("1"))}"
}

// The table of empty travel times for stations in a row, with `hop` from each to the next.
pub fn evenly_spaced(stations: Str, hop: Str) -> Text {
  travel_table(stations.words().map(name => "{name}"), (from, to) => ticks(hop) * (to - from).abs())
}

// The table of empty travel times, given the ticks from one station to another.
fn travel_table(stations: [Text], trip: fn(Int, Int) -> Int) -> Text {
  var text = "empty {stations.join(" ")}\n"
  for from, name in stations {
    row = List.filled_by(stations.size, to => if to == from { 0 } else { trip(from, to) })
    text.add("{name} {row.map(time => written(time)).join(" ")}\n")
  }

  text
}

fn numbered(count: Size) -> List<Text> { List.filled_by(count, station => "S{station}") }

fn ticks(time: Str) -> Int { times.parse_time(time) else panic("it isn't a time") }
