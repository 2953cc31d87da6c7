// Small generated lines, and a simulation to judge them by.
import ./line { Line, Move, Shortcut }
import ./times

type Tank = Int where 1 <= it <= 4  // With so few, a route often returns to a tank.
type MoveTime = Int where 1 <= it <= 4
type SoakTime = Int where 0 <= it <= 40
type Travel = Int where 0 <= it <= 6

pub data Dip { tank: Tank, move: MoveTime, soak: SoakTime }

// Station 0 loads, and it or station 5 unloads.
pub data Sample {
  dips: List<Dip>,
  last_move: MoveTime,
  unloads_at_start: Bool,
  travel: [[Travel; 6]; 6],
} where dips.size <= 6

pub fn Sample.line(self) -> Line {
  var moves = List<Move>(), from = 0, start = 0
  for dip in @dips {
    moves.push(Move { from, to: dip.tank, start, end: start + dip.move })
    from = dip.tank
    start += dip.move + dip.soak
  }

  moves.push(Move {
    from,
    to: if @unloads_at_start { 0 } else { 5 },
    start,
    end: start + @last_move,
  })

  var empty = List.filled_by(6, a => List.filled_by(6, b => if a == b { 0 } else { @travel[a][b] }))

  // Shortens each empty trip that the program would refuse.
  loop {
    return Line(
      ["In", "A", "B", "C", "D", "Out"],
      moves,
      empty.map(row => row.map(time => times.Ticks(time))),
    ) catch Shortcut(trip) {
      empty[trip.from][trip.to] -= 1
      continue
    }
  }
}

// Launches a basket every `ticks / parts` ticks, and follows the hoist and the tanks through the
// moves in the order that they start. It shares no formula with the program.
pub fn runs_cleanly(line: Line, ticks: i128, parts: Int) -> Bool {
  baskets = (line.moves[line.moves.size - 1].end + 6 * line.parts) * parts / ticks + 2
  var jobs = List<(i128, Size)>()
  for basket in 0..baskets {
    for index, move in line.moves { jobs.push((basket * ticks + move.start * parts, index)) }
  }

  jobs.sort()
  var hoist_at = 0, free_at: i128 = 0, is_full = List.filled(line.stations.size, false)
  for (start, index) in jobs {
    move = line.moves[index]
    if free_at + line.empty_times[hoist_at][move.from] * parts > start { return false }
    is_full[move.from] = false
    if index < line.moves.size - 1 {
      if is_full[move.to] { return false }
      is_full[move.to] = true
    }

    hoist_at = move.to
    free_at = start + (move.end - move.start) * parts
  }

  true
}
