// Station 0 loads and unloads, and station 1 is a tank.
fn one_tank(out: Ticks, back: Ticks) -> Line {
  moves: List<Move> = [
    Move { from: 0, to: 1, start: 0, end: 3 },
    Move { from: 1, to: 0, start: 13, end: 17 },
  ]

  Line(["Dock", "Rinse"], moves, [[0, out], [back, 0]])
}

test "a line gives its soaks and its empty travel" {
  line = one_tank(1, 2)
  expect line.soak_count() == 1
  expect line.soak(0) == Soak { tank: 1, start: 3, end: 13 }
  expect line.route_time() == 17
  expect line.travel(0, 0) == 2 and line.travel(1, 1) == 1 and line.travel(0, 1) == 0
}

test "empty travel may be as slow as a loaded move, but no slower" {
  expect one_tank(3, 4).travel(0, 0) == 4
  expect one_tank(4, 4) fails Shortcut { from: 0, to: 1, via: 0 }
  expect one_tank(3, 5) fails Shortcut { from: 1, to: 0, via: 1 }
}

test "a retimed line keeps its moves and its empty travel, in finer parts" {
  thirds = one_tank(1, 2).retimed([0, 40], 3)
  expect thirds.parts == 3 and thirds.empty_times == [[0, 3], [6, 0]]
  expect thirds.moves
    == [Move { from: 0, to: 1, start: 0, end: 9 }, Move { from: 1, to: 0, start: 40, end: 52 }]
}
