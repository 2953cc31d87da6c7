// Tanks in a row, with moves of 10 and empty travel of 1 from each station to the next.
fn row_of(tanks: Size, least: Int, most: Int) -> Hoist {
  Hoist(
    List.filled_by(tanks + 1, a => List.filled_by(tanks + 1, b => 10 + (a + 1 - b).abs())),
    List.filled(tanks, Window { least, most }),
  )
}

// The moves of every complete tour that might fit, from the last move of the route round to itself.
fn orders(hoist: Hoist, limit: Int) -> List<List<Int>> {
  var tours: List<Tour> = [Tour(hoist)]
  for _ in hoist.soaks {
    tours = tours.flat_map(tour => tour.extensions(hoist, limit))
  }

  tours.map(tour => tour.stops.map(stop => Int(stop.move))).sorted()
}

test "with time to spare, every order is tried once" {
  expect orders(row_of(3, 0, 100), 100) == [
    [3, 0, 1, 2, 3],
    [3, 0, 2, 1, 3],
    [3, 1, 0, 2, 3],
    [3, 1, 2, 0, 3],
    [3, 2, 0, 1, 3],
    [3, 2, 1, 0, 3],
  ]
}

test "an order is dropped if its moves and trips don't fit in the cycle" {
  expect orders(row_of(3, 0, 100), 44) == [[3, 0, 1, 2, 3]]
  expect orders(row_of(3, 0, 100), 43).is_empty()
}

test "short soaks leave no room for another move, and long ones leave room for none after" {
  expect orders(row_of(3, 0, 9), 100) == [[3, 0, 1, 2, 3]]
  expect orders(row_of(3, 78, 100), 100) == [[3, 2, 1, 0, 3]]
}

test "the least cycle counts every move, and the extra trips that long soaks call for" {
  expect Tour(row_of(20, 0, 300)).least_cycle(row_of(20, 0, 300), 300) == 210 + 21
  expect Tour(row_of(20, 270, 300)).least_cycle(row_of(20, 270, 300), 300) == 210 + 59
}

test "a tour's gaps lead once round the cycle" {
  hoist = row_of(2, 78, 100)
  tour = Tour(hoist).extensions(hoist, 100)[0].extensions(hoist, 100)[0]
  expect tour.is_complete(hoist)
    and tour.gaps(hoist, 100) == [
      Gap { from: 2, to: 1, ticks: 12, cycles: -1 },
      Gap { from: 1, to: 0, ticks: 12, cycles: -1 },
      Gap { from: 0, to: 2, ticks: 11, cycles: 1 },
      Gap { from: 0, to: 0, ticks: 35, cycles: -1 },
    ]
}
