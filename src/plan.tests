fn earliest(gaps: [Gap], limit: Int = 100, step: Positive? = none) -> Timing? {
  var plan = Plan { gaps, timing: unsettled(whole(1), 3), step }
  if plan.settle(whole(limit)) { plan.timing } else { none }
}

const route: List<Gap> = [Gap { from: 1, to: 2, ticks: 20 }, Gap { from: 0, to: 1, ticks: 11 }]

test "each move starts as soon as its gaps allow, even those that lead backward" {
  expect earliest(route) == Timing { parts: 1, cycle: 1, starts: [0, 11, 31] }
  expect earliest(route + [Gap { from: 2, to: 1, ticks: -25 }, Gap { from: 0, to: 2, ticks: 40 }])
    == Timing { parts: 1, cycle: 1, starts: [0, 15, 40] }
}

test "the cycle grows by just enough, and no further than the limit" {
  gaps = route + [Gap { from: 2, to: 0, ticks: 0, cycles: -3 }]
  expect earliest(gaps) == Timing { parts: 3, cycle: 31, starts: [0, 33, 93] }
  expect earliest(gaps, limit: 10) is none
}

test "with a step, the cycle grows to a whole number of them, if that's within the limit" {
  gaps = route + [Gap { from: 2, to: 0, ticks: 0, cycles: -3 }]
  expect earliest(gaps, step: 4) == Timing { parts: 1, cycle: 12, starts: [0, 11, 31] }
  expect earliest(gaps, limit: 11, step: 4) is none
}

test "gaps that no longer cycle would help have no timing" {
  expect earliest(route + [Gap { from: 2, to: 0, ticks: -30, cycles: each(0, 1) }]) is none
}
