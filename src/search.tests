import ./timing { Gap }

// Three moves that each keep the hoist for 10 ticks, and start from `least` to `most` ticks apart.
fn three_moves(least: Int, most: Int) -> Problem {
  var problem = Problem { move_count: 3, gaps: [], rules: [] }
  for later in 0..3 {
    if later > 0 {
      problem.gaps.push(Gap { from: later - 1, to: later, ticks: least })
      problem.gaps.push(Gap { from: later, to: later - 1, ticks: -most })
    }

    for earlier in 0..=later {
      problem.rules.push(Rule {
        older_first: Gap { from: later, to: earlier, ticks: 10 },
        newer_first: Gap { from: earlier, to: later, ticks: 10 },
      })
    }
  }

  problem
}

test "moves are delayed to fill the cycle" {
  found = best(three_moves(15, 45), whole(10), whole(100)) else panic("there's no timing")
  expect found.cycle == 30 * found.parts
  expect found.starts == [0, 20 * found.parts, 40 * found.parts]
}

test "nothing is found if every cycle in the range breaks a rule" {
  expect best(three_moves(15, 45), whole(10), whole(29)) is none
  expect best(three_moves(15, 19), whole(30), whole(30)) is none
}

test "a tie goes to the sooner last move, and then to the sooner second move" {
  expect best(three_moves(15, 45), whole(35), whole(35))
    == Timing { parts: 1, cycle: 35, starts: [0, 20, 45] }
}

test "with a step, the cycle is the first whole number of them that breaks no rule" {
  problem = Problem { ..three_moves(15, 19), step: 7 }
  expect best(problem, whole(7), whole(100)) == Timing { parts: 1, cycle: 42, starts: [0, 15, 30] }
  expect best(problem, whole(7), whole(41)) is none
}
