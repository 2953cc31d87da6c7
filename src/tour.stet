// Builds the order in which the hoist makes its moves, by adding one move of the route at a time.
//
// A rule looks at two moves, so it can't see that a cycle is too short for all of them together.
// An order can: its moves and empty trips add up, and so does the least that the rest will add.
part proofs/tour

import ./fraction { Positive }
import ./times { Ticks }
import ./timing { Gap, Rival }

// Beyond this, the orders are too many to be worth trying, and `Hoist.new` would be slow.
pub const max_moves = 64

// One tank's soak, which ends when the next move starts.
pub data Window { least: Ticks, most: Ticks }

// The time to make one move, and then to travel empty to another. Each is under 2^50 ticks.
pub type Lead = Int where 0 < it < 1 << 51

// The least that adding a move lengthens an order of the moves before it: if it may go anywhere,
// and if it can't directly follow the move before it.
data Detour { anywhere: Int, elsewhere: Int }

// What the hoist has to do, in ticks.
pub type Hoist {
  pub readonly leads: List<List<Lead>>,  // by the move it makes, then the one it travels to
  pub readonly soaks: List<Window>,      // Soak i comes after move i.
  detours: List<Detour>,                 // for the move after each soak
}
  claim @leads.size == @soaks.size + 1 and @leads.size <= max_moves and @detours.size == @soaks.size
  claim every row in @leads { row.size == @leads.size }
  claim every soak, detour in @detours {
    is_least_detour(detour.anywhere, @leads, soak + 1, soak + 1)
      and is_least_detour(detour.elsewhere, @leads, soak + 1, max(soak, 1))
  }

spec fn is_least_detour(ticks: Int, leads: [List<Lead>], move: Int, after: Int) -> Bool {
  require 0 <= after <= move < leads.size, every row in leads { row.size == leads.size }

  every a in 0..after {
    every b in 0..move { ticks <= leads[a][move] + leads[move][b] - leads[a][b] }
  }
}

// The rival keeps each soak in its window and under a cycle, and never needs the hoist twice.
pub spec fn Hoist.is_obeyed_by(self, rival: Rival) -> Bool {
  opaque

  rival.starts.size == @leads.size
    and @leads[0][0] * rival.parts <= rival.cycle
    and every soak in 0..@soaks.size { @soaks_properly(rival, soak) }
    and every older in 0..@leads.size {
      every newer in 0..older {
        every apart: Positive { @takes_turns(rival, older, newer, apart) }
      }
    }
}

pub spec fn Hoist.soaks_properly(self, rival: Rival, soak: Int) -> Bool {
  require rival.starts.size == @leads.size, 0 <= soak < @soaks.size

  (carry, window) = (@leads[soak][soak + 1], @soaks[soak])
  taken = rival.starts[soak + 1] - rival.starts[soak]
  (carry + window.least) * rival.parts <= taken
    and taken <= (carry + window.most) * rival.parts
    and taken <= rival.cycle
}

// The hoist has time to make one basket's move before the other's, or the other way round.
pub spec fn Hoist.takes_turns(self, rival: Rival, older: Int, newer: Int, apart: Int) -> Bool {
  require rival.starts.size == @leads.size, 0 <= newer < older < @leads.size

  lag = rival.starts[newer] + apart * rival.cycle - rival.starts[older]
  @leads[older][newer] * rival.parts <= lag or @leads[newer][older] * rival.parts <= -lag
}

pub fn Hoist.new(take leads: List<List<Lead>>, take soaks: List<Window>) -> Hoist {
  require leads.size == soaks.size + 1, leads.size <= max_moves
  require every row in leads { row.size == leads.size }
  claim result.leads == old leads and result.soaks == old soaks

  detours = List.filled_by(soaks.size, soak => Detour {
    anywhere: least_detour(leads, soak + 1, soak + 1),
    elsewhere: least_detour(leads, soak + 1, max(soak, 1)),
  })

  Hoist { leads, soaks, detours }
}

// The least that `move` adds, if it goes after a move below `after`, and before any earlier move.
fn least_detour(leads: [List<Lead>], move: Size, after: Size) -> Int {
  proved require after <= move < leads.size, every row in leads { row.size == leads.size }
  claim is_least_detour(result, leads, move, after)

  var least = Int.max_value()
  for a in 0..after {
    for b in 0..move {
      least = min(least, leads[a][move] + leads[move][b] - leads[a][b])
    }
  }

  least
}

// Returns a bound on any cycle up to `limit`, if the moves up to `newest` already take `length`.
fn Hoist.least_cycle(self, newest: Size, length: Int, limit: Int) -> Int {
  claim every rival: Rival {
    every tour: Tour {
      if tour.is_followed_by(rival, self)
          and rival.has_cycle_within_ticks(limit)
          and tour.stops.size == newest + 2
          and length <= tour.length() {
        result * rival.parts <= rival.cycle
      }
    }
  } by {
    if newest < @soaks.size { next_move_adds_its_detour(tour, rival, self, limit) }
  }

  if newest == @soaks.size or length > limit { return length }

  // If the next move directly follows this one, the hoist waits out the whole soak.
  detour = @detours[newest]
  can_wait = length + detour.anywhere + @soaks[newest].least <= limit
  added = if can_wait { detour.anywhere } else { detour.elsewhere }
  @least_cycle(newest + 1, length + added, limit)
}

// A move of the basket that's launched `lap` cycles after the tour's own. The hoist needs at least
// `offset` ticks to get there from the tour's start.
data Stop { move: Size, lap: Int, offset: Int }

// An order of the route's first few moves. It goes from the newest of them, once round the cycle,
// to the same move of the next basket.
pub type Tour { stops: List<Stop> } where stops.size >= 2

// The rival makes these moves in this order.
pub spec fn Tour.is_followed_by(self, rival: Rival, hoist: Hoist) -> Bool {
  opaque

  hoist.is_obeyed_by(rival)
    and rival.starts.size == hoist.leads.size
    and is_round_trip(@stops, hoist)
    and keeps_pace(rival, @stops)
}

pub fn Tour.new(hoist: Hoist) -> Tour {
  claim every rival: Rival {
    if hoist.is_obeyed_by(rival) { result.is_followed_by(rival, hoist) }
  }

  Tour {
    stops: [
      Stop { move: 0, lap: 0, offset: 0 },
      Stop { move: 0, lap: 1, offset: hoist.leads[0][0] },
    ],
  }
}

fn Tour.newest(self) -> Size { @stops.size - 2 }

fn Tour.length(self) -> Int { @stops[@stops.size - 1].offset }

pub fn Tour.is_complete(self, hoist: Hoist) -> Bool { @newest() == hoist.soaks.size }

// No cycle up to `limit` is shorter than this, if it keeps the order.
pub fn Tour.least_cycle(self, hoist: Hoist, limit: Int) -> Int {
  claim every rival: Rival {
    if @is_followed_by(rival, hoist) and rival.has_cycle_within_ticks(limit) {
      result * rival.parts <= rival.cycle
    }
  }

  hoist.least_cycle(@newest(), @length(), limit)
}

// The gap from each stop to the next, and then one that holds the cycle to its least.
pub fn Tour.gaps(self, hoist: Hoist, limit: Int) -> List<Gap> {
  claim every rival: Rival {
    if @is_followed_by(rival, hoist) and rival.has_cycle_within_ticks(limit) {
      rival.keeps_all(result)
    }
  }

  var gaps = List.filled_by(@stops.size - 1, at => gap_between(@stops[at], @stops[at + 1]))
  gaps.push(Gap { from: 0, to: 0, ticks: @least_cycle(hoist, limit), cycles: -1 })
  gaps
}

fn gap_between(a: Stop, b: Stop) -> Gap {
  Gap { from: a.move, to: b.move, ticks: b.offset - a.offset, cycles: a.lap - b.lap }
}

// Returns each way to add the next move that might fit in a cycle of `limit`.
pub fn Tour.extensions(self, hoist: Hoist, limit: Int) -> List<Tour> {
  require not @is_complete(hoist)
  claim every rival: Rival {
    if @is_followed_by(rival, hoist) and rival.has_cycle_within_ticks(limit) {
      any tour in result { tour.is_followed_by(rival, hoist) }
    }
  } by {
    next_move_has_a_slot(self, rival, hoist, 0)
  }

  var tours = List<Tour>()
  for slot in 0..@stops.size - 1 {
    invariant every rival: Rival {
      every done in 0..slot {
        if @is_filled_by(rival, hoist, done) and rival.has_cycle_within_ticks(limit) {
          any tour in tours { tour.is_followed_by(rival, hoist) }
        }
      }
    }

    if not @has_room(hoist, slot, limit) { continue }
    tour = @extended(hoist, slot)
    if tour.least_cycle(hoist, limit) <= limit { tours.push(tour) }
  }

  tours
}

// The next move might go right after this stop. The stops before it have to fit within its soak,
// and those after it within the rest of the cycle.
fn Tour.has_room(self, hoist: Hoist, slot: Size, limit: Int) -> Bool {
  claim every rival: Rival {
    if @is_filled_by(rival, hoist, slot) and rival.has_cycle_within_ticks(limit) { result }
  } by {
    soak_bounds_slot(self, rival, hoist, limit, slot)
  }

  (newest, next) = (@newest(), @newest() + 1)
  (a, b) = (@stops[slot], @stops[slot + 1])
  before = a.offset + hoist.leads[a.move][next]
  after = hoist.leads[next][b.move] + @length() - b.offset
  (carry, soak) = (hoist.leads[newest][next], hoist.soaks[newest])
  before <= carry + soak.most and carry + soak.least + after <= limit
}

// Puts the next move right after this stop, and starts the tour from there.
fn Tour.extended(self, hoist: Hoist, slot: Size) -> Tour {
  require slot + 1 < @stops.size <= hoist.leads.size
  require every stop in @stops {
    stop.move < hoist.leads.size and 0 <= stop.lap <= max_moves and 0 <= stop.offset <= 1 << 59
  }

  claim never panics  // So a lemma can use it to extend any tour.
  claim if is_round_trip(@stops, hoist) { is_round_trip(result.stops, hoist) }
  claim every rival: Rival {
    if @is_filled_by(rival, hoist, slot) { keeps_pace(rival, result.stops) }
  } by {
    extension_keeps_pace(result.stops, self, rival, hoist, slot)
  }

  next = @newest() + 1
  (a, b) = (@stops[slot], @stops[slot + 1])
  shift = hoist.leads[next][b.move] - b.offset
  length = @length() + shift + a.offset + hoist.leads[a.move][next]
  Tour {
    stops: List.filled_by(@stops.size + 1, at => if at == 0 {
      Stop { move: next, lap: 0, offset: 0 }
    } else if slot + at <= next {
      @stops[slot + at].later(0, shift)
    } else if at <= next {
      @stops[slot + at - next].later(1, @length() + shift)
    } else {
      Stop { move: next, lap: 1, offset: length }
    }),
  }
}

fn Stop.later(self, laps: Int, ticks: Int) -> Stop {
  Stop { move: @move, lap: @lap + laps, offset: @offset + ticks }
}
