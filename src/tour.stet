// Builds the order in which the hoist makes its moves, by adding one move of the route at a time.
//
// A rule looks at two moves, so it can't see that a cycle is too short for all of them together.
// An order can: its moves and empty trips add up, and so does the least that the rest will add.
import ./timing { Gap }

// Beyond this, the orders are too many to be worth trying, and `Hoist.new` would be slow.
pub const max_moves = 64

// One tank's soak, which ends when the next move starts.
pub data Window { least: Int, most: Int }

// The least that adding a move lengthens an order of the moves before it: if it may go anywhere,
// and if it can't directly follow the move before it.
data Detour { anywhere: Int, elsewhere: Int }

// What the hoist has to do, in ticks.
pub type Hoist {
  // `leads[a][b]` is the time to make move a, and then to travel empty to move b.
  pub readonly leads: List<List<Int>>,
  pub readonly soaks: List<Window>,  // Soak i comes after move i.
  detours: List<Detour>,             // for the move after each soak
}

pub fn Hoist.new(take leads: List<List<Int>>, take soaks: List<Window>) -> Hoist {
  require leads.size == soaks.size + 1, leads.size <= max_moves

  detours = List.filled_by(soaks.size, soak => Detour {
    anywhere: least_detour(leads, soak + 1, soak + 1),
    elsewhere: least_detour(leads, soak + 1, max(soak, 1)),
  })

  Hoist { leads, soaks, detours }
}

// The least that `move` adds, if it goes after a move below `after`, and before any earlier move.
fn least_detour(leads: [List<Int>], move: Size, after: Size) -> Int {
  var least = Int.max_value()
  for a in 0..after {
    for b in 0..move {
      least = min(least, leads[a][move] + leads[move][b] - leads[a][b])
    }
  }

  least
}

// Returns a bound on any cycle up to `limit`, if the moves up to `newest` already take `length`.
fn Hoist.least_cycle(self, newest: Size, length: Int, limit: Int) -> Int {
  if newest == @soaks.size or length > limit { return length }

  // If the next move directly follows this one, the hoist waits out the whole soak.
  detour = @detours[newest]
  can_wait = length + detour.anywhere + @soaks[newest].least <= limit
  added = if can_wait { detour.anywhere } else { detour.elsewhere }
  @least_cycle(newest + 1, length + added, limit)
}

// A move of the basket that's launched `lap` cycles after the tour's own. The hoist needs at least
// `offset` ticks to get there from the tour's start.
data Stop { move: Size, lap: Int, offset: Int }

// An order of the route's first few moves. It goes from the newest of them, once round the cycle,
// to the same move of the next basket.
pub type Tour { stops: List<Stop> }

pub fn Tour.new(hoist: Hoist) -> Tour {
  Tour {
    stops: [
      Stop { move: 0, lap: 0, offset: 0 },
      Stop { move: 0, lap: 1, offset: hoist.leads[0][0] },
    ],
  }
}

fn Tour.newest(self) -> Size { @stops.size - 2 }

fn Tour.length(self) -> Int { @stops[@stops.size - 1].offset }

pub fn Tour.is_complete(self, hoist: Hoist) -> Bool { @newest() == hoist.soaks.size }

// No cycle up to `limit` is shorter than this, if it keeps the order.
pub fn Tour.least_cycle(self, hoist: Hoist, limit: Int) -> Int {
  hoist.least_cycle(@newest(), @length(), limit)
}

// The gap from each stop to the next, and then one that holds the cycle to its least.
pub fn Tour.gaps(self, hoist: Hoist, limit: Int) -> List<Gap> {
  var gaps = List.filled_by(@stops.size - 1, at => gap_between(@stops[at], @stops[at + 1]))
  gaps.push(Gap { from: 0, to: 0, ticks: @least_cycle(hoist, limit), cycles: -1 })
  gaps
}

fn gap_between(a: Stop, b: Stop) -> Gap {
  Gap { from: a.move, to: b.move, ticks: b.offset - a.offset, cycles: a.lap - b.lap }
}

// Returns each way to add the next move that might fit in a cycle of `limit`.
pub fn Tour.extensions(self, hoist: Hoist, limit: Int) -> List<Tour> {
  require not @is_complete(hoist)

  var tours = List<Tour>()
  for slot in 0..@stops.size - 1 {
    if @has_room(hoist, slot, limit) { tours.push(@extended(hoist, slot)) }
  }

  tours
}

// The next move might go right after this stop. The stops before it have to fit within its soak,
// and those after it within the rest of the cycle.
fn Tour.has_room(self, hoist: Hoist, slot: Size, limit: Int) -> Bool {
  (newest, next) = (@newest(), @newest() + 1)
  (a, b) = (@stops[slot], @stops[slot + 1])
  before = a.offset + hoist.leads[a.move][next]
  after = hoist.leads[next][b.move] + @length() - b.offset
  (carry, soak) = (hoist.leads[newest][next], hoist.soaks[newest])
  before <= carry + soak.most
    and carry + soak.least + after <= limit
    and hoist.least_cycle(next, before + after, limit) <= limit
}

// Puts the next move right after this stop, and starts the tour from there.
fn Tour.extended(self, hoist: Hoist, slot: Size) -> Tour {
  next = @newest() + 1
  (a, b) = (@stops[slot], @stops[slot + 1])
  shift = hoist.leads[next][b.move] - b.offset
  length = @length() + shift + a.offset + hoist.leads[a.move][next]
  Tour {
    stops: List.filled_by(@stops.size + 1, at => if at == 0 {
      Stop { move: next, lap: 0, offset: 0 }
    } else if slot + at <= next {
      @stops[slot + at].later(0, shift)
    } else if at <= next {
      @stops[slot + at - next].later(1, @length() + shift)
    } else {
      Stop { move: next, lap: 1, offset: length }
    }),
  }
}

fn Stop.later(self, laps: Int, ticks: Int) -> Stop {
  Stop { move: @move, lap: @lap + laps, offset: @offset + ticks }
}
