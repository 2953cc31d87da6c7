// These lemmas show that every rival follows some tour, and so is bound by its length.
part of tour

// The stops go from the newest move round to itself, and their offsets add up the hoist's trips.
spec fn is_round_trip(stops: [Stop], hoist: Hoist) -> Bool {
  (newest, last) = (stops.size - 2, stops.size - 1)
  0 <= newest < hoist.leads.size
    and stops[0].move == newest
    and stops[0].lap == 0
    and stops[0].offset == 0
    and stops[last].move == newest
    and stops[last].lap == 1
    and stops[last].offset <= stops.size * (1 << 52)
    and every i in 1..last { stops[i].move < newest and 1 <= stops[i].lap <= newest }
    and every j in 0..=last {
      every i in 0..j {
        stops[i].offset <= stops[j].offset
          and if j == i + 1 {
            stops[j].offset == stops[i].offset + hoist.leads[stops[i].move][stops[j].move]
          }
      }
    }
}

// When the rival gets to a stop.
spec fn time_of(stop: Stop, rival: Rival) -> Int {
  if stop.move < rival.starts.size { rival.starts[stop.move] + stop.lap * rival.cycle } else { 0 }
}

spec fn delay_at(stop: Stop, rival: Rival) -> Int {
  opaque

  time_of(stop, rival) - stop.offset * rival.parts
}

// From any stop to a later one, the rival takes at least the time between their offsets.
spec fn keeps_pace(rival: Rival, stops: [Stop]) -> Bool {
  every j in 0..stops.size {
    every i in 0..j { delay_at(stops[i], rival) <= delay_at(stops[j], rival) }
  }
}

// The rival follows the tour, and makes the next move between this stop and the one after.
spec fn Tour.is_filled_by(self, rival: Rival, hoist: Hoist, slot: Int) -> Bool {
  opaque

  next = @stops.size - 1
  if not (@is_followed_by(rival, hoist) and 0 <= slot < next < hoist.leads.size) { return false }

  (a, b) = (@stops[slot], @stops[slot + 1])
  time_of(a, rival) + hoist.leads[a.move][next] * rival.parts <= rival.starts[next]
    and rival.starts[next] + hoist.leads[next][b.move] * rival.parts <= time_of(b, rival)
}

// The next move comes after the first stop and before the last, and never during one.
proof fn next_move_has_a_slot(tour: Tour, rival: Rival, hoist: Hoist, from: Size) {
  spec next = tour.stops.size - 1

  require tour.is_followed_by(rival, hoist), from < next < hoist.leads.size
  require from == 0
    or time_of(tour.stops[from], rival) + hoist.leads[tour.stops[from].move][next] * rival.parts
      <= rival.starts[next]
  decreases next - from

  claim any slot in 0..next { tour.is_filled_by(rival, hoist, slot) }

  stop = tour.stops[from + 1]
  prove hoist.takes_turns(rival, next, stop.move, stop.lap)
  if not tour.is_filled_by(rival, hoist, from) {
    next_move_has_a_slot(tour, rival, hoist, from + 1)
  }
}

proof fn soak_bounds_slot(tour: Tour, rival: Rival, hoist: Hoist, limit: Int, slot: Size) {
  spec next = tour.stops.size - 1

  require tour.is_filled_by(rival, hoist, slot), rival.has_cycle_within_ticks(limit)

  claim tour.stops[slot].offset + hoist.leads[tour.stops[slot].move][next]
    <= hoist.leads[next - 1][next] + hoist.soaks[next - 1].most
  claim hoist.leads[next - 1][next]
      + hoist.soaks[next - 1].least
      + hoist.leads[next][tour.stops[slot + 1].move]
      + tour.length()
      - tour.stops[slot + 1].offset
    <= limit

  prove hoist.soaks_properly(rival, next - 1)
  prove delay_at(tour.stops[0], rival) <= delay_at(tour.stops[slot], rival)
  prove delay_at(tour.stops[slot + 1], rival) <= delay_at(tour.stops[next], rival)
  (b, soak) = (tour.stops[slot + 1], hoist.soaks[next - 1])
  prove time_of(b, rival) + (tour.length() - b.offset) * rival.parts
    <= rival.starts[next - 1] + rival.cycle
}

// The old stops keep their order, and all their delays change by the same amount.
proof fn extension_keeps_pace(stops: [Stop], tour: Tour, rival: Rival, hoist: Hoist, slot: Size) {
  spec next = tour.stops.size - 1

  require tour.is_filled_by(rival, hoist, slot), stops.size == next + 2

  spec shift = hoist.leads[next][tour.stops[slot + 1].move] - tour.stops[slot + 1].offset

  require stops[0].move == next, stops[0].lap == 0, stops[0].offset == 0
  require stops[next + 1].move == next, stops[next + 1].lap == 1
  require stops[next + 1].offset
    == tour.length() + shift + tour.stops[slot].offset + hoist.leads[tour.stops[slot].move][next]
  require every at in 1..=next {
    if slot + at <= next {
      is_later(stops[at], tour.stops[slot + at], 0, shift)
    } else {
      is_later(stops[at], tour.stops[slot + at - next], 1, tour.length() + shift)
    }
  }

  claim keeps_pace(rival, stops)

  moved = shift * rival.parts
  spare = rival.cycle - tour.length() * rival.parts
  prove keeps_pace(rival, tour.stops) and 0 <= slot < next
  prove delay_at(tour.stops[next], rival) == delay_at(tour.stops[0], rival) + spare
  prove every at in 1..=next - slot {
    delay_at(stops[at], rival) == delay_at(tour.stops[slot + at], rival) - moved
  }

  prove every at in next - slot + 1..=next {
    delay_at(stops[at], rival) == delay_at(tour.stops[slot + at - next], rival) + spare - moved
  }
}

spec fn is_later(stop: Stop, before: Stop, laps: Int, ticks: Int) -> Bool {
  stop.move == before.move
    and stop.lap == before.lap + laps
    and stop.offset == before.offset + ticks
}

proof fn next_move_adds_its_detour(tour: Tour, rival: Rival, hoist: Hoist, limit: Int) {
  spec newest = tour.stops.size - 2

  require tour.is_followed_by(rival, hoist),
    rival.has_cycle_within_ticks(limit),
    newest < hoist.soaks.size

  claim any longer: Tour { adds_detour(longer, tour, rival, hoist, limit) }

  next_move_has_a_slot(tour, rival, hoist, 0)
  prove every slot in 0..=newest {
    if tour.is_filled_by(rival, hoist, slot) {
      any longer: Tour { adds_detour(longer, tour, rival, hoist, limit) }
    }
  } by {
    slot_adds_its_detour(tour, rival, hoist, limit, slot)
  }
}

spec fn adds_detour(longer: Tour, tour: Tour, rival: Rival, hoist: Hoist, limit: Int) -> Bool {
  newest = tour.stops.size - 2
  if newest >= hoist.soaks.size { return false }
  (detour, added) = (hoist.detours[newest], longer.length() - tour.length())
  longer.is_followed_by(rival, hoist)
    and longer.stops.size == tour.stops.size + 1
    and added >= detour.anywhere
    and (added >= detour.elsewhere
      or tour.length() + detour.anywhere + hoist.soaks[newest].least <= limit)
}

proof fn slot_adds_its_detour(tour: Tour, rival: Rival, hoist: Hoist, limit: Int, slot: Size) {
  require tour.is_filled_by(rival, hoist, slot), rival.has_cycle_within_ticks(limit)
  claim any longer: Tour { adds_detour(longer, tour, rival, hoist, limit) }

  soak_bounds_slot(tour, rival, hoist, limit, slot)

  prove adds_detour(tour.extended(hoist, slot), tour, rival, hoist, limit)
}
