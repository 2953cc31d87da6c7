// These lemmas show that `beats` ranks timings consistently, and that a winner is sooner somewhere.
part of timing

pub proof fn beating_chains(a: Rival, b: Rival, c: Rival) {
  require a.starts.size == b.starts.size, b.starts.size == c.starts.size
  claim if a.beats(b) and b.beats(c) { a.beats(c) }
  claim if a.beats(c) { a.beats(b) or b.beats(c) }

  leading_chains(a, b, c, 0)
}

proof fn leading_chains(a: Rival, b: Rival, c: Rival, move: Int) {
  require a.starts.size == b.starts.size, b.starts.size == c.starts.size, move >= 0
  decreases a.starts.size - move
  claim if a.leads_from(move, b) and b.leads_from(move, c) { a.leads_from(move, c) }
  claim if a.leads_from(move, c) { a.leads_from(move, b) or b.leads_from(move, c) }

  if move < a.starts.size { leading_chains(a, b, c, move + 1) }
}

pub proof fn winner_is_sooner_somewhere(a: Rival, b: Rival) {
  require a.beats(b)
  claim a.starts.size == b.starts.size and not b.interval().is_below(a.interval())
  claim a.interval().is_below(b.interval())
    or any move in 0..a.starts.size { a.start(move).is_below(b.start(move)) }

  if a.leads_from(0, b) { leader_is_sooner_somewhere(a, b, 0) }
}

proof fn leader_is_sooner_somewhere(a: Rival, b: Rival, from: Int) {
  require a.leads_from(from, b), a.starts.size == b.starts.size
  decreases a.starts.size - from
  claim any move in 0..a.starts.size { a.start(move).is_below(b.start(move)) }

  if not a.start(from).is_below(b.start(from)) { leader_is_sooner_somewhere(a, b, from + 1) }
}
