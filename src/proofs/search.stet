// These lemmas show that the search loses no better rival when it rounds its limit up, drops a plan
// or a draft, or replaces what it has found.
part of search

proof fn within_ceiling(rival: Rival, limit: Fraction) {
  claim every ticks: Int {
    if rival.has_cycle_within(limit) and not exactly(ticks).is_below(limit.exact()) {
      rival.has_cycle_within_ticks(ticks)
    }
  }
}

proof fn timing_bounds_its_rivals(bound: Timing, found: Timing?) {
  claim every rival: Rival {
    if is_no_later(bound.exact(), rival) { is_matched(rival, bound) }
  } by {
    if rival.beats(bound.exact()) { timing.winner_is_sooner_somewhere(rival, bound.exact()) }
  }

  claim every rival: Rival {
    if found is some(other) and other.starts.size == bound.starts.size {
      if bound.exact().beats(other.exact()) {
        if is_matched(rival, found) { is_matched(rival, bound) }
      } else {
        if is_matched(rival, bound) { is_matched(rival, found) }
      }
    }
  } by {
    if found is some(other) and rival.starts.size == other.starts.size {
      timing.beating_chains(rival, bound.exact(), other.exact())
    }
  }
}
