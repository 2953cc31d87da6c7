// What the search is asked: the gaps that a timing has to keep, and the rules that it has to obey.
import ./fraction { Fraction, Positive }
import ./timing { Gap, Rival, Timing }
import ./tour { Hoist }

// Two baskets need the same thing. However many cycles apart they enter, either the older one is
// done with it first, or the newer one is.
pub data Rule { older_first: Gap, newer_first: Gap }

pub fn Rule.older_leads(self, apart: Positive) -> Gap { Gap { ..@older_first, cycles: -apart } }

pub fn Rule.newer_leads(self, apart: Positive) -> Gap { Gap { ..@newer_first, cycles: apart } }

pub spec fn Rule.is_obeyed_by(self, rival: Rival) -> Bool {
  every apart: Positive {
    rival.keeps(@older_leads(apart)) or rival.keeps(@newer_leads(apart))
  }
}

// If there's a step, the cycle has to be a whole number of that many ticks.
pub data Problem {
  move_count: Size,
  gaps: List<Gap>,
  rules: List<Rule>,
  step: Positive? = none,
  hoist: Hoist? = none,  // It only repeats some of the gaps and rules, in the form that tours need.
}

pub spec fn Problem.is_solved_by(self, rival: Rival) -> Bool {
  rival.starts.size == @move_count
    and every start in rival.starts { start >= 0 }
    and rival.interval().suits(@step)
    and rival.keeps_all(@gaps)
    and every rule in @rules { rule.is_obeyed_by(rival) }
    and if @hoist is some(hoist) { hoist.is_obeyed_by(rival) }
}

// The rival is a solution, and its cycle is in the range.
pub spec fn is_candidate(
  rival: Rival,
  problem: Problem,
  shortest: Fraction,
  longest: Fraction,
) -> Bool {
  opaque

  problem.is_solved_by(rival)
    and not rival.interval().is_below(shortest.exact())
    and rival.has_cycle_within(longest)
}

// What was found is at least as good as the rival.
pub spec fn is_matched(rival: Rival, found: Timing?) -> Bool {
  found is some(timing)
    and timing.starts.size == rival.starts.size
    and not rival.beats(timing.exact())
}
