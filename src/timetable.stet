// Folds the moves of all the baskets on the line into one cycle of the hoist.
part proofs/timetable

import ./fraction { Fraction, Rational, exactly }
import ./line { Line }
import ./safety { hoist_clashes, is_safe, safe_at }

// At `start` in each cycle, the hoist begins a move with the basket that entered `age` cycles ago.
pub data Job { move: Size, age: Size, start: Fraction }

// The job is within the cycle, and comes exactly when its basket's route says.
pub spec fn Job.is_on_time(self, line: Line, interval: Fraction) -> Bool {
  @move < line.moves.size
    and @start.denominator == interval.denominator
    and 0 <= @start.numerator < interval.numerator
    and @age * interval.numerator + @start.numerator
      == line.moves[@move].start * interval.denominator
}

// The hoist can finish the job and then travel empty to the start of `next`, `cycles` cycles on.
pub spec fn Job.leaves_time_for(
  self,
  next: Job,
  cycles: Int,
  line: Line,
  interval: Fraction,
) -> Bool {
  if @move >= line.moves.size or next.move >= line.moves.size { return false }
  move = line.moves[@move]
  needed = move.end - move.start + line.empty_times[move.to][line.moves[next.move].from]
  @start.numerator + needed * interval.denominator
    <= next.start.numerator + cycles * interval.numerator
}

pub type Action = carry(Job) | travel | wait

// A row of the timetable. From `start` to `end`, the hoist goes between these two stations.
pub data Entry { action: Action, from: Size, to: Size, start: Fraction, end: Fraction }

// The entry takes just as long as the line's data says, in the direction that it goes.
pub spec fn Entry.is_true_to(self, line: Line, interval: Fraction) -> Bool {
  parts = interval.denominator
  length = @end.numerator - @start.numerator
  if @start.denominator != parts or @end.denominator != parts { return false }
  if @from >= line.stations.size or @to >= line.stations.size { return false }
  match @action {
    :carry(job) => job.is_on_time(line, interval)
      and @start == job.start
      and @from == line.moves[job.move].from
      and @to == line.moves[job.move].to
      and length == (line.moves[job.move].end - line.moves[job.move].start) * parts
    :travel => @from != @to and length == line.empty_times[@from][@to] * parts
    :wait => @from == @to and length > 0
  }
}

// Each entry starts when and where the one before it ends, so the hoist is always in one place.
pub spec fn is_unbroken(entries: [Entry]) -> Bool {
  every i in 1..entries.size {
    entries[i].start == entries[i - 1].end and entries[i].from == entries[i - 1].to
  }
}

// Accounts for every moment of one cycle. The hoist travels as soon as it's free, and then waits.
pub fn entries(line: Line, interval: Fraction) -> List<Entry> {
  require interval.numerator > 0
  proved require is_safe(line, interval.exact())

  claim every entry in result { entry.is_true_to(line, interval) }
  claim is_unbroken(result)

  // It takes exactly one interval, and leaves the hoist where it began.
  claim result.size > 0 and result[0].start.numerator == 0
  claim result[result.size - 1].end == interval and result[result.size - 1].to == result[0].from

  // It has each move once.
  claim result.count(entry => entry.action is :carry(_)) == line.moves.size
  claim every move in 0..line.moves.size {
    any entry in result { entry.action is :carry(job) and job.move == move }
  }

  cycle = jobs(line, interval)
  var all = List<Entry>()
  for at, job in cycle {
    invariant every entry in all { entry.is_true_to(line, interval) }
    invariant is_unbroken(all) and (all.size == 0) == (at == 0)
    invariant all.count(entry => entry.action is :carry(_)) == at
    invariant every done in 0..at {
      any entry in all { entry.action == :carry(cycle[done]) }
    }

    invariant if all.last() is some(last) {
      all[0].start.numerator == 0
        and all[0].from == line.moves[0].from
        and (last.to, last.end) == pickup(line, interval, cycle, at)
    }

    (station, until) = pickup(line, interval, cycle, at + 1)
    all.append(entries_for(line, job, station, until))
  }

  all
}

// Where and when a job starts. After the last one, the next cycle begins with a launch.
fn pickup(line: Line, interval: Fraction, cycle: [Job], at: Size) -> (Size, Fraction) {
  job = cycle.get(at) else return (line.moves[0].from, interval)
  (line.moves[job.move].from, job.start)
}

// Does the job, and then has the hoist at `station` by `until`.
fn entries_for(line: Line, job: Job, station: Size, until: Fraction) -> List<Entry> {
  move = line.moves[job.move]
  set_down = job.start.plus(move.end - move.start)
  arrival = set_down.plus(line.empty_times[move.to][station])
  var all: List<Entry> = [
    Entry { action: :carry(job), from: move.from, to: move.to, start: job.start, end: set_down },
  ]

  if move.to != station {
    all.push(Entry { action: :travel, from: move.to, to: station, start: set_down, end: arrival })
  }

  // These share a denominator, which may be too large to multiply by.
  if arrival.numerator < until.numerator {
    all.push(Entry { action: :wait, from: station, to: station, start: arrival, end: until })
  }

  all
}

// Returns the jobs in the order that the hoist does them.
fn jobs(line: Line, interval: Fraction) -> List<Job> {
  require interval.numerator > 0
  proved require is_safe(line, interval.exact())

  claim result.size == line.moves.size
  claim every move in 0..line.moves.size {
    any job in result { job.move == move }
  }

  claim every job in result { job.is_on_time(line, interval) }
  claim every later in 0..result.size {
    every earlier in 0..later {
      result[earlier].leaves_time_for(result[later], 0, line, interval)
    }
  } by {
    in_order_leaves_time(result[earlier], result[later], 0, line, interval)
  }

  claim every job in result {
    every next in result { job.leaves_time_for(next, 1, line, interval) }
  } by {
    // Every job of the next cycle starts after this one.
    in_order_leaves_time(job, next, 1, line, interval)
  }

  claim result[0].move == 0 and result[0].start.numerator == 0

  var all = List.filled_by(line.moves.size, move => job_for(line, move, interval))
  all.sort_by(job => job.start.numerator)
  all
}

fn job_for(line: Line, move: Size, interval: Fraction) -> Job {
  require move < line.moves.size, interval.numerator > 0
  claim result.move == move and result.is_on_time(line, interval)

  since_launch = line.moves[move].start * interval.denominator
  Job {
    move,
    age: Size(since_launch / interval.numerator),
    start: Fraction { ..interval, numerator: since_launch % interval.numerator },
  }
}
