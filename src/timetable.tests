import ./intervals
import ./samples { Sample }

test "following the timetable gives each basket its soaks, with a tank to itself" (sample: Sample) {
  generated = sample.line()
  for range in intervals.permitted(generated) {
    interval = range.from
    cycle = jobs(generated, interval)
    expect cycle[0] == Job { move: 0, age: 0, start: interval.times(0) }

    // The line starts empty. Each full tank has a basket's number and the time that it went in.
    var tanks = Map<Int, (Int, i128)>(), unloaded = 0
    oldest = cycle.map(job => job.age).max() else panic("there's no job")
    for round in 0..oldest + 3 {
      for job in cycle {
        basket = round - job.age
        if basket < 0 { continue }
        move = generated.moves[job.move]
        now = interval.times(round).numerator + job.start.numerator
        if job.move > 0 {
          soak = sample.dips[job.move - 1].soak
          expect tanks.swap_remove(move.from) == (basket, now - soak * interval.denominator)
        }

        if job.move == sample.dips.size {
          unloaded += 1
        } else {
          expect not tanks.has(move.to)
          tanks[move.to] = (basket, now + (move.end - move.start) * interval.denominator)
        }
      }
    }

    expect unloaded == 3
  }
}
