// A line: the route that every basket takes, and how long the empty hoist needs between stations.
import ./fraction { Positive }
import ./times { Ticks }

// A count of a line's parts of a tick. A route has under 2^50 ticks, and a tick under 2^63 parts.
pub type Time = i128 where 0 <= it < 1 << 113

// The hoist carries a basket from one station to the next. The times of moves and soaks count from
// that basket's launch.
pub data Move { from: Size, to: Size, start: Time, end: Time } where start < end

pub fn Move.length(self) -> Time { @end - @start }

// What a basket does between two moves. Soak i comes after move i.
pub data Soak { tank: Size, start: Time, end: Time }

pub fn Soak.length(self) -> Time { @end - @start }

pub type Line {
  pub readonly stations: List<Text>,
  pub readonly moves: List<Move>,
  pub readonly empty_times: List<List<Time>>,  // by the station it leaves, then the one it reaches

  // A chosen soak needn't be a whole number of ticks, so a line splits each tick into this many
  // parts. Its times count those, and so do the intervals and timetables that go with it.
  pub readonly parts: Positive = 1,
}
  claim is_well_formed(@stations.size, @moves, @empty_times)

  // Empty travel is never slower than going by way of a move. So if two moves leave too little time
  // between them, no third move can help, and it's enough to look at moves in pairs.
  claim every before in @moves {
    every after in @moves {
      every via in @moves {
        not is_quicker_loaded(@empty_times, before.to, after.from, via)
      }
    }
  }

// Going from one station to another is quicker by way of a loaded move than it is empty.
pub data Shortcut { from: Size, to: Size, via: Size }

// It's a trip that the hoist could need, from where one move ends to where another starts, and the
// move that it names does make it quicker.
pub spec fn Shortcut.is_real(self, moves: [Move], empty_times: [List<Ticks>]) -> Bool {
  @via < moves.size
    and any move in moves { move.to == @from }
    and any move in moves { move.from == @to }
    and is_quicker_loaded(empty_times, @from, @to, moves[@via])
}

// The claims use this and not `find_shortcut`, so that one slip can't change both them and the
// code.
spec fn is_quicker_loaded(empty_times: [List<Int>], from: Size, to: Size, via: Move) -> Bool {
  picks_up_at = empty_times[from][via.from]
  sets_down_at = picks_up_at + via.end - via.start
  sets_down_at + empty_times[via.to][to] < empty_times[from][to]
}

fn is_well_formed(station_count: Int, moves: [Move], empty_times: [List<Time>]) -> Bool {
  moves.size > 0
    and moves[0].start == 0
    and empty_times.size == station_count
    and every i, row in empty_times { row.size == station_count and row[i] == 0 }
    and every _, move in moves { move.from < station_count and move.to < station_count }
    and every i in 1..moves.size {
      moves[i - 1].to == moves[i].from and moves[i - 1].end <= moves[i].start
    }
}

// Returns the first of the stations that the hoist reaches sooner by way of the move.
fn find_shortcut(empty_times: [List<Ticks>], from: Size, via: Move, stations: [Size]) -> Size? {
  claim if result is some(to) {
    stations.has(to) and is_quicker_loaded(empty_times, from, to, via)
  } else {
    every to in stations { not is_quicker_loaded(empty_times, from, to, via) }
  }

  direct = empty_times[from]
  onward = empty_times[via.to]
  sets_down_at = direct[via.from] + Ticks(via.length())
  stations.first_where(to => sets_down_at + onward[to] < direct[to])
}

pub fn Line.new(
  take stations: List<Text>,
  take moves: List<Move>,
  empty_times: [List<Ticks>],
) -> Line {
  claim if fails shortcut { shortcut.is_real(old moves, empty_times) }
  claim if succeeds {
    result.stations == old stations
      and result.moves == old moves
      and result.empty_times == empty_times
      and result.parts == 1
  }

  times = empty_times.map(row => row.map(ticks => Time(ticks)))
  if not is_well_formed(stations.size, moves, times) { panic("the line isn't well formed") }

  // This is the slowest part of reading a long line, so it uses the narrower numbers.
  pickups = moves.map(move => move.from)
  for at, before in moves {
    invariant every done in 0..at {
      every via in moves {
        every to in pickups { not is_quicker_loaded(empty_times, moves[done].to, to, via) }
      }
    }

    for index, via in moves {
      // None of the moves tried so far is a shortcut from here.
      invariant every done in 0..index {
        every to in pickups {
          not is_quicker_loaded(empty_times, before.to, to, moves[done])
        }
      }

      if find_shortcut(empty_times, before.to, via, pickups) is some(to) {
        fail Shortcut { from: before.to, to, via: index }
      }
    }
  }

  Line { stations, moves, empty_times: times }
}

// Only the soaks differ from those of `original`, which counts in whole ticks.
pub spec fn Line.is_retiming_of(self, original: Line) -> Bool {
  @stations == original.stations
    and @moves.size == original.moves.size
    and every i, move in @moves {
      move.from == original.moves[i].from
        and move.to == original.moves[i].to
        and move.end - move.start == (original.moves[i].end - original.moves[i].start) * @parts
    }
    and every from in 0..@stations.size {
      every to in 0..@stations.size {
        @empty_times[from][to] == original.empty_times[from][to] * @parts
      }
    }
}

// Returns the same line with other soaks, so that its moves start at these parts of a tick.
pub fn Line.retimed(self, starts: [i128], parts: Positive) -> Line {
  require @parts == 1, starts.size == @moves.size
  claim result.is_retiming_of(self) and result.parts == parts
  claim every i, move in result.moves { move.start == starts[i] }

  moves = List.filled_by(starts.size, i => Move {
    ..@moves[i],
    start: starts[i],
    end: starts[i] + @moves[i].length() * parts,
  })

  empty_times = @empty_times.map(row => row.map(time => Time(time * parts)))
  if not is_well_formed(@stations.size, moves, empty_times) { panic("the moves are out of order") }

  prove every before in 0..moves.size {
    every after in 0..moves.size {
      every via in 0..moves.size {
        not is_quicker_loaded(empty_times, moves[before].to, moves[after].from, moves[via])
      }
    }
  } by {
    (from, to, move) = (@moves[before].to, @moves[after].from, @moves[via])
    prove not is_quicker_loaded(@empty_times, from, to, move)
    prove empty_times[from][to] == @empty_times[from][to] * parts
    prove empty_times[from][move.from] == @empty_times[from][move.from] * parts
    prove empty_times[move.to][to] == @empty_times[move.to][to] * parts
  }

  Line { stations: @stations, moves, empty_times, parts }
}

pub fn Line.soak_count(self) -> Size { @moves.size - 1 }

pub fn Line.soak(self, index: Size) -> Soak {
  require index < @soak_count()

  Soak { tank: @moves[index].to, start: @moves[index].end, end: @moves[index + 1].start }
}

// How long the empty hoist takes from the end of one move to the start of another.
pub fn Line.travel(self, after_move: Size, to_move: Size) -> Time {
  require after_move < @moves.size, to_move < @moves.size

  @empty_times[@moves[after_move].to][@moves[to_move].from]
}

// How long a basket is on the line.
pub fn Line.route_time(self) -> Time {
  claim every move in @moves { move.end <= result }

  @moves[@moves.size - 1].end
}

// The least time by which one basket's launch has to follow another's, if the hoist is to do the
// earlier basket's `leading` move and then the later basket's `following` move. It may be negative.
pub fn Line.lag_needed(self, leading: Size, following: Size) -> i128 {
  require leading < @moves.size, following < @moves.size

  @moves[leading].end + @travel(leading, following) - @moves[following].start
}

pub fn Line.longest_travel(self) -> Time {
  claim every a in 0..@moves.size {
    every b in 0..@moves.size { @travel(a, b) <= result }
  }

  var longest: Time = 0
  for a in 0..@moves.size {
    for b in 0..@moves.size { longest = max(longest, @travel(a, b)) }
  }

  longest
}
