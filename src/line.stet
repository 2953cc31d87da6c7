// A line: the route that every basket takes, and how long the empty hoist needs between stations.
import ./times { Ticks }

// The hoist carries a basket from one station to the next. The times of moves and soaks count from
// that basket's launch.
pub data Move { from: Size, to: Size, start: Ticks, end: Ticks } where start < end

// What a basket does between two moves. Soak i comes after move i.
pub data Soak { tank: Size, start: Ticks, end: Ticks }

pub type Line {
  pub readonly stations: List<Text>,
  pub readonly moves: List<Move>,
  pub readonly empty_times: List<List<Ticks>>,  // by the station it leaves, then the one it reaches
}
  claim is_well_formed(@stations.size, @moves, @empty_times)

  // Empty travel is never slower than going by way of a move. So if two moves leave too little time
  // between them, no third move can help, and it's enough to look at moves in pairs.
  claim every before in @moves {
    every after in @moves {
      every via in @moves {
        not is_quicker_loaded(@empty_times, before.to, after.from, via)
      }
    }
  }

// Going from one station to another is quicker by way of a loaded move than it is empty.
pub data Shortcut { from: Size, to: Size, via: Size }

// It's a trip that the hoist could need, from where one move ends to where another starts, and the
// move that it names does make it quicker.
pub spec fn Shortcut.is_real(self, moves: [Move], empty_times: [List<Ticks>]) -> Bool {
  @via < moves.size
    and any move in moves { move.to == @from }
    and any move in moves { move.from == @to }
    and is_quicker_loaded(empty_times, @from, @to, moves[@via])
}

// The claims use this and not `is_shortcut`, so that one slip can't change both them and the code.
spec fn is_quicker_loaded(empty_times: [List<Ticks>], from: Size, to: Size, via: Move) -> Bool {
  picks_up_at = empty_times[from][via.from]
  sets_down_at = picks_up_at + via.end - via.start
  sets_down_at + empty_times[via.to][to] < empty_times[from][to]
}

fn is_well_formed(station_count: Int, moves: [Move], empty_times: [List<Ticks>]) -> Bool {
  moves.size > 0
    and moves[0].start == 0
    and empty_times.size == station_count
    and every i, row in empty_times { row.size == station_count and row[i] == 0 }
    and every _, move in moves { move.from < station_count and move.to < station_count }
    and every i in 1..moves.size {
      moves[i - 1].to == moves[i].from and moves[i - 1].end <= moves[i].start
    }
}

fn is_shortcut(empty_times: [List<Ticks>], before: Move, via: Move, after: Move) -> Bool {
  empty_times[before.to][via.from] + (via.end - via.start) + empty_times[via.to][after.from]
    < empty_times[before.to][after.from]
}

pub fn Line.new(
  take stations: List<Text>,
  take moves: List<Move>,
  take empty_times: List<List<Ticks>>,
) -> Line {
  require is_well_formed(stations.size, moves, empty_times)

  claim if fails shortcut { shortcut.is_real(old moves, old empty_times) }
  claim if succeeds {
    result.stations == old stations
      and result.moves == old moves
      and result.empty_times == old empty_times
  }

  for before in moves {
    for index, via in moves {
      if moves.first_where(after => is_shortcut(empty_times, before, via, after)) is some(after) {
        fail Shortcut { from: before.to, to: after.from, via: index }
      }
    }
  }

  Line { stations, moves, empty_times }
}

pub fn Line.soak_count(self) -> Size { @moves.size - 1 }

pub fn Line.soak(self, index: Size) -> Soak {
  require index < @soak_count()

  Soak { tank: @moves[index].to, start: @moves[index].end, end: @moves[index + 1].start }
}

// How long the empty hoist takes from the end of one move to the start of another.
pub fn Line.travel(self, after_move: Size, to_move: Size) -> Ticks {
  require after_move < @moves.size, to_move < @moves.size

  @empty_times[@moves[after_move].to][@moves[to_move].from]
}

// How long a basket is on the line.
pub fn Line.route_time(self) -> Ticks {
  claim every move in @moves { move.end <= result }

  @moves[@moves.size - 1].end
}

// The least time by which one basket's launch has to follow another's, if the hoist is to do the
// earlier basket's `leading` move and then the later basket's `following` move. It may be negative.
pub fn Line.lag_needed(self, leading: Size, following: Size) -> Int {
  require leading < @moves.size, following < @moves.size

  @moves[leading].end + @travel(leading, following) - @moves[following].start
}

pub fn Line.longest_travel(self) -> Ticks {
  claim every a in 0..@moves.size {
    every b in 0..@moves.size { @travel(a, b) <= result }
  }

  var longest: Ticks = 0
  for a in 0..@moves.size {
    for b in 0..@moves.size { longest = max(longest, @travel(a, b)) }
  }

  longest
}
