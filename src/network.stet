// The quickest drive between any two places, over the roads that controllers have entered. A truck
// that is diverted may need a way that nobody entered, such as from one shovel to another.
import ./units { Name, Seconds }

// One direction of a road.
pub data Road { from: Name, to: Name, seconds: Seconds }

// `seconds` has a row for each place that a road touches, and `positions` says which.
pub type Network { positions: Map<Name, Size>, seconds: List<List<Int?>> }

pub fn Network.new(roads: [Road]) -> Network {
  claim every road in roads { result.joins(road.from, road.to) }
  claim result.joins_onward()

  var positions = Map<Name, Size>()
  for road in roads {
    if not positions.has(road.from) { positions.put(road.from, positions.size) }
    if not positions.has(road.to) { positions.put(road.to, positions.size) }
  }

  count = positions.size
  var seconds = List.filled(count, List<Int?>.filled(count, none))
  for done, road in roads {
    invariant every earlier in roads[..done] {
      Network { positions, seconds }.joins(earlier.from, earlier.to)
    }

    from = positions.get(road.from) else panic("it was given a position above")
    to = positions.get(road.to) else panic("it was given a position above")
    keep_quicker(edit seconds[from][to], road.seconds)
  }

  add_indirect_ways(edit seconds)
  Network { positions, seconds }
}

// This is the Floyd-Warshall algorithm.
fn add_indirect_ways(edit seconds: List<List<Int?>>) {
  proved require is_square(seconds, seconds.size)
  claim is_square(seconds, (old seconds).size)
  claim keeps_ways(seconds, old seconds)
  claim joins_ways_below(seconds, seconds.size)

  for via in 0..seconds.size {
    invariant joins_ways_below(seconds, via)

    add_ways_through(edit seconds, via)
  }
}

fn add_ways_through(edit seconds: List<List<Int?>>, via: Size) {
  spec was = old seconds
  proved require is_square(seconds, seconds.size) and via < seconds.size
  claim is_square(seconds, was.size)
  claim every from in 0..was.size {
    every to in 0..was.size {
      has_time(seconds, from, to) == has_way_through(was, via, from, to)
    }
  }

  count = seconds.size
  for from in 0..count {
    first_leg = seconds[from][via] else continue
    for to in 0..count {
      invariant every row in 0..count {
        every column in 0..count {
          has_time(seconds, row, column)
            == if row < from or (row == from and column < to) {
              has_way_through(was, via, row, column)
            } else {
              has_time(was, row, column)
            }
        }
      }

      second_leg = seconds[via][to] else continue
      keep_quicker(edit seconds[from][to], first_leg + second_leg)
    }
  }
}

fn keep_quicker(edit best: Int?, seconds: Int) { best = min(best else seconds, seconds) }

// Returns none if there is no way.
pub fn Network.drive(self, from: Name, to: Name) -> Duration? {
  claim (result is not none) == @joins(from, to)

  if from == to { return 0s }
  Duration.from_seconds(try @seconds[try @positions.get(from)][try @positions.get(to)])
}

// ## What the claims mean by it

pub spec fn Network.joins(self, from: Name, to: Name) -> Bool {
  from == to
    or (@positions.get(from) is some(row)
      and @positions.get(to) is some(column)
      and has_time(@seconds, row, column))
}

// Ways that meet end to end make a way.
pub spec fn Network.joins_onward(self) -> Bool {
  every from: Name {
    every via: Name {
      every to: Name {
        if @joins(from, via) and @joins(via, to) { @joins(from, to) }
      }
    }
  }
}

spec fn is_square(seconds: [List<Int?>], count: Int) -> Bool {
  seconds.size == count and every row in seconds { row.size == count }
}

spec fn has_time(seconds: [List<Int?>], from: Int, to: Int) -> Bool {
  0 <= from < seconds.size and 0 <= to < seconds[from].size and seconds[from][to] is not none
}

spec fn has_way_through(seconds: [List<Int?>], via: Int, from: Int, to: Int) -> Bool {
  has_time(seconds, from, to) or (has_time(seconds, from, via) and has_time(seconds, via, to))
}

spec fn keeps_ways(seconds: [List<Int?>], was: [List<Int?>]) -> Bool {
  every from in 0..was.size {
    every to in 0..was.size {
      if has_time(was, from, to) { has_time(seconds, from, to) }
    }
  }
}

spec fn joins_ways_below(seconds: [List<Int?>], limit: Int) -> Bool {
  every via in 0..limit {
    every from in 0..seconds.size {
      every to in 0..seconds.size {
        if has_time(seconds, from, via) and has_time(seconds, via, to) {
          has_time(seconds, from, to)
        }
      }
    }
  }
}
