// The quickest drive between any two places, over the roads that controllers have entered. A truck
// that is diverted may need a way that nobody entered, such as from one shovel to another.
import ./units { Name, Seconds }

// One direction of a road.
pub data Road { from: Name, to: Name, seconds: Seconds }

// `seconds` has a row for each place that a road touches, and `positions` says which.
pub type Network { positions: Map<Name, Size>, seconds: List<List<Int?>> }

pub fn Network.new(roads: [Road]) -> Network {
  var positions = Map<Name, Size>()
  for road in roads {
    if not positions.has(road.from) { positions.put(road.from, positions.size) }
    if not positions.has(road.to) { positions.put(road.to, positions.size) }
  }

  count = positions.size
  var seconds = List.filled(count, List<Int?>.filled(count, none))
  for road in roads {
    from = positions.get(road.from) else panic("it was given a position above")
    to = positions.get(road.to) else panic("it was given a position above")
    keep_quicker(edit seconds[from][to], road.seconds)
  }

  // This is the Floyd-Warshall algorithm.
  for via in 0..count {
    for from in 0..count {
      first_leg = seconds[from][via] else continue
      for to in 0..count {
        second_leg = seconds[via][to] else continue
        keep_quicker(edit seconds[from][to], first_leg + second_leg)
      }
    }
  }

  Network { positions, seconds }
}

fn keep_quicker(edit best: Int?, seconds: Int) { best = min(best else seconds, seconds) }

// Returns none if there is no way.
pub fn Network.drive(self, from: Name, to: Name) -> Duration? {
  if from == to { return 0s }
  Duration.from_seconds(try @seconds[try @positions.get(from)][try @positions.get(to)])
}
