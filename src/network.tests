test "a drive takes the quickest way, which needn't be the direct road" {
  network = Network([
    Road { from: "a", to: "b", seconds: 60 },
    Road { from: "b", to: "c", seconds: 30 },
    Road { from: "a", to: "c", seconds: 100 },
  ])

  expect network.drive("a", "c") == 90s
  expect network.drive("c", "a") is none
  expect network.drive("a", "elsewhere") is none
  expect network.drive("elsewhere", "elsewhere") == 0s
}

type Stop = a | b | c | d | e

// Tries every way of at most `legs` roads.
fn slow_drive(roads: [Road], from: Str, to: Str, legs: Int) -> Int? {
  if from == to { return 0 }
  if legs == 0 { return none }
  Stop.all
    .filter_map(next => {
      direct = roads.filter(road => road.from == from and road.to == next.name)
      first_leg = try direct.map(road => Int(road.seconds)).min()
      first_leg + try slow_drive(roads, next.name, to, legs - 1)
    })
    .min()
}

test "drives agree with trying every way" (
  drawn: List<(Stop, Stop, Seconds)>,
  from: Stop,
  to: Stop,
) {
  roads = drawn.map(((start, end, seconds)) => Road { from: start.name, to: end.name, seconds })
  expected = slow_drive(roads, from.name, to.name, 4)
  expect Network(roads).drive(from.name, to.name)?.seconds() == expected
}
