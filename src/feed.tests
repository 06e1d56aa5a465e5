import ./blend { Bin, Range }
import ./units { Grade }

fn minute(n: Int) -> Moment { Moment.epoch() + 1m * n }
fn ore(grade: Grade) -> Load { Load { shovel: "pit", material: :ore(grade), tonnes: 200 } }

test "a load has to suit the bin that it will find, and the loads just behind it" {
  crusher = Crusher { range: Range { min: 61, max: 63 }, bin: Bin.filled(1_000, 62) }
  feed = Feed(crusher, [(minute(40), ore(66)), (minute(20), ore(58))])
  expect feed.suits(ore(58), minute(9))
  expect not feed.suits(ore(58), minute(10)) and not feed.suits(ore(58), minute(39))
  expect feed.suits(ore(58), minute(40))
}
