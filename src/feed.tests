import ./blend { Bin }
import ./samples { crusher_with, minute, ore }

test "a load has to suit the bin that it will find, and the loads just behind it" {
  crusher = crusher_with(Bin.filled(1_000, 62))
  feed = Feed(crusher, [(minute(40), ore(66)), (minute(20), ore(58))])
  expect feed.suits(ore(58), minute(9))
  expect not feed.suits(ore(58), minute(10)) and not feed.suits(ore(58), minute(39))
  expect feed.suits(ore(58), minute(40))
}
