import ./blend { Bin }
import ./samples { crusher_with, fetching, hauling, ore, waste }

const crusher = crusher_with(Bin.filled(1_000, 62))

test "loads on their way use up the room in the range" {
  expect Outlook(crusher, []).accepts(ore(58))
  expect Outlook(crusher, [hauling(ore(58), "stockpile")]).accepts(ore(58))
  expect not Outlook(crusher, [hauling(ore(58), "crusher")]).accepts(ore(58))
  expect not Outlook(crusher, [fetching(ore(58), "crusher")]).accepts(ore(58))
}

test "only a real load can make up for another" {
  poor = hauling(ore(58), "crusher")
  expect Outlook(crusher, [poor, hauling(ore(66), "crusher")]).accepts(ore(58))
  expect not Outlook(crusher, [poor, fetching(ore(66), "crusher")]).accepts(ore(58))
}

test "waste is refused, even when any grade would do" {
  anything = Crusher { ..crusher, range: Range { min: 0, max: 100 } }
  expect not Outlook(anything, []).accepts(waste)
}
