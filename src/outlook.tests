import ./blend { Bin }
import ./truck { Fetch, Haul, Step }
import ./units { Grade, Name }

const crusher = Crusher { range: Range { min: 61, max: 63 }, bin: Bin.filled(1_000, 62) }
const step = Step.queued(Moment.epoch())

fn ore(grade: Grade) -> Load { Load { shovel: "pit", material: :ore(grade), tonnes: 200 } }

fn hauling(grade: Grade, destination: Name = "crusher") -> Truck {
  Truck { payload: 200, status: :hauling(Haul { load: ore(grade), destination, step }) }
}

fn fetching(grade: Grade) -> Truck {
  Truck {
    payload: 200,
    status: :fetching(Fetch { load: ore(grade), destination: "crusher", step }),
  }
}

test "loads on their way use up the room in the range" {
  expect Outlook(crusher, []).accepts(ore(58))
  expect Outlook(crusher, [hauling(58, "stockpile")]).accepts(ore(58))
  expect not Outlook(crusher, [hauling(58)]).accepts(ore(58))
  expect not Outlook(crusher, [fetching(58)]).accepts(ore(58))
}

test "only a real load can make up for another" {
  expect Outlook(crusher, [hauling(58), hauling(66)]).accepts(ore(58))
  expect not Outlook(crusher, [hauling(58), fetching(66)]).accepts(ore(58))
}

test "waste is refused, even when any grade would do" {
  anything = Crusher { ..crusher, range: Range { min: 0, max: 100 } }
  expect not Outlook(anything, []).accepts(Load { ..ore(0), material: :waste })
}
