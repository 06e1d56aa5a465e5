import ./network { Road }
import ./place { Kind }
import ./truck { Fetch, Haul }

fn minute(n: Int) -> Moment { Moment.epoch() + 1m * n }

const rock = Load { shovel: "pit", material: :waste, tonnes: 200 }

fn fetching(step: Step) -> Truck {
  Truck { payload: 200, status: :fetching(Fetch { load: rock, destination: "dump", step }) }
}

fn hauling(step: Step) -> Truck {
  Truck { payload: 200, status: :hauling(Haul { load: rock, destination: "dump", step }) }
}

// It's minute 100. Loading takes 3 minutes, the haul 10, and tipping 2.
fn wait_at(place: Name, arrives: Int, trucks: [Truck]) -> Duration {
  places: List<(Name, Place)> = [
    ("pit", Place { kind: :shovel(:waste), service_seconds: 180 }),
    ("dump", Place { kind: :dump, service_seconds: 120 }),
  ]

  network = Network([Road { from: "pit", to: "dump", seconds: 600 }])
  Forecast(places, trucks, network, minute(100)).site(place).turn(minute(arrives)).wait
}

test "a queue has the trucks that are being loaded, standing in it and driving to it" {
  trucks = [
    fetching(:driving("dump", minute(101))),
    fetching(:queued(minute(95))),
    fetching(:serving(minute(99))),
  ]

  expect wait_at("pit", 100, trucks) == 5m
  expect wait_at("pit", 101, trucks) == 7m
}

test "an overdue truck is expected now, and an overdue loading to end now" {
  expect wait_at("pit", 100, [fetching(:driving("dump", minute(50)))]) == 3m
  expect wait_at("pit", 100, [fetching(:serving(minute(50)))]) == 0m
}

test "a destination's queue has the trucks that are still to be loaded" {
  trucks = [fetching(:serving(minute(99))), hauling(:driving("pit", minute(111)))]
  expect wait_at("dump", 112, trucks) == 3m
}
