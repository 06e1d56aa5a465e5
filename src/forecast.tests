import ./network { Road }
import ./blend { Bin }
import ./place { Kind }
import ./samples { crusher_with, fetching, hauling, minute, ore, reclaimed, waste }
import ./stockpile { Stockpile }

// It's minute 100. Loading takes 3 minutes at the pit and 5 at rom. Each haul takes 10, and
// tipping 2.
fn wait_at(place: Name, arrives: Int, trucks: [Truck]) -> Duration {
  crusher = crusher_with(Bin.filled(1_000, 62))
  places: List<(Name, Place)> = [
    ("crusher", Place { kind: :crusher(crusher), service_seconds: 120 }),
    ("rom", Place { kind: :stockpile(Stockpile { load_seconds: 300 }), service_seconds: 120 }),
    ("pit", Place { kind: :shovel(:waste), service_seconds: 180 }),
    ("dump", Place { kind: :dump, service_seconds: 120 }),
  ]

  network = Network([
    Road { from: "pit", to: "dump", seconds: 600 },
    Road { from: "pit", to: "rom", seconds: 600 },
    Road { from: "rom", to: "crusher", seconds: 600 },
  ])

  Forecast(places, trucks, network, minute(100)).site(place).wait_on_arrival(minute(arrives))
}

test "a queue has the trucks that are being loaded, standing in it and driving to it" {
  trucks = [
    fetching(waste, "dump", :driving("dump", minute(101))),
    fetching(waste, "dump", :queued(minute(95))),
    fetching(waste, "dump", :serving(minute(99))),
  ]

  expect wait_at("pit", 100, trucks) == 5m
  expect wait_at("pit", 101, trucks) == 7m
}

test "an overdue truck is expected now, and an overdue loading to end now" {
  expect wait_at("pit", 100, [fetching(waste, "dump", :driving("dump", minute(50)))]) == 3m
  expect wait_at("pit", 100, [fetching(waste, "dump", :serving(minute(50)))]) == 0m
}

test "a destination's queue has the trucks that are still to be loaded" {
  trucks = [
    fetching(waste, "dump", :serving(minute(99))),
    hauling(waste, "dump", :driving("pit", minute(111))),
  ]
  expect wait_at("dump", 112, trucks) == 3m
}

test "a stockpile's queue has both loadings and tips, each with its own time" {
  trucks = [
    fetching(reclaimed(62), "crusher", :serving(minute(99))),
    hauling(ore(62), "rom", :queued(minute(98))),
    fetching(reclaimed(62), "crusher", :driving("crusher", minute(101))),
  ]

  expect wait_at("rom", 100, trucks) == 4m + 2m
  expect wait_at("rom", 101, trucks) == 3m + 2m + 5m
}

test "a loading that has outlasted its loader is expected to take as long as a tip" {
  places: List<(Name, Place)> = [
    ("rom", Place { kind: :stockpile(Stockpile {}), service_seconds: 120 }),
  ]
  trucks = [fetching(reclaimed(62), none, :serving(minute(99)))]
  expect Forecast(places, trucks, Network([]), minute(100)).site("rom").wait_on_arrival(minute(100))
    == 1m
}

// The tip at rom is from minute 112 to 114, and the loading there from 114 to 119.
test "a reclaimed load is held up by a tip that's still to be loaded" {
  trucks = [
    fetching(reclaimed(62), "crusher", :driving("crusher", minute(113))),
    fetching(ore(62), "rom", :serving(minute(99))),
  ]
  expect wait_at("crusher", 128, trucks) == 0m and wait_at("crusher", 129, trucks) == 2m
}
