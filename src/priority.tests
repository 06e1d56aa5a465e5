import ./blend { Bin }
import ./place { Place }
import ./samples { crusher_with, fetching, hauling, minute, ore }
import ./state { force_truck }
import ./stockpile { Band, Stockpile }
import ./truck { Step }

// Each is a truck's name, and how it stood before the change and how it stands now.
type Entrant = (Name, Truck, Truck)

fn order_of(entrants: [Entrant], is_crusher_down: Bool) -> List<Name> {
  var earlier = State(), state = State()
  crusher = Place { kind: :crusher(crusher_with(Bin.filled(1_000, 62))), service_seconds: 60 }
  rom = Stockpile { band: Band { min: 70 } }
  state.places.put("crusher", Place { ..crusher, is_down: is_crusher_down })
  state.places.put("rom", Place { kind: :stockpile(rom), service_seconds: 60 })
  state.places.put("pit", Place { kind: :shovel(:ore(62)), service_seconds: 180 })
  for (name, was, truck) in entrants {
    force_truck(edit earlier, name, was)
    force_truck(edit state, name, truck)
  }

  history = FleetHistory { before_request: earlier.trucks, before_review: earlier.trucks }
  trucks_in_order(state, history)
}

fn withdrawn(name: Name, was: Truck) -> Entrant { (name, was, was.withdrawn(minute(20))) }
fn unchanged(name: Name, truck: Truck) -> Entrant { (name, truck, truck) }

fn due(at: Int) -> Step { :driving("rom", minute(at)) }

// They're listed in the order that they go in while the crusher is open.
fn entrants() -> List<Entrant> {
  [
    withdrawn("aborted", hauling(ore(62), "crusher", :serving(minute(9)))),
    withdrawn("queued", hauling(ore(62), "crusher", :queued(minute(8)))),
    withdrawn("overdue", hauling(ore(62), "crusher", due(7))),
    unchanged("off-band", hauling(ore(62), "rom", due(30))),
    unchanged("plan-off-band", fetching(ore(62), "rom", due(4))),
    unchanged("loading", fetching(ore(62), none, :serving(minute(5)))),
    unchanged("plan-far-off-band", fetching(ore(62), "rom", due(30))),
    unchanged("plan-queued", fetching(ore(62), none, :queued(minute(3)))),
    withdrawn("plan-overdue", fetching(ore(62), "crusher", due(2))),
    unchanged("idle", fetching(ore(62), none).withdrawn(minute(1))),
  ]
}

test "loads go before plans, and the crusher is offered to each from the nearest" {
  expect order_of(entrants(), is_crusher_down: false) == entrants().map(((name, _, _)) => copy name)
}

test "while the crusher is closed, loads, plans and idle trucks each go by time alone" {
  expect order_of(entrants(), is_crusher_down: true).chunks(4).map(names => names.join(" ")) == [
    "aborted overdue queued off-band",
    "plan-queued plan-off-band loading plan-far-off-band",
    "idle plan-overdue",
  ]
}
