// What a truck reports as it goes around its cycle. Each report is refused unless it's the next
// step.
import error
import ./state { State }
import ./truck { Truck, Waiting }
import ./units { Name }

fn find_truck(state: State, name: Name) -> Truck { error.found(state.trucks.get(name)) }

// The truck asks for an assignment from where it stands. If it has one from that place already, it
// keeps it, so asking twice does no harm.
pub fn ask(edit state: State, name: Name, at: Name, now: Moment) {
  truck = find_truck(state, name)
  if not state.places.has(at) {
    fail error.bad_request("There is no such place.", code: "unknown_place")
  }

  if truck.last_place() == at { return }
  state.put_truck(name, Truck {
    ..truck,
    status: :waiting(Waiting { at, load: truck.on_board(), since: now }),
  })
}
