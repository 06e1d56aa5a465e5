// Keeps every working truck assigned. `settle` runs at the end of each change, whatever it was, so
// the other modules only record what has happened.
import ./forecast { Forecast }
import ./network { Network }
import ./planner { Planner }
import ./state { State }
import ./truck { Fetch, Haul, Status, Truck, Waiting }
import ./units { Name, Payload }

pub fn settle(edit state: State, now: Moment) {
  network = Network(state.road_list())

  // One truck's load may make room in the blend for another that has just been passed over.
  while assign_trucks(edit state, network, now) {}
}

// Returns whether any truck was given something.
fn assign_trucks(edit state: State, network: Network, now: Moment) -> Bool {
  var planner = planner_for(state, network, now), has_assigned = false
  for name in unassigned(state) {
    truck = state.truck(name)
    status = next_status(planner, truck) else continue
    state.put_truck(name, Truck { ..truck, status })
    planner = planner_for(state, network, now)
    has_assigned = true
  }

  has_assigned
}

fn planner_for(state: State, network: Network, now: Moment) -> Planner {
  forecast = Forecast(state.places.all().to_list(), state.trucks.all().values(), network, now)
  Planner { network, forecast, outlook: state.outlook() }
}

// The trucks that need an assignment. Real loads get the first claim on the crusher, and then the
// trucks that have waited longest.
fn unassigned(state: State) -> List<Name> {
  state.trucks.all()
    .to_list()
    .filter_map(((name, truck)) => match truck.status {
      :waiting(waiting) => some((waiting.load is none, waiting.since, copy name))
      :parked | :fetching(_) | :hauling(_) => none
    })
    .sorted()
    .map(((_, _, name)) => copy name)
}

// Returns none if the truck has to stay as it is.
fn next_status(planner: Planner, truck: Truck) -> Status? {
  match truck.status {
    :waiting(waiting) => new_trip(planner, truck.payload, waiting)
    :parked | :fetching(_) | :hauling(_) => none
  }
}

fn new_trip(planner: Planner, payload: Payload, waiting: Waiting) -> Status? {
  if waiting.load is some(load) {
    delivery = try planner.choose_destination(load, waiting.at, planner.forecast.now)
    return :hauling(Haul {
      load,
      destination: delivery.destination,
      step: :driving(waiting.at, delivery.arrives),
    })
  }

  plan = try planner.choose_shovel(payload, waiting.at)
  :fetching(Fetch {
    load: plan.load,
    destination: plan.delivery.destination,
    step: :driving(waiting.at, plan.arrives),
  })
}
