// Keeps every working truck assigned. Each route that writes goes through `change`, which ends with
// `settle`, so the other modules only record what has happened.
import error
import ./history { FleetHistory, History }
import ./network { Network }
import ./outlook { is_returning, on_its_way }
import ./place { crusher_name }
import ./planner { Delivery, Planner }
import ./priority
import ./review
import ./state { State, TruckTable }
import ./truck {
  cargo_of, Fetch, Haul, is_bound_for, is_going_as_directed, is_only_reassigned, keeps_progress,
  Load, reclaim_ahead, Status, Truck, Waiting,
}
import ./units { Material, Name, Payload }
import ./work

// Loads could go on displacing each other from the crusher. After this many rounds no more are sent
// there, so that a change comes to an end.
const feeding_rounds = 3

// Has `record` say what has happened, and then reassigns the trucks. `corrected` is the truck whose
// load it corrects, if any.
pub fn change(
  edit state: State,
  now: Moment,
  corrected: Name? = none,
  record: fn(edit State) fails error.Error,
) {
  before_request = copy state.trucks
  record(edit state)
  settle(edit state, before_request, now, corrected)
}

// Withdraws the assignments that no longer hold, and makes new ones.
pub fn settle(edit state: State, before_request: TruckTable, now: Moment, corrected: Name? = none) {
  claim succeeds  // It never refuses the change that it follows.
  claim state.has_only_reassigned(old state)
  claim state.is_clear_for_all()
  claim state.is_labelled_since(old state)
  claim work.owes_no_assignment(state)
  claim state.should_still_accept_all()
  claim state.is_ready_to_reclaim()
  claim state.has_kept_progress((old state).trucks)
  claim work.follows_directions(state, (old state).trucks)

  network = state.network()
  before_review = copy state.trucks
  history = FleetHistory { before_request, before_review }
  review.check_trips(edit state, network, now)
  review.check_stocks(edit state, now)

  var round = 0
  loop {
    invariant state.has_only_reassigned(old state)
    invariant state.is_clear_for_all()
    invariant state.is_labelled_since(old state)
    invariant state.reclaims_only_for_crusher() and state.has_stock_for_all()
    invariant state.is_mapped_by(network)
    invariant work.follows_directions(state, before_review)

    // One truck's load may make room in the blend for another that has just been passed over.
    while assign_trucks(edit state, history, network, now, may_feed: round < feeding_rounds) {
      invariant state.has_only_reassigned(old state)
      invariant state.is_clear_for_all()
      invariant state.is_labelled_since(old state)
      invariant state.reclaims_only_for_crusher() and state.has_stock_for_all()
      invariant state.is_mapped_by(network)
      invariant work.follows_directions(state, before_review)
    }

    // The change itself, or a new assignment, may have left an earlier load unwanted.
    spec assigned = state
    has_diverted = review.check_blend(edit state, now, corrected)
    proof work.still_follows_directions(state, assigned, before_review)
    if not has_diverted { break }
    round += 1
  }

  state.record_waits(before_request, now)
}

// Returns whether any truck's assignment changed. Without `may_feed`, none is sent to the crusher.
fn assign_trucks(
  edit state: State,
  history: FleetHistory,
  network: Network,
  now: Moment,
  may_feed: Bool,
) -> Bool {
  proved require state.is_clear_for_all() and state.is_mapped_by(network)
  proved require state.reclaims_only_for_crusher() and state.has_stock_for_all()
  claim state.reclaims_only_for_crusher() and state.has_stock_for_all()
  claim state.has_only_reassigned(old state)
  claim state.is_clear_for_all()
  claim state.has_kept_labels(old state)
  claim if (old state).has_kept_progress(history.before_review) {
    state.has_kept_progress(history.before_review)
  }

  claim if work.follows_directions(old state, history.before_review) {
    work.follows_directions(state, history.before_review)
  }

  claim every name: Name {
    if (old state).trucks.row(name) is some(was) and is_going_as_directed(was) {
      state.trucks.row(name) == was
    }
  }

  claim result or work.owes_no_assignment(state)

  var planner = planner_for(state, network, now, may_feed), has_assigned = false
  names = priority.trucks_in_order(state, history)
  for done, name in names {
    invariant has_assigned or identical(state, old state)
    invariant has_assigned or every i in 0..done {
      (old state).trucks.row(names[i]) is some(skipped)
        and not work.is_owed_assignment(old state, skipped)
    }

    invariant state.has_only_reassigned(old state)
    invariant state.is_mapped_by(planner.network) and state.is_mapped_by(network)
    invariant planner.outlook is none or planner.outlook == state.outlook()
    invariant state.is_shown_by(planner.forecast)
    invariant state.is_clear_for_all()
    invariant state.has_kept_labels(old state)
    invariant state.reclaims_only_for_crusher() and state.has_stock_for_all()
    invariant if (old state).has_kept_progress(history.before_review) {
      state.has_kept_progress(history.before_review)
    }

    invariant if work.follows_directions(old state, history.before_review) {
      work.follows_directions(state, history.before_review)
    }

    invariant every other: Name {
      if (old state).trucks.row(other) is some(was) and is_going_as_directed(was) {
        state.trucks.row(other) == was
      }
    }

    truck = state.truck(name)
    proof {
      if not has_assigned { planner_sees_work(state, planner, truck) }
    }

    past = history.of(name)
    status = next_status(planner, truck, past) else continue
    spec earlier = state
    proof planner_sees_directions(state, planner, Truck { ..truck, status })
    state.put_truck(name, Truck { ..truck, status }, past.before_request)
    proof work.still_follows_directions(state, earlier, history.before_review)
    planner = planner_for(state, network, now, may_feed)
    has_assigned = true
  }

  has_assigned
}

fn planner_for(state: State, network: Network, now: Moment, may_feed: Bool) -> Planner {
  outlook = if may_feed { state.outlook() } else { none }
  Planner { network, forecast: state.forecast(network, now), outlook }
}

// Returns none if the truck has to stay as it is.
fn next_status(planner: Planner, truck: Truck, past: History) -> Status? {
  proved require planner.forecast.is_sound()
  claim if result is some(status) { is_only_reassigned(truck, Truck { ..truck, status }) }
  claim if result is some(status)
      and on_its_way(Truck { ..truck, status }, counts_planned: true) is some(load) {
    planner.may_send(load, "crusher")
      or (is_returning(past.before_request, truck)
        and planner.outlook is some(outlook)
        and outlook.should_accept_without_plans(load))
  }

  // No plan keeps a load on board from going back to the crusher.
  claim if is_returning(past.before_request, truck)
      and not truck.is_down
      and truck.status is :waiting(waiting)
      and waiting.load is some(load)
      and planner.may_return(load, waiting.at) {
    result is some(:hauling(haul)) and haul.destination == "crusher"
  }

  claim if result is some(status) {
    not truck.is_down and every place: Name {
      if is_bound_for(Truck { ..truck, status }, place) {
        is_bound_for(truck, place) or planner.forecast.is_open(place)
      }
    }
  }

  claim if result is some(status)
      and cargo_of(Truck { ..truck, status }) is some((material, destination)) {
    planner.forecast.can_take(destination, material)
  }

  claim if result is some(:fetching(fetch)) {
    match truck.status {
      :fetching(earlier) => fetch.load == earlier.load and fetch.step == earlier.step
      else => fetch.step is not :serving(_)
        and planner.forecast.offers(fetch.load)
        and fetch.load.tonnes == truck.payload
    }
  }

  claim if result is some(status) and reclaim_ahead(Truck { ..truck, status }) is some(fetch) {
    fetch.destination == "crusher"
  }

  claim if result is some(status)
      and past.before_review is some(earlier)
      and keeps_progress(earlier, truck) {
    keeps_progress(earlier, Truck { ..truck, status })
  }

  claim if is_owed_assignment(planner, truck) { result is not none }

  // Nothing draws a load or a plan away from its shovel's destination, even if that's the crusher.
  claim if is_going_as_directed(truck) { result is none }
  claim if result is some(status) and haul_ignores_direction(planner, Truck { ..truck, status }) {
    past.before_review?.stop()?.place == Truck { ..truck, status }.destination()
  }

  if truck.is_down { return none }
  match truck.status {
    :waiting(waiting) => {
      status = try new_trip(planner, truck.payload, waiting, past)
      Truck { ..truck, status }.resuming(past.before_review).status
    }
    :fetching(fetch) => {
      planned = fetch.destination else return new_destination(planner, truck, fetch)
      if truck.is_sent_to_reclaim() or fetch.load.directed_to == planned { return none }
      (load, leaves) = (fetch.load, loading_ends(planner, fetch))
      delivery = planner.directed_outlet(load, load.shovel, leaves)
        else try planner.choose_nearer_band(load, load.shovel, leaves, than: planned)
      :fetching(Fetch { ..fetch, destination: delivery.destination })
    }
    :hauling(haul) if haul.step is not :serving(_) => {
      from = truck.last_place() else panic("a truck on a trip has come from somewhere")
      now = planner.forecast.now
      delivery = try planner.choose_nearer_band(haul.load, from, now, than: haul.destination)
      Truck { ..truck, status: hauling(haul.load, from, delivery) }.resuming(
        past.before_review
      ).status
    }
    :parked | :hauling(_) => none
  }
}

fn loading_ends(planner: Planner, fetch: Fetch) -> Moment {
  shovel = planner.forecast.sites.get(fetch.load.shovel) else panic("the truck's shovel exists")
  max(fetch.step.time(), planner.forecast.now) + shovel.place.loading_time()
}

fn hauling(load: Load, from: Name, delivery: Delivery) -> Status {
  :hauling(Haul { load, destination: delivery.destination, step: :driving(from, delivery.arrives) })
}

// The truck keeps its shovel, and its place in the queue, unless the load would have nowhere to go.
// Once its loading has begun, reclaimed ore may go wherever any other may.
fn new_destination(planner: Planner, truck: Truck, fetch: Fetch) -> Status? {
  proved require planner.forecast.is_sound()

  leaves = loading_ends(planner, fetch)
  chosen = if truck.is_being_served() {
    planner.choose_destination(fetch.load, fetch.load.shovel, leaves)
  } else {
    planner.plan_destination(fetch.load, leaves)
  }

  if chosen is some(delivery) {
    return :fetching(Fetch { ..fetch, destination: delivery.destination })
  }

  if truck.is_being_served() { none } else { truck.withdrawn(planner.forecast.now).status }
}

fn new_trip(planner: Planner, payload: Payload, waiting: Waiting, past: History) -> Status? {
  proved require planner.forecast.is_sound()

  if waiting.load is some(load) {
    if past.before_request?.status is some(:hauling(haul))
        and haul.destination == crusher_name
        and planner.return_to_crusher(load, waiting.at) is some(back) {
      return hauling(load, waiting.at, back)
    }

    delivery = try planner.choose_destination(load, waiting.at, planner.forecast.now)
    return hauling(load, waiting.at, delivery)
  }

  plan = try planner.choose_trip(payload, waiting.at)
  :fetching(Fetch {
    load: plan.load,
    destination: plan.delivery.destination,
    step: :driving(waiting.at, plan.arrives),
  })
}

// `work.is_owed_assignment`, as the planner sees it.
spec fn is_owed_assignment(planner: Planner, truck: Truck) -> Bool {
  not truck.is_down and match truck.status {
    :waiting(waiting) => match waiting.load {
      some(load) => planner.has_outlet(load.material, waiting.at)
      none => any shovel: Name { planner.can_dig(shovel, waiting.at) }
    }
    :fetching(fetch) => match fetch.destination {
      none =>
        fetch.step is not :serving(_) or planner.has_outlet(fetch.load.material, fetch.load.shovel)
      some(planned) => reclaim_ahead(truck) is none
        and (planner.has_nearer_band(fetch.load, fetch.load.shovel, planned)
          or planner.ignores_direction(fetch.load, fetch.load.shovel, planned))
    }
    :hauling(haul) => haul.step is not :serving(_)
      and truck.last_place() is some(from)
      and planner.has_nearer_band(haul.load, from, haul.destination)
    :parked => false
  }
}

proof fn planner_sees_work(state: State, planner: Planner, truck: Truck) {
  require state.is_shown_by(planner.forecast), state.is_mapped_by(planner.network)
  claim if work.is_owed_assignment(state, truck) { is_owed_assignment(planner, truck) }
}

// `work.haul_ignores_direction`, as the planner sees it.
spec fn haul_ignores_direction(planner: Planner, truck: Truck) -> Bool {
  truck.status is :hauling(haul)
    and truck.last_place() is some(from)
    and planner.ignores_direction(haul.load, from, haul.destination)
}

proof fn planner_sees_directions(state: State, planner: Planner, truck: Truck) {
  require state.is_shown_by(planner.forecast), state.is_mapped_by(planner.network)
  claim if work.haul_ignores_direction(state, truck) { haul_ignores_direction(planner, truck) }
}
