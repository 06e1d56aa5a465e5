// Works out one truck's next assignment from the planner's choices, for dispatch.stet to store.
import ./history { History }
import ./outlook { is_returning, on_its_way }
import ./place { crusher_name }
import ./planner { Delivery, Planner }
import ./state { State }
import ./truck {
  cargo_of, Fetch, Haul, is_bound_for, is_going_as_directed, is_only_reassigned, keeps_progress,
  Load, reclaim_ahead, Status, Truck, Waiting,
}
import ./units { Name, Payload }
import ./work

// Returns the truck with its new assignment, or none if it has to stay as it is.
pub fn reassigned(planner: Planner, truck: Truck, past: History) -> Truck? {
  proved require planner.forecast.is_sound()
  claim if result is some(sent) { is_only_reassigned(truck, sent) }
  claim if result is some(sent) { passes_blend_rule(planner, truck, sent, past) }
  claim if result is some(sent) { avoids_closed_places(planner, truck, sent) }
  claim if result is some(sent) { is_for_place_that_takes_it(planner, sent) }
  claim if result is some(sent) { expects_true_load(planner, truck, sent) }
  claim if result is some(sent) { reclaims_only_for_crusher(sent) }
  claim if result is some(sent) { has_kept_progress(truck, sent, past) }
  claim if is_owed_assignment(planner, truck) { result is not none }

  // No plan keeps a load on board from going back to the crusher.
  claim if is_owed_crusher(planner, truck, past) {
    result?.status is some(:hauling(haul)) and haul.destination == "crusher"
  }

  // Nothing draws a load or a plan away from its shovel's destination, even if that's the crusher.
  claim if is_going_as_directed(truck) { result is none }
  claim if result is some(sent) and haul_ignores_direction(planner, sent) {
    past.before_review?.stop()?.place == sent.destination()
  }

  if truck.is_down { return none }
  match truck.status {
    :waiting(waiting) => {
      status = try new_trip(planner, truck.payload, waiting, past)
      Truck { ..truck, status }.resuming(past.before_review)
    }
    :fetching(fetch) => match fetch.destination {
      none => with_new_plan(planner, truck, fetch)
      some(planned) => with_better_plan(planner, truck, fetch, planned)
    }
    :hauling(haul) => (try moved_to_nearer_band(planner, truck, haul)).resuming(past.before_review)
    :parked => none
  }
}

// ## Starting a trip

fn new_trip(planner: Planner, payload: Payload, waiting: Waiting, past: History) -> Status? {
  proved require planner.forecast.is_sound()

  if waiting.load is some(load) {
    if past.before_request?.status is some(:hauling(haul))
        and haul.destination == crusher_name
        and planner.return_to_crusher(load, waiting.at) is some(back) {
      return hauling(load, waiting.at, back)
    }

    delivery = try planner.choose_destination(load, waiting.at, planner.forecast.now)
    return hauling(load, waiting.at, delivery)
  }

  plan = try planner.choose_trip(payload, waiting.at)
  :fetching(Fetch {
    load: plan.load,
    destination: plan.delivery.destination,
    step: :driving(waiting.at, plan.arrives),
  })
}

fn hauling(load: Load, from: Name, delivery: Delivery) -> Status {
  :hauling(Haul { load, destination: delivery.destination, step: :driving(from, delivery.arrives) })
}

// ## Planning an empty truck's destination again

// The truck keeps its shovel, and its place in the queue, unless the load would have nowhere to go.
// Once its loading has begun, reclaimed ore may go wherever any other may.
fn with_new_plan(planner: Planner, truck: Truck, fetch: Fetch) -> Truck? {
  proved require planner.forecast.is_sound()

  leaves = loading_ends(planner, fetch)
  chosen = if truck.is_being_served() {
    planner.choose_destination(fetch.load, fetch.load.shovel, leaves)
  } else {
    planner.plan_destination(fetch.load, leaves)
  }

  if chosen is some(delivery) { return planned_for(truck, fetch, delivery) }
  if truck.is_being_served() { none } else { truck.withdrawn(planner.forecast.now) }
}

// A plan goes back to the stockpile or dump that it's directed to, or else moves to a nearer band.
fn with_better_plan(planner: Planner, truck: Truck, fetch: Fetch, planned: Name) -> Truck? {
  proved require planner.forecast.is_sound()

  if truck.is_sent_to_reclaim() or fetch.load.directed_to == planned { return none }
  (load, leaves) = (fetch.load, loading_ends(planner, fetch))
  delivery = planner.directed_outlet(load, load.shovel, leaves)
    else try planner.choose_nearer_band(load, load.shovel, leaves, than: planned)
  planned_for(truck, fetch, delivery)
}

fn planned_for(truck: Truck, fetch: Fetch, delivery: Delivery) -> Truck {
  Truck { ..truck, status: :fetching(Fetch { ..fetch, destination: delivery.destination }) }
}

fn loading_ends(planner: Planner, fetch: Fetch) -> Moment {
  shovel = planner.forecast.sites.get(fetch.load.shovel) else panic("the truck's shovel exists")
  max(fetch.step.time(), planner.forecast.now) + shovel.place.loading_time()
}

// ## Moving a load between bands

fn moved_to_nearer_band(planner: Planner, truck: Truck, haul: Haul) -> Truck? {
  proved require planner.forecast.is_sound()

  if haul.step is :serving(_) { return none }
  from = truck.last_place() else panic("a truck on a trip has come from somewhere")
  now = planner.forecast.now
  delivery = try planner.choose_nearer_band(haul.load, from, now, than: haul.destination)
  Truck { ..truck, status: hauling(haul.load, from, delivery) }
}

// ## What the claims mean by it
//
// `truck` is as it stood, and `sent` is the same truck with its new assignment.

// The plans don't count against a load that was on its way to the crusher already.
spec fn passes_blend_rule(planner: Planner, truck: Truck, sent: Truck, past: History) -> Bool {
  load = on_its_way(sent, counts_planned: true) else return true
  planner.may_send(load, "crusher")
    or (is_returning(past.before_request, truck)
      and planner.outlook is some(outlook)
      and outlook.should_accept_without_plans(load))
}

spec fn avoids_closed_places(planner: Planner, truck: Truck, sent: Truck) -> Bool {
  not truck.is_down and every place: Name {
    if is_bound_for(sent, place) {
      is_bound_for(truck, place) or planner.forecast.is_open(place)
    }
  }
}

spec fn is_for_place_that_takes_it(planner: Planner, sent: Truck) -> Bool {
  (material, destination) = cargo_of(sent) else return true
  planner.forecast.can_take(destination, material)
}

// An empty truck keeps the load that it expected, or sets out for a payload of what's on offer.
spec fn expects_true_load(planner: Planner, truck: Truck, sent: Truck) -> Bool {
  :fetching(fetch) = sent.status else return true
  match truck.status {
    :fetching(earlier) => fetch.load == earlier.load and fetch.step == earlier.step
    else => fetch.step is not :serving(_)
      and planner.forecast.offers(fetch.load)
      and fetch.load.tonnes == truck.payload
  }
}

spec fn reclaims_only_for_crusher(sent: Truck) -> Bool {
  fetch = reclaim_ahead(sent) else return true
  fetch.destination == "crusher"
}

spec fn has_kept_progress(truck: Truck, sent: Truck, past: History) -> Bool {
  earlier = past.before_review else return true
  if keeps_progress(earlier, truck) { keeps_progress(earlier, sent) }
}

// The truck's load has lost its trip to the crusher in this change, and may go back.
spec fn is_owed_crusher(planner: Planner, truck: Truck, past: History) -> Bool {
  is_returning(past.before_request, truck)
    and not truck.is_down
    and truck.status is :waiting(waiting)
    and waiting.load is some(load)
    and planner.may_return(load, waiting.at)
}

// `work.is_owed_assignment`, as the planner sees it.
pub spec fn is_owed_assignment(planner: Planner, truck: Truck) -> Bool {
  not truck.is_down and match truck.status {
    :waiting(waiting) => match waiting.load {
      some(load) => planner.has_outlet(load.material, waiting.at)
      none => any shovel: Name { planner.can_dig(shovel, waiting.at) }
    }
    :fetching(fetch) => match fetch.destination {
      none =>
        fetch.step is not :serving(_) or planner.has_outlet(fetch.load.material, fetch.load.shovel)
      some(planned) => reclaim_ahead(truck) is none
        and (planner.has_nearer_band(fetch.load, fetch.load.shovel, planned)
          or planner.ignores_direction(fetch.load, fetch.load.shovel, planned))
    }
    :hauling(haul) => haul.step is not :serving(_)
      and truck.last_place() is some(from)
      and planner.has_nearer_band(haul.load, from, haul.destination)
    :parked => false
  }
}

pub proof fn planner_sees_work(state: State, planner: Planner, truck: Truck) {
  require state.is_shown_by(planner.forecast), state.is_mapped_by(planner.network)
  claim if work.is_owed_assignment(state, truck) { is_owed_assignment(planner, truck) }
}

// `work.haul_ignores_direction`, as the planner sees it.
pub spec fn haul_ignores_direction(planner: Planner, truck: Truck) -> Bool {
  truck.status is :hauling(haul)
    and truck.last_place() is some(from)
    and planner.ignores_direction(haul.load, from, haul.destination)
}

pub proof fn planner_sees_directions(state: State, planner: Planner, truck: Truck) {
  require state.is_shown_by(planner.forecast), state.is_mapped_by(planner.network)
  claim if work.haul_ignores_direction(state, truck) { haul_ignores_direction(planner, truck) }
}
