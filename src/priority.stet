// The order in which trucks get their assignments. Each one takes up room in the blend and in the
// queues, so those that go first have the best choice.
import ./history { FleetHistory }
import ./place { crusher_name }
import ./state { State }
import ./truck { Fetch, Load, Status, Truck }
import ./units { Name }

// The groups, from first to last. Within one, trucks go by time, and then by name.
type Group =
  // Loads go before plans, which may come to nothing. Those that have just lost their trip to the
  // crusher are offered it back from the nearest, before any other load can take their room.
  | returning_load_at_tip
  | returning_load_queued
  | returning_load_driving
  | other_load
  // Plans are offered the crusher from the nearest too, since those will be real soonest. A plan
  // that isn't competing for the crusher isn't held back, however far off its truck is.
  | loading_or_other_plan
  | crusher_plan_queued
  | crusher_plan_driving
  // An empty truck that was already waiting has no trip to lose.
  | idle

// Lower goes first. `time` is when the truck began its step or its wait, or when it's due.
data Priority is Ordered { group: Int, time: Moment }

fn Priority.new(group: Group, time: Moment) -> Priority { Priority { group: Int(group), time } }

// The trucks that may get a new assignment, in the order that they're tried.
pub fn trucks_in_order(state: State, history: FleetHistory) -> List<Name> {
  claim every name: Name {
    if state.trucks.row(name) is some(truck) and is_worth_trying(state, truck) { result.has(name) }
  }

  rows = state.trucks.all().to_list()
  open = state.open_places()
  var ranked = List<(Priority, Name)>()
  for done, (name, truck) in rows {
    invariant every (earlier, seen) in rows[..done] {
      not is_worth_trying(state, seen) or any (_, listed) in ranked { listed == earlier }
    }

    if not is_worth_trying(state, truck) { continue }
    for_crusher = trip_for_crusher(state, open, history, name, truck)
    ranked.push((priority_of(truck.status, for_crusher), name))
  }

  names_in_order(ranked)
}

fn names_in_order(ranked: [(Priority, Name)]) -> List<Name> {
  claim every (_, name) in ranked { result.has(name) }

  ranked.sorted().map(((_, name)) => copy name)
}

// The truck has no trip or no plan, or there may be a better place for its load.
fn is_worth_trying(state: State, truck: Truck) -> Bool {
  not truck.is_down and match truck.status {
    :waiting(_) => true
    :fetching(fetch) => fetch.destination is none
      or is_directed_to_another_outlet(fetch)
      or is_outside_band(state, fetch.load, fetch.destination)
    :hauling(haul) => is_outside_band(state, haul.load, haul.destination)
    :parked => false
  }
}

// A truck that's competing for the crusher goes by how far it has got with that trip.
fn priority_of(status: Status, for_crusher: Status?) -> Priority {
  match for_crusher {
    some(:hauling(haul)) => match haul.step {
      :serving(since) => Priority(:returning_load_at_tip, since)
      :queued(since) => Priority(:returning_load_queued, since)
      :driving(_, due) => Priority(:returning_load_driving, due)
    }
    some(:fetching(fetch)) => match fetch.step {
      :serving(since) => Priority(:loading_or_other_plan, since)
      :queued(since) => Priority(:crusher_plan_queued, since)
      :driving(_, due) => Priority(:crusher_plan_driving, due)
    }
    else => match status {
      :hauling(haul) => Priority(:other_load, haul.step.time())
      :waiting(waiting) if waiting.load is not none => Priority(:other_load, waiting.since)
      :fetching(fetch) => Priority(:loading_or_other_plan, fetch.step.time())
      :waiting(waiting) => Priority(:idle, waiting.since)
      :parked => panic("a parked truck isn't tried")
    }
  }
}

// The trip with which a truck competes for the crusher, if that's open. It's either one that needs
// a new plan, or one for the crusher that this change has ended and that could still be made. So a
// truck that has just been loaded for the crusher keeps the place that its plan had.
fn trip_for_crusher(
  state: State,
  open: Set<Name>,
  history: FleetHistory,
  name: Name,
  truck: Truck,
) -> Status? {
  if not open.has(crusher_name) { return none }
  if truck.status is :fetching(fetch) and fetch.destination is none { return truck.status }

  // A load is owed the crusher even if it's the request that ended its trip, but a plan isn't.
  fleet = if truck.on_board() is none { history.before_review } else { history.before_request }
  earlier = try fleet.get(name)
  can_return = earlier.destination() == crusher_name
    and earlier.stop() is some(stop)
    and open.has(stop.place)
    and (not earlier.is_sent_to_reclaim() or state.stockpile(stop.place)?.on_offer() is not none)
  if can_return { earlier.status } else { none }
}

// The load is directed to a stockpile or a dump that it isn't planned for, which may be closed.
fn is_directed_to_another_outlet(fetch: Fetch) -> Bool {
  fetch.load.directed_to is some(name) and name != crusher_name and fetch.destination != name
}

// Only such a load can have a nearer band to move to.
fn is_outside_band(state: State, load: Load, destination: Name?) -> Bool {
  destination is some(name)
    and state.places.get(name) is some(place)
    and place.band_distance(load.material) > 0
}
