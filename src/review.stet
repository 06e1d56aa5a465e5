// Withdraws the assignments that no longer hold, so that dispatch.stet can make new ones.
import ./network { Network }
import ./outlook { crusher_load }
import ./place { crusher_name }
import ./state { State }
import ./truck { Distance, Fetch, is_tipping, Load, reclaim_ahead, Truck }
import ./units { Material, Name, Tonnes }
import ./work

// Withdraws each trip that a breakdown, a closed road or a change at its shovel has overtaken.
pub fn check_trips(edit state: State, network: Network, now: Moment) {
  claim state.has_only_reassigned(old state)
  claim state.has_only_withdrawn(old state)
  claim state.is_clear_for_all()
  claim state.is_labelled_since(old state)
  claim state.reclaims_only_for_crusher()

  open = state.open_places()
  names = state.trucks.all().keys()
  for done, name in names {
    invariant state.has_only_reassigned(old state)
    invariant every i in done..names.size {
      state.trucks.row(names[i]) == (old state).trucks.row(names[i])
    }

    invariant every i in 0..done {
      state.trucks.row(names[i]) is some(checked)
        and (old state).is_clear_for(checked)
        and (old state).is_labelled((old state).trucks.row(names[i]), checked)
        and (reclaim_ahead(checked)?.destination is none or checked.destination() == "crusher")
    }

    truck = state.truck(name)
    if not can_go_on(open, network, truck) {
      state.put_truck(name, truck.withdrawn(now))
    } else if truck.status is :fetching(fetch) {
      load = expected_load(state, truck, fetch) else {
        state.put_truck(name, truck.withdrawn(now))
        continue
      }

      if load != fetch.load or not can_deliver(open, network, truck, fetch) {
        state.put_truck(name, Truck {
          ..truck,
          status: :fetching(Fetch { ..fetch, load, destination: none }),
        })
      }
    }
  }
}

// A truck that has begun loading or tipping is left to say how that ended, since only it knows
// what it has on board.
fn can_go_on(open: Set<Name>, network: Network, truck: Truck) -> Bool {
  stop = truck.stop() else return true
  is_ready = not truck.is_down and open.has(stop.place)
  match stop.step {
    :driving(from, _) => is_ready and network.drive(from, stop.place) is not none
    :queued(_) => is_ready
    :serving(_) => true
  }
}

fn can_deliver(open: Set<Name>, network: Network, truck: Truck, fetch: Fetch) -> Bool {
  destination = fetch.destination else return true
  not truck.is_down
    and (destination == crusher_name or not truck.is_sent_to_reclaim())
    and open.has(destination)
    and network.drive(fetch.load.shovel, destination) is not none
}

// A load is waste if its shovel was in waste at any time while it was being loaded. A reclaimed one
// keeps the grade that it began with. Returns none if its stockpile no longer has any to offer.
fn expected_load(state: State, truck: Truck, fetch: Fetch) -> Load? {
  shovel = state.places.get(fetch.load.shovel) else panic("the truck's shovel exists")
  has_begun = fetch.step is :serving(_)
  material: Material = match (shovel.kind, fetch.load.is_reclaimed) {
    (:shovel(digging), false) => if has_begun and fetch.load.material is :waste {
      :waste
    } else {
      digging
    }
    (:stockpile(pile), true) => if has_begun { fetch.load.material } else { try pile.on_offer() }
    else => panic("trucks dig only at shovels, and reclaim only at stockpiles")
  }

  Load { ..fetch.load, material, tonnes: truck.payload, directed_to: shovel.destination }
}

// Promises each stock to its trucks in order of arrival, and withdraws those that it doesn't cover.
pub fn check_stocks(edit state: State, now: Moment) {
  claim state.has_only_reassigned(old state)
  claim has_only_lost_trips(state, old state)
  claim state.has_stock_for_all()

  var promised = Map<Name, Tonnes>()
  names = reclaimers(state)
  for done, name in names {
    invariant state.has_only_reassigned(old state)
    invariant has_only_lost_trips(state, old state)
    invariant every _, tonnes in promised { tonnes >= 0 }
    invariant every i in 0..done {
      state.trucks.row(names[i]) is some(checked) and (old state).has_stock_for(checked)
    }

    truck = state.truck(name)
    at = truck.stop()?.place else panic("it's to load at a stockpile")
    stock = state.stockpile(at)?.tonnes() else panic("the truck's stockpile exists")
    needed = (promised.get(at) else 0) + truck.payload
    if needed <= stock or truck.is_being_served() {
      promised.put(at, needed)
    } else {
      state.put_truck(name, truck.withdrawn(now))
    }
  }
}

// The trucks that are to load at stockpiles, in order of arrival.
fn reclaimers(state: State) -> List<Name> {
  claim every name: Name {
    if state.trucks.row(name) is some(truck) and reclaim_ahead(truck) is not none {
      result.has(name)
    }
  }

  rows = state.trucks.all().to_list()
  var ranked = List<(Distance, Name)>()
  for done, (name, truck) in rows {
    invariant every (earlier, seen) in rows[..done] {
      reclaim_ahead(seen) is none or any (_, listed) in ranked { listed == earlier }
    }

    :fetching(fetch) = truck.status else continue
    if fetch.load.is_reclaimed { ranked.push((fetch.step.distance(), name)) }
  }

  ranked.sorted().map(((_, name)) => copy name)
}

// Turns loads and plans away from the crusher until each of the rest fits, counting the others.
// That's needed when the range changes, or when a load that others relied on won't come. Returns
// whether it turned any away.
pub fn check_blend(edit state: State, now: Moment, corrected: Name?) -> Bool {
  // The projection leaves out a load that's between assignments, though others may rely on it.
  proved require work.owes_no_assignment(state)
  proved require state.is_clear_for_all()
  claim state.has_only_reassigned(old state)
  claim state.has_only_withdrawn(old state)
  claim state.is_clear_for_all()
  claim state.has_kept_labels(old state)
  claim state.should_still_accept_all()
  claim if (old state).reclaims_only_for_crusher() { state.reclaims_only_for_crusher() }
  claim if (old state).has_stock_for_all() { state.has_stock_for_all() }
  claim result or identical(state, old state)

  var has_diverted = false
  while next_to_divert(state, corrected) is some(name) {
    invariant has_diverted or identical(state, old state)
    invariant state.has_only_reassigned(old state)
    invariant has_only_lost_trips(state, old state)

    truck = state.truck(name)
    if truck.status is :fetching(fetch) {
      state.put_truck(name, Truck {
        ..truck,
        status: :fetching(Fetch { ..fetch, destination: none }),
      })
    } else {
      state.put_truck(name, truck.withdrawn(now))
    }

    has_diverted = true
  }

  has_diverted
}

// A truck that the blend has no room for. The greatest is diverted first, going by these fields in
// order. That's a load that has just been corrected, since the others were accepted as they are.
// Empty trucks are the cheapest to divert after that, and then those that are furthest away.
data Misfit is Ordered { is_corrected: Bool, is_empty: Bool, distance: Distance, name: Name }

fn next_to_divert(state: State, corrected: Name?) -> Name? {
  claim if result is some(chosen) {
    may_divert(state, chosen)
  } else {
    state.should_still_accept_all()
  }

  // A plan never displaces a load on board.
  claim if result is some(chosen) { not state.should_still_accept_without_plans(chosen) }

  outlook = try state.outlook()
  var misfits = List<Misfit>()
  rows = state.trucks.all().to_list()
  for done, (name, truck) in rows {
    invariant misfits.size > 0
      or every (_, seen) in rows[..done] { state.should_still_accept(seen) }
    invariant every misfit in misfits {
      may_divert(state, misfit.name) and not state.should_still_accept_without_plans(misfit.name)
    }

    load = crusher_load(truck) else continue
    stop = truck.stop() else panic("a truck with a destination is on a trip")
    is_empty = truck.status is :fetching(_)
    has_begun = not is_empty and stop.step is :serving(_)
    others = outlook.without(truck)
    fits = if is_empty { others.accepts(load) } else { others.accepts_without_plans(load) }
    if not has_begun and not fits {
      is_corrected = corrected == name
      misfits.push(Misfit { is_corrected, is_empty, distance: stop.step.distance(), name })
    }
  }

  (try misfits.max()).name
}

// Each truck is as it was, or has lost its trip or its plan.
spec fn has_only_lost_trips(state: State, was: State) -> Bool {
  every name: Name {
    state.trucks.row(name) == was.trucks.row(name)
      or match (was.trucks.row(name)?.status, state.trucks.row(name)?.status) {
        (_, some(:waiting(_))) => true
        (some(:fetching(earlier)), some(:fetching(fetch))) => fetch
          == Fetch { ..earlier, destination: none }
        else => false
      }
  }
}

spec fn may_divert(state: State, name: Name) -> Bool {
  state.trucks.row(name) is some(truck) and not is_tipping(truck)
}
