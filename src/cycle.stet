// What a truck reports as it goes around its cycle. Each report is refused unless it's the next
// step. Its claims say just when it's accepted, and that a refusal changes nothing.
import error
import ./blend { Crusher, Reading }
import ./place { Place }
import ./rules
import ./state { State, Tip }
import ./stockpile { is_after_tip, Stockpile }
import ./truck {
  hold_of, is_driving_to, is_loading, is_queued_at, is_tipping, Load, Truck, Waiting,
}
import ./units { Name, Payload }

fn find_truck(state: State, name: Name) -> Truck { error.found(state.trucks.get(name)) }

pub fn out_of_step() -> error.Error {
  error.conflict("That isn't the truck's next step. Read its assignment.", code: "out_of_step")
}

pub fn unknown_place() -> error.Error {
  error.bad_request("There is no such place.", code: "unknown_place")
}

// The truck asks for an assignment from where it stands. If it has one from that place already, it
// keeps it, so asking twice does no harm.
pub fn ask(edit state: State, name: Name, at: Name, now: Moment) {
  claim succeeds
    == ((old state).trucks.row(name) is some(was)
      and not was.is_down
      and hold_of(was) is none
      and (old state).places.row(at) is not none)
  claim if succeeds {
    state.trucks.row(name) is some(asked)
      and asked.status is not :parked
      and asked.last_place() == at
  } else {
    identical(state, old state)
  }

  claim state.has_same_trucks_but(name, old state)

  truck = find_truck(state, name)
  if not state.places.has(at) { fail unknown_place() }
  if truck.is_down {
    fail error.conflict("The truck is broken down.", code: "broken_down")
  }

  if truck.is_being_served() { fail out_of_step() }
  if truck.last_place() == at { return }
  state.put_truck(name, Truck {
    ..truck,
    status: :waiting(Waiting { at, load: truck.on_board(), since: now }),
  })
}

// The truck has reached the place that it was sent to, and joins the queue.
pub fn arrive(edit state: State, name: Name, at: Name, now: Moment) {
  claim succeeds == ((old state).trucks.row(name) is some(was) and is_driving_to(was, at))
  claim if succeeds {
    state.trucks.row(name) is some(arrived) and is_queued_at(arrived, at)
  } else {
    identical(state, old state)
  }

  claim state.has_same_trucks_but(name, old state)

  truck = find_truck(state, name)
  if not (truck.stop() is some(stop) and stop.place == at and stop.step is :driving(_, _)) {
    fail out_of_step()
  }

  state.put_truck(name, truck.with_step(:queued(now)))
}

// The truck asks to begin loading or tipping. It has to name the place, so that one that has been
// diverted and doesn't know it yet is stopped here. Once it has begun, it's never diverted.
pub fn begin(edit state: State, name: Name, at: Name, now: Moment) {
  claim succeeds
    == ((old state).trucks.row(name) is some(was)
      and is_queued_at(was, at)
      and (old state).is_free(at))
  claim if succeeds { state.is_serving(at, name) } else { identical(state, old state) }
  claim state.has_same_trucks_but(name, old state)

  truck = find_truck(state, name)
  if not (truck.stop() is some(stop) and stop.place == at and stop.step is :queued(_)) {
    fail out_of_step()
  }

  if state.is_held(at) {
    fail error.conflict("Another truck is loading or tipping there.", code: "place_busy")
  }

  state.put_truck(name, truck.with_step(:serving(now)))
}

// The truck has been loaded. Its destination is chosen afresh, now that the real load is known.
pub fn finish_loading(edit state: State, name: Name, tonnes: Payload, now: Moment) {
  claim succeeds == ((old state).trucks.row(name) is some(was) and is_loading(was))
  claim if succeeds { state.holds_nothing(name) } else { identical(state, old state) }
  claim if succeeds { state.carried_since(old state) == tonnes.units }
  claim if succeeds {
    state.tonnes_loaded == (old state).tonnes_loaded + tonnes
      and state.trucks.row(name)?.on_board()?.tonnes == tonnes
  }

  claim state.has_same_trucks_but(name, old state)

  truck = find_truck(state, name)
  :fetching(fetch) = truck.status else fail out_of_step()
  if fetch.step is not :serving(_) { fail out_of_step() }

  waiting = Waiting { at: fetch.load.shovel, load: Load { ..fetch.load, tonnes }, since: now }
  state.end_hold(name, Truck { ..truck, status: :waiting(waiting) })
  state.tonnes_loaded += tonnes
  take_from_stock(edit state, fetch.load.shovel, tonnes)
}

// Takes a load off a stockpile's stock. It does nothing at a shovel.
fn take_from_stock(edit state: State, shovel: Name, tonnes: Payload) {
  place = state.places.get(shovel) else panic("trucks are sent only to places that exist")
  pile = place.stockpile() else return
  state.places.put(shovel, Place { ..place, kind: :stockpile(pile.after_loading(tonnes)) })
}

// The truck has tipped its whole load. `id` has to be new.
pub fn finish_tipping(edit state: State, name: Name, id: Str, now: Moment) {
  claim succeeds == ((old state).trucks.row(name) is some(was) and is_tipping(was))
  claim if succeeds { state.holds_nothing(name) } else { identical(state, old state) }
  claim if succeeds {
    (old state).trucks.row(name)?.status is some(:hauling(trip))
      and state.tips.row((now, id)) is some(tip)
      and tip.truck == name
      and tip.load == trip.load
      and tip.destination == trip.destination
  }

  claim if succeeds and (old state).trucks.row(name) is some(was) {
    state.trucks.row(name) == Truck { ..was, status: :parked }
  }

  claim if succeeds and (old state).trucks.row(name)?.status is some(:hauling(trip)) {
    state.places.differs_only_at((old state).places, trip.destination)
      and match (old state).stockpile(trip.destination) {
        some(was) => state.stockpile(trip.destination) is some(pile)
          and trip.load.material is :ore(grade)
          and is_after_tip(pile, was, trip.load.tonnes, grade)
        none => state.stockpile(trip.destination) is none
      }
  }

  // The tonnes move from the truck to a new record and its destination's total.
  claim if succeeds and (old state).trucks.row(name)?.status is some(:hauling(trip)) {
    state.carried_since(old state) == -trip.load.tonnes.units
      and (old state).tips.row((now, id)) is none
      and state.tips.differs_only_at((old state).tips, (now, id))
      and state.tonnes_tipped.differs_only_at((old state).tonnes_tipped, trip.destination)
      and state.tonnes_tipped.row(trip.destination)
        == ((old state).tonnes_tipped.row(trip.destination) else 0) + trip.load.tonnes
  }

  claim if succeeds and (old state).trucks.row(name)?.status is some(:hauling(trip)) {
    (old state).places.row(trip.destination) is some(was)
      and state.places.row(trip.destination) is some(place)
      and has_only_gained(place, was, trip.load)
  }

  claim if rules.bin_follows_tips(old state, state) returns follows { follows }
  claim state.tonnes_loaded == (old state).tonnes_loaded
  claim identical(state.roads, (old state).roads)
  claim state.has_same_trucks_but(name, old state)

  truck = find_truck(state, name)
  :hauling(haul) = truck.status else fail out_of_step()
  if haul.step is not :serving(_) { fail out_of_step() }

  (load, destination) = (haul.load, haul.destination)
  state.end_hold(name, Truck { ..truck, status: :parked })
  bin = add_to_place(edit state, destination, load)
  state.tips.insert((now, id), Tip { truck: name, load, destination, bin })
  state.tonnes_tipped.put(destination, (state.tonnes_tipped.get(destination) else 0) + load.tonnes)
}

// Only the place's bin or stock has changed.
spec fn has_only_gained(place: Place, was: Place, load: Load) -> Bool {
  match (was.kind, load.material) {
    (:crusher(_), :ore(_)) => place.kind is :crusher(stirred) and place == was.with_bin(stirred.bin)
    (:stockpile(pile), :ore(_)) => place.kind is :stockpile(grown)
      and place == Place { ..was, kind: :stockpile(Stockpile { ..pile, stock: grown.stock }) }
    (:dump, :waste) => place == was
    else => false
  }
}

// Stirs a load into the crusher's bin, or a stockpile's stock. Returns none except at the crusher.
fn add_to_place(edit state: State, destination: Name, load: Load) -> Reading? {
  place = state.places.get(destination) else panic("trucks are sent only to places that exist")
  match (place.kind, load.material) {
    (:crusher(crusher), :ore(grade)) => {
      bin = crusher.bin.after_tip(load.tonnes, grade)
      state.places.put(destination, place.with_bin(bin))
      Crusher { ..crusher, bin }.reading()
    }
    (:stockpile(pile), :ore(grade)) => {
      state.places.put(destination, Place {
        ..place,
        kind: :stockpile(pile.after_tip(load.tonnes, grade)),
      })

      none
    }
    (:dump, :waste) => none
    else => panic("a load is sent only to a place that takes it")
  }
}

// The truck has given up a loading or a tipping before any rock moved.
pub fn abort(edit state: State, name: Name, now: Moment) {
  claim succeeds == ((old state).trucks.row(name) is some(was) and hold_of(was) is not none)
  claim if succeeds {
    state.holds_nothing(name) and state.has_moved_no_rock(old state)
  } else {
    identical(state, old state)
  }

  claim state.has_same_trucks_but(name, old state)

  truck = find_truck(state, name)
  if not truck.is_being_served() { fail out_of_step() }
  state.end_hold(name, truck.withdrawn(now))
}

pub fn break_down(edit state: State, name: Name) {
  claim succeeds == ((old state).trucks.row(name) is not none)
  claim if succeeds { state.trucks.row(name)?.is_down == true } else { identical(state, old state) }
  claim state.has_same_trucks_but(name, old state)

  state.put_truck(name, Truck { ..find_truck(state, name), is_down: true })
}

// The time that it was broken down doesn't count as waiting.
pub fn repair(edit state: State, name: Name, now: Moment) {
  claim succeeds == ((old state).trucks.row(name) is not none)
  claim if succeeds {
    state.trucks.row(name)?.is_down == false
  } else {
    identical(state, old state)
  }

  claim state.has_same_trucks_but(name, old state)

  truck = find_truck(state, name)
  if not truck.is_down { return }
  repaired = Truck { ..truck, is_down: false }
  state.put_truck(
    name,
    if truck.status is :waiting(_) { repaired.withdrawn(now) } else { repaired },
  )
}
