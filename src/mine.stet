// The changes that controllers make to the mine.
import error
import ./blend { Bin, BinSize, Crusher, is_in_range, Range }
import ./cycle
import ./place { crusher_name, Place, takes }
import ./state { State }
import ./stockpile { Band, Stockpile, Survey }
import ./truck { is_tipping, Load, Truck }
import ./units { Grade, Material, Name, Payload, Seconds }

// A breakdown may reassign every truck, and each assignment weighs every place and every other
// truck. These bound the time that takes, and are well above the size of any one pit.
pub const max_places = 100
pub const max_trucks = 500

// Adds a place, or changes one. One that is broken down stays so.
pub fn put_place(edit state: State, name: Name, place: Place) {
  claim succeeds
    == ((name == "crusher") == (place.kind is :crusher(_)) and match (old state).places.row(name) {
      some(was) => was.kind.word() == place.kind.word()
      none => (old state).places.size() < 100
    })

  claim if succeeds {
    state.places.differs_only_at((old state).places, name)
      and state.places.row(name) is some(entered)
      and entered.kind == place.kind
      and entered.service_seconds == place.service_seconds
      and entered.destination == place.destination
      and entered.is_down == ((old state).places.row(name)?.is_down == true)
  }

  if (name == crusher_name) != (place.kind is :crusher(_)) {
    fail error.conflict("That name is kept for the crusher.", code: "name_taken")
  }

  if state.places.get(name) is some(existing) {
    if existing.kind.word() != place.kind.word() {
      fail error.conflict("Another kind of place has that name.", code: "name_taken")
    }
  } else if state.places.size() >= max_places {
    fail error.conflict("The mine has too many places.", code: "too_many_places")
  }

  state.places.put(name, Place { ..place, is_down: state.places.get(name)?.is_down == true })
}

// The destination needn't take the shovel's material, since a load may be corrected to one it does.
pub fn put_shovel(
  edit state: State,
  name: Name,
  material: Material,
  load_seconds: Seconds,
  destination: Name?,
) {
  claim if succeeds { state.places.row(name)?.destination == destination }
  claim if succeeds and destination is some(named) {
    state.places.row(named)?.kind is some(:crusher(_) | :stockpile(_) | :dump)
  }

  claim if fails { identical(state, old state) }

  if destination is some(named) {
    place = state.places.get(named) else fail cycle.unknown_place()
    error.check(place.kind is not :shovel(_), "A shovel can't be a destination.")
  }

  shovel = Place { kind: :shovel(material), service_seconds: load_seconds, destination }
  put_place(edit state, name, shovel)
}

pub fn set_place_down(edit state: State, name: Name, is_down: Bool) {
  claim succeeds == ((old state).places.row(name) is not none)
  claim if succeeds {
    state.places.differs_only_at((old state).places, name)
      and (old state).places.row(name) is some(was)
      and state.places.row(name) == Place { ..was, is_down }
  }

  state.places.put(name, Place { ..error.found(state.places.get(name)), is_down })
}

// Removes a place and its roads, and drops it as a destination. What was tipped there stays on
// record, but any stock is dropped.
pub fn remove_place(edit state: State, name: Name) {
  claim if succeeds {
    every other: Name {
      state.places.row(other)?.destination != name
        and state.trucks.row(other)?.on_board()?.directed_to != name
    }
  }

  claim state.has_moved_no_rock(old state)
  claim if succeeds {
    state.places.row(name) is none and every other: Name {
      (other == name
          or state.places.row(other)
            == (old state).places.row(other).map(place => place_without(place, name)))
        and state.trucks.row(other)
          == (old state).trucks.row(other).map(truck => truck_without(truck, name))
        and (old state).trucks.row(other)?.last_place() != name
    }
  }

  if not state.places.has(name) { fail error.not_found() }
  if state.trucks.all().values().any(truck => truck.last_place() == name) {
    fail error.conflict("A truck was last seen there.", code: "in_use")
  }

  state.places.remove(name)
  for (from, to) in state.roads.all().keys() {
    if from == name or to == name { state.roads.remove((from, to)) }
  }

  drop_from_shovels(edit state, name)
  drop_from_loads(edit state, name)
}

fn drop_from_shovels(edit state: State, removed: Name) {
  claim every name: Name {
    state.places.row(name)
      == (old state).places.row(name).map(place => place_without(place, removed))
  }

  for (name, place) in state.places.all().to_list() {
    if place.destination == removed { state.places.put(name, Place { ..place, destination: none }) }
  }
}

fn drop_from_loads(edit state: State, removed: Name) {
  proved require state.places.row(removed) is none
  claim state.has_moved_no_rock(old state)
  claim every name: Name {
    state.trucks.row(name)
      == (old state).trucks.row(name).map(truck => truck_without(truck, removed))
  }

  names = state.trucks.all().keys()
  for done, name in names {
    invariant every other: Name {
      state.trucks.row(other)
        == if names[..done].has(other) {
          (old state).trucks.row(other).map(truck => truck_without(truck, removed))
        } else {
          (old state).trucks.row(other)
        }
    }

    if state.truck(name).on_board()?.directed_to == removed { state.drop_directed_to(name) }
  }
}

spec fn place_without(place: Place, removed: Name) -> Place {
  if place.destination == removed { Place { ..place, destination: none } } else { place }
}

spec fn truck_without(truck: Truck, removed: Name) -> Truck {
  load = truck.on_board() else return truck
  if load.directed_to == removed {
    truck.with_load(Load { ..load, directed_to: none })
  } else {
    truck
  }
}

// Without a `bin_grade`, the bin keeps the grade that it has. A new one starts on target.
pub fn put_crusher(
  edit state: State,
  range: Range,
  bin_tonnes: BinSize,
  bin_grade: Grade?,
  tip_seconds: Seconds,
) {
  claim if succeeds {
    state.crusher() is some(entered)
      and entered.range == range
      and entered.bin.tonnes == bin_tonnes
      and match (bin_grade, (old state).crusher()) {
        (some(grade), _) => entered.bin.iron == bin_tonnes.units * grade.units
        (none, some(was)) =>
          entered.bin.iron == was.bin.iron * bin_tonnes.units / was.bin.tonnes.units
        (none, none) => is_in_range(range, bin_tonnes.units, entered.bin.iron)
      }
  }

  bin = match (bin_grade, state.crusher()) {
    (some(grade), _) => Bin.filled(bin_tonnes, grade)
    (none, some(crusher)) => crusher.bin.resized(bin_tonnes)
    (none, none) => Bin.filled(bin_tonnes, range.middle())
  }

  place = Place { kind: :crusher(Crusher { range, bin }), service_seconds: tip_seconds }
  put_place(edit state, crusher_name, place)
}

// Without a `survey`, it keeps the stock that it has. A new one starts empty.
pub fn put_stockpile(
  edit state: State,
  name: Name,
  survey: Survey?,
  tip_seconds: Seconds,
  band: Band = Band {},
  load_seconds: Seconds? = none,
) {
  claim if succeeds {
    state.places.differs_only_at((old state).places, name)
      and state.stockpile(name) is some(entered)
      and entered.band == band
      and entered.load_seconds == load_seconds
      and entered.stock
        == if survey is some(found) { found.stock } else { (old state).stockpile(name)?.stock }
  }

  claim state.has_moved_no_rock(old state)

  stock = match survey {
    some(found) => found.stock
    none => state.stockpile(name)?.stock
  }

  place = Place {
    kind: :stockpile(Stockpile { stock, band, load_seconds }),
    service_seconds: tip_seconds,
  }

  put_place(edit state, name, place)
}

// The way back has its own time, since a loaded truck climbs out of the pit more slowly than it
// came down.
pub fn put_road(
  edit state: State,
  from: Name,
  to: Name,
  seconds: Seconds,
  return_seconds: Seconds,
) {
  if not state.places.has(from) or not state.places.has(to) { fail error.not_found() }
  error.check(from != to, "A road joins two different places.")
  state.roads.put((from, to), seconds)
  state.roads.put((to, from), return_seconds)
}

pub fn remove_road(edit state: State, from: Name, to: Name) {
  if not state.roads.has((from, to)) { fail error.not_found() }
  state.roads.remove((from, to))
  state.roads.remove((to, from))
}

// Adds a truck, or changes what it usually carries.
pub fn put_truck(edit state: State, name: Name, payload: Payload) {
  if not state.trucks.has(name) and state.trucks.size() >= max_trucks {
    fail error.conflict("The mine has too many trucks.", code: "too_many_trucks")
  }

  state.put_truck(name, Truck { ..(state.trucks.get(name) else Truck { payload }), payload })
}

// Says what a truck really has on board. It loses its trip if that's to a place which doesn't take
// such a load.
pub fn correct_load(
  edit state: State,
  name: Name,
  material: Material,
  tonnes: Payload,
  now: Moment,
) {
  claim succeeds
    == ((old state).trucks.row(name) is some(was)
      and was.on_board() is not none
      and not is_tipping(was))
  claim if succeeds {
    (old state).trucks.row(name)?.on_board() is some(earlier)
      and state.trucks.row(name)?.on_board() == Load { ..earlier, material, tonnes }
      and state.tonnes_loaded.units - (old state).tonnes_loaded.units
        == tonnes.units - earlier.tonnes.units
  } else {
    identical(state, old state)
  }

  claim state.carried_since(old state)
    == state.tonnes_loaded.units - (old state).tonnes_loaded.units
  claim if succeeds
      and (old state).trucks.row(name)?.stop() is some(stop)
      and state.places.row(stop.place) is some(ahead) {
    state.trucks.row(name)?.stop() == if takes(ahead.kind, material) { some(stop) } else { none }
  }

  claim state.has_only_withdrawn(old state)
  claim state.has_same_trucks_but(name, old state)
  claim identical(state.places, (old state).places)

  truck = error.found(state.trucks.get(name))
  load = truck.on_board() else fail error.conflict("The truck has no load.", code: "no_load")
  if truck.is_being_served() { fail cycle.out_of_step() }

  if truck.destination() is some(destination) {
    place = state.places.get(destination) else panic("trucks are sent only to places that exist")
    if not place.accepts(material) { state.put_truck(name, truck.withdrawn(now)) }
  }

  state.replace_load(name, Load { ..load, material, tonnes })
}

pub fn remove_truck(edit state: State, name: Name) {
  truck = error.found(state.trucks.get(name))
  if truck.on_board() is not none or truck.is_being_served() {
    fail error.conflict("The truck has a load, or is being loaded.", code: "in_use")
  }

  state.remove_truck(name)
}
