// What the claims mean by a truck's being owed an assignment, or a better one. They leave out the
// crusher, since whether it takes a load depends on the blend.
import ./state { State, TruckTable }
import ./stockpile { is_nearer }
import ./truck { Load, reclaim_ahead, Truck }
import ./units { Material, Name }

// No working truck stands waiting, or lacks a destination, while there's somewhere for it to go.
// Nor is one left for a stockpile while another has a nearer band, or planned for another place
// while its shovel's destination can take the load.
pub spec fn owes_no_assignment(state: State) -> Bool {
  every name: Name {
    if state.trucks.row(name) is some(truck) { not is_owed_assignment(state, truck) }
  }
}

pub spec fn is_owed_assignment(state: State, truck: Truck) -> Bool {
  not truck.is_down and match truck.status {
    :waiting(waiting) => match waiting.load {
      some(load) => has_outlet(state, load.material, waiting.at)
      none => any shovel: Name { state.has_way(waiting.at, shovel) and can_dig(state, shovel) }
    }
    :fetching(fetch) => match fetch.destination {
      none =>
        fetch.step is not :serving(_) or has_outlet(state, fetch.load.material, fetch.load.shovel)
      some(planned) => reclaim_ahead(truck) is none
        and (has_nearer_band(state, fetch.load, fetch.load.shovel, planned)
          or ignores_direction(state, fetch.load, fetch.load.shovel, planned))
    }
    :hauling(haul) => haul.step is not :serving(_)
      and truck.last_place() is some(from)
      and has_nearer_band(state, haul.load, from, haul.destination)
    :parked => false
  }
}

// No band counts for a load that's going where its shovel directed it.
pub spec fn has_nearer_band(state: State, load: Load, from: Name, than: Name) -> Bool {
  load.directed_to != than and any other: Name {
    state.is_open(other)
      and state.has_way(from, other)
      and other != "crusher"
      and state.places.row(other)?.kind is some(:stockpile(pile))
      and state.places.row(than)?.kind is some(:stockpile(present))
      and is_nearer(pile.band, present.band, load.material)
  }
}

// The load is directed to a stockpile or a dump that can take it, and that isn't `destination`.
pub spec fn ignores_direction(state: State, load: Load, from: Name, destination: Name) -> Bool {
  load.directed_to is some(outlet)
    and outlet != destination
    and is_outlet(state, outlet, load.material, from)
}

// A haul ignores its load's direction only if it `was` on its way to that same place already. So no
// load has left the place that it's directed to, or been sent elsewhere, while it could go there.
pub spec fn follows_directions(state: State, was: TruckTable) -> Bool {
  every name: Name {
    if state.trucks.row(name) is some(truck) and haul_ignores_direction(state, truck) {
      was.row(name)?.stop()?.place == truck.destination()
    }
  }
}

pub spec fn haul_ignores_direction(state: State, truck: Truck) -> Bool {
  truck.status is :hauling(haul)
    and truck.last_place() is some(from)
    and ignores_direction(state, haul.load, from, haul.destination)
}

pub spec fn can_dig(state: State, shovel: Name) -> Bool {
  state.is_open(shovel)
    and state.places.row(shovel)?.kind is some(:shovel(material))
    and has_outlet(state, material, shovel)
}

// The roads lead to an open dump for waste, or to an open stockpile for ore. `State.rules` sees
// that neither has the crusher's name.
pub spec fn has_outlet(state: State, material: Material, from: Name) -> Bool {
  any outlet: Name { is_outlet(state, outlet, material, from) }
}

spec fn is_outlet(state: State, outlet: Name, material: Material, from: Name) -> Bool {
  state.is_open(outlet)
    and state.has_way(from, outlet)
    and state.places.row(outlet) is some(place)
    and outlet != "crusher"
    and if material is :waste { place.kind is :dump } else { place.kind is :stockpile(_) }
}

// Reassigning trucks opens no place and no road, so only one with a new trip can have begun to
// ignore its direction.
pub proof fn still_follows_directions(state: State, earlier: State, was: TruckTable) {
  require state.has_only_reassigned(earlier)
  require every name: Name {
    if state.trucks.row(name) is some(truck) and haul_ignores_direction(earlier, truck) {
      earlier.trucks.row(name)?.stop() == truck.stop()
        or was.row(name)?.stop()?.place == truck.destination()
    }
  }

  claim if follows_directions(earlier, was) { follows_directions(state, was) }

  prove every place: Name {
    if state.is_open(place) { earlier.is_open(place) }
  }
}
