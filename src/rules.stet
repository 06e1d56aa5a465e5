// The tests behind `State.rules`, each on the State before and after one change. They don't call
// the dispatcher's helpers, since a slip in one of those would then be in its rule too.
import ./place { Place }
import ./state { State, Tip }
import ./stockpile { is_after_tip, Stockpile }
import ./truck { is_blocking, is_bound_for, Load, Truck }
import ./units { Name }

pub fn places_keep_their_kinds(before: State, after: State) -> Bool {
  after.places.all_changes(before.places, (name, was, changed) => {
    place = changed else return true
    match (was?.kind, place.kind) {
      (none, kind) => (name == "crusher") == (kind is :crusher(_))
      (some(:shovel(_)), :shovel(_)) | (some(:crusher(_)), :crusher(_)) => true
      (some(:stockpile(_)), :stockpile(_)) | (some(:dump), :dump) => true
      else => false
    }
  })
}

pub fn avoids_breakdowns(state: State) -> Bool {
  claim if state.is_clear_for_all() { result }

  state.trucks.all().values().all(truck => {
    places_ahead(truck).all(place => state.places.get(place)?.is_down == false)
  })
}

pub fn avoids_broken_trucks(state: State) -> Bool {
  claim if state.is_clear_for_all() { result }

  fleet = state.trucks.all().values()
  blocked = held_by_broken_trucks(fleet)
  prove every place: Name {
    if blocked.has(place) { not state.is_open(place) }
  }

  prove if state.is_clear_for_all() {
    every truck in fleet { state.is_clear_for(truck) }
  }

  fleet.all(truck => places_ahead(truck).all(place => not blocked.has(place)))
}

// Keep this apart from `blocked_places`, which is what it checks.
fn held_by_broken_trucks(fleet: [Truck]) -> Set<Name> {
  claim every place: Name {
    result.has(place) == any truck in fleet { is_blocking(truck, place) }
  }

  var held = Set<Name>()
  for truck in fleet {
    if not truck.is_down { continue }
    match truck.status {
      :fetching(fetch) if fetch.step is :serving(_) => held.add(fetch.load.shovel)
      :hauling(haul) if haul.step is :serving(_) => held.add(haul.destination)
      else => {}
    }
  }

  held
}

// Where a truck is queued, driving to or planned for. That leaves out a place where it has begun,
// since it may finish there whatever breaks down.
fn places_ahead(truck: Truck) -> List<Name> {
  claim every place: Name { result.has(place) == is_bound_for(truck, place) }

  ahead: List<Name?> = match truck.status {
    :fetching(fetch) if fetch.step is :serving(_) => [fetch.destination]
    :fetching(fetch) => [fetch.load.shovel, fetch.destination]
    :hauling(haul) if haul.step is not :serving(_) => [haul.destination]
    else => []
  }

  ahead.filter_map(name => copy name)
}

// Each truck that's to be loaded expects what its shovel is digging, and its destination. But once
// it's being loaded, waste stays waste. At a stockpile it expects the stock's grade, until its
// loading begins.
pub fn labels_follow_shovels(before: State, after: State) -> Bool {
  claim if after.is_labelled_since(before) { result }

  after.trucks.all().to_list().all(((name, truck)) => {
    :fetching(fetch) = truck.status else return true
    (load, has_begun) = (fetch.load, fetch.step is :serving(_))
    if load.directed_to != after.places.get(load.shovel)?.destination { return false }
    label = if before.trucks.get(name)?.status is some(:fetching(earlier)) {
      some(earlier.load.material)
    } else {
      none
    }

    match (after.places.get(load.shovel)?.kind, load.is_reclaimed) {
      (some(:shovel(digging)), false) => load.material
        == if has_begun and label is some(:waste) { :waste } else { digging }
      (some(:stockpile(_)), true) if has_begun => label == load.material
      (some(:stockpile(pile)), true) =>
        pile.stock is some(stock) and load.material == :ore(stock.grade)
      else => false
    }
  })
}

// A truck gets the load that it was being loaded with, and keeps it until it's recorded as tipped.
// A correction keeps the load's shovel and destination, and is too late once the tipping has begun.
pub fn loads_keep_their_labels(before: State, after: State, may_correct: Bool) -> Bool {
  after.trucks.all_changes(before.trucks, (name, was, truck) => {
    match (was?.on_board(), truck?.on_board()) {
      (none, none) => true
      (none, some(load)) => was?.status is some(:fetching(fetch))
        and fetch.step is :serving(_)
        and has_same_source(load, fetch.load)
        and load.material == fetch.load.material
      (some(earlier), some(load)) => load == earlier
        or (may_correct and has_same_source(load, earlier) and was?.held_place() is none)
        or has_lost_removed_direction(load, earlier, after)
      (some(load), none) =>
        load.tonnes.units == after.tips.total_change(before.tips, tip => mass_from(name, tip))
    }
  })
}

fn has_same_source(load: Load, other: Load) -> Bool {
  load.shovel == other.shovel
    and load.is_reclaimed == other.is_reclaimed
    and load.directed_to == other.directed_to
}

fn has_lost_removed_direction(load: Load, earlier: Load, after: State) -> Bool {
  earlier.directed_to is some(place)
    and not after.places.has(place)
    and load == Load { ..earlier, directed_to: none }
}

fn mass_from(truck: Name, tip: Tip) -> Int {
  if tip.truck == truck { tip.load.tonnes.units } else { 0 }
}

// Each new record is of the load that its truck had, at the place that it was sent to.
pub fn tips_were_carried(before: State, after: State) -> Bool {
  after.tips.all_changes(before.tips, (_, _, recorded) => {
    recorded is some(tip)
      and before.trucks.get(tip.truck)?.status is some(:hauling(haul))
      and haul.load == tip.load
      and haul.destination == tip.destination
      and after.trucks.get(tip.truck)?.on_board() is none
  })
}

// The bin keeps its size, and has the grade that comes of stirring in what this change tipped at
// the crusher. Its iron is a whole number, so that may be rounded by less than one.
pub fn bin_follows_tips(before: State, after: State) -> Bool {
  was = before.crusher()?.bin else return true
  bin = after.crusher()?.bin else return false
  mass = was.tonnes.units + after.tips.total_change(before.tips, crushed_mass)
  iron = was.iron + after.tips.total_change(before.tips, crushed_iron)
  bin.tonnes == was.tonnes and -mass < bin.iron * mass - iron * bin.tonnes.units < mass
}

pub fn crushed_nothing(before: State, after: State) -> Bool {
  after.tips.total_change(before.tips, crushed_mass) == 0
}

fn crushed_mass(tip: Tip) -> Int {
  if tip.destination == "crusher" { tip.load.tonnes.units } else { 0 }
}

fn crushed_iron(tip: Tip) -> Int {
  if tip.load.material is :ore(grade) { crushed_mass(tip) * grade.units } else { 0 }
}

// Each load that's loaded or tipped at a stockpile changes its stock by as much. Nothing else does,
// apart from a survey.
pub fn stocks_follow_loads(before: State, after: State, may_survey: Bool) -> Bool {
  follows_trucks = after.trucks.all_changes(before.trucks, (_, was, truck) => {
    place = was?.held_place() else return true
    earlier = before.stockpile(place) else return true
    pile = after.stockpile(place) else return false
    match (was?.on_board(), truck?.on_board()) {
      (none, some(load)) => is_taken_from(earlier, load, pile)
      (some(load), none) => is_mixed_into(earlier, load, pile)
      else => true
    }
  })

  follows_trucks and after.places.all_changes(before.places, (name, was, place) => {
    may_survey
      or was?.stockpile()?.stock == place?.stockpile()?.stock
      or has_moved_rock_at(before, after, name)
  })
}

fn is_taken_from(earlier: Stockpile, load: Load, pile: Stockpile) -> Bool {
  match pile.stock {
    some(left) =>
      left.tonnes == earlier.tonnes() - load.tonnes and left.grade == earlier.stock?.grade
    none => earlier.tonnes() <= load.tonnes
  }
}

fn is_mixed_into(earlier: Stockpile, load: Load, pile: Stockpile) -> Bool {
  claim result == (load.material is :ore(grade) and is_after_tip(pile, earlier, load.tonnes, grade))

  (some(stock), :ore(grade)) = (pile.stock, load.material) else return false
  stock.tonnes == earlier.tonnes() + load.tonnes
    and iron_in(pile) == iron_in(earlier) + load.tonnes.units * grade.units
    and -stock.tonnes.units <= 2 * stock.spare_iron <= stock.tonnes.units
}

fn iron_in(pile: Stockpile) -> Int {
  stock = pile.stock else return 0
  stock.tonnes.units * stock.grade.units + stock.spare_iron
}

fn has_moved_rock_at(before: State, after: State, place: Name) -> Bool {
  claim every name: Name {
    if before.trucks.row(name) is some(was)
        and was.held_place() == place
        and (was.on_board() is none) != (after.trucks.row(name)?.on_board() is none) {
      result
    }
  }

  before.trucks.all().to_list().any(((name, was)) => {
    was.held_place() == place
      and (was.on_board() is none) != (after.trucks.get(name)?.on_board() is none)
  })
}

// Each truck that's heading to load at a stockpile is for the crusher, and will find a loader there
// and its payload.
pub fn reclaims_for_crusher(state: State) -> Bool {
  claim if state.is_ready_to_reclaim() { result }

  state.trucks.all().values().all(truck => {
    :fetching(fetch) = truck.status else return true
    pile = state.stockpile(fetch.load.shovel) else return true
    fetch.step is :serving(_) or (fetch.destination == "crusher" and can_fill(pile, truck))
  })
}

// A truck that begins loading at a stockpile finds the same, and has the grade that's shown there.
pub fn loadings_begin_with_stock(before: State, after: State) -> Bool {
  after.trucks.all_changes(before.trucks, (_, was, changed) => {
    truck = changed else return true
    :fetching(fetch) = truck.status else return true
    if fetch.step is not :serving(_) or was?.held_place() is not none { return true }
    pile = after.stockpile(fetch.load.shovel) else return true
    can_fill(pile, truck) and fetch.load.material.grade() == pile.stock?.grade
  })
}

fn can_fill(pile: Stockpile, truck: Truck) -> Bool {
  pile.load_seconds is not none and pile.stock is some(stock) and stock.tonnes >= truck.payload
}

// The places, roads and fleet are as they were, apart from the bin and the stocks, and no truck has
// been repaired.
pub fn leaves_mine_alone(before: State, after: State) -> Bool {
  after.places.all_changes(before.places, (_, was, place) => differs_only_in_ore(was, place))
    and after.roads.all_changes(before.roads, (_, _, _) => false)
    and after.trucks.all_changes(before.trucks, (_, was, truck) => {
      was?.payload == truck?.payload and (truck?.is_down == true or was?.is_down == false)
    })
}

fn differs_only_in_ore(was: Place?, place: Place?) -> Bool {
  earlier = was else return false
  match (earlier.kind, place?.kind) {
    (_, some(:crusher(crusher))) => earlier.with_bin(crusher.bin) == place
    (:stockpile(pile), some(:stockpile(changed))) =>
      Place { ..earlier, kind: :stockpile(Stockpile { ..pile, stock: changed.stock }) } == place
    else => false
  }
}

// One truck's report may get another reassigned. But it never loads or empties that one, begins or
// ends its hold, or says that it has broken down.
pub fn leaves_others_alone(before: State, after: State, caller: Str) -> Bool {
  after.trucks.all_changes(before.trucks, (name, was, truck) => {
    name == caller
      or (was?.on_board() == truck?.on_board()
        and was?.held_place() == truck?.held_place()
        and was?.is_down == truck?.is_down)
  })
}
