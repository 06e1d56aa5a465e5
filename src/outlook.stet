// The crusher's projected blend, which counts the loads on their way to it.
import ./blend { Crusher, follows_blend_rule, Mix, Range }
import ./place { crusher_name }
import ./truck { is_tipping, Load, Truck }

// `loaded` is the bin and the loaded trucks that are bound for the crusher. `planned` also has the
// loads that empty trucks have been sent to fetch for it.
pub data Outlook { range: Range, loaded: Mix, planned: Mix }

pub fn Outlook.new(crusher: Crusher, trucks: [Truck]) -> Outlook {
  claim result.describes(crusher, trucks)

  var outlook = Outlook {
    range: crusher.range,
    loaded: crusher.bin.mix(),
    planned: crusher.bin.mix(),
  }

  for truck in trucks {
    load = crusher_load(truck) else continue
    outlook.planned = outlook.planned.plus(ore_in(load))
    if truck.status is :hauling(_) { outlook.loaded = outlook.loaded.plus(ore_in(load)) }
  }

  outlook
}

// The outlook if one of the trucks that it counts weren't coming.
pub fn Outlook.without(self, truck: Truck) -> Outlook {
  ore = ore_in(crusher_load(truck) else return self)
  loaded = if truck.status is :hauling(_) { @loaded.minus(ore) } else { @loaded }
  Outlook { ..self, loaded, planned: @planned.minus(ore) }
}

// A planned load may never be dug, so it can't make up for a real one. But it's likely to be, so
// it isn't ignored either. The rule has to pass both with and without them.
pub fn Outlook.accepts(self, load: Load) -> Bool {
  claim result == @should_accept(load)

  @accepts_without_plans(load) and @range.allows(@planned, ore_in(load))
}

// A load on board that's already for the crusher doesn't give way to plans.
pub fn Outlook.accepts_without_plans(self, load: Load) -> Bool {
  claim result == @should_accept_without_plans(load)

  load.material is :ore(_) and @range.allows(@loaded, ore_in(load))
}

// The load that a truck is bringing to the crusher, or has been sent to fetch for it.
pub fn crusher_load(truck: Truck) -> Load? {
  match truck.status {
    :fetching(fetch) if fetch.destination == crusher_name => fetch.load
    :hauling(haul) if haul.destination == crusher_name => haul.load
    else => none
  }
}

pub fn ore_in(load: Load) -> Mix {
  match load.material {
    :ore(grade) => Mix.of(load.tonnes, grade)
    :waste => Mix {}
  }
}

// ## What the claims mean by it
//
// `should_accept` specifies `accepts`, and `should_still_accept` asks the same of a truck that's
// already counted. Each has a form `_without_plans`, which counts only the bin and loaded trucks.

// The load that a truck has on board for the crusher, or with `counts_planned` is to fetch for it.
pub spec fn on_its_way(truck: Truck, counts_planned: Bool) -> Load? {
  if truck.status is :hauling(haul) and haul.destination == "crusher" { return haul.load }
  if counts_planned and truck.status is :fetching(fetch) and fetch.destination == "crusher" {
    return fetch.load
  }

  none
}

spec fn ore_mass(load: Load?) -> Int {
  if load is some(ore) and ore.material is :ore(_) { ore.tonnes.units } else { 0 }
}

spec fn ore_iron(load: Load?) -> Int {
  if load is some(ore) and ore.material is :ore(grade) { ore.tonnes.units * grade.units } else { 0 }
}

spec fn projected_mass(crusher: Crusher, trucks: [Truck], counts_planned: Bool) -> Int {
  crusher.bin.tonnes.units + trucks.sum(truck => ore_mass(on_its_way(truck, counts_planned)))
}

spec fn projected_iron(crusher: Crusher, trucks: [Truck], counts_planned: Bool) -> Int {
  crusher.bin.iron + trucks.sum(truck => ore_iron(on_its_way(truck, counts_planned)))
}

spec fn is_projection(mix: Mix, crusher: Crusher, trucks: [Truck], counts_planned: Bool) -> Bool {
  mix.mass == projected_mass(crusher, trucks, counts_planned)
    and mix.iron == projected_iron(crusher, trucks, counts_planned)
}

pub spec fn Outlook.describes(self, crusher: Crusher, trucks: [Truck]) -> Bool {
  @range == crusher.range
    and is_projection(@loaded, crusher, trucks, counts_planned: false)
    and is_projection(@planned, crusher, trucks, counts_planned: true)
}

pub spec fn Outlook.should_accept(self, load: Load) -> Bool {
  @should_accept_without_plans(load)
    and follows_blend_rule(@range, @planned.mass, @planned.iron, ore_mass(load), ore_iron(load))
}

pub spec fn Outlook.should_accept_without_plans(self, load: Load) -> Bool {
  load.material is :ore(_)
    and follows_blend_rule(@range, @loaded.mass, @loaded.iron, ore_mass(load), ore_iron(load))
}

// The truck has a load on board that was on its way to the crusher, perhaps before a correction.
pub spec fn is_returning(before_request: Truck?, truck: Truck) -> Bool {
  truck.on_board() is not none
    and before_request is some(earlier)
    and on_its_way(earlier, counts_planned: false) is not none
}

// If the truck is for the crusher and can still be turned away, the rule passes for its load,
// counting the other loaded trucks. For a plan, it passes with the other plans counted too.
pub spec fn should_still_accept(truck: Truck, crusher: Crusher, trucks: [Truck]) -> Bool {
  load = on_its_way(truck, counts_planned: true) else return true
  is_tipping(truck)
    or (load.material is :ore(_)
      and passes_with_the_others(load, truck, crusher, trucks, counts_planned: false)
      and (truck.status is :hauling(_)
        or passes_with_the_others(load, truck, crusher, trucks, counts_planned: true)))
}

// The rule passes for the truck's load, counting only the bin and the other loaded trucks.
pub spec fn should_still_accept_without_plans(
  truck: Truck,
  crusher: Crusher,
  trucks: [Truck],
) -> Bool {
  on_its_way(truck, counts_planned: false) is some(load)
    and load.material is :ore(_)
    and passes_with_the_others(load, truck, crusher, trucks, counts_planned: false)
}

spec fn passes_with_the_others(
  load: Load,
  truck: Truck,
  crusher: Crusher,
  trucks: [Truck],
  counts_planned: Bool,
) -> Bool {
  own = on_its_way(truck, counts_planned)
  mass = projected_mass(crusher, trucks, counts_planned) - ore_mass(own)
  iron = projected_iron(crusher, trucks, counts_planned) - ore_iron(own)
  follows_blend_rule(crusher.range, mass, iron, ore_mass(load), ore_iron(load))
}
