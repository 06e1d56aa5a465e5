// The crusher's projected blend, which counts the loads on their way to it.
import ./blend { Crusher, Mix, Range }
import ./place { crusher_name }
import ./truck { Load, Truck }

// `loaded` is the bin and the loaded trucks that are bound for the crusher. `planned` also has the
// loads that empty trucks have been sent to fetch for it.
pub data Outlook { range: Range, loaded: Mix, planned: Mix }

pub fn Outlook.new(crusher: Crusher, trucks: [Truck]) -> Outlook {
  var outlook = Outlook {
    range: crusher.range,
    loaded: crusher.bin.mix(),
    planned: crusher.bin.mix(),
  }

  for truck in trucks {
    load = crusher_load(truck) else continue
    outlook.planned = outlook.planned.plus(ore_in(load))
    if truck.status is :hauling(_) { outlook.loaded = outlook.loaded.plus(ore_in(load)) }
  }

  outlook
}

// The outlook if one of the trucks that it counts weren't coming.
pub fn Outlook.without(self, truck: Truck) -> Outlook {
  ore = ore_in(crusher_load(truck) else return self)
  loaded = if truck.status is :hauling(_) { @loaded.minus(ore) } else { @loaded }
  Outlook { ..self, loaded, planned: @planned.minus(ore) }
}

// A planned load may never be dug, so it can't make up for a real one. But it's likely to be, so
// it isn't ignored either. The rule has to pass both with and without them.
pub fn Outlook.accepts(self, load: Load) -> Bool {
  load.material is :ore(_)
    and @range.allows(@loaded, ore_in(load))
    and @range.allows(@planned, ore_in(load))
}

// The load that a truck is bringing to the crusher, or has been sent to fetch for it.
pub fn crusher_load(truck: Truck) -> Load? {
  match truck.status {
    :fetching(fetch) if fetch.destination == crusher_name => fetch.load
    :hauling(haul) if haul.destination == crusher_name => haul.load
    else => none
  }
}

pub fn ore_in(load: Load) -> Mix {
  match load.material {
    :ore(grade) => Mix.of(load.tonnes, grade)
    :waste => Mix {}
  }
}
