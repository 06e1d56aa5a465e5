// What the claims about the State mean. None of this runs.
part of state

// ## Holding a place

pub spec fn State.is_serving(self, place: Name, name: Name) -> Bool {
  @trucks.row(name) is some(truck) and is_served_at(truck, place)
}

pub spec fn State.is_free(self, place: Name) -> Bool {
  every name: Name { not @is_serving(place, name) }
}

pub spec fn State.holds_nothing(self, name: Name) -> Bool {
  every place: Name { not @is_serving(place, name) }
}

// ## Breakdowns

// The place exists and hasn't broken down, and no broken truck holds it.
pub spec fn State.is_open(self, place: Name) -> Bool {
  @places.row(place)?.is_down == false and every name: Name {
    not (@trucks.row(name) is some(truck) and is_blocking(truck, place))
  }
}

// If the truck is on its way anywhere, it's working, and that place is open.
pub spec fn State.is_clear_for(self, truck: Truck) -> Bool {
  every place: Name {
    if is_bound_for(truck, place) { @is_open(place) and not truck.is_down }
  }
}

pub spec fn State.is_clear_for_all(self) -> Bool {
  every name: Name {
    if @trucks.row(name) is some(truck) { @is_clear_for(truck) }
  }
}

// ## Labels

// If the truck is to be loaded, it expects what its shovel is digging. But if it's being loaded,
// and `was` expected waste there, that stays waste. At a stockpile it expects the stock's grade,
// and keeps the one that it had once it's being loaded. Its load always has its shovel's
// destination.
pub spec fn State.is_labelled(self, was: Truck?, truck: Truck) -> Bool {
  :fetching(fetch) = truck.status else return true
  kind = @places.row(fetch.load.shovel)?.kind else return false
  if fetch.load.directed_to != @places.row(fetch.load.shovel)?.destination { return false }
  if fetch.load.is_reclaimed {
    :stockpile(pile) = kind else return false
    if fetch.step is :serving(_) {
      return was?.status is some(:fetching(earlier))
        and earlier.load.material == fetch.load.material
    }

    return has_on_offer(pile, fetch.load.material)
  }

  :shovel(digging) = kind else return false
  has_waste = fetch.step is :serving(_)
    and was?.status is some(:fetching(earlier))
    and earlier.load.material is :waste
  fetch.load.material == if has_waste { :waste } else { digging }
}

pub spec fn State.is_labelled_since(self, was: State) -> Bool {
  every name: Name {
    if @trucks.row(name) is some(truck) { @is_labelled(was.trucks.row(name), truck) }
  }
}

// Each truck that's to be loaded has the label that it had, or is on a new trip with a true one.
pub spec fn State.has_kept_labels(self, was: State) -> Bool {
  every name: Name {
    if @trucks.row(name) is some(truck) and truck.status is :fetching(fetch) {
      (was.trucks.row(name)?.status is some(:fetching(earlier))
          and earlier.load == fetch.load
          and earlier.step == fetch.step)
        or (fetch.step is not :serving(_) and @is_labelled(none, truck))
    }
  }
}

// ## Reclaiming

// If the truck is heading to reclaim, it's planned for nowhere but the crusher.
pub spec fn State.reclaims_only_for_crusher(self) -> Bool {
  every name: Name {
    if @trucks.row(name) is some(truck) and reclaim_ahead(truck) is some(fetch) {
      fetch.destination is none or fetch.destination == "crusher"
    }
  }
}

// If the truck is heading to reclaim, its stockpile holds its payload.
pub spec fn State.has_stock_for(self, truck: Truck) -> Bool {
  fetch = reclaim_ahead(truck) else return true
  @places.row(fetch.load.shovel)?.kind is some(:stockpile(pile)) and holds(pile, truck.payload)
}

pub spec fn State.has_stock_for_all(self) -> Bool {
  every name: Name {
    if @trucks.row(name) is some(truck) { @has_stock_for(truck) }
  }
}

// Every change leaves this true, and so is older data, in which no truck loads at a stockpile.
pub spec fn State.is_ready_to_reclaim(self) -> Bool {
  every name: Name {
    if @trucks.row(name) is some(truck)
        and truck.status is :fetching(fetch)
        and fetch.step is not :serving(_)
        and @places.row(fetch.load.shovel)?.kind is some(:stockpile(pile)) {
      fetch.destination == "crusher"
        and has_on_offer(pile, fetch.load.material)
        and holds(pile, truck.payload)
    }
  }
}

// ## The blend

// If the truck is for the crusher and hasn't begun tipping, its load still passes the blend rule.
pub spec fn State.should_still_accept(self, truck: Truck) -> Bool {
  some(:crusher(crusher)) = @places.row("crusher")?.kind else return true
  should_still_accept(truck, crusher, @trucks.entries().map(((_, other)) => other))
}

pub spec fn State.should_still_accept_all(self) -> Bool {
  every name: Name {
    if @trucks.row(name) is some(truck) { @should_still_accept(truck) }
  }
}

// The truck is loaded for the crusher, and the blend has room for that if no plan is counted.
pub spec fn State.should_still_accept_without_plans(self, name: Name) -> Bool {
  @places.row("crusher")?.kind is some(:crusher(crusher))
    and @trucks.row(name) is some(truck)
    and should_still_accept_without_plans(
      truck,
      crusher,
      @trucks.entries().map(((_, other)) => other),
    )
}

// A load that the outlook has already would be counted twice.
spec fn State.is_counted(self, name: Name) -> Bool {
  @trucks.row(name) is some(truck) and on_its_way(truck, counts_planned: true) is not none
}

// A plan that becomes a real load isn't the same, and has to pass the rule again.
spec fn has_same_load_for_crusher(was: Truck, truck: Truck) -> Bool {
  on_its_way(was, counts_planned: true) == on_its_way(truck, counts_planned: true)
    and on_its_way(was, counts_planned: false) == on_its_way(truck, counts_planned: false)
}

// ## What a change leaves alone

// How much more is on trucks than there was, in tenths of a tonne.
pub spec fn State.carried_since(self, was: State) -> Int? {
  @trucks.sum_change(was.trucks, tenths_on_board)
}

pub spec fn State.has_moved_no_rock(self, was: State) -> Bool {
  @carried_since(was) == 0
    and @tonnes_loaded == was.tonnes_loaded
    and identical(@tips, was.tips)
    and identical(@tonnes_tipped, was.tonnes_tipped)
}

pub spec fn State.has_same_trucks_but(self, name: Name, was: State) -> Bool {
  every other: Name { other == name or @trucks.row(other) == was.trucks.row(other) }
}

// Nothing has changed but where trucks are going.
pub spec fn State.has_only_reassigned(self, was: State) -> Bool {
  @has_moved_no_rock(was)
    and identical(@places, was.places)
    and identical(@roads, was.roads)
    and every name: Name {
      match (was.trucks.row(name), @trucks.row(name)) {
        (some(earlier), some(truck)) => is_only_reassigned(earlier, truck)
        (none, none) => true
        else => false
      }
    }
}

pub spec fn State.has_kept_progress(self, was: TruckTable) -> Bool {
  every name: Name {
    if was.row(name) is some(earlier) and @trucks.row(name) is some(truck) {
      keeps_progress(earlier, truck)
    }
  }
}

// Each truck is at the step where it was, or has lost its trip.
pub spec fn State.has_only_withdrawn(self, was: State) -> Bool {
  every name: Name {
    @trucks.row(name)?.stop() is none or @trucks.row(name)?.stop() == was.trucks.row(name)?.stop()
  }
}

// ## What the planner is shown

pub spec fn State.is_shown_by(self, forecast: Forecast) -> Bool {
  every name: Name {
    match forecast.sites.get(name) {
      some(site) => site.name == name
        and site.promised >= 0
        and @places.row(name) == site.place
        and site.is_open == @is_open(name)
      none => @places.row(name) is none
    }
  }
}

// An entered road leads from each stop to the next.
spec fn State.is_route(self, stops: [Name]) -> Bool {
  stops.size > 0 and every i in 1..stops.size { @roads.row((stops[i - 1], stops[i])) is not none }
}

pub spec fn State.has_way(self, from: Name, to: Name) -> Bool {
  any stops: List<Name> {
    @is_route(stops) and stops[0] == from and stops[stops.size - 1] == to
  }
}

pub spec fn State.is_mapped_by(self, network: Network) -> Bool {
  every from: Name {
    every to: Name {
      if @has_way(from, to) { network.joins(from, to) }
    }
  }
}

proof fn State.route_is_joined(self, network: Network, stops: [Name], last: Int) {
  require @is_route(stops), 0 <= last < stops.size, network.joins_onward()
  require every from: Name {
    every to: Name {
      if @roads.row((from, to)) is not none { network.joins(from, to) }
    }
  }

  claim network.joins(stops[0], stops[last])

  if last > 0 { @route_is_joined(network, stops, last - 1) }
}
