// The queue at every place and the crusher's feed, predicted from the trucks already under way.
import ./feed { Feed }
import ./network { Network }
import ./outlook { crusher_load }
import ./place { crusher_name, is_open_among, open_places, Place, takes }
import ./queue { Queue, Turn }
import ./stockpile { has_on_offer, holds }
import ./truck { Load, Step, Stop, Truck }
import ./units { Material, Name, Payload, Tonnes }

// `promised` is the payloads of the trucks that are to load there, or are loading.
pub data Site { name: Name, place: Place, is_open: Bool, queue: Queue, promised: Tonnes = 0 }

// What one more truck would be loaded with. Returns none if there's nothing here for it.
pub fn Site.load_for(self, payload: Payload) -> Load? {
  match @place.kind {
    :shovel(material) => Load {
      shovel: @name,
      material,
      tonnes: payload,
      directed_to: @place.destination,
    }
    :stockpile(pile) if @promised + payload <= pile.tonnes() => Load {
      shovel: @name,
      material: try pile.on_offer(),
      tonnes: payload,
      is_reclaimed: true,
    }
    :stockpile(_) | :crusher(_) | :dump => none
  }
}

pub fn Site.turn_to_load(self, arrives: Moment) -> Turn {
  @queue.turn(arrives, @place.loading_time())
}

pub fn Site.turn_to_tip(self, arrives: Moment) -> Turn { @queue.turn(arrives, @place.service()) }

// How long a truck would wait for its turn, whether it came to load or to tip.
pub fn Site.wait_on_arrival(self, arrives: Moment) -> Duration { @queue.wait(arrives) }

// `feed` is none if the mine has no crusher.
pub type Forecast {
  pub readonly now: Moment,
  pub readonly sites: Map<Name, Site>,
  pub readonly feed: Feed? = none,
}

pub fn Forecast.new(
  places: [(Name, Place)],
  trucks: [Truck],
  network: Network,
  now: Moment,
) -> Forecast {
  claim every name: Name {
    match result.sites.get(name) {
      some(site) => site.name == name
        and site.promised >= 0
        and places.has((name, site.place))
        and site.is_open == is_open_among(places, trucks, name)
      none => every (other, _) in places { other != name }
    }
  }

  var forecast = Forecast { now, sites: Map() }
  open = open_places(places, trucks)
  for done, (name, place) in places {
    invariant every seen: Name {
      match forecast.sites.get(seen) {
        some(site) => site.name == seen
          and site.promised == 0
          and places.has((seen, site.place))
          and site.is_open == open.has(seen)
        none => every (other, _) in places[..done] { other != seen }
      }
    }

    forecast.sites.put(name, Site { name, place, is_open: open.has(name), queue: Queue(now) })
  }

  // A truck that's sent to reclaim may queue behind any other, even one that's still to be loaded.
  first = trucks.filter(truck => not truck.is_down and not truck.is_sent_to_reclaim())
  last = trucks.filter(truck => not truck.is_down and truck.is_sent_to_reclaim())
  var to_crusher = forecast.add_trips(first, network)
  to_crusher.append(forecast.add_trips(last, network))

  if forecast.sites.get(crusher_name)?.place.crusher() is some(crusher) {
    forecast.feed = Feed(crusher, to_crusher)
  }

  forecast
}

// Returns the loads that these trucks will bring to the crusher, and when.
fn Forecast.add_trips(edit self, trucks: [Truck], network: Network) -> List<(Moment, Load)> {
  claim @has_same_sites(old self)

  // With the trucks in order, none gets in front of one whose time has been worked out.
  var under_way = List<(Stop, Int)>()
  for index, truck in trucks { under_way.push((truck.stop() else continue, index)) }
  under_way.sort_by(((stop, _)) => (stop.step is not :serving(_), arrival(stop.step, @now)))

  var onward = List<(Name, Moment)>(), to_crusher = List<(Moment, Load)>()
  for (stop, index) in under_way {
    truck = trucks[index]
    leaves = @add_visit(truck, stop)
    destination = truck.destination() else continue
    var arrives = arrival(stop.step, @now)

    // An empty truck will go on to its destination, and queue there too.
    if truck.status is :fetching(_) {
      arrives = leaves
        + (network.drive(stop.place, destination)
          else panic("review.stet withdraws a trip that has no road"))
      onward.push((destination, arrives))
    }

    if crusher_load(truck) is some(load) { to_crusher.push((arrives, load)) }
  }

  for (destination, arrives) in onward.sorted_by(((_, arrives)) => arrives) {
    edit site = @site(destination)
    site.queue.add(arrives, site.place.service())
  }

  to_crusher
}

// A truck that is overdue is expected at any moment.
fn arrival(step: Step, now: Moment) -> Moment {
  match step {
    :driving(_, due) => max(due, now)
    :queued(since) | :serving(since) => since
  }
}

// Returns when the truck should leave.
fn Forecast.add_visit(edit self, truck: Truck, stop: Stop) -> Moment {
  arrives = arrival(stop.step, @now)
  edit site = @site(stop.place)
  is_empty = truck.status is :fetching(_)
  if is_empty { site.promised += truck.payload }
  service = if is_empty { site.place.loading_time() } else { site.place.service() }
  if stop.step is :serving(since) { return site.queue.add_serving(since, service) }
  leaves = site.queue.turn(arrives, service).leaves
  site.queue.add(arrives, service)
  leaves
}

fn Forecast.site(self, place: Name) -> edit Site {
  @sites.get(place) else panic("trucks are sent only to places that exist")
}

// Only what's predicted for each place has changed.
spec fn Forecast.has_same_sites(self, was: Forecast) -> Bool {
  every name: Name {
    match (was.sites.get(name), @sites.get(name)) {
      (some(earlier), some(site)) => site.name == earlier.name
        and site.place == earlier.place
        and site.is_open == earlier.is_open
        and site.promised >= earlier.promised
      (none, none) => true
      else => false
    }
  }
}

pub spec fn Forecast.is_sound(self) -> Bool {
  every name: Name {
    if @sites.get(name) is some(site) { site.name == name and site.promised >= 0 }
  }
}

pub spec fn Forecast.is_open(self, place: Name) -> Bool { @sites.get(place)?.is_open == true }

// The load is what its shovel is digging, or what its stockpile has on offer.
pub spec fn Forecast.offers(self, load: Load) -> Bool {
  load.directed_to == @sites.get(load.shovel)?.place.destination
    and match @sites.get(load.shovel)?.place.kind {
      some(:shovel(material)) => not load.is_reclaimed and material == load.material
      some(:stockpile(pile)) =>
        load.is_reclaimed and has_on_offer(pile, load.material) and holds(pile, load.tonnes)
      else => false
    }
}

pub spec fn Forecast.can_take(self, destination: Name, material: Material) -> Bool {
  @sites.get(destination) is some(site) and site.is_open and takes(site.place.kind, material)
}
