// Chooses where a truck should load and tip. It only chooses, and dispatch.stet sends the truck.
import ./forecast { Forecast, Site }
import ./network { Network }
import ./outlook { Outlook }
import ./place { crusher_name, Kind, takes }
import ./queue { Turn }
import ./stockpile { is_nearer }
import ./truck { Load }
import ./units { Material, Name, Payload, Percent }

// Waiting up to this long isn't a reason to turn away from the work that matters most.
const tolerable_waiting = 1m

// A second of waiting costs as much as this many of driving.
const waiting_weight = 10

// Without an `outlook`, as when the mine has no crusher yet, nothing is sent there.
pub data Planner { network: read Network, forecast: Forecast, outlook: Outlook? }

// What a trip is good for, from the most useful to the least. Stockpiled ore has to be dug again.
type Purpose = feed_crusher | reclaim_ore | clear_waste | stockpile_ore

// `band_distance` is how far the load is from its destination's band.
pub data Delivery {
  destination: Name,
  drive: Duration,
  arrives: Moment,
  turn: Turn,
  purpose: Purpose,
  band_distance: Percent,
}

// A load goes to the stockpile or dump that its shovel named, if that can take it. Otherwise ore
// goes to the crusher if the blend allows, or else to a stockpile. Returns none if no place can
// take the load.
pub fn Planner.choose_destination(self, load: Load, from: Name, leaves: Moment) -> Delivery? {
  proved require @forecast.is_sound()
  claim if result is some(delivery) { @can_deliver(load, from, delivery) }
  claim if @has_outlet(load.material, from) { result is not none }
  claim if load.directed_to is some(named) and @is_outlet(named, load.material, from) {
    result?.destination == named
  }

  // Naming the crusher makes no difference.
  claim (result?.destination == "crusher")
    == (@suits_crusher(load, from, leaves) and not @ignores_direction(load, from, "crusher"))

  @directed_outlet(load, from, leaves)
    else @crusher_delivery(load, from, leaves)
    else @choose_outlet(load, from, leaves)
}

// For a load on board that was for the crusher when the change began, and has lost its trip. Only
// the bin and the other loaded trucks can keep it from going back, and not a plan or a prediction.
pub fn Planner.return_to_crusher(self, load: Load, from: Name) -> Delivery? {
  proved require @forecast.is_sound()
  claim (result is not none) == @may_return(load, from)
  claim if result is some(delivery) { delivery.destination == "crusher" }

  now = @forecast.now
  if @outlook?.accepts_without_plans(load) != true
      or @directed_outlet(load, from, now) is not none {
    return none
  }

  @delivery_to(try @forecast.sites.get(crusher_name), load, from, now)
}

// Returns none unless the load is directed to a stockpile or a dump that can take it.
pub fn Planner.directed_outlet(self, load: Load, from: Name, leaves: Moment) -> Delivery? {
  proved require @forecast.is_sound()
  claim (result is not none)
    == (load.directed_to is some(named) and @is_outlet(named, load.material, from))
  claim if result is some(delivery) {
    load.directed_to == delivery.destination and @is_outlet_for(load, from, delivery)
  }

  name = try load.directed_to
  if name == crusher_name { return none }
  @delivery_to(try @forecast.sites.get(name), load, from, leaves)
}

// A truck is sent to reclaim only for the crusher.
pub fn Planner.plan_destination(self, load: Load, leaves: Moment) -> Delivery? {
  proved require @forecast.is_sound()

  if load.is_reclaimed {
    @crusher_delivery(load, load.shovel, leaves)
  } else {
    @choose_destination(load, load.shovel, leaves)
  }
}

// Returns none if the crusher wouldn't take the load.
fn Planner.crusher_delivery(self, load: Load, from: Name, leaves: Moment) -> Delivery? {
  delivery = try @delivery_to(try @forecast.sites.get(crusher_name), load, from, leaves)
  if @crusher_accepts(load, delivery.arrives) { delivery } else { none }
}

// Returns none unless a stockpile has a strictly nearer band `than` the load's destination, and the
// load wasn't directed there. It never picks the crusher, since a load that's been sent to a
// stockpile isn't called back. But one that has to move anyway goes where it was directed, if it
// can.
pub fn Planner.choose_nearer_band(
  self,
  load: Load,
  from: Name,
  leaves: Moment,
  than: Name,
) -> Delivery? {
  proved require @forecast.is_sound()
  claim if result is some(delivery) {
    delivery.destination != than
      and delivery.destination != "crusher"
      and @can_deliver(load, from, delivery)
      and not @ignores_direction(load, from, delivery.destination)
  }

  claim if @has_nearer_band(load, from, than) { result is not none }

  if load.directed_to == than { return none }
  present = @forecast.sites.get(than) else panic("trucks are sent only to places that exist")
  delivery = try @choose_outlet(load, from, leaves)
  if delivery.band_distance >= present.place.band_distance(load.material) { return none }
  @directed_outlet(load, from, leaves) else delivery
}

// Of the stockpiles or dumps that can take the load, it picks among those with the nearest band the
// one that costs the fleet least time.
fn Planner.choose_outlet(self, load: Load, from: Name, leaves: Moment) -> Delivery? {
  proved require @forecast.is_sound()
  claim if result is some(delivery) { @is_outlet_for(load, from, delivery) }
  claim every outlet: Name {
    if @is_outlet(outlet, load.material, from) {
      result is some(delivery) and @is_as_near(delivery, outlet, load)
    }
  }

  var deliveries = List<Delivery>()
  for name, site in @forecast.sites {
    invariant every delivery in deliveries { @is_outlet_for(load, from, delivery) }
    invariant every outlet: Name {
      if @is_outlet(outlet, load.material, from) {
        _rest.has(outlet) or any delivery in deliveries { delivery.destination == outlet }
      }
    }

    if name == crusher_name { continue }
    deliveries.push(@delivery_to(site, load, from, leaves) else continue)
  }

  deliveries.min_by(
    delivery => (delivery.band_distance, delivery.turn.leaves + delivery.turn.delay_to_others)
  )
}

fn Planner.delivery_to(self, site: Site, load: Load, from: Name, leaves: Moment) -> Delivery? {
  purpose = try purpose_of(site.place.kind, load)
  if not site.is_open { return none }
  drive = try @network.drive(from, site.name)
  arrives = leaves + drive
  Delivery {
    destination: site.name,
    drive,
    arrives,
    turn: site.turn_to_tip(arrives),
    purpose,
    band_distance: site.place.band_distance(load.material),
  }
}

spec fn Planner.can_deliver(self, load: Load, from: Name, delivery: Delivery) -> Bool {
  @may_send(load, delivery.destination)
    and @forecast.can_take(delivery.destination, load.material)
    and @network.drive(from, delivery.destination) == delivery.drive
}

spec fn Planner.is_outlet_for(self, load: Load, from: Name, delivery: Delivery) -> Bool {
  delivery.destination != "crusher"
    and @can_deliver(load, from, delivery)
    and @forecast.sites.get(delivery.destination)?.place.band_distance(load.material)
      == delivery.band_distance
}

spec fn Planner.is_as_near(self, delivery: Delivery, outlet: Name, load: Load) -> Bool {
  @forecast.sites.get(outlet) is some(site)
    and delivery.band_distance <= site.place.band_distance(load.material)
}

pub spec fn Planner.has_nearer_band(self, load: Load, from: Name, than: Name) -> Bool {
  load.directed_to != than and any other: Name {
    @is_outlet(other, load.material, from)
      and @forecast.sites.get(other)?.place.kind is some(:stockpile(pile))
      and @forecast.sites.get(than)?.place.kind is some(:stockpile(present))
      and is_nearer(pile.band, present.band, load.material)
  }
}

pub spec fn Planner.ignores_direction(self, load: Load, from: Name, destination: Name) -> Bool {
  load.directed_to is some(outlet)
    and outlet != destination
    and @is_outlet(outlet, load.material, from)
}

pub spec fn Planner.may_send(self, load: Load, destination: Name) -> Bool {
  destination != "crusher" or (@outlook is some(outlook) and outlook.should_accept(load))
}

pub spec fn Planner.may_return(self, load: Load, from: Name) -> Bool {
  @outlook is some(outlook)
    and outlook.should_accept_without_plans(load)
    and @forecast.can_take("crusher", load.material)
    and @network.joins(from, "crusher")
    and not @ignores_direction(load, from, "crusher")
}

// The crusher can take the load, which passes the blend rule and suits the bin that's predicted.
spec fn Planner.suits_crusher(self, load: Load, from: Name, leaves: Moment) -> Bool {
  @forecast.can_take("crusher", load.material)
    and @may_send(load, "crusher")
    and @network.drive(from, "crusher") is some(drive)
    and @forecast.feed is some(feed)
    and feed.suits(load, leaves + drive)
}

pub spec fn Planner.has_outlet(self, material: Material, from: Name) -> Bool {
  any outlet: Name { @is_outlet(outlet, material, from) }
}

spec fn Planner.is_outlet(self, place: Name, material: Material, from: Name) -> Bool {
  place != "crusher" and @forecast.can_take(place, material) and @network.joins(from, place)
}

pub spec fn Planner.can_dig(self, shovel: Name, from: Name) -> Bool {
  @forecast.is_open(shovel)
    and @network.joins(from, shovel)
    and @forecast.sites.get(shovel)?.place.kind is some(:shovel(material))
    and @has_outlet(material, shovel)
}

fn purpose_of(kind: Kind, load: Load) -> Purpose? {
  claim (result is not none) == takes(kind, load.material)

  match (kind, load.material) {
    (:crusher(_), :ore(_)) => if load.is_reclaimed { :reclaim_ore } else { :feed_crusher }
    (:stockpile(_), :ore(_)) => :stockpile_ore
    (:dump, :waste) => :clear_waste
    else => none
  }
}

fn Planner.crusher_accepts(self, load: Load, arrives: Moment) -> Bool {
  @outlook?.accepts(load) == true and @forecast.feed?.suits(load, arrives) == true
}

// A whole trip for an empty truck. `arrives` and `turn` are at the shovel. `cost` weighs its
// driving against the waiting that it adds, and `drift` is how bad it is for the blend.
pub data Plan {
  load: Load,
  arrives: Moment,
  turn: Turn,
  delivery: Delivery,
  cost: Duration,
  drift: Percent,
}

pub spec fn Planner.allows(self, plan: Plan) -> Bool {
  @may_send(plan.load, plan.delivery.destination)
    and @forecast.is_open(plan.load.shovel)
    and @forecast.offers(plan.load)
    and (plan.delivery.destination == "crusher" or not plan.load.is_reclaimed)
    and @forecast.can_take(plan.delivery.destination, plan.load.material)
}

// Each shovel offers one trip, and so may a stockpile with a loader. It takes the best of those
// that no other rules out, which always leaves the cheapest. Returns none if no shovel can be
// reached whose material has somewhere to go.
pub fn Planner.choose_trip(self, payload: Payload, from: Name) -> Plan? {
  proved require @forecast.is_sound()
  claim if result is some(plan) { @allows(plan) and plan.load.tonnes == payload }
  claim if any shovel: Name { @can_dig(shovel, from) } { result is not none }
  claim if result is some(plan) {
    every shovel: Name {
      if @plan_at(shovel, payload, from) is some(other) { not @is_better_value(other, plan, from) }
    }
  }

  var plans = List<Plan>()
  for name, _ in @forecast.sites {
    invariant every plan in plans {
      @allows(plan) and plan.load.tonnes == payload and @is_weighed(plan, from)
    }

    invariant every shovel: Name {
      if @plan_at(shovel, payload, from) is some(plan) { _rest.has(shovel) or plans.has(plan) }
    }

    invariant every shovel: Name {
      if @can_dig(shovel, from) { _rest.has(shovel) or plans.size > 0 }
    }

    plans.push(@plan_at(name, payload, from) else continue)
  }

  spec cheapest = plans.min_by(plan => plan.cost)
  prove if cheapest is some(plan) { not plans.any(other => other.rules_out(plan)) }

  plans.filter(plan => not plans.any(other => other.rules_out(plan))).min_by(plan => plan.rank())
}

fn Planner.plan_at(self, name: Name, payload: Payload, from: Name) -> Plan? {
  proved require @forecast.is_sound()
  claim if result is some(plan) {
    @allows(plan) and plan.load.tonnes == payload and @is_weighed(plan, from)
  }

  claim if @can_dig(name, from) { result is not none }

  shovel = try @forecast.sites.get(name)
  if not shovel.is_open { return none }
  load = try shovel.load_for(payload)

  // This only saves time, when many waiting trucks are tried against many unwanted stocks.
  if load.is_reclaimed and @outlook?.accepts(load) != true { return none }

  drive = try @network.drive(from, name)
  arrives = @forecast.now + drive
  turn = shovel.turn_to_load(arrives)
  delivery = try @plan_destination(load, turn.leaves)
  cost = trip_cost(drive + delivery.drive, turn.added_waiting() + delivery.turn.added_waiting())
  Plan { load, arrives, turn, delivery, cost, drift: @drift(load, delivery) }
}

// Every time that's entered is in whole seconds, so the clock's milliseconds don't break a tie.
fn trip_cost(driving: Duration, waiting: Duration) -> Duration {
  driving + (waiting + 500ms).round_down(1s) * waiting_weight
}

fn Plan.rules_out(self, other: Plan) -> Bool {
  @cost < other.cost
    and (Int(@delivery.purpose), @drift) <= (Int(other.delivery.purpose), other.drift)
}

// Lower is better: short queues first, then the most useful work, then a blend that stays clear of
// the range's edges, and then the quickest trip.
fn Plan.rank(self) -> (Duration, Int, Percent, Moment) {
  waiting = @turn.added_waiting() + @delivery.turn.added_waiting()
  (max(waiting, tolerable_waiting), Int(@delivery.purpose), @drift, @delivery.turn.leaves)
}

// Only a load for the crusher can be better or worse for the blend.
fn Planner.drift(self, load: Load, delivery: Delivery) -> Percent {
  if delivery.destination == crusher_name and @forecast.feed is some(feed) {
    feed.drift(load, delivery.arrives)
  } else {
    0
  }
}

// ## What the claims mean by it

spec fn Planner.is_weighed(self, plan: Plan, from: Name) -> Bool {
  plan.cost == @cost_of(plan, from) and plan.drift == @drift(plan.load, plan.delivery)
}

// The `other` trip costs less, and is either more useful, or as useful and no worse for the blend.
spec fn Planner.is_better_value(self, other: Plan, plan: Plan, from: Name) -> Bool {
  @cost_of(other, from) < @cost_of(plan, from)
    and (usefulness(other) > usefulness(plan)
      or (usefulness(other) == usefulness(plan)
        and @drift(other.load, other.delivery) <= @drift(plan.load, plan.delivery)))
}

spec fn usefulness(plan: Plan) -> Int {
  match plan.delivery.purpose {
    :feed_crusher => 4
    :reclaim_ore => 3
    :clear_waste => 2
    :stockpile_ore => 1
  }
}

// Both drives, and ten times the waiting that's added at both places, to the nearest second.
spec fn Planner.cost_of(self, plan: Plan, from: Name) -> Duration {
  out = @network.drive(from, plan.load.shovel) else 0s
  onward = @network.drive(plan.load.shovel, plan.delivery.destination) else 0s
  waiting = (plan.turn.wait + plan.turn.delay_to_others)
    + (plan.delivery.turn.wait + plan.delivery.turn.delay_to_others)
  out + onward + (waiting + 500ms).round_down(1s) * 10
}
