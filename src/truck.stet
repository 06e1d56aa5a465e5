// A truck, and where it is in its cycle of loading and tipping.
import ./units { Material, Name, Payload, Tonnes }

// `shovel` is where it's loaded, which is a stockpile if it `is_reclaimed`. `directed_to` is the
// load's direction: the `Place.destination` that its shovel had. `Truck.destination` is where it's
// really going, which is another place if that one couldn't take it.
pub data Load {
  shovel: Name,
  material: Material,
  tonnes: Payload,
  is_reclaimed: Bool = false,
  directed_to: Name? = none,
}

// How far a truck has got with the place that it was sent to. `from` is where it last stood.
pub type Step = driving(from: Name, due: Moment) | queued(since: Moment) | serving(since: Moment)

// When the truck is due, or when it began this step.
pub fn Step.time(self) -> Moment {
  match self {
    :driving(_, time) | :queued(time) | :serving(time) => time
  }
}

// Orders trucks from the nearest to the furthest. `steps_left` is how many of `arrive` and `begin`
// a truck has still to report. So one that's driving comes after those that are there, however
// overdue it is, and those in a queue are in order of arrival.
pub data Distance is Ordered { steps_left: Int, time: Moment }

pub table Step.distance(self) -> Distance {
  :serving(since)  => Distance { steps_left: 0, time: since }
  :queued(since)   => Distance { steps_left: 1, time: since }
  :driving(_, due) => Distance { steps_left: 2, time: due }
}

// The truck needs an assignment, and none can be given yet.
pub data Waiting { at: Name, load: Load?, since: Moment }

// An empty truck's trip to a shovel. `load` is what it's expected to pick up. `destination` is a
// plan, which is settled once the real load is known.
pub data Fetch { load: Load, destination: Name?, step: Step }

// A loaded truck's trip to its destination.
pub data Haul { load: Load, destination: Name, step: Step }

pub type Status = parked | waiting(Waiting) | fetching(Fetch) | hauling(Haul)

// `payload` is what the truck usually carries.
pub data Truck { payload: Payload, status: Status = :parked, is_down: Bool = false }

pub fn Truck.on_board(self) -> Load? {
  match @status {
    :parked | :fetching(_) => none
    :waiting(waiting) => waiting.load
    :hauling(haul) => haul.load
  }
}

pub fn Truck.tonnes_on_board(self) -> Tonnes { @on_board()?.tonnes else 0 }

pub fn Truck.destination(self) -> Name? {
  match @status {
    :parked | :waiting(_) => none
    :fetching(fetch) => fetch.destination
    :hauling(haul) => haul.destination
  }
}

// The place that the truck is heading for or standing at, and how far it has got.
pub data Stop { place: Name, step: Step }

pub fn Truck.stop(self) -> Stop? {
  match @status {
    :parked | :waiting(_) => none
    :fetching(fetch) => Stop { place: fetch.load.shovel, step: fetch.step }
    :hauling(haul) => Stop { place: haul.destination, step: haul.step }
  }
}

pub fn Truck.is_being_served(self) -> Bool { @stop()?.step is some(:serving(_)) }

// The truck is to load at a stockpile, and hasn't begun.
pub fn Truck.is_sent_to_reclaim(self) -> Bool {
  @status is :fetching(fetch) and fetch.load.is_reclaimed and fetch.step is not :serving(_)
}

// A truck holds its place from `begin` until `loaded`, `tipped` or `abort`, even if it breaks down.
pub fn Truck.held_place(self) -> Name? {
  if @is_being_served() { @stop()?.place } else { none }
}

// The places that broken trucks hold.
pub fn blocked_places(trucks: [Truck]) -> Set<Name> {
  claim every place: Name {
    result.has(place) == any truck in trucks { is_blocking(truck, place) }
  }

  Set.of(trucks.filter_map(truck => if truck.is_down { truck.held_place() } else { none }))
}

pub fn Truck.with_step(self, step: Step) -> Truck {
  status: Status = match @status {
    :fetching(fetch) => :fetching(Fetch { ..fetch, step })
    :hauling(haul) => :hauling(Haul { ..haul, step })
    :parked | :waiting(_) => panic("only a truck on a trip has a step")
  }

  Truck { ..self, status }
}

pub fn Truck.with_load(self, load: Load) -> Truck {
  status: Status = match @status {
    :waiting(waiting) => :waiting(Waiting { ..waiting, load })
    :hauling(haul) => :hauling(Haul { ..haul, load })
    :parked | :fetching(_) => panic("only a loaded truck's load is replaced")
  }

  Truck { ..self, status }
}

// Where the truck last said it was. A parked truck says so when it next asks for work.
pub fn Truck.last_place(self) -> Name? {
  if @status is :waiting(waiting) { return waiting.at }
  stop = try @stop()
  if stop.step is :driving(from, _) { from } else { stop.place }
}

// The truck without its assignment. It keeps its load.
pub fn Truck.withdrawn(self, now: Moment) -> Truck {
  at = @last_place() else return self
  Truck { ..self, status: :waiting(Waiting { at, load: @on_board(), since: now }) }
}

// The truck on its new trip, which carries on from the one that it had before the review if that
// was to the same place.
pub fn Truck.resuming(self, before_review: Truck?) -> Truck {
  earlier = before_review?.stop() else return self
  if @stop()?.place != earlier.place { return self }
  if earlier.step is :serving(_) { panic("a truck that has begun is never withdrawn") }
  @with_step(earlier.step)
}

// ## What the claims mean by it

pub spec fn is_driving_to(truck: Truck, place: Name) -> Bool {
  step_at(truck, place) is some(:driving(_, _))
}

pub spec fn is_queued_at(truck: Truck, place: Name) -> Bool {
  step_at(truck, place) is some(:queued(_))
}

// The truck is loading or tipping there, whether or not it has broken down since it began.
pub spec fn is_served_at(truck: Truck, place: Name) -> Bool {
  step_at(truck, place) is some(:serving(_))
}

spec fn step_at(truck: Truck, place: Name) -> Step? {
  match truck.status {
    :fetching(fetch) if fetch.load.shovel == place => fetch.step
    :hauling(haul) if haul.destination == place => haul.step
    else => none
  }
}

// The truck is driving to the place, queued at it or planned for it.
pub spec fn is_bound_for(truck: Truck, place: Name) -> Bool {
  is_driving_to(truck, place)
    or is_queued_at(truck, place)
    or (truck.status is :fetching(fetch) and fetch.destination == place)
}

// What the truck is carrying or is to fetch, and where to.
pub spec fn cargo_of(truck: Truck) -> (Material, Name)? {
  match truck.status {
    :fetching(fetch) if fetch.destination is some(destination) => (fetch.load.material, destination)
    :hauling(haul) => (haul.load.material, haul.destination)
    else => none
  }
}

// The truck is heading or planned for the place that its load is directed to.
pub spec fn is_going_as_directed(truck: Truck) -> Bool {
  match truck.status {
    :fetching(fetch) => fetch.destination is some(planned) and fetch.load.directed_to == planned
    :hauling(haul) => haul.load.directed_to == haul.destination
    else => false
  }
}

pub spec fn is_blocking(truck: Truck, place: Name) -> Bool {
  truck.is_down and is_served_at(truck, place)
}

pub spec fn is_loading(truck: Truck) -> Bool {
  truck.status is :fetching(fetch) and fetch.step is :serving(_)
}

// The truck's trip, if that's to load at a stockpile and it hasn't begun.
pub spec fn reclaim_ahead(truck: Truck) -> Fetch? {
  :fetching(fetch) = truck.status else return none
  if fetch.load.is_reclaimed and fetch.step is not :serving(_) { fetch } else { none }
}

pub spec fn is_tipping(truck: Truck) -> Bool {
  truck.status is :hauling(haul) and haul.step is :serving(_)
}

// Where the truck is loading or tipping, if anywhere.
pub spec fn hold_of(truck: Truck) -> Name? {
  match truck.status {
    :fetching(fetch) if fetch.step is :serving(_) => fetch.load.shovel
    :hauling(haul) if haul.step is :serving(_) => haul.destination
    else => none
  }
}

// All that the dispatcher may do to a truck is change where it's going. It can't park one, which
// would pass for leaving none waiting, or send out one that hasn't asked.
pub spec fn is_only_reassigned(was: Truck, truck: Truck) -> Bool {
  truck.payload == was.payload
    and truck.is_down == was.is_down
    and truck.on_board() == was.on_board()
    and hold_of(truck) == hold_of(was)
    and (truck.status is :parked) == (was.status is :parked)
}

// If the truck is still for the same place, it's as far along as it was. It keeps its order in the
// queue, or is due at the same time.
pub spec fn keeps_progress(was: Truck, truck: Truck) -> Bool {
  every place: Name {
    match (step_at(was, place), step_at(truck, place)) {
      (some(earlier), some(step)) => step == earlier
      else => true
    }
  }
}
