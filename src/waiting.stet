// The time that trucks spend standing when they could be working.
import ./truck { Truck }
import ./units { Name }

pub type Cause = shovel_queue | destination_queue | no_assignment

// A wait, without its end.
pub data Wait { cause: Cause, place: Name, since: Moment }

// A truck that is parked or broken down isn't waiting.
pub fn wait_of(truck: Truck) -> Wait? {
  if truck.is_down { return none }
  match truck.status {
    :waiting(waiting) => Wait { cause: :no_assignment, place: waiting.at, since: waiting.since }
    :fetching(fetch) if fetch.step is :queued(since) => Wait {
      cause: :shovel_queue,
      place: fetch.load.shovel,
      since,
    }
    :hauling(haul) if haul.step is :queued(since) => Wait {
      cause: :destination_queue,
      place: haul.destination,
      since,
    }
    :parked | :fetching(_) | :hauling(_) => none
  }
}

pub data WaitTotals {
  at_shovels: Duration = 0s,
  at_destinations: Duration = 0s,
  unassigned: Duration = 0s,
}

pub fn WaitTotals.add(edit self, cause: Cause, length: Duration) {
  match cause {
    :shovel_queue => @at_shovels += length
    :destination_queue => @at_destinations += length
    :no_assignment => @unassigned += length
  }
}
