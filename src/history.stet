// How the trucks stood at two earlier points in the change that's being made.
//
// - `before_request` is before anything was recorded. It tells which loads were on their way to the
//   crusher, even if their trucks have since aborted a tip or asked from another place.
// - `before_review` is once the request was recorded, but before review.stet withdrew any trip. It
//   tells how far a truck had got, in case it's sent to the same place again.
import ./state { TruckTable }
import ./truck { Truck }
import ./units { Name }

pub data FleetHistory { before_request: read TruckTable, before_review: read TruckTable }

// Each is none if the truck didn't exist then.
pub data History { before_request: Truck?, before_review: Truck? }

pub fn FleetHistory.of(self, name: Name) -> History {
  History { before_request: @before_request.get(name), before_review: @before_review.get(name) }
}
