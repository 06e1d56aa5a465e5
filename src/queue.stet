// The predicted queue at one place, which serves trucks one at a time in the order they arrive.

// `service` is how long the truck takes to load or to tip.
data Visit { arrives: Moment, starts: Moment, service: Duration }

// `free_at` is when the place can take its next truck, and `visits` are in order of arrival.
pub type Queue { free_at: Moment, visits: List<Visit> = [] }

pub fn Queue.new(free_at: Moment) -> Queue { Queue { free_at } }

// Adds a truck that is being served, and returns when it should be done. These come before any
// other truck is added.
pub fn Queue.add_serving(edit self, since: Moment, service: Duration) -> Moment {
  require @visits.is_empty()

  @free_at = max(@free_at, since + service)
  @free_at
}

// What would happen to one more truck. `delay_to_others` is the waiting that it would add for the
// trucks that it gets in front of.
pub data Turn { wait: Duration, leaves: Moment, delay_to_others: Duration }

pub fn Turn.added_waiting(self) -> Duration { @wait + @delay_to_others }

// A truck goes behind those that arrive at the same moment.
fn Queue.position_for(self, arrives: Moment) -> Size {
  @visits.partition_point(visit => visit.arrives <= arrives)
}

fn Queue.free_before(self, position: Size) -> Moment {
  if position == 0 {
    @free_at
  } else {
    @visits[position - 1].starts + @visits[position - 1].service
  }
}

pub fn Queue.turn(self, arrives: Moment, service: Duration) -> Turn {
  position = @position_for(arrives)
  starts = max(arrives, @free_before(position))
  leaves = starts + service
  var free = leaves, delay_to_others = 0s
  for visit in @visits[position..] {
    if free <= visit.starts { break }
    delay_to_others += free - visit.starts
    free += visit.service
  }

  Turn { wait: starts - arrives, leaves, delay_to_others }
}

// A truck's wait doesn't depend on how long it will take once its turn comes.
pub fn Queue.wait(self, arrives: Moment) -> Duration { @turn(arrives, service: 0s).wait }

pub fn Queue.add(edit self, arrives: Moment, service: Duration) {
  position = @position_for(arrives)
  @visits.insert(position, Visit { arrives, starts: arrives, service })
  for at in position..@visits.size {
    @visits[at].starts = max(@visits[at].arrives, @free_before(at))
  }
}
