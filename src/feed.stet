// The crusher's bin over time, as the loads on their way are tipped in the order that they arrive.
//
// The blend rule alone isn't enough to hold the blend. A load from a distant shovel is on its way
// for longer, so the projection leans toward that shovel's grade, and the bin settles on the other
// side of it. So the planner also asks what the bin will be like when a load gets there.
import ./blend { Crusher }
import ./outlook { ore_in }
import ./truck { Load }
import ./units { Percent }

// Arrivals much later than a load's own are mostly plans. In a fleet with long queues, giving way
// to all of those starved the crusher.
const look_ahead = 10m

// `stages` has the crusher as it will be after each arrival.
pub type Feed { now: Crusher, stages: List<(Moment, Crusher)> }

pub fn Feed.new(now: Crusher, arrivals: [(Moment, Load)]) -> Feed {
  var stages = List<(Moment, Crusher)>(), crusher = now
  for (arrives, load) in arrivals.sorted_by(((arrives, _)) => arrives) {
    grade = load.material.grade() else panic("waste is never sent to the crusher")
    crusher.bin = crusher.bin.after_tip(load.tonnes, grade)
    stages.push((arrives, crusher))
  }

  Feed { now, stages }
}

fn Feed.at(self, moment: Moment) -> Crusher {
  earlier = @stages.partition_point(((arrives, _)) => arrives <= moment)
  if earlier == 0 { @now } else { @stages[earlier - 1].1 }
}

// Whether the blend rule would also pass for the bin that this load will find, and for the bin as
// it will be after each load that follows soon after.
pub fn Feed.suits(self, load: Load, arrives: Moment) -> Bool {
  has_room(@at(arrives), load)
    and @stages.all(
      ((later, crusher)) => not (arrives < later <= arrives + look_ahead) or has_room(crusher, load)
    )
}

fn has_room(crusher: Crusher, load: Load) -> Bool {
  crusher.range.allows(crusher.bin.mix(), ore_in(load))
}

// How far this load would leave the bin from the middle half of the range.
pub fn Feed.drift(self, load: Load, arrives: Moment) -> Percent {
  Crusher { range, bin } = @at(arrives)
  grade = bin.mix().plus(ore_in(load)).grade() else panic("the bin is never empty")
  max((grade - range.middle()).abs() - (range.max - range.min).div(4, :down), 0)
}
