// The loads, trucks and times that the tests of single modules build their cases from.
import ./blend { Bin, Crusher, Range }
import ./truck { Fetch, Haul, Load, Step, Truck }
import ./units { Grade, Name }

pub fn minute(n: Int) -> Moment { Moment.epoch() + 1m * n }

pub const queued = Step.queued(minute(0))
pub const serving = Step.serving(minute(0))

// Each load is 200 t, which is every truck's payload.
pub const waste = Load { shovel: "pit", material: :waste, tonnes: 200 }

pub fn ore(grade: Grade) -> Load { Load { ..waste, material: :ore(grade) } }

pub fn reclaimed(grade: Grade) -> Load { Load { ..ore(grade), shovel: "rom", is_reclaimed: true } }

pub fn fetching(load: Load, destination: Name?, step: Step = queued) -> Truck {
  Truck { payload: 200, status: :fetching(Fetch { load, destination, step }) }
}

pub fn hauling(load: Load, destination: Name, step: Step = queued) -> Truck {
  Truck { payload: 200, status: :hauling(Haul { load, destination, step }) }
}

pub fn crusher_with(bin: Bin) -> Crusher { Crusher { range: Range { min: 61, max: 63 }, bin } }
