// A truck as it's shown to itself and to controllers.
import json { Json }
import ./truck { Load, Truck }
import ./units { Grade, Name, Payload }

pub type Activity =
  | parked
  | waiting
  | to_shovel
  | queued_to_load
  | loading
  | to_destination
  | queued_to_tip
  | tipping

pub data LoadView is Json { shovel: Name, material: Text, grade: Grade?, tonnes: Payload }

pub data TruckView is Json {
  name: Name,
  payload_tonnes: Payload,
  status: Activity,
  is_down: Bool,
  last_place: Name?,
  shovel: Name?,
  destination: Name?,
  due: Moment?,
  load: LoadView?,
}

pub fn view_load(load: Load) -> LoadView {
  LoadView {
    shovel: load.shovel,
    material: load.material.word(),
    grade: load.material.grade(),
    tonnes: load.tonnes,
  }
}

pub fn view_truck(name: Name, truck: Truck) -> TruckView {
  TruckView {
    name,
    payload_tonnes: truck.payload,
    status: activity(truck),
    is_down: truck.is_down,
    last_place: truck.last_place(),
    shovel: if truck.status is :fetching(fetch) { fetch.load.shovel } else { none },
    destination: truck.destination(),
    due: if truck.stop()?.step is some(:driving(_, due)) { due } else { none },
    load: truck.on_board().map(load => view_load(load)),
  }
}

fn activity(truck: Truck) -> Activity {
  match truck.status {
    :parked => :parked
    :waiting(_) => :waiting
    :fetching(fetch) => match fetch.step {
      :driving(_, _) => :to_shovel
      :queued(_) => :queued_to_load
      :serving(_) => :loading
    }
    :hauling(haul) => match haul.step {
      :driving(_, _) => :to_destination
      :queued(_) => :queued_to_tip
      :serving(_) => :tipping
    }
  }
}
