// The places as they're shown to controllers, with what the dispatcher predicts for each.
import json { Json }
import ./blend { BinSize, Crusher }
import ./forecast { Site }
import ./outlook { Outlook }
import ./state { State }
import ./truck { Truck }
import ./units { Grade, Name }

// `wait_seconds` is how long a truck would wait if it arrived now.
pub data PlaceView is Json {
  name: Name,
  kind: Text,
  is_down: Bool,
  service_seconds: Int,
  trucks_queued: Int,
  trucks_on_way: Int,
  wait_seconds: Int,
  material: Text?,
  grade: Grade?,
  blend: BlendView?,
}

// `projected_grade` counts the loaded trucks on their way, and `planned_grade` the empty ones too.
pub data BlendView {
  min_grade: Grade,
  max_grade: Grade,
  bin_tonnes: BinSize,
  bin_grade: Grade?,
  projected_grade: Grade?,
  planned_grade: Grade?,
}

pub fn view_places(state: State, now: Moment) -> List<PlaceView> {
  trucks = state.trucks.all().values()
  forecast = state.forecast(state.network(), now)
  forecast.sites.map((_, site) => view_site(site, trucks, now))
}

fn view_site(site: Site, trucks: [Truck], now: Moment) -> PlaceView {
  place = site.place
  stops = trucks.filter_map(truck => truck.stop()).filter(stop => stop.place == site.name)
  PlaceView {
    name: site.name,
    kind: place.kind.word(),
    is_down: place.is_down,
    service_seconds: place.service_seconds,
    trucks_queued: stops.count(stop => stop.step is :queued(_)),
    trucks_on_way: stops.count(stop => stop.step is :driving(_, _)),
    wait_seconds: site.queue.turn(now).wait.seconds(),
    material: place.material().map(material => Text(material.word())),
    grade: place.material()?.grade(),
    blend: place.crusher().map(crusher => view_blend(crusher, trucks)),
  }
}

fn view_blend(crusher: Crusher, trucks: [Truck]) -> BlendView {
  outlook = Outlook(crusher, trucks)
  BlendView {
    min_grade: crusher.range.min,
    max_grade: crusher.range.max,
    bin_tonnes: crusher.bin.tonnes,
    bin_grade: crusher.bin.mix().grade(),
    projected_grade: outlook.loaded.grade(),
    planned_grade: outlook.planned.grade(),
  }
}
