// The places as they're shown to controllers, with what the dispatcher predicts for each.
import json { Json }
import ./blend { BinSize, Crusher }
import ./forecast { Site }
import ./outlook { Outlook }
import ./state { State }
import ./truck { blocked_places, Truck }
import ./units { Grade, Name, Seconds, Tonnes }

// `wait_seconds` is how long a truck would wait if it arrived now. `held_by` is the truck that's
// loading or tipping there, and the place `is_blocked` while a broken truck holds it.
pub data PlaceView is Json {
  name: Name,
  kind: Text,
  is_down: Bool,
  is_blocked: Bool,
  held_by: Name?,
  service_seconds: Int,
  trucks_queued: Int,
  trucks_on_way: Int,
  wait_seconds: Int,
  material: Text?,
  grade: Grade?,
  destination: Name?,
  blend: BlendView?,
  stock_tonnes: Tonnes?,
  stock_grade: Grade?,
  min_grade: Grade?,
  max_grade: Grade?,
  load_seconds: Seconds?,
}

// `projected_grade` counts the loaded trucks on their way, and `planned_grade` the empty ones too.
pub data BlendView {
  min_grade: Grade,
  max_grade: Grade,
  bin_tonnes: BinSize,
  bin_grade: Grade?,
  projected_grade: Grade?,
  planned_grade: Grade?,
}

pub fn view_places(state: State, now: Moment) -> List<PlaceView> {
  trucks = state.trucks.all().values()
  forecast = state.forecast(state.network(), now)
  (held_by, blocked) = (holders(state), blocked_places(trucks))
  forecast.sites.map((name, site) => {
    view_site(site, trucks, held_by.get(name), blocked.has(name), now)
  })
}

// The truck that holds each place. If older data has two there, it's the first by name.
fn holders(state: State) -> Map<Name, Name> {
  var held_by = Map<Name, Name>()
  for (name, truck) in state.trucks.all().to_list() {
    place = truck.held_place() else continue
    if not held_by.has(place) { held_by.put(place, name) }
  }

  held_by
}

fn view_site(
  site: Site,
  trucks: [Truck],
  held_by: Name?,
  is_blocked: Bool,
  now: Moment,
) -> PlaceView {
  place = site.place
  pile = place.stockpile()
  stops = trucks.filter_map(truck => truck.stop()).filter(stop => stop.place == site.name)
  PlaceView {
    name: site.name,
    kind: place.kind.word(),
    is_down: place.is_down,
    is_blocked,
    held_by,
    service_seconds: place.service_seconds,
    trucks_queued: stops.count(stop => stop.step is :queued(_)),
    trucks_on_way: stops.count(stop => stop.step is :driving(_, _)),
    wait_seconds: site.wait_on_arrival(now).seconds(),
    material: place.material().map(material => Text(material.word())),
    grade: place.material()?.grade(),
    destination: place.destination,
    blend: place.crusher().map(crusher => view_blend(crusher, trucks)),
    stock_tonnes: pile?.tonnes(),
    stock_grade: pile?.stock?.grade,
    min_grade: pile?.band.min,
    max_grade: pile?.band.max,
    load_seconds: pile?.load_seconds,
  }
}

fn view_blend(crusher: Crusher, trucks: [Truck]) -> BlendView {
  outlook = Outlook(crusher, trucks)
  BlendView {
    min_grade: crusher.range.min,
    max_grade: crusher.range.max,
    bin_tonnes: crusher.bin.tonnes,
    bin_grade: crusher.bin.mix().grade(),
    projected_grade: outlook.loaded.grade(),
    planned_grade: outlook.planned.grade(),
  }
}
