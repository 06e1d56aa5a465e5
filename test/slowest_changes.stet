// Runs the slowest changes that are known through the built server, which has to accept them. Each
// opens the crusher to 500 waiting trucks while no stockpile can take a load.
//
// With `--full`, as slow/slowest_change.sh passes, the chain is the slowest that has been found,
// and may take only a quarter of the server's limit.
import error
import json
import web
import ./built_server {
  controller, count_bound_for, enter_crusher, enter_road, enter_truck, Grade, send, start, stop,
  Truck,
}

const trucks = 500
const last_truck = trucks - 1

type Tonnes = Decimal(1)

// Names are as long as they may be, and sort by their numbers.
fn name(kind: Str, i: Int) -> Text { "{kind}{i.zero_pad(39)}" }

fn report(api: web.Client, i: Int, event: Str, at: Str) {
  send(api, "POST", "/trucks/{name("t", i)}/{event}", json.object().put("at", at).finish())
}

fn load(api: web.Client, i: Int, from: Str, tonnes: Int) {
  report(api, i, "ask", from)
  shovel = api.get_json<Truck>("/trucks/{name("t", i)}").shovel else panic("it got no trip")
  for event in ["arrive", "begin"] { report(api, i, event, shovel) }
  send(api, "POST", "/trucks/{name("t", i)}/loaded", json.object().put("tonnes", tonnes).finish())
}

// Starts a server on a new folder, and enters rom and a crusher that's down.
fn with_new_mine(api: web.Client, data: Text, run: fn() fails error.Error) {
  server = start(data)
  enter_crusher(api, 61, 63, bin_tonnes: 4_000, bin_grade: 62)
  send(api, "PUT", "/stockpiles/rom", `{"tip_seconds":45}`)
  enter_road(api, "rom", "crusher", 60)
  send(api, "POST", "/places/crusher/breakdown")
  run()
  stop(server)
}

// 98 shovels are on both sides of a narrow range, and new plans keep displacing earlier ones.
fn repair_with_many_shovels(api: web.Client, loaded: Int, is_direct: Bool) {
  for i in 0..98 {
    ore = json.object().put("material", "ore").put("grade", Grade.units(5_700 + 6 * i))
    shovel = if is_direct { ore.put("destination", "crusher") } else { ore }
    send(api, "PUT", "/shovels/{name("s", i)}", shovel.put("load_seconds", 100).finish())
    enter_road(api, name("s", i), "crusher", 100 + 3 * (71 * i % 100))
  }

  for i in 0..trucks { enter_truck(api, name("t", i), 100 + 100 * (i % 4)) }
  for i in 0..loaded { load(api, i, name("s", 2 * i), 100 + 100 * (i % 4)) }

  // The rest would wait just the same if they asked after rom's breakdown, but that's slow to set
  // up.
  for i in loaded..trucks { report(api, i, "ask", "crusher") }
  send(api, "POST", "/places/rom/breakdown")
  enter_crusher(api, 61.75, 62.25, bin_tonnes: 4_000, bin_grade: 57)

  send(api, "POST", "/places/crusher/repair")
  if count_bound_for(api, "crusher") < trucks / 2 { panic("the crusher got few trucks") }
}

// The crusher that the chain is made for. Its bin is so poor that it suits any load of the chain.
const min_grade: Grade = 62.12
const max_grade: Grade = 62.13
const bin_tonnes = 100_000
const bin_grade: Grade = 50

// These loads are far from the crusher, and bring the projection up to `min_grade`.
const distant_loads = 32
const distant_tonnes: Tonnes = 1_000
const distant_grade: Grade = 100

// The chain's loads are rich and poor by turns.
const rich_grade: Grade = 67.25
const poor_grade: Grade = 57

// Each load takes the projection from one end of the range to the other. It's too large to fit
// until the one before it has been counted.
fn chain(size: Int) -> List<(Grade, Tonnes)> {
  (in_bin, far_off) = (Tonnes(bin_tonnes).units, distant_loads * distant_tonnes.units)
  var mass = in_bin + far_off, iron = in_bin * bin_grade.units + far_off * distant_grade.units
  var loads = List<(Grade, Tonnes)>()
  for i in 0..size {
    (grade, end) = if i % 2 == 0 { (rich_grade, max_grade) } else { (poor_grade, min_grade) }
    tenths = (end.units * mass - iron) / (grade - end).units
    loads.push((grade, Tonnes.units(tenths)))
    mass += tenths
    iron += tenths * grade.units
  }

  loads
}

fn load_with(api: web.Client, i: Int, grade: Grade, tonnes: Tonnes) {
  load(api, i, "crusher", 100)
  ore = json.object().put("material", "ore").put("grade", grade).put("tonnes", tonnes)
  send(api, "PUT", "/trucks/{name("t", i)}/load", ore.finish())
}

// The chain is loaded backward, so each pass over the fleet sends just one of its loads. And in
// each pass, every empty truck tries 50 shovels against 46 stockpiles that the roads don't lead to.
fn enter_chain(api: web.Client, size: Int) {
  enter_crusher(api, min_grade, max_grade, bin_tonnes, bin_grade)
  for (dump, seconds) in [("far", 80_000), ("midway", 40_000)] {
    send(api, "PUT", "/dumps/{dump}", `{"tip_seconds":60}`)
    enter_road(api, dump, "crusher", seconds)
  }

  for i in 0..46 {
    send(api, "PUT", "/stockpiles/{name("p", i)}", `{"tip_seconds":45}`)
  }

  for i in 1..46 { enter_road(api, name("p", i), name("p", 0), 60) }
  for i in 0..50 {
    send(api, "PUT", "/shovels/{name("s", i)}", `{"material":"ore","grade":0,"load_seconds":1}`)
    enter_road(api, name("s", i), "crusher", 1)
  }

  for i in 0..trucks { enter_truck(api, name("t", i), 1_000) }
  for i in 0..distant_loads { load_with(api, i, distant_grade, distant_tonnes) }
  for i, (grade, tonnes) in chain(size).reversed() {
    load_with(api, distant_loads + i, grade, tonnes)
  }

  load_with(api, last_truck, min_grade, 0.1)
  for i in 0..distant_loads {
    report(api, i, "ask", if i < distant_loads / 2 { "far" } else { "midway" })
  }

  for i in distant_loads..trucks { report(api, i, "ask", "crusher") }
  send(api, "POST", "/places/rom/breakdown")
}

// Posts a change that opens the crusher, and returns how long that took.
fn open_crusher(api: web.Client, path: Url, expected: Int) -> Duration {
  began = Clock.monotonic()
  send(api, "POST", path)
  took = Clock.monotonic() - began
  if count_bound_for(api, "crusher") != expected { panic("a load wasn't sent") }
  took
}

// A controller's request may have the whole chain to work through, and so may a truck's report.
fn open_to_chain(api: web.Client, size: Int, max_time: Duration) {
  enter_chain(api, size)
  repair = open_crusher(api, "/places/crusher/repair", distant_loads + size + 1)

  for event in ["arrive", "begin"] { report(api, last_truck, event, "crusher") }
  send(api, "POST", "/trucks/{name("t", last_truck)}/breakdown")
  abort = open_crusher(api, "/trucks/{name("t", last_truck)}/abort", distant_loads + size)

  Log.line("the repair took {repair}, and the abort {abort}")
  if max(repair, abort) > max_time { panic("a change was too slow") }
}

fn main() {
  api = controller()
  for (loaded, is_direct) in [(20, true), (40, true), (20, false)] {
    data = "shovels-{loaded}-{is_direct}"
    with_new_mine(api, data, () => repair_with_many_shovels(api, loaded, is_direct))
  }

  (size, max_time) = if Env.args().is_empty() { (40, 60s) } else { (234, 60s / 4) }
  with_new_mine(api, "chain", () => open_to_chain(api, size, max_time))
}
