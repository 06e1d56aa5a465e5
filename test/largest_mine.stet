// Runs the built server at its limits of 100 places and 500 trucks, with every shovel joined to
// every destination. A shovel's breakdown, and then a truck's, each reassign the whole fleet in one
// change. A correction diverts most of it, a band moves it, and so does a destination. It's sent to
// reclaim from one stockpile and then from the others, and the server is killed.
import exec
import json
import web
import ./built_server {
  controller, count_bound_for, enter_crusher, enter_road, enter_truck, fleet, send, start, stop,
}

const shovels = 50
const stockpiles = 49
const trucks = 500

fn enter_mine(api: web.Client) {
  enter_crusher(api, 61, 63, bin_tonnes: 100_000, bin_grade: 62, tip_seconds: 1)
  for i in 0..stockpiles { send(api, "PUT", "/stockpiles/p{i}", `{"tip_seconds":60}`) }
  for i in 0..shovels {
    shovel = json.object().put("material", "ore").put("grade", 61 + i % 3).put("load_seconds", 180)
    send(api, "PUT", "/shovels/s{i}", shovel.finish())
    enter_road(api, "s{i}", "crusher", 600 + i)
    for j in 0..stockpiles { enter_road(api, "s{i}", "p{j}", 300 + i * j) }
  }

  for i in 0..trucks { enter_truck(api, "t{i}", 1_000) }
}

// Gathers the fleet at s1, and has the truck that's being loaded there break down.
fn block_the_fleet(api: web.Client) {
  for i in 2..shovels { send(api, "POST", "/places/s{i}/breakdown") }
  for i in 2..shovels { send(api, "POST", "/places/s{i}/repair") }
  for i in 0..trucks { send(api, "POST", "/trucks/t{i}/arrive", `{"at":"s1"}`) }
  send(api, "POST", "/trucks/t0/begin", `{"at":"s1"}`)
  send(api, "POST", "/trucks/t0/breakdown")
}

// With the bin on the edge of the range, the fleet's poor ore relies on t0's one rich load.
fn rely_on_one_load(api: web.Client) {
  send(api, "POST", "/trucks/t0/loaded", `{"tonnes":1000}`)
  send(api, "PUT", "/trucks/t0/load", `{"material":"ore","grade":100,"tonnes":1000}`)
  enter_crusher(api, 61, 63, bin_tonnes: 100_000, bin_grade: 61, tip_seconds: 1)
  send(api, "POST", "/places/crusher/repair")
  send(api, "POST", "/trucks/t0/repair")
  for i in 0..shovels {
    send(api, "PUT", "/shovels/s{i}", `{"material":"ore","grade":60.99,"load_seconds":180}`)
  }
}

// The fleet ends up at the last stockpile, and then moves to the first.
fn move_to_nearer_band(api: web.Client) {
  for i in 0..stockpiles {
    send(api, "PUT", "/stockpiles/p{i}", `{"tip_seconds":60,"min_grade":90}`)
  }

  send(api, "PUT", "/stockpiles/p0", `{"tip_seconds":60,"min_grade":89}`)
}

// Every shovel names the last stockpile, which breaks down, is repaired, and is removed.
fn follow_a_destination(api: web.Client) {
  directed = `{"material":"ore","grade":60.99,"load_seconds":180,"destination":"p48"}`
  for i in 0..shovels { send(api, "PUT", "/shovels/s{i}", directed) }
  send(api, "POST", "/places/p48/breakdown")
  if count_bound_for(api, "p0") != trucks { panic("a plan wasn't diverted") }
  send(api, "POST", "/places/p48/repair")
  if count_bound_for(api, "p48") != trucks - 1 { panic("a plan didn't go back") }

  send(api, "DELETE", "/places/p48")
  send(api, "PUT", "/stockpiles/p48", `{"tip_seconds":60,"min_grade":90}`)
  for i in 0..shovels { enter_road(api, "s{i}", "p48", 300 + i * 48) }
}

// The first stockpile gets every empty truck, and then loses its loader.
fn reclaim(api: web.Client) {
  for i in 0..shovels { send(api, "POST", "/places/s{i}/breakdown") }
  for i in 0..stockpiles {
    pile = json.object().put("tip_seconds", 60).put("load_seconds", 120)
    stocked = pile.put("stock_tonnes", 10_000_000).put("stock_grade", 62 + i % 5)
    send(api, "PUT", "/stockpiles/p{i}", stocked.finish())
  }

  if count_loading_at(api, "p0") != trucks - 1 { panic("a truck wasn't sent to reclaim") }
  send(api, "PUT", "/stockpiles/p0", `{"tip_seconds":60}`)
}

fn count_loading_at(api: web.Client, shovel: Str) -> Int {
  fleet(api).count(truck => truck.shovel == shovel)
}

fn main() {
  api = controller()
  var server = start()
  enter_mine(api)
  for i in 0..trucks { send(api, "POST", "/trucks/t{i}/ask", `{"at":"crusher"}`) }
  if count_bound_for(api, "crusher") != trucks { panic("some good ore isn't for the crusher") }

  for i in 0..shovels { send(api, "POST", "/places/s{i}/breakdown") }
  if count_bound_for(api, "") != 0 { panic("a truck has work, with every shovel down") }

  // The first shovel to be repaired gets the whole fleet. When it breaks down again, every truck
  // has to choose among all of the others at once.
  for i in 0..shovels { send(api, "POST", "/places/s{i}/repair") }
  send(api, "POST", "/places/crusher/breakdown")
  send(api, "POST", "/places/s0/breakdown")
  if count_bound_for(api, "p") != trucks { panic("a truck wasn't reassigned") }

  block_the_fleet(api)
  if count_loading_at(api, "s1") != 1 or count_bound_for(api, "p") != trucks - 1 {
    panic("a truck was left behind the broken one")
  }

  rely_on_one_load(api)
  if count_bound_for(api, "crusher") < trucks / 2 { panic("few loads rely on the rich one") }
  send(api, "PUT", "/trucks/t0/load", `{"material":"ore","grade":50,"tonnes":1000}`)
  if count_bound_for(api, "p") != trucks { panic("a poor load is still for the crusher") }

  move_to_nearer_band(api)
  if count_bound_for(api, "p0") != trucks { panic("a load didn't move to the nearest band") }

  follow_a_destination(api)
  if count_bound_for(api, "p0") != trucks { panic("a removed destination wasn't dropped") }

  reclaim(api)
  if count_loading_at(api, "p0") != 0 or count_bound_for(api, "crusher") != trucks - 1 {
    panic("a truck wasn't sent to another stockpile")
  }

  before = fleet(api)
  _ = exec.stop(server, :kill, 0s)
  server = start()
  if fleet(api) != before { panic("the assignments were lost") }
  stop(server)
}
