// A scene runs the real server on a simulated network, disk and clock. Those here are about the
// server as a whole: who may call it, crashes, and generated requests. The rest are in scenes/, in
// a file for each subject, and all of them use scenes/mines.tests and scenes/steps.tests.
import tasks
import server/access_test { Customer }
import server/request_search
import server/scenarios { anonymous, kill, Reply, start }
import ./scenes/mines { small_mine, with_mine }
import ./scenes/steps {
  abort, ask, blend_field, client, command, controller, correct, enter_shovel, enter_stockpile,
  enter_truck, fetch, pull_in, send_once, shovel_form, show, tip_at, token_of,
}

with scenarios

pub fn with_server(scene: fn()) {
  var names: List<Text> = ["t1", "t2", "t3", "t4"]
  for name in access_test.names { names.push(name) }
  trucks = names.map(name => "{name}:{token_of(name)}").join(",")
  scenarios.run(
    main,
    settings: ["CONTROLLER_TOKENS=kim:{token_of("kim")}", "TRUCK_TOKENS={trucks}"],
    scene,
  )
}

// ## Who may call

test "only a controller can enter a shovel, and it survives a crash" {
  with_server(() => {
    expect anonymous().put("/shovels/w1", shovel_form(:waste)).status() == 401
    expect client("stranger").put("/shovels/w1", shovel_form(:waste)).status() == 401
    expect controller().put("/shovels/w1", shovel_form(:waste)).status() == 204
    kill()
    start([])
    expect controller().get("/places").int_at("places.size") == 1
  })
}

test "a truck sees only itself, and can't change the mine" {
  with_server(() => {
    for name in ["t1", "t2"] { enter_truck(name, 200) }
    expect controller().get("/trucks").int_at("trucks.size") == 2
    expect client("t1").get("/trucks/t1").text_at("status") == "parked"
    expect client("t3").get("/trucks/t3").status() == 404
    expect client("t1").get("/trucks/t2").status() == 403
    expect client("t1").get("/trucks").status() == 403
    expect client("t1").put("/trucks/t1", `{"payload_tonnes":300}`).status() == 403
    expect client("t1").put("/shovels/w1", shovel_form(:waste)).status() == 403
  })
}

// ## Crashes and faults

fn load_and_tip_together() -> (Reply, Reply) {
  tasks.all(() => send_once("t1", "tipped", ""), () => send_once("t2", "loaded", `{"tonnes":180}`))
}

// This runs many times, each with a different crash, power loss or disk fault.
test "whatever fails, no tonne is lost or counted twice" {
  set_time_limit(120s)
  with_mine(small_mine, () => {
    pull_in("t1", fetch("t1", 200))
    pull_in("t2", ask("t2").text_at("shovel"))
    (tip, load) = simulate(() => load_and_tip_together())
    if tip.end is :status(200) { expect show("t1").text_at("status") == "parked" }
    if load.end is :status(200) { expect show("t2").json_at("load.tonnes") == "180.0" }

    // A truck that got no reply can't tell whether it was heard, so it reports again.
    (tip_again, load_again) = load_and_tip_together()
    expect tip_again.status() == 200 and load_again.status() == 200
    expect controller().get("/tonnes").body
      == `{"loaded":380.0,"on_trucks":180.0,"tipped":{"crusher":200.0}}`
    expect controller().get("/shifts/current").int_at("loads") == 1
    expect blend_field("bin_grade") == "61.33"
  })
}

// ## Generated requests

fn with_small_mine(scene: fn()) { with_mine(small_mine, scene) }

// To the next two tests, each truck is a customer. It goes once around the cycle, so that they know
// a request that works for each route.
fn set_up_truck(name: Str) -> Customer {
  enter_shovel("low", :waste)
  enter_shovel("low", :ore(59), "rom")
  enter_shovel("low", :ore(59))
  enter_stockpile("rom")
  enter_truck(name, 200)
  command("/trucks/{name}/breakdown")
  command("/trucks/{name}/repair")
  pull_in(name, ask(name).text_at("shovel"))
  expect abort(name).status() == 200
  tip_at(name, fetch(name, 200))
  _ = fetch(name, 200)
  expect correct(name, :waste).status() == 200
  pull_in(name, correct(name, :ore(59), 200).text_at("destination"))
  enter_stockpile(
    "rom",
    stock_tonnes: 1_000,
    stock_grade: 62,
    min_grade: 50,
    max_grade: 70,
    load_seconds: 120,
  )
  Customer {
    people: [client(name)],
    staff: [controller()],
    staff_only: [
      "/* except /healthz /trucks/*",
      "GET /trucks",
      "PUT DELETE /trucks/:name",
      "/trucks/:name/load",
      "/trucks/:name/repair",
    ],
  }
}

test "each route keeps trucks apart, and the controllers' routes refuse them" {
  set_time_limit(5m)
  access_test.run(with_small_mine, set_up_truck)
}

fn set_up_with_controller(name: Str) -> Customer {
  Customer { people: [controller()] + set_up_truck(name).people }
}

// This fails if any request breaks a rule in state.stet, causes a panic or gets a 500.
test "no sequence of requests breaks a rule" (seed: request_search.Seed) {
  set_time_limit(5m)
  request_search.run(with_small_mine, seed, set_up_with_controller)
}
