// These tests run the real server on a simulated network, disk and clock.
import tasks
import server/access_test { Customer }
import server/request_search
import server/scenarios { anonymous, kill, move_clock, Reply, start }
import ./scenes/mines { bare_mine, north_mine, one_road_mine, small_mine, wide_mine, with_mine }
import ./scenes/steps {
  abort, ask, begin, blend_field, client, command, controller, correct, destination_of,
  enter_crusher, enter_road, enter_shovel, enter_stockpile, enter_truck, expect_trip, fetch,
  field_of, haul_in, loaded, outcome_of, pull_in, queue_at, remove, send_once, shovel_form, show,
  statuses_of, stock_at, task_in, tip_at, token_of, trip_in,
}
import ./units { Grade, Material, Tonnes }

with scenarios

pub fn with_server(scene: fn()) {
  var names: List<Text> = ["t1", "t2", "t3", "t4"]
  for name in access_test.names { names.push(name) }
  trucks = names.map(name => "{name}:{token_of(name)}").join(",")
  scenarios.run(
    main,
    settings: ["CONTROLLER_TOKENS=kim:{token_of("kim")}", "TRUCK_TOKENS={trucks}"],
    scene,
  )
}

test "only a controller can enter a shovel, and it survives a crash" {
  with_server(() => {
    expect anonymous().put("/shovels/w1", shovel_form(:waste)).status() == 401
    expect client("stranger").put("/shovels/w1", shovel_form(:waste)).status() == 401
    expect controller().put("/shovels/w1", shovel_form(:waste)).status() == 204
    kill()
    start([])
    expect controller().get("/places").int_at("places.size") == 1
  })
}

test "a truck sees only itself, and can't change the mine" {
  with_server(() => {
    for name in ["t1", "t2"] { enter_truck(name, 200) }
    expect controller().get("/trucks").int_at("trucks.size") == 2
    expect client("t1").get("/trucks/t1").text_at("status") == "parked"
    expect client("t3").get("/trucks/t3").status() == 404
    expect client("t1").get("/trucks/t2").status() == 403
    expect client("t1").get("/trucks").status() == 403
    expect client("t1").put("/trucks/t1", `{"payload_tonnes":300}`).status() == 403
    expect client("t1").put("/shovels/w1", shovel_form(:waste)).status() == 403
  })
}

test "when trucks ask at once, only one gets the last room in the blend" {
  with_mine(small_mine, () => {
    trips = simulate(only: [], () => tasks.map(["t1", "t2", "t3"], truck => trip_in(ask(truck))))
    expect trips.sorted() == ["low to crusher", "low to rom", "low to rom"]
  })
}

test "a load that is heavier than planned is diverted if the blend would drift" {
  with_mine(small_mine, () => {
    expect ask("t1").text_at("destination") == "crusher"
    expect fetch("t1", 333.4) == "rom"
    expect fetch("t2", 333.3) == "crusher"
  })
}

test "a new range diverts a load on its way, but not one that is being tipped" {
  with_mine(small_mine, () => {
    expect fetch("t1", 100) == "crusher" and fetch("t2", 100) == "crusher"
    pull_in("t1", "crusher")
    enter_crusher(min_grade: 62, bin_tonnes: 1_000)
    expect show("t1").text_at("status") == "tipping"
    expect show("t2").text_at("destination") == "rom"

    expect abort("t1").text_at("destination") == "rom"
  })
}

test "a load that a newer one has made unwanted is diverted before it can begin" {
  with_mine(small_mine, () => {
    enter_crusher(bin_tonnes: 1_000, bin_grade: 57.5)
    expect fetch("t1", 200) == "crusher"
    queue_at("t1", "crusher")

    // With t2's 66% counted, the blend is 58.9%, and t1's 58% would pull it away from the range.
    enter_shovel("high", :ore(66))
    enter_road("high", "crusher", 600)
    expect trip_in(ask("t2")) == "high to crusher"
    expect show("t1").text_at("status") == "queued_to_tip"
    expect fetch("t2", 200) == "crusher"
    expect begin("t1", "crusher") == "409 out_of_step"
    expect show("t1").text_at("destination") == "rom"
  })
}

// The bin is on the edge of the range, so t1's 58% may come only because t2's 66% does. Both are
// queued at the crusher.
fn queue_poor_load_behind_rich_one() {
  enter_crusher(bin_tonnes: 1_000, bin_grade: 61)
  for (truck, grade) in [("t2", Grade(66)), ("t1", Grade(58))] {
    enter_shovel("low", :ore(grade))
    expect fetch(truck, 200) == "crusher"
    queue_at(truck, "crusher")
  }
}

test "a load stays for the crusher when the one that it relies on aborts, and is sent back" {
  with_mine(small_mine, () => {
    queue_poor_load_behind_rich_one()
    expect begin("t2", "crusher") == "200 tipping"
    expect abort("t2").text_at("destination") == "crusher"
    expect show("t1").text_at("destination") == "crusher"
    expect show("t1").text_at("status") == "queued_to_tip"
  })
}

test "a load stays for the crusher when a plan that it relies on comes true" {
  with_mine(small_mine, () => {
    enter_crusher(bin_tonnes: 1_000, bin_grade: 58)
    enter_shovel("low", :ore(59.5))
    enter_shovel("high", :ore(66))
    enter_road("high", "crusher", 3_600)
    enter_truck("t3", 500)
    command("/places/low/breakdown")
    expect trip_in(ask("t2")) == "high to crusher" and trip_in(ask("t3")) == "high to crusher"

    // With both of those, t1's 59.5% leaves the blend in range. With only t3's, it doesn't.
    command("/places/low/repair")
    expect fetch("t1", 200) == "crusher" and show("t1").text_at("load.shovel") == "low"
    pull_in("t2", "high")
    expect loaded("t2", 200).text_at("destination") == "crusher"
    expect show("t1").text_at("destination") == "crusher"
  })
}

// The new range has room for t2's 50 t of 58%, but not for t1's 200 t. t2 is behind t1, so it's the
// first to be looked at, while t1 still counts.
fn narrow_the_range() {
  enter_crusher(min_grade: 61.5, bin_tonnes: 1_000)
  expect show("t1").text_at("destination") == "rom"
  expect show("t2").text_at("destination") == "crusher"
}

fn send_large_load_and_small_one() {
  enter_truck("t2", 50)
  expect fetch("t1", 200) == "crusher" and fetch("t2", 50) == "crusher"
}

test "a truck that a change leaves for the same place is still queued there" {
  with_mine(small_mine, () => {
    send_large_load_and_small_one()
    for truck in ["t1", "t2"] { queue_at(truck, "crusher") }
    move_clock(20s)
    narrow_the_range()
    move_clock(30s)
    expect begin("t2", "crusher") == "200 tipping"
    expect controller().get("/shifts/current").int_at("waiting_seconds.at_destinations") == 20 + 50
  })
}

test "a truck that a change leaves for the same place is still due when it was" {
  with_mine(small_mine, () => {
    send_large_load_and_small_one()
    due = show("t2").text_at("due")
    move_clock(9m)
    narrow_the_range()
    expect show("t2").text_at("due") == due
  })
}

test "a shovel shows its destination, until that's left out or removed" {
  destination = each("crusher", "lean", "west")
  with_mine(wide_mine, () => {
    enter_shovel("north", :ore(62), destination)
    kill()
    start([])
    expect destination_of("north") == destination
    enter_shovel("north", :ore(62))
    expect destination_of("north") is none

    enter_shovel("north", :ore(62), destination)
    enter_shovel("south", :ore(62), "rom")
    remove("/places/{destination}")
    expect destination_of("north") is none and destination_of("south") == "rom"
  })
}

test "a destination needs a controller and a place to tip at, or the entry changes nothing" {
  with_mine(wide_mine, () => {
    enter_shovel("north", :ore(62), "rom")
    enter_shovel("south", :ore(62))
    before = controller().get("/places").body

    unknown = controller().put("/shovels/north", shovel_form(:ore(60), "nowhere"))
    expect outcome_of(unknown) == "400 unknown_place"
    for name in ["north", "south", ""] {
      expect controller().put("/shovels/north", shovel_form(:ore(60), name)).status() == 400
    }

    expect controller().put("/shovels/new", shovel_form(:ore(62), "new")).status() == 400
    expect client("t1").put("/shovels/north", shovel_form(:ore(60), "lean")).status() == 403
    expect field_of("north", "grade") == "62.00" and destination_of("north") == "rom"
    expect controller().get("/places").body == before
  })
}

test "ore goes to its shovel's destination, though the crusher would take it" {
  with_mine(wide_mine, () => {
    enter_shovel("north", :ore(62), "lean")
    expect trip_in(ask("t1")) == "north to lean"
    pull_in("t1", "north")
    expect haul_in(loaded("t1", 230)) == "to_destination: lean"
    expect show("t1").text_at("due").starts_with("2027-03-01T09:11:40")
    tip_at("t1", "lean")
    expect stock_at("lean") == "230.0 at 62.00"

    enter_shovel("north", :ore(62))
    expect trip_in(ask("t1")) == "north to crusher"
  })
}

test "waste goes to its shovel's destination, though another dump is quicker" {
  with_mine(wide_mine, () => {
    enter_shovel("north", :waste, "west")
    expect trip_in(ask("t1")) == "north to west" and fetch("t1", 230) == "west"
    tip_at("t1", "west")
    expect controller().get("/shifts/current").json_at("tonnes.dumps") == "230.0"

    enter_shovel("north", :waste)
    expect trip_in(ask("t1")) == "north to east"
  })
}

test "a load keeps its destination against a nearer band, a new entry, a correction and a restart" {
  with_mine(wide_mine, () => {
    enter_stockpile("rom", min_grade: 62)
    enter_stockpile("lean", max_grade: 59)
    enter_shovel("north", :ore(62), "lean")
    expect trip_in(ask("t1")) == "north to lean" and fetch("t1", 230) == "lean"
    due = show("t1").text_at("due")
    move_clock(1m)

    enter_shovel("north", :ore(62))
    expect_trip("t1", "lean", due)
    expect correct("t1", :ore(63)).status() == 200
    expect_trip("t1", "lean", due)
    kill()
    start([])
    expect_trip("t1", "lean", due)
    expect trip_in(ask("t2")) == "north to crusher"
    expect_trip("t1", "lean", due)
  })
}

test "a new destination changes the plans of empty trucks, and no load on board" {
  with_mine(wide_mine, () => {
    expect fetch("t1", 230) == "crusher" and trip_in(ask("t2")) == "north to crusher"
    (first, second) = (show("t1").text_at("due"), show("t2").text_at("due"))
    move_clock(1m)
    enter_shovel("north", :ore(62), "rom")
    expect_trip("t1", "crusher", first)
    expect_trip("t2", "rom", second)

    pull_in("t2", "north")
    expect haul_in(loaded("t2", 230)) == "to_destination: rom"
    enter_shovel("north", :ore(62), "crusher")
    expect haul_in(show("t2")) == "to_destination: rom"
    tip_at("t1", "crusher")
    expect trip_in(ask("t1")) == "north to crusher"
  })
}

test "a truck that's queued or loading follows each change of its shovel's destination" {
  with_mine(wide_mine, () => {
    for truck in ["t1", "t2"] { _ = ask(truck) }
    pull_in("t1", "north")
    queue_at("t2", "north")
    for destination in [some("rom"), some("lean"), none, some("lean")] {
      enter_shovel("north", :ore(62), destination)
      expect task_in(show("t1")) == "loading: north to {destination else "crusher"}"
      expect task_in(show("t2")) == "queued_to_load: north to {destination else "crusher"}"
    }

    expect haul_in(loaded("t1", 230)) == "to_destination: lean"
  })
}

test "a destination wins a shovel no trucks from one whose trip is more useful" {
  (destination, trip) = each((none, "north to crusher"), (some("rom"), "south to crusher"))
  with_mine(wide_mine, () => {
    enter_shovel("south", :ore(62))
    enter_road("south", "crusher", 800)
    enter_shovel("north", :ore(62), destination)
    expect trip_in(ask("t1")) == trip
  })
}

test "removing a place drops it from shovels and loads, and a new one doesn't inherit them" {
  with_mine(wide_mine, () => {
    enter_shovel("north", :ore(62), "lean")
    expect fetch("t1", 230) == "lean" and trip_in(ask("t2")) == "north to lean"
    remove("/places/lean")
    expect_both_for_crusher()
    enter_stockpile("lean")
    enter_road("north", "lean", 700)
    expect_both_for_crusher()

    command("/places/crusher/breakdown")
    expect haul_in(show("t1")) == "to_destination: rom" and trip_in(show("t2")) == "north to rom"
  })
}

fn expect_both_for_crusher() {
  expect destination_of("north") is none
  for truck in ["t1", "t2"] { expect show(truck).text_at("destination") == "crusher" }
}

test "a removed place is dropped from a load that's on a broken truck, or is being tipped" {
  is_tipping = each(false, true)
  with_mine(wide_mine, () => {
    enter_shovel("north", :ore(62), "lean")
    command("/places/lean/breakdown")
    expect fetch("t1", 230) == "crusher"
    if is_tipping { pull_in("t1", "crusher") } else { command("/trucks/t1/breakdown") }

    remove("/places/lean")
    enter_stockpile("lean")
    enter_road("north", "lean", 700)
    command(if is_tipping { "/trucks/t1/abort" } else { "/trucks/t1/repair" })
    expect haul_in(show("t1")) == "to_destination: crusher"
  })
}

test "a destination that doesn't take a shovel's material is passed over" {
  (destination, material, chosen) = each(
    ("crusher", Material.waste, "east"),
    ("lean", Material.waste, "east"),
    ("west", Material.ore(62), "crusher"),
  )

  with_mine(wide_mine, () => {
    enter_shovel("north", material, destination)
    expect ask("t1").text_at("destination") == chosen and fetch("t1", 230) == chosen
  })
}

test "a load that's corrected to waste leaves its destination, and returns if it's ore again" {
  destination = each("crusher", "lean")
  with_mine(wide_mine, () => {
    enter_shovel("north", :ore(62), destination)
    expect fetch("t1", 230) == destination
    enter_shovel("north", :ore(62), "rom")
    queue_at("t1", destination)
    expect haul_in(correct("t1", :waste)) == "to_destination: east"
    expect begin("t1", destination) == "409 out_of_step"
    expect correct("t1", :ore(62)).text_at("destination") == destination
  })
}

test "direct feed gives way to the blend rule, and a diverted load isn't called back" {
  with_mine(wide_mine, () => {
    enter_shovel("north", :ore(50), "crusher")
    expect fetch("t1", 230) == "crusher" and fetch("t2", 230) == "rom"
    expect haul_in(correct("t1", :ore(40))) == "to_destination: rom"

    expect haul_in(correct("t1", :ore(62))) == "to_destination: rom"
    enter_stockpile("rom", max_grade: 59)
    expect haul_in(show("t1")) == "to_destination: lean"
  })
}

type Closure = breakdown | broken_truck | lost_road

// t3 is tipping at lean.
fn set_lean_closed(closure: Closure, is_closed: Bool) {
  event = if is_closed { "breakdown" } else { "repair" }
  match closure {
    :breakdown => command("/places/lean/{event}")
    :broken_truck => command("/trucks/t3/{event}")
    :lost_road if is_closed => remove("/roads/north/lean")
    :lost_road => enter_road("north", "lean", 700)
  }
}

test "no truck waits for a closed destination, and only a plan goes back when it opens" {
  closure = each(Closure.all)
  with_mine(wide_mine, () => {
    enter_shovel("north", :ore(62), "lean")
    pull_in("t3", fetch("t3", 230))
    expect fetch("t1", 230) == "lean" and trip_in(ask("t2")) == "north to lean"
    set_lean_closed(closure, true)
    for truck in ["t1", "t2"] { expect show(truck).text_at("destination") == "crusher" }

    (first, second) = (show("t1").text_at("due"), show("t2").text_at("due"))
    move_clock(1m)
    set_lean_closed(closure, false)
    expect_trip("t1", "crusher", first)
    expect_trip("t2", "lean", second)

    command("/places/crusher/breakdown")
    expect haul_in(show("t1")) == "to_destination: lean"
  })
}

test "a diverted load follows the bands, but goes to its own destination if it has to move" {
  is_repaired = each(false, true)
  with_mine(wide_mine, () => {
    enter_stockpile("lean", max_grade: 50)
    enter_shovel("north", :ore(62), "lean")
    for name in ["crusher", "lean"] { command("/places/{name}/breakdown") }
    expect fetch("t1", 230) == "rom"
    if is_repaired { command("/places/lean/repair") }
    enter_stockpile("rich")
    enter_road("north", "rich", 100)
    expect haul_in(show("t1")) == "to_destination: rom"

    enter_stockpile("rom", max_grade: 59)
    expect show("t1").text_at("destination") == if is_repaired { "lean" } else { "rich" }
  })
}

test "when a loading ends as its destination changes, the load keeps the one that it was told" {
  with_mine(wide_mine, () => {
    enter_shovel("north", :ore(62), "lean")
    pull_in("t1", ask("t1").text_at("shovel"))
    (told, _) = simulate(only: [], () => {
      tasks.all(
        () => loaded("t1", 230).text_at("destination"),
        () => enter_shovel("north", :ore(62), "rom"),
      )
    })

    expect told is "lean" | "rom" and show("t1").text_at("destination") == told
    expect trip_in(ask("t2")) == "north to rom"
  })
}

// The bin is on the edge of the range, and t1's rich load is an hour away.
test "the bin that's predicted for a load's arrival overrules direct feed" {
  destination = each(none, some("crusher"))
  with_mine(north_mine.with_bin_at(61), () => {
    enter_shovel("far", :ore(66))
    enter_road("far", "crusher", 3_600)
    command("/places/north/breakdown")
    expect fetch("t1", 230) == "crusher"
    command("/places/far/breakdown")
    command("/places/north/repair")

    enter_shovel("north", :ore(60), destination)
    expect ask("t2").text_at("destination") == "rom" and fetch("t2", 230) == "rom"
  })
}

test "poor ore on direct feed isn't crushed on the strength of rich loads that are far off" {
  destination = each(none, some("crusher"))
  with_mine(bare_mine.with_bin_at(61.2), () => {
    enter_shovel("rich", :ore(68))
    enter_road("rich", "crusher", 1_800)
    for truck in ["t1", "t2"] { expect fetch(truck, 230) == "crusher" }
    command("/places/rich/breakdown")
    enter_shovel("poor", :ore(58), destination)
    enter_road("poor", "crusher", 60)

    for wanted in ["crusher", "rom", "rom", "rom", "rom", "rom"] {
      expect fetch("t3", 230) == wanted
      tip_at("t3", wanted)
    }

    expect blend_field("bin_grade") == "61.03"
    expect destination_of("poor") == destination
  })
}

// t1's 60.2% moves the bin toward the range, but wouldn't if a load of south's 66% were counted.
fn send_t1_to_poor_bin() {
  enter_shovel("north", :ore(60.2))
  expect fetch("t1", 230) == "crusher"
  command("/places/north/breakdown")
}

test "a plan doesn't turn a load on board away, though the load that comes of it may" {
  (first, second) = each((some("rom"), some("crusher")), (some("rom"), none), (none, none))
  with_mine(one_road_mine.with_bin_at(60), () => {
    send_t1_to_poor_bin()
    due = show("t1").text_at("due")
    enter_shovel("south", :ore(66), first)
    enter_road("south", "crusher", 800)
    expect trip_in(ask("t2")) == "south to {first else "crusher"}"
    enter_shovel("south", :ore(66), second)
    expect trip_in(show("t2")) == "south to crusher"
    expect_trip("t1", "crusher", due)

    expect fetch("t2", 230) == "crusher" and show("t1").text_at("destination") == "rom"
  })
}

test "a plan doesn't take the crusher from a loaded truck that asks again, or aborts its tip" {
  is_tipping = each(false, true)
  with_mine(one_road_mine.with_bin_at(60), () => {
    send_t1_to_poor_bin()
    if is_tipping { pull_in("t1", "crusher") }
    enter_shovel("south", :ore(66))
    enter_road("south", "crusher", 800)
    expect trip_in(ask("t2")) == "south to crusher"

    if is_tipping { command("/trucks/t1/abort") } else { _ = ask("t1", "rom") }
    expect haul_in(show("t1")) == "to_destination: crusher"
    expect trip_in(show("t2")) == "south to crusher"
  })
}

test "a plan gives way to a corrected load, unless that fails the rule without it" {
  with_mine(one_road_mine.with_bin_at(61.2), () => {
    expect fetch("t1", 230) == "crusher"
    enter_shovel("north", :ore(58))
    expect trip_in(ask("t2")) == "north to crusher"

    expect correct("t1", :ore(59)).text_at("destination") == "crusher"
    expect trip_in(show("t2")) == "north to rom"
    expect correct("t1", :ore(57)).text_at("destination") == "rom"
  })
}

// t1's 58.5% fails the rule only while t2's load counts, or t3's plan.
test "a plan gives way to a corrected load that fits once those that relied on it are gone" {
  with_mine(one_road_mine, () => {
    enter_crusher(min_grade: 61.8, bin_grade: 62)
    for (truck, grade) in [("t1", Grade(66)), ("t2", Grade(55.4))] {
      enter_shovel("north", :ore(grade))
      expect fetch(truck, 230) == "crusher"
    }

    enter_shovel("north", :ore(61.65))
    enter_truck("t3", 1_000)
    expect trip_in(ask("t3")) == "north to crusher"
    due = show("t1").text_at("due")

    expect correct("t1", :ore(58.5)).status() == 200
    expect_trip("t1", "crusher", due)
    for truck in ["t2", "t3"] { expect show(truck).text_at("destination") == "rom" }
  })
}

// t1 and then t2 are sent to load 58% for the crusher, and both are overdue at their next stop.
fn send_two_and_let_them_run_late(are_loaded: Bool) {
  enter_shovel("north", :ore(58))
  enter_road("north", "crusher", 3)
  for truck in ["t1", "t2"] {
    expect (if are_loaded { fetch(truck, 230) } else { ask(truck).text_at("destination") })
      == "crusher"
  }

  move_clock(4s)
}

test "a truck that's queued keeps the crusher, and not one that's late or came after it" {
  (are_loaded, has_t1_arrived) = (each(true, false), each(false, true))
  (stop, queued) = if are_loaded {
    ("crusher", "queued_to_tip")
  } else {
    ("north", "queued_to_load")
  }

  with_mine(one_road_mine, () => {
    send_two_and_let_them_run_late(are_loaded)
    queue_at("t2", stop)
    move_clock(100ms)
    if has_t1_arrived { queue_at("t1", stop) }

    enter_crusher(min_grade: 61.7, bin_grade: 62)
    expect show("t1").text_at("destination") == "rom"
    expect haul_in(show("t2")) == "{queued}: crusher"
  })
}

test "when a new grade leaves room for one plan, it goes to the truck that's nearest to its load" {
  has_begun = each(false, true)
  with_mine(one_road_mine, () => {
    send_two_and_let_them_run_late(are_loaded: false)
    queue_at("t2", "north")
    if has_begun {
      queue_at("t1", "north")
      move_clock(1s)
      expect begin("t2", "north") == "200 loading"
    }

    enter_shovel("north", :ore(50))
    expect trip_in(show("t1")) == "north to rom" and trip_in(show("t2")) == "north to crusher"
  })
}

// No load fits the new range while t3's large one counts. Without that, there's room for one.
test "of the loads that lose the crusher, the nearest is the first to get it back" {
  with_mine(one_road_mine, () => {
    enter_shovel("north", :ore(58))
    for (truck, tonnes) in [("t1", 230), ("t2", 230), ("t3", 500)] {
      expect fetch(truck, Tonnes(tonnes)) == "crusher"
    }

    for truck in ["t3", "t2"] {
      move_clock(1s)
      queue_at(truck, "crusher")
    }

    enter_crusher(min_grade: 61.7, bin_grade: 62)
    for truck in ["t1", "t3"] { expect show(truck).text_at("destination") == "rom" }
    expect haul_in(show("t2")) == "queued_to_tip: crusher"
  })
}

// No load fits the first range while t3's large one counts, so t1 and t2 are both tried again.
test "a truck keeps its order of arrival at the crusher through a new range" {
  with_mine(one_road_mine, () => {
    enter_shovel("north", :ore(58))
    for (truck, tonnes) in [("t3", 600), ("t2", 200), ("t1", 200)] {
      expect fetch(truck, Tonnes(tonnes)) == "crusher"
      queue_at(truck, "crusher")
      move_clock(100ms)
    }

    enter_crusher(min_grade: 61.6, bin_grade: 62)
    expect statuses_of(["t3", "t2", "t1"]) == ["to_destination", "queued_to_tip", "queued_to_tip"]
    enter_crusher(min_grade: 61.7, bin_grade: 62)
    expect statuses_of(["t3", "t2", "t1"]) == ["to_destination", "queued_to_tip", "to_destination"]
  })
}

fn load_and_tip_together() -> (Reply, Reply) {
  tasks.all(() => send_once("t1", "tipped", ""), () => send_once("t2", "loaded", `{"tonnes":180}`))
}

// This runs many times, each with a different crash, power loss or disk fault.
test "whatever fails, no tonne is lost or counted twice" {
  set_time_limit(120s)
  with_mine(small_mine, () => {
    pull_in("t1", fetch("t1", 200))
    pull_in("t2", ask("t2").text_at("shovel"))
    (tip, load) = simulate(() => load_and_tip_together())
    if tip.end is :status(200) { expect show("t1").text_at("status") == "parked" }
    if load.end is :status(200) { expect show("t2").json_at("load.tonnes") == "180.0" }

    // A truck that got no reply can't tell whether it was heard, so it reports again.
    (tip_again, load_again) = load_and_tip_together()
    expect tip_again.status() == 200 and load_again.status() == 200
    expect controller().get("/tonnes").body
      == `{"loaded":380.0,"on_trucks":180.0,"tipped":{"crusher":200.0}}`
    expect controller().get("/shifts/current").int_at("loads") == 1
    expect blend_field("bin_grade") == "61.33"
  })
}

fn with_small_mine(scene: fn()) { with_mine(small_mine, scene) }

// To the next two tests, each truck is a customer. It goes once around the cycle, so that they know
// a request that works for each route.
fn set_up_truck(name: Str) -> Customer {
  enter_shovel("low", :waste)
  enter_shovel("low", :ore(59), "rom")
  enter_shovel("low", :ore(59))
  enter_stockpile("rom")
  enter_truck(name, 200)
  command("/trucks/{name}/breakdown")
  command("/trucks/{name}/repair")
  pull_in(name, ask(name).text_at("shovel"))
  expect abort(name).status() == 200
  tip_at(name, fetch(name, 200))
  _ = fetch(name, 200)
  expect correct(name, :waste).status() == 200
  pull_in(name, correct(name, :ore(59), 200).text_at("destination"))
  enter_stockpile(
    "rom",
    stock_tonnes: 1_000,
    stock_grade: 62,
    min_grade: 50,
    max_grade: 70,
    load_seconds: 120,
  )
  Customer {
    people: [client(name)],
    staff: [controller()],
    staff_only: [
      "/* except /healthz /trucks/*",
      "GET /trucks",
      "PUT DELETE /trucks/:name",
      "/trucks/:name/load",
      "/trucks/:name/repair",
    ],
  }
}

test "each route keeps trucks apart, and the controllers' routes refuse them" {
  set_time_limit(5m)
  access_test.run(with_small_mine, set_up_truck)
}

fn set_up_with_controller(name: Str) -> Customer {
  Customer { people: [controller()] + set_up_truck(name).people }
}

// This fails if any request breaks a rule in state.stet, causes a panic or gets a 500.
test "no sequence of requests breaks a rule" (seed: request_search.Seed) {
  set_time_limit(5m)
  request_search.run(with_small_mine, seed, set_up_with_controller)
}
