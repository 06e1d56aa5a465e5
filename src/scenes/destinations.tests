// A shovel's destination, which its loads go to if they can.
import tasks
import server/scenarios { kill, move_clock, start }
import ../units { Material }
import ./mines { bare_mine, north_mine, one_road_mine, wide_mine, with_mine }
import ./steps {
  ask, begin, blend_field, client, command, controller, correct, destination_of, enter_road,
  enter_shovel, enter_stockpile, expect_trip, fetch, field_of, haul_in, loaded, outcome_of, pull_in,
  queue_at, remove, shovel_form, show, stock_at, task_in, tip_at, trip_in,
}

with scenarios

fn expect_both_for_crusher() {
  expect destination_of("north") is none
  for truck in ["t1", "t2"] { expect show(truck).text_at("destination") == "crusher" }
}

type Closure = breakdown | broken_truck | lost_road

// t3 is tipping at lean.
fn set_lean_closed(closure: Closure, is_closed: Bool) {
  event = if is_closed { "breakdown" } else { "repair" }
  match closure {
    :breakdown => command("/places/lean/{event}")
    :broken_truck => command("/trucks/t3/{event}")
    :lost_road if is_closed => remove("/roads/north/lean")
    :lost_road => enter_road("north", "lean", 700)
  }
}

test "a shovel shows its destination, until that's left out or removed" {
  destination = each("crusher", "lean", "west")
  with_mine(wide_mine, () => {
    enter_shovel("north", :ore(62), destination)
    kill()
    start([])
    expect destination_of("north") == destination
    enter_shovel("north", :ore(62))
    expect destination_of("north") is none

    enter_shovel("north", :ore(62), destination)
    enter_shovel("south", :ore(62), "rom")
    remove("/places/{destination}")
    expect destination_of("north") is none and destination_of("south") == "rom"
  })
}

test "a destination needs a controller and a place to tip at, or the entry changes nothing" {
  with_mine(wide_mine, () => {
    enter_shovel("north", :ore(62), "rom")
    enter_shovel("south", :ore(62))
    before = controller().get("/places").body

    unknown = controller().put("/shovels/north", shovel_form(:ore(60), "nowhere"))
    expect outcome_of(unknown) == "400 unknown_place"
    for name in ["north", "south", ""] {
      expect controller().put("/shovels/north", shovel_form(:ore(60), name)).status() == 400
    }

    expect controller().put("/shovels/new", shovel_form(:ore(62), "new")).status() == 400
    expect client("t1").put("/shovels/north", shovel_form(:ore(60), "lean")).status() == 403
    expect field_of("north", "grade") == "62.00" and destination_of("north") == "rom"
    expect controller().get("/places").body == before
  })
}

test "ore goes to its shovel's destination, though the crusher would take it" {
  with_mine(wide_mine, () => {
    enter_shovel("north", :ore(62), "lean")
    expect trip_in(ask("t1")) == "north to lean"
    pull_in("t1", "north")
    expect haul_in(loaded("t1", 230)) == "to_destination: lean"
    expect show("t1").text_at("due").starts_with("2027-03-01T09:11:40")
    tip_at("t1", "lean")
    expect stock_at("lean") == "230.0 at 62.00"

    enter_shovel("north", :ore(62))
    expect trip_in(ask("t1")) == "north to crusher"
  })
}

test "waste goes to its shovel's destination, though another dump is quicker" {
  with_mine(wide_mine, () => {
    enter_shovel("north", :waste, "west")
    expect trip_in(ask("t1")) == "north to west" and fetch("t1", 230) == "west"
    tip_at("t1", "west")
    expect controller().get("/shifts/current").json_at("tonnes.dumps") == "230.0"

    enter_shovel("north", :waste)
    expect trip_in(ask("t1")) == "north to east"
  })
}

test "a load keeps its destination against a nearer band, a new entry, a correction and a restart" {
  with_mine(wide_mine, () => {
    enter_stockpile("rom", min_grade: 62)
    enter_stockpile("lean", max_grade: 59)
    enter_shovel("north", :ore(62), "lean")
    expect trip_in(ask("t1")) == "north to lean" and fetch("t1", 230) == "lean"
    due = show("t1").text_at("due")
    move_clock(1m)

    enter_shovel("north", :ore(62))
    expect_trip("t1", "lean", due)
    expect correct("t1", :ore(63)).status() == 200
    expect_trip("t1", "lean", due)
    kill()
    start([])
    expect_trip("t1", "lean", due)
    expect trip_in(ask("t2")) == "north to crusher"
    expect_trip("t1", "lean", due)
  })
}

test "a new destination changes the plans of empty trucks, and no load on board" {
  with_mine(wide_mine, () => {
    expect fetch("t1", 230) == "crusher" and trip_in(ask("t2")) == "north to crusher"
    (first, second) = (show("t1").text_at("due"), show("t2").text_at("due"))
    move_clock(1m)
    enter_shovel("north", :ore(62), "rom")
    expect_trip("t1", "crusher", first)
    expect_trip("t2", "rom", second)

    pull_in("t2", "north")
    expect haul_in(loaded("t2", 230)) == "to_destination: rom"
    enter_shovel("north", :ore(62), "crusher")
    expect haul_in(show("t2")) == "to_destination: rom"
    tip_at("t1", "crusher")
    expect trip_in(ask("t1")) == "north to crusher"
  })
}

test "a truck that's queued or loading follows each change of its shovel's destination" {
  with_mine(wide_mine, () => {
    for truck in ["t1", "t2"] { _ = ask(truck) }
    pull_in("t1", "north")
    queue_at("t2", "north")
    for destination in [some("rom"), some("lean"), none, some("lean")] {
      enter_shovel("north", :ore(62), destination)
      expect task_in(show("t1")) == "loading: north to {destination else "crusher"}"
      expect task_in(show("t2")) == "queued_to_load: north to {destination else "crusher"}"
    }

    expect haul_in(loaded("t1", 230)) == "to_destination: lean"
  })
}

test "a destination wins a shovel no trucks from one whose trip is more useful" {
  (destination, trip) = each((none, "north to crusher"), (some("rom"), "south to crusher"))
  with_mine(wide_mine, () => {
    enter_shovel("south", :ore(62))
    enter_road("south", "crusher", 800)
    enter_shovel("north", :ore(62), destination)
    expect trip_in(ask("t1")) == trip
  })
}

test "removing a place drops it from shovels and loads, and a new one doesn't inherit them" {
  with_mine(wide_mine, () => {
    enter_shovel("north", :ore(62), "lean")
    expect fetch("t1", 230) == "lean" and trip_in(ask("t2")) == "north to lean"
    remove("/places/lean")
    expect_both_for_crusher()
    enter_stockpile("lean")
    enter_road("north", "lean", 700)
    expect_both_for_crusher()

    command("/places/crusher/breakdown")
    expect haul_in(show("t1")) == "to_destination: rom" and trip_in(show("t2")) == "north to rom"
  })
}

test "a removed place is dropped from a load that's on a broken truck, or is being tipped" {
  is_tipping = each(false, true)
  with_mine(wide_mine, () => {
    enter_shovel("north", :ore(62), "lean")
    command("/places/lean/breakdown")
    expect fetch("t1", 230) == "crusher"
    if is_tipping { pull_in("t1", "crusher") } else { command("/trucks/t1/breakdown") }

    remove("/places/lean")
    enter_stockpile("lean")
    enter_road("north", "lean", 700)
    command(if is_tipping { "/trucks/t1/abort" } else { "/trucks/t1/repair" })
    expect haul_in(show("t1")) == "to_destination: crusher"
  })
}

test "a destination that doesn't take a shovel's material is passed over" {
  (destination, material, chosen) = each(
    ("crusher", Material.waste, "east"),
    ("lean", Material.waste, "east"),
    ("west", Material.ore(62), "crusher"),
  )

  with_mine(wide_mine, () => {
    enter_shovel("north", material, destination)
    expect ask("t1").text_at("destination") == chosen and fetch("t1", 230) == chosen
  })
}

test "a load that's corrected to waste leaves its destination, and returns if it's ore again" {
  destination = each("crusher", "lean")
  with_mine(wide_mine, () => {
    enter_shovel("north", :ore(62), destination)
    expect fetch("t1", 230) == destination
    enter_shovel("north", :ore(62), "rom")
    queue_at("t1", destination)
    expect haul_in(correct("t1", :waste)) == "to_destination: east"
    expect begin("t1", destination) == "409 out_of_step"
    expect correct("t1", :ore(62)).text_at("destination") == destination
  })
}

test "no truck waits for a closed destination, and only a plan goes back when it opens" {
  closure = each(Closure.all)
  with_mine(wide_mine, () => {
    enter_shovel("north", :ore(62), "lean")
    pull_in("t3", fetch("t3", 230))
    expect fetch("t1", 230) == "lean" and trip_in(ask("t2")) == "north to lean"
    set_lean_closed(closure, true)
    for truck in ["t1", "t2"] { expect show(truck).text_at("destination") == "crusher" }

    (first, second) = (show("t1").text_at("due"), show("t2").text_at("due"))
    move_clock(1m)
    set_lean_closed(closure, false)
    expect_trip("t1", "crusher", first)
    expect_trip("t2", "lean", second)

    command("/places/crusher/breakdown")
    expect haul_in(show("t1")) == "to_destination: lean"
  })
}

test "a diverted load follows the bands, but goes to its own destination if it has to move" {
  is_repaired = each(false, true)
  with_mine(wide_mine, () => {
    enter_stockpile("lean", max_grade: 50)
    enter_shovel("north", :ore(62), "lean")
    for name in ["crusher", "lean"] { command("/places/{name}/breakdown") }
    expect fetch("t1", 230) == "rom"
    if is_repaired { command("/places/lean/repair") }
    enter_stockpile("rich")
    enter_road("north", "rich", 100)
    expect haul_in(show("t1")) == "to_destination: rom"

    enter_stockpile("rom", max_grade: 59)
    expect show("t1").text_at("destination") == if is_repaired { "lean" } else { "rich" }
  })
}

test "when a loading ends as its destination changes, the load keeps the one that it was told" {
  with_mine(one_road_mine.with_only(["t1", "t2"]), () => {
    enter_stockpile("lean")
    enter_road("north", "lean", 700)
    enter_shovel("north", :ore(62), "lean")
    pull_in("t1", ask("t1").text_at("shovel"))
    (told, _) = simulate(only: [], () => {
      tasks.all(
        () => loaded("t1", 230).text_at("destination"),
        () => enter_shovel("north", :ore(62), "rom"),
      )
    })

    expect told is "lean" | "rom" and show("t1").text_at("destination") == told
    expect trip_in(ask("t2")) == "north to rom"
  })
}

// ## Direct feed, which is the destination `crusher`

test "direct feed gives way to the blend rule, and a diverted load isn't called back" {
  with_mine(wide_mine, () => {
    enter_shovel("north", :ore(50), "crusher")
    expect fetch("t1", 230) == "crusher" and fetch("t2", 230) == "rom"
    expect haul_in(correct("t1", :ore(40))) == "to_destination: rom"

    expect haul_in(correct("t1", :ore(62))) == "to_destination: rom"
    enter_stockpile("rom", max_grade: 59)
    expect haul_in(show("t1")) == "to_destination: lean"
  })
}

// The bin is on the edge of the range, and t1's rich load is an hour away.
test "the bin that's predicted for a load's arrival overrules direct feed" {
  destination = each(none, some("crusher"))
  with_mine(north_mine.with_bin_at(61), () => {
    enter_shovel("far", :ore(66))
    enter_road("far", "crusher", 3_600)
    command("/places/north/breakdown")
    expect fetch("t1", 230) == "crusher"
    command("/places/far/breakdown")
    command("/places/north/repair")

    enter_shovel("north", :ore(60), destination)
    expect ask("t2").text_at("destination") == "rom" and fetch("t2", 230) == "rom"
  })
}

test "poor ore on direct feed isn't crushed on the strength of rich loads that are far off" {
  destination = each(none, some("crusher"))
  with_mine(bare_mine.with_bin_at(61.2), () => {
    enter_shovel("rich", :ore(68))
    enter_road("rich", "crusher", 1_800)
    for truck in ["t1", "t2"] { expect fetch(truck, 230) == "crusher" }
    command("/places/rich/breakdown")
    enter_shovel("poor", :ore(58), destination)
    enter_road("poor", "crusher", 60)

    for wanted in ["crusher", "rom", "rom", "rom", "rom", "rom"] {
      expect fetch("t3", 230) == wanted
      tip_at("t3", wanted)
    }

    expect blend_field("bin_grade") == "61.03"
    expect destination_of("poor") == destination
  })
}
