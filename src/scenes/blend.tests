// Which loads and plans get the room in the crusher's blend, and which lose it.
import tasks
import server/scenarios { move_clock }
import ../units { Grade, Tonnes }
import ./mines { one_road_mine, small_mine, with_mine }
import ./steps {
  abort, ask, begin, command, controller, correct, enter_crusher, enter_road, enter_shovel,
  enter_truck, expect_trip, fetch, haul_in, loaded, pull_in, queue_at, remove, show, statuses_of,
  trip_in,
}

with scenarios

// The bin is on the edge of the range, so t1's 58% may come only because t2's 66% does. Both are
// queued at the crusher.
fn queue_poor_load_behind_rich_one() {
  enter_crusher(bin_tonnes: 1_000, bin_grade: 61)
  for (truck, grade) in [("t2", Grade(66)), ("t1", Grade(58))] {
    enter_shovel("low", :ore(grade))
    expect fetch(truck, 200) == "crusher"
    queue_at(truck, "crusher")
  }
}

// t1's 60.2% moves the bin toward the range, but wouldn't if a load of south's 66% were counted.
fn send_t1_to_poor_bin() {
  enter_shovel("north", :ore(60.2))
  expect fetch("t1", 230) == "crusher"
  command("/places/north/breakdown")
}

// t1 and then t2 are sent to load 58% for the crusher, and both are overdue at their next stop.
fn send_two_and_let_them_run_late(are_loaded: Bool) {
  enter_shovel("north", :ore(58))
  enter_road("north", "crusher", 3)
  for truck in ["t1", "t2"] {
    expect (if are_loaded { fetch(truck, 230) } else { ask(truck).text_at("destination") })
      == "crusher"
  }

  move_clock(4s)
}

// The new range has room for t2's 50 t of 58%, but not for t1's 200 t. t2 is behind t1, so it's the
// first to be looked at, while t1 still counts.
fn narrow_the_range() {
  enter_crusher(min_grade: 61.5, bin_tonnes: 1_000)
  expect show("t1").text_at("destination") == "rom"
  expect show("t2").text_at("destination") == "crusher"
}

fn send_large_load_and_small_one() {
  enter_truck("t2", 50)
  expect fetch("t1", 200) == "crusher" and fetch("t2", 50) == "crusher"
}

// ## Loads that fit, and loads that stop fitting

test "when trucks ask at once, only one gets the last room in the blend" {
  with_mine(small_mine, () => {
    trips = simulate(only: [], () => tasks.map(["t1", "t2", "t3"], truck => trip_in(ask(truck))))
    expect trips.sorted() == ["low to crusher", "low to rom", "low to rom"]
  })
}

test "a load that is heavier than planned is diverted if the blend would drift" {
  with_mine(small_mine, () => {
    expect ask("t1").text_at("destination") == "crusher"
    expect fetch("t1", 333.4) == "rom"
    expect fetch("t2", 333.3) == "crusher"
  })
}

test "a new range diverts a load on its way, but not one that is being tipped" {
  with_mine(small_mine, () => {
    expect fetch("t1", 100) == "crusher" and fetch("t2", 100) == "crusher"
    pull_in("t1", "crusher")
    enter_crusher(min_grade: 62, bin_tonnes: 1_000)
    expect show("t1").text_at("status") == "tipping"
    expect show("t2").text_at("destination") == "rom"

    expect abort("t1").text_at("destination") == "rom"
  })
}

test "a load that a newer one has made unwanted is diverted before it can begin" {
  with_mine(small_mine, () => {
    enter_crusher(bin_tonnes: 1_000, bin_grade: 57.5)
    expect fetch("t1", 200) == "crusher"
    queue_at("t1", "crusher")

    // With t2's 66% counted, the blend is 58.9%, and t1's 58% would pull it away from the range.
    enter_shovel("high", :ore(66))
    enter_road("high", "crusher", 600)
    expect trip_in(ask("t2")) == "high to crusher"
    expect show("t1").text_at("status") == "queued_to_tip"
    expect fetch("t2", 200) == "crusher"
    expect begin("t1", "crusher") == "409 out_of_step"
    expect show("t1").text_at("destination") == "rom"
  })
}

test "a load stays for the crusher when the one that it relies on aborts, and is sent back" {
  with_mine(small_mine, () => {
    queue_poor_load_behind_rich_one()
    expect begin("t2", "crusher") == "200 tipping"
    expect abort("t2").text_at("destination") == "crusher"
    expect show("t1").text_at("destination") == "crusher"
    expect show("t1").text_at("status") == "queued_to_tip"
  })
}

test "a load stays for the crusher when a plan that it relies on comes true" {
  with_mine(small_mine, () => {
    enter_crusher(bin_tonnes: 1_000, bin_grade: 58)
    enter_shovel("low", :ore(59.5))
    enter_shovel("high", :ore(66))
    enter_road("high", "crusher", 3_600)
    enter_truck("t3", 500)
    command("/places/low/breakdown")
    expect trip_in(ask("t2")) == "high to crusher" and trip_in(ask("t3")) == "high to crusher"

    // With both of those, t1's 59.5% leaves the blend in range. With only t3's, it doesn't.
    command("/places/low/repair")
    expect fetch("t1", 200) == "crusher" and show("t1").text_at("load.shovel") == "low"
    pull_in("t2", "high")
    expect loaded("t2", 200).text_at("destination") == "crusher"
    expect show("t1").text_at("destination") == "crusher"
  })
}

test "a plan for a stockpile is offered the crusher once it's loaded, or its shovel names that" {
  is_named = each(false, true)
  with_mine(one_road_mine, () => {
    enter_shovel("north", :ore(50))
    expect trip_in(ask("t1")) == "north to crusher" and trip_in(ask("t2")) == "north to rom"
    due = show("t2").text_at("due")
    move_clock(1m)
    remove("/trucks/t1")
    expect_trip("t2", "rom", due)

    if is_named {
      enter_shovel("north", :ore(50), "crusher")
      expect_trip("t2", "crusher", due)
    } else {
      pull_in("t2", "north")
      expect haul_in(loaded("t2", 230)) == "to_destination: crusher"
    }
  })
}

test "a new payload makes a new plan, and the truck is still due when it was" {
  with_mine(one_road_mine, () => {
    enter_shovel("north", :ore(50))
    expect trip_in(ask("t1")) == "north to crusher"
    due = show("t1").text_at("due")
    move_clock(1m)
    enter_truck("t1", 363.7)
    expect_trip("t1", "rom", due)
    enter_truck("t1", 363.6)
    expect_trip("t1", "crusher", due)
  })
}

// ## Plans give way to loads on board

test "a plan doesn't turn a load on board away, though the load that comes of it may" {
  (first, second) = each((some("rom"), some("crusher")), (some("rom"), none), (none, none))
  with_mine(one_road_mine.with_bin_at(60), () => {
    send_t1_to_poor_bin()
    due = show("t1").text_at("due")
    enter_shovel("south", :ore(66), first)
    enter_road("south", "crusher", 800)
    expect trip_in(ask("t2")) == "south to {first else "crusher"}"
    enter_shovel("south", :ore(66), second)
    expect trip_in(show("t2")) == "south to crusher"
    expect_trip("t1", "crusher", due)

    expect fetch("t2", 230) == "crusher" and show("t1").text_at("destination") == "rom"
  })
}

test "a plan doesn't take the crusher from a loaded truck that asks again, or aborts its tip" {
  is_tipping = each(false, true)
  with_mine(one_road_mine.with_bin_at(60), () => {
    send_t1_to_poor_bin()
    if is_tipping { pull_in("t1", "crusher") }
    enter_shovel("south", :ore(66))
    enter_road("south", "crusher", 800)
    expect trip_in(ask("t2")) == "south to crusher"

    if is_tipping { command("/trucks/t1/abort") } else { _ = ask("t1", "rom") }
    expect haul_in(show("t1")) == "to_destination: crusher"
    expect trip_in(show("t2")) == "south to crusher"
  })
}

test "a plan gives way to a corrected load, unless that fails the rule without it" {
  with_mine(one_road_mine.with_bin_at(61.2), () => {
    expect fetch("t1", 230) == "crusher"
    enter_shovel("north", :ore(58))
    expect trip_in(ask("t2")) == "north to crusher"

    expect correct("t1", :ore(59)).text_at("destination") == "crusher"
    expect trip_in(show("t2")) == "north to rom"
    expect correct("t1", :ore(57)).text_at("destination") == "rom"
  })
}

// t1's 58.5% fails the rule only while t2's load counts, or t3's plan.
test "a plan gives way to a corrected load that fits once those that relied on it are gone" {
  with_mine(one_road_mine, () => {
    enter_crusher(min_grade: 61.8, bin_grade: 62)
    for (truck, grade) in [("t1", Grade(66)), ("t2", Grade(55.4))] {
      enter_shovel("north", :ore(grade))
      expect fetch(truck, 230) == "crusher"
    }

    enter_shovel("north", :ore(61.65))
    enter_truck("t3", 1_000)
    expect trip_in(ask("t3")) == "north to crusher"
    due = show("t1").text_at("due")

    expect correct("t1", :ore(58.5)).status() == 200
    expect_trip("t1", "crusher", due)
    for truck in ["t2", "t3"] { expect show(truck).text_at("destination") == "rom" }
  })
}

// ## The nearest truck keeps the crusher

test "a truck that's queued keeps the crusher, and not one that's late or came after it" {
  (are_loaded, has_t1_arrived) = (each(true, false), each(false, true))
  (stop, queued) = if are_loaded {
    ("crusher", "queued_to_tip")
  } else {
    ("north", "queued_to_load")
  }

  with_mine(one_road_mine, () => {
    send_two_and_let_them_run_late(are_loaded)
    queue_at("t2", stop)
    move_clock(100ms)
    if has_t1_arrived { queue_at("t1", stop) }

    enter_crusher(min_grade: 61.7, bin_grade: 62)
    expect show("t1").text_at("destination") == "rom"
    expect haul_in(show("t2")) == "{queued}: crusher"
  })
}

test "when a new grade leaves room for one plan, it goes to the truck that's nearest to its load" {
  has_begun = each(false, true)
  with_mine(one_road_mine, () => {
    send_two_and_let_them_run_late(are_loaded: false)
    queue_at("t2", "north")
    if has_begun {
      queue_at("t1", "north")
      move_clock(1s)
      expect begin("t2", "north") == "200 loading"
    }

    enter_shovel("north", :ore(50))
    expect trip_in(show("t1")) == "north to rom" and trip_in(show("t2")) == "north to crusher"
  })
}

// No load fits the new range while t3's large one counts. Without that, there's room for one.
test "of the loads that lose the crusher, the nearest is the first to get it back" {
  with_mine(one_road_mine, () => {
    enter_shovel("north", :ore(58))
    for (truck, tonnes) in [("t1", 230), ("t2", 230), ("t3", 500)] {
      expect fetch(truck, Tonnes(tonnes)) == "crusher"
    }

    for truck in ["t3", "t2"] {
      move_clock(1s)
      queue_at(truck, "crusher")
    }

    enter_crusher(min_grade: 61.7, bin_grade: 62)
    for truck in ["t1", "t3"] { expect show(truck).text_at("destination") == "rom" }
    expect haul_in(show("t2")) == "queued_to_tip: crusher"
  })
}

// ## A truck that keeps the crusher keeps its progress

test "a truck that a change leaves for the same place is still queued there" {
  with_mine(small_mine, () => {
    send_large_load_and_small_one()
    for truck in ["t1", "t2"] { queue_at(truck, "crusher") }
    move_clock(20s)
    narrow_the_range()
    move_clock(30s)
    expect begin("t2", "crusher") == "200 tipping"
    expect controller().get("/shifts/current").int_at("waiting_seconds.at_destinations") == 20 + 50
  })
}

test "a truck that a change leaves for the same place is still due when it was" {
  with_mine(small_mine, () => {
    send_large_load_and_small_one()
    due = show("t2").text_at("due")
    move_clock(9m)
    narrow_the_range()
    expect show("t2").text_at("due") == due
  })
}

// No load fits the first range while t3's large one counts, so t1 and t2 are both tried again.
test "a truck keeps its order of arrival at the crusher through a new range" {
  with_mine(one_road_mine, () => {
    enter_shovel("north", :ore(58))
    for (truck, tonnes) in [("t3", 600), ("t2", 200), ("t1", 200)] {
      expect fetch(truck, Tonnes(tonnes)) == "crusher"
      queue_at(truck, "crusher")
      move_clock(100ms)
    }

    enter_crusher(min_grade: 61.6, bin_grade: 62)
    expect statuses_of(["t3", "t2", "t1"]) == ["to_destination", "queued_to_tip", "queued_to_tip"]
    enter_crusher(min_grade: 61.7, bin_grade: 62)
    expect statuses_of(["t3", "t2", "t1"]) == ["to_destination", "queued_to_tip", "to_destination"]
  })
}
