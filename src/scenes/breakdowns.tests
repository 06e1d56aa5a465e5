// Trucks are reassigned when a place or a truck breaks down, or a road is closed.
import tasks
import server/scenarios { move_clock }
import ./mines { one_road_mine, small_mine, with_mine }
import ./steps {
  ask, begin, break_down, client, command, controller, enter_road, enter_shovel, expect_trip, fetch,
  field_of, haul_in, loaded, outcome_of, pull_in, queue_at, remove, show,
}

with scenarios

fn enter_high_shovel() {
  enter_shovel("high", :ore(66))
  enter_road("high", "crusher", 600)
}

test "a broken shovel's trucks go to another, but one that is being loaded can finish" {
  with_mine(small_mine, () => {
    for truck in ["t1", "t2", "t3"] { _ = ask(truck) }
    pull_in("t1", "low")
    queue_at("t2", "low")
    enter_high_shovel()
    command("/places/low/breakdown")

    expect show("t2").text_at("shovel") == "high" and show("t3").text_at("shovel") == "high"
    expect begin("t2", "low") == "409 out_of_step"
    expect loaded("t1", 80).json_at("load.tonnes") == "80.0"

    // Entering a new grade doesn't repair it.
    enter_shovel("low", :ore(59))
    expect field_of("low", "is_down") == "true"
  })
}

test "a broken crusher's loads go to a stockpile, or wait on their trucks" {
  with_mine(small_mine, () => {
    expect fetch("t1", 200) == "crusher"
    queue_at("t1", "crusher")
    command("/places/crusher/breakdown")
    expect show("t1").text_at("destination") == "rom"
    expect begin("t1", "crusher") == "409 out_of_step"

    command("/places/rom/breakdown")
    expect show("t1").text_at("status") == "waiting"
      and show("t1").json_at("load.tonnes") == "200.0"
    command("/places/crusher/repair")
    expect show("t1").text_at("destination") == "crusher"
  })
}

test "a broken truck keeps its load, and a load that relied on it is diverted" {
  with_mine(small_mine, () => {
    expect fetch("t1", 200) == "crusher"
    enter_high_shovel()
    expect fetch("t2", 200) == "crusher" and show("t2").text_at("load.shovel") == "high"
    command("/places/high/breakdown")
    expect fetch("t3", 200) == "crusher"

    broken = break_down("t2")
    expect broken.text_at("status") == "waiting" and broken.json_at("load.tonnes") == "200.0"
    expect [show("t1"), show("t3")].map(reply => reply.text_at("destination")).sorted()
      == ["crusher", "rom"]
    expect ask("t2").text_at("error") == "broken_down"

    expect client("t2").post("/trucks/t2/repair", "").status() == 403
    command("/trucks/t2/repair")
    expect show("t2").text_at("destination") == "crusher"
  })
}

test "a silent truck's load counts toward the blend until its breakdown is reported" {
  with_mine(one_road_mine.with_bin_at(61), () => {
    enter_shovel("north", :ore(68))
    expect fetch("t1", 230) == "crusher"
    move_clock(2h)
    enter_shovel("north", :ore(58))
    expect fetch("t2", 230) == "crusher"

    command("/trucks/t1/breakdown")
    expect haul_in(show("t2")) == "to_destination: rom"
    command("/trucks/t1/repair")
    expect haul_in(show("t1")) == "to_destination: crusher"
    expect haul_in(show("t2")) == "to_destination: rom"
  })
}

test "a broken truck keeps its last place in use, and its time broken down isn't waiting" {
  with_mine(one_road_mine, () => {
    move_clock(2h)  // The scene began an hour before a handover, and has to stay in one shift.
    expect fetch("t1", 230) == "crusher" and break_down("t1").status() == 200
    move_clock(1h)
    expect outcome_of(controller().delete("/places/north")) == "409 in_use"

    for place in ["crusher", "rom"] { command("/places/{place}/breakdown") }
    expect outcome_of(controller().post("/trucks/t1/repair", "")) == "200 waiting"
    move_clock(1m)
    expect controller().get("/shifts/current").int_at("waiting_seconds.unassigned") == 60
  })
}

test "a new road time leaves a trip as it was, and a diversion is timed from the last place" {
  with_mine(one_road_mine, () => {
    expect fetch("t1", 230) == "crusher"
    due = show("t1").text_at("due")
    move_clock(5m)
    enter_road("north", "crusher", 900)
    expect_trip("t1", "crusher", due)

    // The scene began at 09:00, so the breakdown is at 09:05:00, and 960 s later is 09:21:00.
    command("/places/crusher/breakdown")
    truck = show("t1")
    expect truck.text_at("destination") == "rom" and truck.text_at("last_place") == "north"
    expect truck.text_at("due").starts_with("2027-03-01T09:21:00")
  })
}

test "a truck is diverted when its only road is closed" {
  with_mine(small_mine, () => {
    expect fetch("t1", 200) == "crusher"
    remove("/roads/low/crusher")
    expect show("t1").text_at("destination") == "rom"
  })
}

test "when a truck pulls in as the crusher breaks down, it's either let in or diverted" {
  with_mine(small_mine.with_only(["t1"]), () => {
    queue_at("t1", fetch("t1", 200))
    (begun, _) = simulate(only: [], () => {
      tasks.all(() => begin("t1", "crusher"), () => command("/places/crusher/breakdown"))
    })

    expect "{begun}, {haul_in(show("t1"))}" is "200 tipping, tipping: crusher"
      | "409 out_of_step, to_destination: rom"
  })
}
