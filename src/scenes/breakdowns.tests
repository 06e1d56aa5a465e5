// Trucks are reassigned when a place or a truck breaks down, or a road is closed.
import tasks
import server/scenarios
import ./mines { small_mine, with_mine }
import ./steps {
  ask, begin, break_down, client, command, enter_road, enter_shovel, fetch, field_of, haul_in,
  loaded, pull_in, queue_at, remove, show,
}

with scenarios

fn enter_high_shovel() {
  enter_shovel("high", :ore(66))
  enter_road("high", "crusher", 600)
}

test "a broken shovel's trucks go to another, but one that is being loaded can finish" {
  with_mine(small_mine, () => {
    for truck in ["t1", "t2", "t3"] { _ = ask(truck) }
    pull_in("t1", "low")
    queue_at("t2", "low")
    enter_high_shovel()
    command("/places/low/breakdown")

    expect show("t2").text_at("shovel") == "high" and show("t3").text_at("shovel") == "high"
    expect begin("t2", "low") == "409 out_of_step"
    expect loaded("t1", 80).json_at("load.tonnes") == "80.0"

    // Entering a new grade doesn't repair it.
    enter_shovel("low", :ore(59))
    expect field_of("low", "is_down") == "true"
  })
}

test "a broken crusher's loads go to a stockpile, or wait on their trucks" {
  with_mine(small_mine, () => {
    expect fetch("t1", 200) == "crusher"
    queue_at("t1", "crusher")
    command("/places/crusher/breakdown")
    expect show("t1").text_at("destination") == "rom"
    expect begin("t1", "crusher") == "409 out_of_step"

    command("/places/rom/breakdown")
    expect show("t1").text_at("status") == "waiting"
      and show("t1").json_at("load.tonnes") == "200.0"
    command("/places/crusher/repair")
    expect show("t1").text_at("destination") == "crusher"
  })
}

test "a broken truck keeps its load, and a load that relied on it is diverted" {
  with_mine(small_mine, () => {
    expect fetch("t1", 200) == "crusher"
    enter_high_shovel()
    expect fetch("t2", 200) == "crusher" and show("t2").text_at("load.shovel") == "high"
    command("/places/high/breakdown")
    expect fetch("t3", 200) == "crusher"

    broken = break_down("t2")
    expect broken.text_at("status") == "waiting" and broken.json_at("load.tonnes") == "200.0"
    expect [show("t1"), show("t3")].map(reply => reply.text_at("destination")).sorted()
      == ["crusher", "rom"]
    expect ask("t2").text_at("error") == "broken_down"

    expect client("t2").post("/trucks/t2/repair", "").status() == 403
    command("/trucks/t2/repair")
    expect show("t2").text_at("destination") == "crusher"
  })
}

test "a truck is diverted when its only road is closed" {
  with_mine(small_mine, () => {
    expect fetch("t1", 200) == "crusher"
    remove("/roads/low/crusher")
    expect show("t1").text_at("destination") == "rom"
  })
}

test "when a truck pulls in as the crusher breaks down, it's either let in or diverted" {
  with_mine(small_mine, () => {
    queue_at("t1", fetch("t1", 200))
    (begun, _) = simulate(only: [], () => {
      tasks.all(() => begin("t1", "crusher"), () => command("/places/crusher/breakdown"))
    })

    expect "{begun}, {haul_in(show("t1"))}" is "200 tipping, tipping: crusher"
      | "409 out_of_step, to_destination: rom"
  })
}
