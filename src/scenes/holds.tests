// A place serves one truck at a time, and that truck holds it until it has finished.
import random
import tasks
import server/scenarios { kill, move_clock, start }
import ./mines { north_mine, with_mine }
import ./steps {
  abort, ask, begin, break_down, client, command, controller, enter_road, enter_shovel, fetch,
  field_of, hold_on, loaded, outcome_of, place_form, pull_in, queue_at, send_once, show, task_in,
  tipped, trip_in,
}

with scenarios

fn queue_two_at_north() {
  for truck in ["t1", "t2"] {
    expect ask(truck).status() == 200
    queue_at(truck, "north")
  }
}

fn load_both_and_queue_at(destination: Str) {
  for truck in ["t1", "t2"] {
    expect begin(truck, "north") == "200 loading" and loaded(truck, 230).status() == 200
    queue_at(truck, destination)
  }
}

fn trucks_served_at(place: Str) -> List<Text> {
  ["t1", "t2"].map(name => Text(name)).filter(name => {
    truck = show(name)
    truck.text_at("status") is "loading" | "tipping" and truck.text_at("last_place") == place
  })
}

// ## One truck at a time

test "a truck waits until the one before it is loaded, and the report counts all of its wait" {
  with_mine(north_mine, () => {
    queue_two_at_north()
    expect begin("t1", "north") == "200 loading"
    move_clock(5s)
    expect begin("t2", "north") == "409 place_busy"
    expect show("t2").text_at("status") == "queued_to_load"
    expect begin("t3", "north") == "409 out_of_step" and begin("t1", "north") == "409 out_of_step"

    move_clock(195s)
    expect loaded("t1", 230).status() == 200
    expect begin("t2", "north") == "200 loading"
    expect controller().get("/shifts/current").int_at("waiting_seconds.at_shovels") == 200
  })
}

test "the first truck to begin holds the place, through a restart, until it aborts" {
  with_mine(north_mine, () => {
    queue_two_at_north()
    expect begin("t2", "north") == "200 loading"
    expect begin("t1", "north") == "409 place_busy"
    kill()
    start([])
    expect begin("t1", "north") == "409 place_busy"
    expect abort("t2").status() == 200
    expect begin("t1", "north") == "200 loading"
  })
}

test "when two trucks ask to begin at once, only one is let in" {
  with_mine(north_mine, () => {
    queue_two_at_north()
    outcomes = simulate(only: [], () => tasks.map(["t1", "t2"], truck => begin(truck, "north")))
    expect outcomes.sorted() == ["200 loading", "409 place_busy"]
  })
}

test "each kind of destination takes one truck at a time, even from a controller" {
  with_mine(north_mine, () => {
    queue_two_at_north()
    destination = each("crusher", "rom", "east")
    if destination == "rom" { command("/places/crusher/breakdown") }
    if destination == "east" { enter_shovel("north", :waste) }

    load_both_and_queue_at(destination)
    expect begin("t1", destination) == "200 tipping"
    expect begin("t2", destination) == "409 place_busy"
    expect outcome_of(controller().post("/trucks/t2/begin", place_form(destination)))
      == "409 place_busy"
    expect tipped("t1").status() == 200
    expect begin("t2", destination) == "200 tipping"
  })
}

// ## A broken truck that holds a place

test "trucks go to another shovel for as long as a broken truck holds theirs" {
  with_mine(north_mine, () => {
    queue_two_at_north()
    expect begin("t1", "north") == "200 loading"
    enter_shovel("south", :ore(62))
    enter_road("south", "crusher", 900)
    expect break_down("t1").text_at("status") == "loading"
    expect task_in(show("t2")) == "to_shovel: south to crusher"
    expect ask("t3").text_at("shovel") == "south"
    expect field_of("north", "is_down") == "false"

    command("/trucks/t1/abort")
    expect ask("t3", "rom").text_at("shovel") == "north"
  })
}

test "trucks wait if a broken truck holds the only shovel, and queue again once it's repaired" {
  with_mine(north_mine, () => {
    queue_two_at_north()
    expect begin("t1", "north") == "200 loading" and break_down("t1").status() == 200
    expect show("t2").text_at("status") == "waiting"

    expect controller().post("/trucks/t1/repair", "").text_at("status") == "loading"
    expect task_in(show("t2")) == "to_shovel: north to crusher"
    queue_at("t2", "north")
    expect begin("t2", "north") == "409 place_busy"
  })
}

test "loads go to a stockpile for as long as a broken truck holds the crusher" {
  with_mine(north_mine, () => {
    queue_two_at_north()
    load_both_and_queue_at("crusher")
    expect trip_in(ask("t3")) == "north to crusher"
    expect begin("t1", "crusher") == "200 tipping" and break_down("t1").status() == 200
    expect show("t2").text_at("status") == "to_destination"
      and show("t2").text_at("destination") == "rom"
    expect trip_in(show("t3")) == "north to rom"

    command("/trucks/t1/tipped")
    expect controller().get("/tonnes").body
      == `{"loaded":460.0,"on_trucks":230.0,"tipped":{"crusher":230.0}}`
    pull_in("t3", "north")
    expect loaded("t3", 230).text_at("destination") == "crusher"
  })
}

test "a truck that breaks down in the queue holds nothing" {
  with_mine(north_mine, () => {
    queue_two_at_north()
    expect break_down("t1").status() == 200
    expect begin("t2", "north") == "200 loading"
  })
}

// ## Showing who holds a place

test "a place shows the truck that holds it, and is blocked while that one is broken" {
  with_mine(north_mine, () => {
    expect hold_on("north") == "nobody" and not controller().get("/places").contains("held_by")
    expect ask("t1").status() == 200
    queue_at("t1", "north")
    expect hold_on("north") == "nobody"
    expect begin("t1", "north") == "200 loading"
    expect hold_on("north") == "t1"

    expect break_down("t1").status() == 200
    expect hold_on("north") == "t1, blocked" and field_of("north", "is_down") == "false"
    expect hold_on("crusher") == "nobody"
    command("/trucks/t1/repair")
    expect hold_on("north") == "t1"
    expect loaded("t1", 230).status() == 200
    expect hold_on("north") == "nobody"
  })
}

test "a place's own breakdown neither blocks it nor hides the broken truck that does" {
  with_mine(north_mine, () => {
    pull_in("t1", fetch("t1", 200))
    command("/places/crusher/breakdown")
    expect hold_on("crusher") == "t1"
    expect break_down("t1").status() == 200
    expect hold_on("crusher") == "t1, blocked"
    command("/trucks/t1/abort")
    expect hold_on("crusher") == "nobody"
  })
}

// ## Repeating a begin

test "a repeated begin gets 200 only while the truck still holds the place" {
  with_mine(north_mine, () => {
    queue_two_at_north()
    for _ in 0..2 {
      expect outcome_of(send_once("t1", "begin", `{"at":"north"}`)) == "200 loading"
    }

    // t1 heard neither reply, and hasn't moved, so a controller frees the shovel.
    command("/trucks/t1/abort")
    expect begin("t2", "north") == "200 loading"
    expect outcome_of(send_once("t1", "begin", `{"at":"north"}`)) == "409 out_of_step"
  })
}

// The claims are about the saved data, and this is about what trucks are told. There are few keys,
// so that many of the reports are repeats.
test "a truck that's told to begin always has the place to itself" (seed: u64) {
  set_time_limit(120s)
  with_mine(north_mine, () => {
    queue_two_at_north()
    var rng = random.new(seed)
    for _ in 0..40 {
      truck = "t{1 + rng.below(2)}"
      at = ["north", "north", "crusher"][rng.below(3)]
      event = ["begin", "begin", "arrive", "arrive", "abort", "loaded", "tipped"][rng.below(7)]
      body = match event {
        "begin" | "arrive" => place_form(at)
        "loaded" => Text(`{"tonnes":230}`)
        else => Text("")
      }

      sender = if rng.below(2) == 0 { client(truck) } else { controller() }
      key = "{truck}-{event}-{at}-{rng.below(2)}"
      reply = sender.with_header("idempotency-key", key).post("/trucks/{truck}/{event}", body)
      expect reply.status() is 200 | 409
      if event == "begin" and reply.status() == 200 { expect trucks_served_at(at) == [truck] }
    }
  })
}
