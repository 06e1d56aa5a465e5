// Trucks load at a stockpile that has a loader.
import tasks
import server/scenarios { kill, move_clock, Reply, start }
import ../units { Grade, Tonnes }
import ./mines { bare_mine, wide_mine, with_mine }
import ./steps {
  ask, begin, break_down, command, controller, correct, enter_crusher, enter_road, enter_shovel,
  enter_stockpile, enter_truck, fetch, field_of, hold_on, loaded, offer_stock, pull_in, queue_at,
  remove, show, statuses_of, stock_at, task_in, tip_at, tipped, trip_in,
}

with scenarios

// North breaks down, and rom gets a loader and 500 t at 64%.
fn leave_only_rom_to_load_at() {
  command("/places/north/breakdown")
  offer_stock("rom", 500, 64)
}

fn load_at_rom(truck: Str, tonnes: Tonnes) -> Reply {
  pull_in(truck, "rom")
  loaded(truck, tonnes)
}

fn dig_poor_ore_beside_stock_of(grade: Grade) {
  enter_crusher(bin_grade: 61)
  enter_shovel("north", :ore(58))
  offer_stock("rom", 5_000, grade)
}

// t3, t2 and t1 are queued at rom in that order, and t3 is the largest.
fn queue_three_at_rom() {
  offer_stock("rom", 1_000, 62)
  for (truck, tonnes) in [("t3", 400), ("t2", 150), ("t1", 150)] {
    enter_truck(truck, Tonnes(tonnes))
    expect trip_in(ask(truck)) == "rom to crusher"
    queue_at(truck, "rom")
    move_clock(100ms)
  }
}

// t3 is queued at rom to tip 40% ore, and t1 to reclaim from its 500 t at 64%.
fn queue_a_tip_and_a_loading() {
  enter_shovel("north", :ore(40))
  enter_stockpile("rom", stock_tonnes: 500, stock_grade: 64)
  expect fetch("t3", 230) == "rom"
  queue_at("t3", "rom")
  command("/places/north/breakdown")
  enter_stockpile("rom", load_seconds: 120)
  expect trip_in(ask("t1")) == "rom to crusher"
  queue_at("t1", "rom")
}

test "a loader is shown, and is dropped if it's left out" {
  with_mine(wide_mine, () => {
    enter_stockpile("rom", load_seconds: 120)
    expect field_of("rom", "service_seconds") == "45" and field_of("rom", "load_seconds") == "120"
    enter_stockpile("rom")
    expect field_of("rom", "service_seconds") == "45" and field_of("rom", "load_seconds") is none
  })
}

test "trucks reclaim for the crusher as far as the stock covers them" {
  with_mine(wide_mine, () => {
    leave_only_rom_to_load_at()
    for truck in ["t1", "t2"] { expect trip_in(ask(truck)) == "rom to crusher" }
    expect ask("t3").text_at("status") == "waiting"
    expect load_at_rom("t1", 240).json_at("load")
      == `{"shovel":"rom","material":"ore","grade":64.00,"tonnes":240.0}`
    expect stock_at("rom") == "260.0 at 64.00"
    expect load_at_rom("t2", 270).status() == 200 and stock_at("rom") == "0.0"

    for truck in ["t1", "t2"] { tip_at(truck, "crusher") }
    expect controller().get("/tonnes").body
      == `{"loaded":510.0,"on_trucks":0.0,"tipped":{"crusher":510.0}}`
    report = controller().get("/shifts/current")
    expect report.json_at("tonnes")
      == `{"total":510.0,"crusher":510.0,"stockpiles":0.0,"dumps":0.0,"reclaimed":510.0}`
    expect report.json_at("shovels")
      == `[{"name":"rom","loads":2,"tonnes":510.0,"grade":64.00,"waiting_seconds":0}]`

    offer_stock("rom", 229.9, 62)
    expect show("t3").text_at("status") == "waiting"
    offer_stock("rom", 230, 62)
    expect trip_in(show("t3")) == "rom to crusher"
  })
}

test "a rich stock makes room in the blend for a poor shovel" {
  with_mine(wide_mine, () => {
    dig_poor_ore_beside_stock_of(66)
    expect trip_in(ask("t1")) == "rom to crusher" and fetch("t1", 230) == "crusher"
    expect trip_in(ask("t2")) == "north to crusher"
  })
}

test "a stock that the crusher wouldn't take isn't reclaimed" {
  with_mine(wide_mine, () => {
    dig_poor_ore_beside_stock_of(58)
    expect trip_in(ask("t1")) == "north to rom"
  })
}

test "when the crusher breaks down, only a loading that has begun goes on, and is tipped back" {
  with_mine(wide_mine, () => {
    leave_only_rom_to_load_at()
    for truck in ["t1", "t2"] { _ = ask(truck) }
    pull_in("t1", "rom")
    command("/places/crusher/breakdown")
    expect show("t2").text_at("status") == "waiting" and show("t1").text_at("status") == "loading"
    expect loaded("t1", 230).text_at("destination") == "rom"
    expect stock_at("rom") == "270.0 at 64.00"
    tip_at("t1", "rom")
    expect stock_at("rom") == "500.0 at 64.00"
    expect controller().get("/shifts/current").json_at("tonnes")
      == `{"total":230.0,"crusher":0.0,"stockpiles":230.0,"dumps":0.0,"reclaimed":230.0}`
  })
}

test "a truck that hasn't begun is reassigned when its trip is no longer on offer" {
  (change, has_arrived) =
    (each("loader", "grade", "range", "payload", "road", "breakdown"), each(false, true))
  with_mine(wide_mine, () => {
    leave_only_rom_to_load_at()
    expect trip_in(ask("t1")) == "rom to crusher"
    if has_arrived { queue_at("t1", "rom") }
    match change {
      "loader" => enter_stockpile("rom")
      "grade" => offer_stock("rom", 500, 40)
      "range" => enter_crusher(max_grade: 62)
      "payload" => enter_truck("t1", 500.1)
      "road" => for from in ["rom", "north"] { remove("/roads/{from}/crusher") }
      else => command("/places/rom/breakdown")
    }

    expect show("t1").text_at("status") == "waiting" and begin("t1", "rom") == "409 out_of_step"
  })
}

test "a loading that has begun keeps its grade, whatever a survey finds, and without its loader" {
  with_mine(wide_mine, () => {
    leave_only_rom_to_load_at()
    pull_in("t1", ask("t1").text_at("shovel"))
    enter_stockpile("rom", stock_tonnes: 1_000, stock_grade: 30)
    expect task_in(show("t1")) == "loading: rom to crusher"
    kill()
    start([])
    expect loaded("t1", 230).json_at("load.grade") == "64.00"
    expect stock_at("rom") == "770.0 at 30.00"
  })
}

test "a loading that's given up takes nothing from the stock" {
  with_mine(wide_mine, () => {
    leave_only_rom_to_load_at()
    pull_in("t1", ask("t1").text_at("shovel"))
    command("/trucks/t1/abort")
    expect stock_at("rom") == "500.0 at 64.00" and trip_in(show("t1")) == "rom to crusher"
  })
}

test "a load is still reclaimed once it's corrected, and a shovel has its stockpile's name" {
  with_mine(wide_mine, () => {
    leave_only_rom_to_load_at()
    expect fetch("t1", 230) == "crusher"
    queue_at("t1", "crusher")
    expect correct("t1", :waste, 200).text_at("destination") == "east"
    expect stock_at("rom") == "270.0 at 64.00"
    remove("/places/rom")
    enter_shovel("rom", :ore(62))
    tip_at("t1", "east")
    expect controller().get("/shifts/current").json_at("tonnes")
      == `{"total":200.0,"crusher":0.0,"stockpiles":0.0,"dumps":200.0,"reclaimed":200.0}`
  })
}

// ## When stock is short

test "when stock is short the last to arrive goes first, and a loading that has begun goes on" {
  with_mine(wide_mine, () => {
    leave_only_rom_to_load_at()
    first = ask("t1").body
    move_clock(10s)
    expect trip_in(ask("t2")) == "rom to crusher"
    offer_stock("rom", 300, 64)
    expect show("t1").body == first and show("t2").text_at("status") == "waiting"

    pull_in("t1", "rom")
    enter_stockpile("rom", stock_tonnes: 0, load_seconds: 120)
    reply = loaded("t1", 230)
    expect reply.json_at("load.grade") == "64.00" and reply.text_at("destination") == "crusher"
    expect stock_at("rom") == "0.0"
    expect correct("t1", :ore(64), 200).status() == 200 and stock_at("rom") == "0.0"
  })
}

test "a load that's heavier than planned leaves too little for the next truck" {
  with_mine(wide_mine, () => {
    leave_only_rom_to_load_at()
    for truck in ["t1", "t2"] { queue_at(truck, ask(truck).text_at("shovel")) }

    expect begin("t2", "rom") == "200 loading" and loaded("t2", 270.1).status() == 200
    expect begin("t1", "rom") == "409 out_of_step" and show("t1").text_at("status") == "waiting"
  })
}

test "the last to arrive goes first even if it was the first to ask" {
  is_overdue = each(false, true)
  with_mine(wide_mine, () => {
    leave_only_rom_to_load_at()
    expect ask("t1", "north").text_at("shovel") == "rom"
    expect ask("t2").text_at("shovel") == "rom"
    if is_overdue {
      move_clock(1h)
      queue_at("t2", "rom")
    }

    kept = show("t2").body
    offer_stock("rom", 459.9, 63)
    expect show("t1").text_at("status") == "waiting" and show("t2").body == kept
  })
}

test "when trucks ask at once, the stock is promised only once" {
  with_mine(bare_mine, () => {
    offer_stock("rom", 500, 64)
    answers =
      simulate(only: [], () => tasks.map(["t1", "t2", "t3"], truck => ask(truck).text_at("status")))
    expect answers.sorted() == ["to_shovel", "to_shovel", "waiting"]
  })
}

test "when a truck pulls in as a survey finds too little, it's let in only if it came first" {
  with_mine(bare_mine, () => {
    offer_stock("rom", 500, 64)
    queue_at("t1", ask("t1").text_at("shovel"))
    (begun, _) = simulate(only: [], () => {
      tasks.all(() => begin("t1", "rom"), () => offer_stock("rom", 100, 64))
    })

    expect "{begun}, {show("t1").text_at("status")}" is "200 loading, loading"
      | "409 out_of_step, waiting"
  })
}

test "a truck keeps its order of arrival through each survey, and its wait is counted once" {
  between = each("one survey", "two surveys", "a restart")
  with_mine(bare_mine, () => {
    queue_three_at_rom()
    move_clock(1m)
    if between != "one survey" {
      offer_stock("rom", 350, 62)
      expect statuses_of(["t3", "t2", "t1"]) == ["waiting", "queued_to_load", "queued_to_load"]
    }

    if between == "a restart" {
      kill()
      start([])
    }

    move_clock(1m)
    offer_stock("rom", 200, 62)
    expect statuses_of(["t3", "t2", "t1"]) == ["waiting", "queued_to_load", "waiting"]

    move_clock(1m)
    shift = controller().get("/shifts/current")
    expect shift.int_at("waiting_seconds.total") / 60 == 3 * 3
    expect shift.int_at("waiting_seconds.at_shovels") / 60
      == 3 + 2 + if between == "one survey" { 2 } else { 1 }
  })
}

test "a truck that the stock still covers stays in its queue, though a shovel has work for it" {
  with_mine(bare_mine, () => {
    queue_three_at_rom()
    for name in ["north", "south"] {
      enter_shovel(name, :ore(62))
      enter_road(name, "crusher", 60)
    }

    offer_stock("rom", 350, 62)
    expect statuses_of(["t3", "t2", "t1"]) == ["to_shovel", "queued_to_load", "queued_to_load"]
  })
}

// ## Loading and tipping at one stockpile

test "a reclaimed load has the grade that a tip just before it has left" {
  with_mine(wide_mine, () => {
    queue_a_tip_and_a_loading()
    expect field_of("rom", "trucks_queued") == "2" and field_of("rom", "wait_seconds") == "165"
    expect begin("t3", "rom") == "200 tipping" and begin("t1", "rom") == "409 place_busy"
    expect tipped("t3").status() == 200 and stock_at("rom") == "730.0 at 56.44"
    expect begin("t1", "rom") == "200 loading"
    reply = loaded("t1", 230)
    expect reply.json_at("load.grade") == "56.44" and reply.text_at("destination") == "crusher"
  })
}

test "a truck that's loading at a stockpile holds it, and blocks it if it breaks down" {
  with_mine(wide_mine, () => {
    queue_a_tip_and_a_loading()
    expect begin("t1", "rom") == "200 loading" and hold_on("rom") == "t1"
    expect begin("t3", "rom") == "409 place_busy"
    expect break_down("t1").status() == 200 and hold_on("rom") == "t1, blocked"
    expect show("t3").text_at("destination") == "lean"
  })
}

test "at a stockpile, waiting to load counts at shovels, and waiting to tip at destinations" {
  with_mine(wide_mine, () => {
    queue_a_tip_and_a_loading()
    move_clock(20s)
    expect begin("t1", "rom") == "200 loading"
    move_clock(30s)
    expect controller().get("/shifts/current").json_at("waiting_seconds")
      == `{"total":70,"at_shovels":20,"at_destinations":50,"unassigned":0}`
  })
}
