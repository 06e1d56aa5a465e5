// The shift report, and what `GET /places` predicts.
import server/scenarios { move_clock }
import ./mines { one_road_mine, small_mine, with_mine }
import ./steps {
  ask, begin, blend_field, command, controller, enter_crusher, enter_shovel, fetch, field_of,
  loaded, queue_at, show, tip_at, tipped, trip_in,
}

with scenarios

// A scene begins at 17:00 in Western Australia.
fn minutes_waited(half: Str) -> Int {
  seconds = controller().get("/shifts/2027-03-01/{half}").int_at("waiting_seconds.total")
  (seconds + 30) / 60
}

test "the shift report shows tonnage, waiting and the blend achieved" {
  with_mine(small_mine, () => {
    _ = ask("t1")
    queue_at("t1", "low")
    move_clock(90s)
    expect begin("t1", "low") == "200 loading"
    expect loaded("t1", 250).text_at("destination") == "crusher"
    queue_at("t1", "crusher")
    move_clock(30s)
    expect begin("t1", "crusher") == "200 tipping" and tipped("t1").status() == 200

    tip_at("t2", fetch("t2", 210.5))
    enter_shovel("low", :ore(66))
    tip_at("t1", fetch("t1", 150))
    enter_shovel("low", :waste)
    tip_at("t3", fetch("t3", 190))
    _ = fetch("t4", 99)

    report = controller().get("/shifts/current")
    expect report.text_at("date") == "2027-03-01" and report.text_at("shift") == "day"
    expect report.int_at("loads") == 4
    expect report.json_at("tonnes")
      == `{"total":800.5,"crusher":400.0,"stockpiles":210.5,"dumps":190.0,"reclaimed":0.0}`
    expect report.json_at("waiting_seconds")
      == `{"total":120,"at_shovels":90,"at_destinations":30,"unassigned":0}`
    expect report.json_at("blend")
      == `{"grade":61.00,"lowest":61.20,"highest":61.83,"loads_out_of_range":0}`
    expect report.json_at("shovels")
      == `[{"name":"low","loads":4,"tonnes":800.5,"grade":59.97,"waiting_seconds":90}]`
    expect report.json_at("destinations.0")
      == `{"name":"crusher","loads":2,"tonnes":400.0,"grade":61.00,"waiting_seconds":30}`
    expect report.json_at("trucks.0")
      == `{"name":"t1","loads":2,"tonnes":400.0,"grade":61.00,"waiting_seconds":120}`
    expect controller().get("/tonnes").body
      == `{"loaded":899.5,"on_trucks":99.0,"tipped":{"crusher":400.0,"east":190.0,"rom":210.5}}`

    first = controller().get("/shifts/2027-03-01/day/tips?limit=3")
    expect first.int_at("tips.size") == 3 and first.json_at("tips.0.load.tonnes") == "250.0"
    rest = controller().get("/shifts/2027-03-01/day/tips?from={first.text_at("next")}")
    expect rest.int_at("tips.size") == 1 and rest.text_at("tips.0.destination") == "east"
  })
}

test "a handover splits a wait, and a load counts in the shift that tips it" {
  with_mine(small_mine, () => {
    _ = fetch("t1", 200)
    queue_at("t1", "crusher")
    move_clock(80m)
    expect minutes_waited("day") == 60 and minutes_waited("night") == 20

    expect begin("t1", "crusher") == "200 tipping" and tipped("t1").status() == 200
    move_clock(1h)
    expect minutes_waited("day") == 60 and minutes_waited("night") == 20
    expect controller().get("/shifts/2027-03-01/day").int_at("loads") == 0
    expect controller().get("/shifts/2027-03-01/night").int_at("loads") == 1
    expect controller().get("/shifts/9999-12-31/night").int_at("loads") == 0
    expect controller().get("/shifts/2027-03-01/noon").status() == 404
  })
}

// These four cost as much as 500 trucks that wait for a year.
test "a repair is accepted however long the trucks have waited for it" {
  with_mine(small_mine, () => {
    command("/places/low/breakdown")
    for truck in ["t1", "t2", "t3", "t4"] { expect ask(truck).text_at("status") == "waiting" }
    move_clock(24h * 365 * 125)
    expect controller().post("/places/low/repair", "").status() == 204
    expect show("t1").text_at("shovel") == "low"
    expect minutes_waited("day") == 4 * 60 and minutes_waited("night") == 4 * 720
  })
}

test "the report counts the loads that left the blend out of range" {
  with_mine(small_mine, () => {
    enter_crusher(bin_tonnes: 1_000, bin_grade: 52)
    tip_at("t1", fetch("t1", 200))
    expect controller().get("/shifts/current").json_at("blend")
      == `{"grade":58.00,"lowest":53.00,"highest":53.00,"loads_out_of_range":1}`
  })
}

test "a load is out of range by the bin's grade before that's rounded" {
  with_mine(one_road_mine.with_bin_at(60.99), () => {
    enter_shovel("north", :ore(61.1))
    expect fetch("t1", 230) == "crusher"
    tip_at("t1", "crusher")
    expect blend_field("bin_grade") == "61.00"
    expect controller().get("/shifts/current").json_at("blend")
      == `{"grade":61.10,"lowest":61.00,"highest":61.00,"loads_out_of_range":1}`
  })
}

test "controllers see the queues and the projected blend" {
  with_mine(small_mine, () => {
    expect fetch("t1", 100) == "crusher"
    expect trip_in(ask("t2")) == "low to crusher" and trip_in(ask("t3")) == "low to rom"
    queue_at("t2", "low")
    expect field_of("low", "trucks_queued") == "1" and field_of("low", "trucks_on_way") == "1"
    expect field_of("low", "wait_seconds") == "200"
    expect blend_field("projected_grade") == "61.64"
    expect blend_field("planned_grade") == "61.08"
  })
}
