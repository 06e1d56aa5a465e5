// A controller corrects the load that a truck has on board.
import tasks
import server/scenarios { kill, move_clock, start }
import ../units { Grade }
import ./mines { north_mine, with_mine }
import ./steps {
  abort, ask, begin, blend_field, break_down, client, command, controller, correct, enter_shovel,
  fetch, haul_in, loaded, outcome_of, pull_in, queue_at, send_once, show, tip_at, tipped,
}

with scenarios

fn send_to_crusher(truck: Str, grade: Grade) {
  enter_shovel("north", :ore(grade))
  expect fetch(truck, 230) == "crusher"
}

test "a load that's corrected to waste is turned away from the crusher, and reported as waste" {
  with_mine(north_mine, () => {
    expect fetch("t1", 230) == "crusher"
    queue_at("t1", "crusher")
    move_clock(40s)
    corrected = correct("t1", :waste)
    expect corrected.status() == 200 and haul_in(corrected) == "to_destination: east"
    expect corrected.json_at("load") == `{"shovel":"north","material":"waste","tonnes":230.0}`
    expect begin("t1", "crusher") == "409 out_of_step"

    tip_at("t1", "east")
    report = controller().get("/shifts/current")
    expect report.json_at("tonnes")
      == `{"total":230.0,"crusher":0.0,"stockpiles":0.0,"dumps":230.0,"reclaimed":0.0}`
    expect report.json_at("shovels")
      == `[{"name":"north","loads":1,"tonnes":230.0,"waiting_seconds":0}]`
    expect report.int_at("waiting_seconds.at_destinations") == 40
    expect blend_field("bin_grade") == "62.00"
  })
}

test "a corrected load keeps its trip while the blend allows, and isn't called back" {
  with_mine(north_mine, () => {
    expect fetch("t1", 999) == "crusher"
    due = show("t1").text_at("due")
    move_clock(1m)
    corrected = correct("t1", :ore(62), 229.9)
    expect haul_in(corrected) == "to_destination: crusher" and corrected.text_at("due") == due

    totals = `{"loaded":229.9,"on_trucks":229.9,"tipped":{}}`
    expect controller().get("/tonnes").body == totals
    kill()
    start([])
    expect controller().get("/tonnes").body == totals

    expect correct("t1", :ore(40), 229.9).text_at("destination") == "rom"
    expect correct("t1", :ore(62), 229.9).text_at("destination") == "rom"
  })
}

test "a corrected load stays in its queue, and is what the bin and the record get" {
  with_mine(north_mine, () => {
    expect fetch("t1", 230) == "crusher"
    queue_at("t1", "crusher")
    move_clock(20s)
    expect haul_in(correct("t1", :ore(60), 1_000)) == "queued_to_tip: crusher"
    move_clock(30s)
    expect begin("t1", "crusher") == "200 tipping" and tipped("t1").status() == 200

    expect blend_field("bin_grade") == "61.60"
    expect controller().get("/shifts/2027-03-01/day/tips").json_at("tips.0.load")
      == `{"shovel":"north","material":"ore","grade":60.00,"tonnes":1000.0}`
    expect controller().get("/shifts/current").int_at("waiting_seconds.at_destinations") == 50
    expect outcome_of(correct("t1", :waste)) == "409 no_load"
  })
}

test "a load that relied on a corrected one is diverted in the same change" {
  with_mine(north_mine.with_bin_at(61), () => {
    send_to_crusher("t1", 66)
    send_to_crusher("t2", 58)
    expect correct("t1", :waste).text_at("destination") == "east"
    expect show("t2").text_at("destination") == "rom"
  })
}

// The blend has room for either load of 50%, but not for both.
test "a corrected load that doesn't fit goes before a load that's further off, but after a plan" {
  (is_loaded, diverted, kept) = each((true, "t1", "t2"), (false, "t2", "t1"))
  with_mine(north_mine, () => {
    send_to_crusher("t1", 62)
    queue_at("t1", "crusher")
    enter_shovel("north", :ore(50))
    if is_loaded { _ = fetch("t2", 230) } else { _ = ask("t2") }
    other = show(kept).body
    expect show("t2").text_at("destination") == "crusher"

    expect correct("t1", :ore(50)).status() == 200
    expect show(diverted).text_at("destination") == "rom"
    expect show(kept).body == other.replace("62.00", "50.00")
  })
}

// t1's 60% would take the blend further out of range, but only while t2's 40% counts.
test "a corrected load keeps its progress if it fits once those that relied on it are gone" {
  (step, has_stockpile) = (each("to_destination", "queued_to_tip"), each(true, false))
  with_mine(north_mine, () => {
    send_to_crusher("t1", 66)
    send_to_crusher("t2", 40)
    if step == "queued_to_tip" { queue_at("t1", "crusher") }
    if not has_stockpile { command("/places/rom/breakdown") }
    before = show("t1").body
    move_clock(1m)

    expect haul_in(correct("t1", :ore(60))) == "{step}: crusher"
    expect show("t1").body == before.replace("66.00", "60.00")
    expect show("t2").text_at("status") == if has_stockpile { "to_destination" } else { "waiting" }
    expect blend_field("projected_grade") == "61.89"
  })
}

test "waste that's corrected to ore leaves its dump for the crusher" {
  with_mine(north_mine, () => {
    enter_shovel("north", :waste)
    expect fetch("t1", 230) == "east"
    expect correct("t1", :ore(62)).text_at("destination") == "crusher"
  })
}

test "a correction needs a controller, a valid load, and one on board that isn't being tipped" {
  with_mine(north_mine, () => {
    pull_in("t1", ask("t1").text_at("shovel"))
    expect outcome_of(correct("t1", :waste)) == "409 no_load"
    load = loaded("t1", 230).json_at("load")
    expect client("t1").put("/trucks/t1/load", `{"material":"waste","tonnes":230}`).status() == 403
    for body in [
      `{"material":"ore","tonnes":230}`,
      `{"material":"waste","grade":62,"tonnes":230}`,
      `{"material":"waste","tonnes":0}`,
      `{"material":"waste","tonnes":1000.1}`,
    ] {
      expect controller().put("/trucks/t1/load", body).status() == 400
    }

    expect correct("t9", :waste).status() == 404
    pull_in("t1", "crusher")
    expect outcome_of(correct("t1", :waste)) == "409 out_of_step"
    expect break_down("t1").status() == 200
    expect outcome_of(correct("t1", :waste)) == "409 out_of_step"
    expect show("t1").json_at("load") == load

    expect abort("t1").status() == 200
    corrected = correct("t1", :waste)
    expect outcome_of(corrected) == "200 waiting" and corrected.text_at("load.material") == "waste"
    expect controller().post("/trucks/t1/repair", "").text_at("destination") == "east"
  })
}

test "when a truck pulls in as its load is corrected to waste, just one of the two is accepted" {
  with_mine(north_mine.with_only(["t1"]), () => {
    queue_at("t1", fetch("t1", 230))
    (begun, corrected) = simulate(only: [], () => {
      tasks.all(() => begin("t1", "crusher"), () => outcome_of(correct("t1", :waste)))
    })

    expect "{begun}, {corrected}, {show("t1").text_at("load.material")}" is "200 tipping, 409 out_of_step, ore"
      | "409 out_of_step, 200 to_destination, waste"
  })
}

test "a repeated begin doesn't let in a load that has since been corrected to waste" {
  with_mine(north_mine, () => {
    queue_at("t1", fetch("t1", 230))
    expect outcome_of(send_once("t1", "begin", `{"at":"crusher"}`)) == "200 tipping"
    command("/trucks/t1/abort")
    expect correct("t1", :waste).status() == 200
    expect outcome_of(send_once("t1", "begin", `{"at":"crusher"}`)) == "409 out_of_step"
  })
}
