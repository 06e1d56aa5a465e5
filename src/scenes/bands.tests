// Ore is stockpiled where the band is nearest to its grade.
import server/scenarios { move_clock }
import ../units { Grade }
import ./mines { wide_mine, with_mine }
import ./steps {
  ask, begin, command, controller, correct, enter_road, enter_shovel, enter_stockpile, fetch,
  field_of, haul_in, pull_in, queue_at, show, task_in, tip_at, trip_in,
}

with scenarios

// Rom is for 62% and up, and lean for up to 59%.
fn enter_bands_and_break_the_crusher() {
  command("/places/crusher/breakdown")
  enter_stockpile("rom", min_grade: 62)
  enter_stockpile("lean", max_grade: 59)
}

test "ore goes to the stockpile with the nearest band, and among equals to the quickest" {
  with_mine(wide_mine, () => {
    enter_bands_and_break_the_crusher()
    cases: List<(Grade, Text)> = [(62, "rom"), (59, "lean"), (60, "lean"), (60.5, "rom")]
    for (grade, pile) in cases {
      enter_shovel("north", :ore(grade))
      expect ask("t1").text_at("destination") == pile and fetch("t1", 230) == pile
      tip_at("t1", pile)
    }
  })
}

test "a band is shown, and is dropped if it's left out" {
  with_mine(wide_mine, () => {
    enter_bands_and_break_the_crusher()
    expect field_of("rom", "min_grade") == "62.00" and field_of("lean", "max_grade") == "59.00"
    enter_stockpile("lean", min_grade: 59, max_grade: 59)
    expect field_of("lean", "min_grade") == "59.00" and field_of("lean", "max_grade") == "59.00"
    enter_stockpile("lean")
    expect field_of("lean", "min_grade") is none and field_of("lean", "max_grade") is none

    // With no band, lean is as near as any to every grade.
    enter_shovel("north", :ore(61.99))
    expect trip_in(ask("t1")) == "north to lean"
  })
}

test "a load moves to a nearer band after any change, until it's being tipped" {
  has_begun = each(false, true)
  with_mine(wide_mine, () => {
    enter_bands_and_break_the_crusher()
    expect fetch("t1", 230) == "rom"
    expect haul_in(correct("t1", :ore(58))) == "to_destination: lean"
    command("/places/lean/breakdown")
    expect haul_in(show("t1")) == "to_destination: rom"

    queue_at("t1", "rom")
    move_clock(20s)
    if has_begun { expect begin("t1", "rom") == "200 tipping" }
    command("/places/lean/repair")
    expect haul_in(show("t1")) == if has_begun { "tipping: rom" } else { "to_destination: lean" }
    expect controller().get("/shifts/current").int_at("waiting_seconds.at_destinations") == 20
  })
}

test "a plan moves to a nearer band that can be reached, and its truck keeps its place" {
  with_mine(wide_mine, () => {
    enter_bands_and_break_the_crusher()
    enter_shovel("north", :ore(60))
    expect trip_in(ask("t1")) == "north to lean" and trip_in(ask("t2")) == "north to lean"
    pull_in("t1", "north")
    due = show("t2").text_at("due")
    move_clock(1m)

    enter_stockpile("middling", min_grade: 59.5, max_grade: 61)
    expect trip_in(show("t2")) == "north to lean"
    enter_road("north", "middling", 3_000)
    expect task_in(show("t1")) == "loading: north to middling"
    expect trip_in(show("t2")) == "north to middling" and show("t2").text_at("due") == due
  })
}

test "a load doesn't move for a band that's only as near, and isn't called back by moving" {
  with_mine(wide_mine, () => {
    enter_bands_and_break_the_crusher()
    enter_shovel("north", :ore(60))
    expect fetch("t1", 230) == "lean"
    before = show("t1").body
    move_clock(1m)
    command("/places/crusher/repair")
    enter_stockpile("rom", min_grade: 61)
    expect show("t1").body == before

    enter_stockpile("rom", min_grade: 60.99)
    expect show("t1").text_at("destination") == "rom"
  })
}
