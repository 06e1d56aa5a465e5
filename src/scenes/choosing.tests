// Which trip an empty truck gets, when the drive is weighed against the wait.
import server/scenarios { move_clock }
import ./mines { north_mine, wide_mine, with_mine }
import ./steps { ask, command, enter_road, enter_shovel, enter_stockpile, trip_in }

with scenarios

// t2 would wait 90 s behind t1 at north, so that trip costs 1,200 + 10 * 90 = 2,100 s.
fn trip_after_t1() -> Text {
  expect trip_in(ask("t1")) == "north to crusher"
  move_clock(110s)
  trip_in(ask("t2"))
}

test "a truck queues for its shovel if driving to another would cost more" {
  (seconds, shovel) = each((7_200, "north"), (1_051, "north"), (1_050, "south"))
  with_mine(north_mine, () => {
    enter_shovel("south", :ore(62))
    enter_road("south", "crusher", seconds)
    expect trip_after_t1() == "{shovel} to crusher"
  })
}

test "a truck queues to feed the crusher if clearing waste would cost more" {
  (seconds, trip) = each((600, "north to crusher"), (300, "rock to east"))
  with_mine(north_mine, () => {
    enter_shovel("rock", :waste)
    enter_road("rock", "east", seconds)
    expect trip_after_t1() == trip
  })
}

test "a distant shovel is still chosen for a better blend" {
  with_mine(north_mine.with_bin_at(61), () => {
    enter_shovel("south", :ore(66))
    enter_road("south", "crusher", 900)
    expect trip_in(ask("t1")) == "south to crusher"
  })
}

test "a truck is given its only trip, however long that is" {
  with_mine(north_mine, () => {
    enter_shovel("south", :ore(62))
    enter_road("south", "crusher", 86_400)
    command("/places/north/breakdown")
    for truck in ["t1", "t2"] { expect trip_in(ask(truck)) == "south to crusher" }
  })
}

test "a truck reclaims only if the shovel that feeds the crusher has a queue" {
  (load_seconds, shovel) = each((some(120), "rom"), (none, "north"))
  with_mine(wide_mine, () => {
    enter_stockpile("rom", stock_tonnes: 5_000, stock_grade: 62, load_seconds: load_seconds)
    expect trip_after_t1() == "{shovel} to crusher"
  })
}
