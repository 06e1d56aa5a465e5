// A truck asks for work, is loaded, and tips.
import server/scenarios { kill, start }
import ./mines { small_mine, with_mine }
import ./steps {
  arrive, ask, begin, blend_field, client, enter_dump, enter_road, enter_shovel, fetch, loaded,
  pull_in, show, tipped, trip_in,
}

with scenarios

test "an empty truck gets a shovel and a destination, and the same ones if it asks again" {
  with_mine(small_mine, () => {
    first = ask("t1")
    expect trip_in(first) == "low to crusher" and first.text_at("status") == "to_shovel"
    expect first.text_at("due").starts_with("2027-03-01T09:05:")
    expect ask("t1").body == first.body
    expect trip_in(ask("t2")) == "low to rom"
    expect ask("t3", "nowhere").text_at("error") == "unknown_place"
    expect client("t1").post("/trucks/t3/ask", `{"at":"crusher"}`).status() == 403
  })
}

test "a truck that can't be given work waits, and gets some as soon as there is any" {
  with_mine(small_mine, () => {
    enter_dump("west")
    expect ask("t1", "west").text_at("status") == "waiting"
    enter_road("west", "east", 100)
    expect trip_in(show("t1")) == "low to crusher"
  })
}

test "a load is carried to the crusher, through a crash, and changes its blend" {
  with_mine(small_mine, () => {
    expect fetch("t1", 250.0) == "crusher"
    kill()
    start([])
    expect show("t1").json_at("load")
      == `{"shovel":"low","material":"ore","grade":58.00,"tonnes":250.0}`
    pull_in("t1", "crusher")
    expect tipped("t1").text_at("status") == "parked"
    expect blend_field("bin_grade") == "61.20"
    expect trip_in(ask("t1")) == "low to rom"
  })
}

test "a report that isn't the truck's next step is refused" {
  with_mine(small_mine, () => {
    expect arrive("t1", "low").text_at("error") == "out_of_step"
    _ = ask("t1")
    expect arrive("t1", "rom").status() == 409
    expect begin("t1", "low") == "409 out_of_step"
    expect loaded("t1", 200).status() == 409
    pull_in("t1", "low")
    expect ask("t1").status() == 409 and tipped("t1").status() == 409
    expect loaded("t1", 0).status() == 400
    expect loaded("t1", 200).status() == 200
    expect loaded("t1", 200).status() == 409 and tipped("t1").status() == 409
    pull_in("t1", "crusher")
    expect tipped("t1").status() == 200
    expect tipped("t1").status() == 409
  })
}

test "a load is waste if its shovel was in waste at any time while it was loaded" {
  with_mine(small_mine, () => {
    expect trip_in(ask("t1")) == "low to crusher"
    pull_in("t1", "low")
    enter_shovel("low", :waste)
    expect trip_in(show("t1")) == "low to east"
    enter_shovel("low", :ore(62))
    expect loaded("t1", 200).text_at("destination") == "east"
  })
}

test "a load keeps the grade that it was dug at" {
  with_mine(small_mine, () => {
    _ = fetch("t1", 200)
    enter_shovel("low", :waste)
    expect show("t1").json_at("load.grade") == "58.00"
      and show("t1").text_at("destination") == "crusher"
  })
}
