// A stockpile's stock, and surveys of it.
import server/scenarios { kill, start }
import ../units { Grade, Tonnes }
import ./mines { wide_mine, with_mine }
import ./steps {
  client, command, controller, enter_shovel, enter_stockpile, fetch, remove, stock_at, tip_at,
}

with scenarios

test "a stockpile mixes in each load, and keeps its stock until it's surveyed or removed" {
  with_mine(wide_mine, () => {
    command("/places/crusher/breakdown")
    for (grade, tonnes) in [(Grade(64), Tonnes(230)), (Grade(58), Tonnes(100))] {
      enter_shovel("north", :ore(grade))
      tip_at("t1", fetch("t1", tonnes))
    }

    expect stock_at("rom") == "330.0 at 62.18" and stock_at("lean") == "0.0"
    expect stock_at("east") == ""
    kill()
    start([])
    expect stock_at("rom") == "330.0 at 62.18"
    enter_stockpile("rom")
    expect stock_at("rom") == "330.0 at 62.18"

    enter_stockpile("rom", stock_tonnes: 1_000, stock_grade: 60)
    expect stock_at("rom") == "1000.0 at 60.00"
    expect controller().get("/tonnes").body
      == `{"loaded":330.0,"on_trucks":0.0,"tipped":{"rom":330.0}}`

    remove("/places/rom")
    enter_stockpile("rom")
    expect stock_at("rom") == "0.0"
  })
}

test "a survey may find anything from nothing to 10,000,000 t" {
  with_mine(wide_mine, () => {
    for grade in [none, some(Grade(60))] {
      enter_stockpile("rom", stock_tonnes: 10_000_000, stock_grade: 100)
      expect stock_at("rom") == "10000000.0 at 100.00"
      enter_stockpile("rom", stock_tonnes: 0, stock_grade: grade)
      expect stock_at("rom") == "0.0"
    }
  })
}

test "a stockpile's entry needs a controller and valid fields, or it changes nothing" {
  with_mine(wide_mine, () => {
    enter_stockpile("rom", stock_tonnes: 1_000, stock_grade: 60)
    before = controller().get("/places").body
    for body in [
      `{"tip_seconds":45,"stock_tonnes":500}`,
      `{"tip_seconds":45,"stock_grade":60}`,
      `{"tip_seconds":45,"stock_tonnes":10000000.1,"stock_grade":60}`,
      `{"tip_seconds":45,"stock_tonnes":-0.1,"stock_grade":60}`,
      `{"tip_seconds":45,"min_grade":62.01,"max_grade":62}`,
      `{"tip_seconds":45,"load_seconds":0}`,
    ] {
      expect controller().put("/stockpiles/rom", body).status() == 400
    }

    emptied = `{"tip_seconds":45,"stock_tonnes":0}`
    expect client("t1").put("/stockpiles/rom", emptied).status() == 403
    expect controller().put("/dumps/east", emptied).status() == 400
    expect controller().get("/places").body == before
  })
}
