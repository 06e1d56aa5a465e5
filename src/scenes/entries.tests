// Entering and removing places and roads.
import json
import server/scenarios
import ../main { with_server }
import ./mines { small_mine, with_mine }
import ./steps {
  ask, blend_field, controller, CrusherForm, enter_crusher, enter_dump, enter_road, enter_shovel,
  enter_stockpile, loaded, pull_in, remove, shovel_form, tip_at,
}

with scenarios

test "ore needs a grade, and waste has none" {
  with_server(() => {
    for body in [
      `{"material":"ore","load_seconds":180}`,
      `{"material":"ore","grade":100.01,"load_seconds":180}`,
      `{"material":"ore","grade":62,"load_seconds":0}`,
      `{"material":"waste","grade":62,"load_seconds":180}`,
    ] {
      expect controller().put("/shovels/s1", body).status() == 400
    }
  })
}

test "the crusher's bin starts on target, and keeps its grade until one is entered" {
  with_server(() => {
    enter_crusher(bin_tonnes: 2_000)
    expect blend_field("bin_grade") == "62.00"
    enter_crusher(min_grade: 50, max_grade: 52, bin_tonnes: 900)
    expect blend_field("bin_grade") == "62.00"
    enter_crusher(min_grade: 50, max_grade: 52, bin_tonnes: 900, bin_grade: 55.5)
    expect blend_field("bin_grade") == "55.50"

    backwards = json.encode(CrusherForm { min_grade: 63, max_grade: 61 })
    expect controller().put("/crusher", backwards).status() == 400
  })
}

test "a place keeps its kind, and nothing else can pass for the crusher" {
  with_server(() => {
    enter_stockpile("rom")
    expect controller().put("/dumps/rom", `{"tip_seconds":60}`).text_at("error") == "name_taken"
    expect controller().put("/dumps/crusher", `{"tip_seconds":60}`).text_at("error") == "name_taken"
    expect controller().get("/places").int_at("places.size") == 1
  })
}

test "a mine has at most 100 places" {
  with_server(() => {
    for i in 0..100 { enter_dump("d{i}") }
    expect controller().put("/shovels/w1", shovel_form(:waste)).text_at("error")
      == "too_many_places"
    enter_dump("d0", tip_seconds: 90)
  })
}

test "a road is entered and removed in both directions" {
  with_server(() => {
    enter_shovel("w1", :waste)
    enter_dump("east")
    expect controller().put("/roads/w1/west", `{"seconds":600}`).status() == 404
    expect controller().put("/roads/w1/w1", `{"seconds":600}`).status() == 400

    enter_road("w1", "east", 600, return_seconds: 400)
    expect controller().get("/roads").json_at("roads")
      == `[{"from":"east","to":"w1","seconds":400},{"from":"w1","to":"east","seconds":600}]`

    remove("/roads/east/w1")
    expect controller().get("/roads").int_at("roads.size") == 0
  })
}

test "a truck can't be removed with a load, or a place with a truck at it" {
  with_mine(small_mine, () => {
    _ = ask("t1")
    pull_in("t1", "low")
    expect controller().delete("/trucks/t1").text_at("error") == "in_use"
    expect controller().delete("/places/low").text_at("error") == "in_use"
    expect loaded("t1", 200).text_at("destination") == "crusher"
    expect controller().delete("/trucks/t1").text_at("error") == "in_use"

    remove("/places/crusher")
    expect not controller().get("/roads").contains("crusher")
    tip_at("t1", "rom")
    remove("/trucks/t1")
    remove("/places/rom")
    expect controller().get("/tonnes").json_at("tipped.rom") == "200.0"
  })
}
