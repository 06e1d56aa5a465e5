// These break each rule in `State.rules` on purpose. The routes never do, so nothing else would
// notice if a rule were weakened or removed.
import server/saved_state
import ./access
import ./blend { Bin }
import ./place { crusher_name, Kind }
import ./samples { crusher_with, fetching, hauling, ore, queued, reclaimed, serving, waste }
import ./state { force_truck }
import ./stockpile { Band, Stock }
import ./truck { Step, Waiting }
import ./units { Grade, Material, Tonnes }

const same_load_rule =
  "a load is the same from its shovel to its record, unless a controller corrects it"

fn record_tip(edit state: State, id: Str, total: Tonnes) {
  state.tips.put((Moment.epoch(), id), Tip { truck: "t1", load: waste, destination: "east" })

  state.tonnes_tipped.put("east", total)
}

// t1 has tipped 200 t of waste at the dump, and is queued there with 200 t more.
fn at_the_dump() -> State {
  var state = State()
  state.tonnes_loaded = 400
  state.places.put("east", Place { kind: :dump, service_seconds: 60 })
  force_truck(edit state, "t1", hauling(waste, "east"))
  record_tip(edit state, "first", 200)
  state
}

// t2 is being loaded at the pit for the dump, where t1 is tipping.
fn both_being_served() -> State {
  var state = at_the_dump()
  state.places.put("pit", Place { kind: :shovel(:waste), service_seconds: 180 })
  force_truck(edit state, "t1", state.truck("t1").with_step(serving))
  force_truck(edit state, "t2", fetching(waste, "east", serving))
  state
}

// Returns the first rule that this edit breaks, or "". The caller is a truck, unless it's kim.
fn State.rule_broken_by(self, caller: Str, make_edit: fn(edit State)) -> Text {
  role = if caller == "kim" { access.controller_role } else { 0 }
  var after = copy self, tx = saved_state.fake_tx(caller, Moment.epoch(), role)
  make_edit(edit after)
  saved_state.run_rules(self, after, edit tx)
  tx.broken_rule?.text() else ""
}

fn broken_by(caller: Str, make_edit: fn(edit State)) -> Text {
  at_the_dump().rule_broken_by(caller, make_edit)
}

fn tip_second_load(edit state: State, total: Tonnes = 400) {
  force_truck(edit state, "t1", Truck { payload: 200 })
  record_tip(edit state, "second", total)
}

fn load_t2(edit state: State, load: Load) {
  waiting = Waiting { at: "pit", load, since: Moment.epoch() }
  force_truck(edit state, "t2", Truck { payload: 200, status: :waiting(waiting) })
  state.tonnes_loaded += load.tonnes
}

fn put_bin(edit state: State, bin: Bin) {
  state.places.put(crusher_name, Place { kind: :crusher(crusher_with(bin)), service_seconds: 60 })
}

// ## Tonnes and waste

test "a truck may tip its own load" {
  expect broken_by("t1", state => tip_second_load(edit state)) == ""
}

test "tonnes can't vanish or appear" {
  rule = "every tonne loaded is on a truck or has been tipped"
  expect broken_by("t1", state => force_truck(edit state, "t1", Truck { payload: 200 })) == rule
  expect broken_by("t1", state => record_tip(edit state, "second", 400)) == rule
  expect broken_by("t1", state => { state.tonnes_loaded += 0.1 }) == rule
}

test "a destination's tonnes are the sum of its loads" {
  expect broken_by("t1", state => tip_second_load(edit state, total: 399.9))
    == "a destination's tonnes are the sum of its loads"
}

test "a recorded load never changes" {
  forged = Tip { truck: "t2", load: waste, destination: "east" }
  expect broken_by("t1", state => state.tips.put((Moment.epoch(), "first"), forged))
    == "a recorded load never changes"
}

test "waste is never sent to the crusher" {
  expect broken_by("t1", state => force_truck(edit state, "t1", hauling(waste, crusher_name)))
    == "waste is never sent to the crusher"
}

// ## Places, and who may change what

test "a place keeps its kind, and nothing else can pass for the crusher" {
  crusher = Kind.crusher(crusher_with(Bin.filled(800, 62)))
  (name, kind) = each(
    (Name("east"), Kind.stockpile(Stockpile {})),
    (Name("west"), crusher),
    (crusher_name, Kind.dump),
  )
  expect broken_by("kim", state => state.places.put(name, Place { kind, service_seconds: 60 }))
    == "a place keeps its kind, and only the crusher has that name"
}

test "a truck can't change the mine, or another truck's load" {
  rule = "only a controller changes the mine"
  expect broken_by("t1", state => state.places.put("west", Place {
    kind: :dump,
    service_seconds: 60,
  })) == rule

  expect broken_by("t1", state => state.roads.put(("east", "west"), 60)) == rule
  expect broken_by("t1", state => force_truck(edit state, "t2", Truck { payload: 200 })) == rule
  expect broken_by("t2", state => tip_second_load(edit state)) == "a truck speaks only for itself"
}

test "only a controller repairs a truck" {
  var before = at_the_dump()
  force_truck(edit before, "t2", Truck { payload: 200, is_down: true })
  (caller, rule) = each(("t2", "only a controller changes the mine"), ("kim", ""))
  expect before.rule_broken_by(caller, state => force_truck(edit state, "t2", Truck {
    payload: 200,
  })) == rule
}

test "a truck can't begin or end another's hold, or say that it has broken down" {
  now = Moment.epoch()
  tipping = hauling(waste, "east", serving)
  (was, truck) = each(
    (hauling(waste, "east"), tipping),
    (tipping, tipping.withdrawn(now)),
    (tipping, Truck { ..tipping, is_down: true }),
  )

  var before = at_the_dump()
  force_truck(edit before, "t1", was)
  (caller, rule) = each(("t2", "a truck speaks only for itself"), ("t1", ""), ("kim", ""))
  expect before.rule_broken_by(caller, state => force_truck(edit state, "t1", truck)) == rule
}

// ## Breakdowns

test "no truck is left heading for a breakdown" {
  broken = Place { kind: :dump, service_seconds: 60, is_down: true }
  expect broken_by("t1", state => state.places.put("east", broken))
    == "no truck is left heading for a breakdown"
}

test "no truck is left heading for a place that a broken truck holds" {
  step = each(queued, Step.driving("east", Moment.epoch()))
  expect broken_by("t1", state => {
    state.places.put("pit", Place { kind: :shovel(:waste), service_seconds: 180 })
    force_truck(edit state, "t2", Truck { ..fetching(waste, none, serving), is_down: true })
    force_truck(edit state, "t3", fetching(waste, none, step))
  }) == "no truck is left heading for a place that a broken truck holds"
}

test "a truck may finish where it has begun, but can't stay planned for a closed place" {
  (name, rule) = each((Name("pit"), ""), (Name("east"), "no truck is left heading for a breakdown"))
  expect both_being_served().rule_broken_by("kim", state => {
    _ = state.places.update(name, place => place.is_down = true)
  }) == rule

  expect both_being_served().rule_broken_by("t1", state => {
    force_truck(edit state, "t1", Truck { ..state.truck("t1"), is_down: true })
  }) == "no truck is left heading for a place that a broken truck holds"
}

// ## Labels and loads

// Whether t2 may go from one label to another, as the pit goes from the first to `digging`.
fn may_relabel(step: Step, was: Material, digging: Material, label: Material) -> Bool {
  var before = State()
  before.places.put("pit", Place { kind: :shovel(was), service_seconds: 180 })
  force_truck(edit before, "t2", fetching(Load { ..waste, material: was }, none, step))
  broken = before.rule_broken_by("kim", state => {
    state.places.put("pit", Place { kind: :shovel(digging), service_seconds: 180 })
    force_truck(edit state, "t2", fetching(Load { ..waste, material: label }, none, step))
  })

  expect broken is "" | "a truck expects what its shovel is digging"
  broken == ""
}

test "a truck's label follows its shovel, except from waste while it's being loaded" {
  (step, was, digging, right) = each(
    (queued, Material.waste, Material.ore(62), Material.ore(62)),
    (queued, Material.ore(62), Material.waste, Material.waste),
    (serving, Material.ore(62), Material.ore(58), Material.ore(58)),
    (serving, Material.ore(62), Material.waste, Material.waste),
    (serving, Material.waste, Material.ore(62), Material.waste),
  )

  label = each(Material.waste, Material.ore(58), Material.ore(62))
  expect may_relabel(step, was, digging, label) == (label == right)
}

test "a truck gets only the load that it was being loaded with" {
  (load, rule) = each(
    (Load { ..waste, tonnes: 187.5 }, ""),
    (ore(62), same_load_rule),
    (Load { ..waste, shovel: "other" }, same_load_rule),
  )

  var before = both_being_served()
  expect before.rule_broken_by("t2", state => load_t2(edit state, load)) == rule
  force_truck(edit before, "t2", fetching(waste, none, queued))
  expect before.rule_broken_by("t2", state => load_t2(edit state, load)) == same_load_rule
}

test "only a controller corrects a load, and not its shovel, or once it's being tipped" {
  right = Load { ..waste, tonnes: 190 }
  (caller, step, load, rule) = each(
    ("kim", queued, right, ""),
    ("t1", queued, right, same_load_rule),
    ("t1", queued, ore(62), same_load_rule),
    ("kim", queued, Load { ..right, shovel: "other" }, same_load_rule),
    ("kim", serving, right, same_load_rule),
  )

  var before = at_the_dump()
  force_truck(edit before, "t1", before.truck("t1").with_step(step))
  expect before.rule_broken_by(caller, state => {
    force_truck(edit state, "t1", state.truck("t1").with_load(load))
    state.tonnes_loaded += load.tonnes - 200
  }) == rule
}

test "a truck's load takes its shovel's destination, and no other" {
  named = each(none, some(Name("east")))
  taken = each(none, some(Name("east")), some(Name("west")))
  load = Load { ..waste, directed_to: taken }
  expect both_being_served().rule_broken_by("kim", state => {
    _ = state.places.update("pit", place => place.destination = named)
    force_truck(edit state, "t2", fetching(load, "east", serving))
  }) == if taken == named { "" } else { "a truck expects what its shovel is digging" }

  expect both_being_served().rule_broken_by("t2", state => load_t2(edit state, load))
    == if taken is none { "" } else { same_load_rule }
}

test "a load on board loses its destination only to that place's removal, and loses nothing else" {
  dropped = waste
  (is_removed, load, rule) = each(
    (true, dropped, ""),
    (false, dropped, same_load_rule),
    (true, Load { ..dropped, directed_to: "east" }, same_load_rule),
    (true, Load { ..dropped, shovel: "other" }, same_load_rule),
  )

  var before = at_the_dump()
  before.places.put("west", Place { kind: :dump, service_seconds: 60, is_down: true })
  force_truck(edit before, "t1", before.truck("t1")
    .with_load(Load { ..dropped, directed_to: "west" }))
  expect before.rule_broken_by("kim", state => {
    if is_removed { state.places.remove("west") }
    force_truck(edit state, "t1", state.truck("t1").with_load(load))
  }) == rule
}

test "a load on board can't be written off" {
  expect broken_by("kim", state => {
    force_truck(edit state, "t1", Truck { payload: 200 })
    state.tonnes_loaded -= 200
  }) == same_load_rule
}

test "a tip is recorded as its own truck's load, at its own destination" {
  right = Tip { truck: "t1", load: waste, destination: "east" }
  tip = each(
    Tip { ..right, truck: "t2" },
    Tip { ..right, load: ore(62) },
    Tip { ..right, destination: "west" },
  )

  expect broken_by("kim", state => {
    force_truck(edit state, "t1", Truck { payload: 200 })
    state.tips.put((Moment.epoch(), "second"), tip)
    state.tonnes_tipped.put(
      tip.destination,
      (state.tonnes_tipped.get(tip.destination) else 0) + 200,
    )
  }) == same_load_rule
}

// ## The bin

// t1 is tipping 200 t of 57% ore into 800 t of 62%, which makes 61%.
fn at_the_crusher() -> State {
  var state = State()
  state.tonnes_loaded = 200
  put_bin(edit state, Bin.filled(800, 62))
  force_truck(edit state, "t1", hauling(ore(57), crusher_name, serving))
  state
}

fn tip_at_crusher(edit state: State, leaves: Bin) {
  tip = Tip { truck: "t1", load: ore(57), destination: crusher_name }
  force_truck(edit state, "t1", Truck { payload: 200 })
  state.tips.put((Moment.epoch(), "first"), tip)
  state.tonnes_tipped.put(crusher_name, 200)
  put_bin(edit state, leaves)
}

test "a tip leaves just the bin that comes of stirring it in, whoever reports it" {
  rule = "the bin follows the loads tipped"
  right = Bin.filled(800, 61)
  (bin, broken) = each(
    (right, ""),
    (Bin.filled(800, 62), rule),
    (Bin.filled(1_000, 61), rule),
    (Bin { ..right, iron: right.iron + 1 }, rule),
    (Bin { ..right, iron: right.iron - 1 }, rule),
  )

  expect at_the_crusher()
      .rule_broken_by(each("t1", "kim"), state => tip_at_crusher(edit state, bin))
    == broken
}

test "without a tip, only a controller changes the bin" {
  bin = each(Bin.filled(800, 62.01), Bin.filled(801, 62))
  (caller, rule) = each(("t1", "the bin follows the loads tipped"), ("kim", ""))
  expect at_the_crusher().rule_broken_by(caller, state => put_bin(edit state, bin)) == rule
}

// ## Stockpiles

fn pile_of(tonnes: Tonnes, grade: Grade = 64) -> Stockpile {
  Stockpile { stock: Stock { tonnes, grade }, load_seconds: 120 }
}

fn put_pile(edit state: State, pile: Stockpile) {
  state.places.put("rom", Place { kind: :stockpile(pile), service_seconds: 45 })
}

// Rom has a loader, and 600 t at 64%.
fn at_the_stockpile(t2: Truck) -> State {
  var state = State()
  state.tonnes_loaded = t2.tonnes_on_board()
  put_bin(edit state, Bin.filled(800, 62))
  put_pile(edit state, pile_of(600))
  force_truck(edit state, "t2", t2)
  state
}

const stock_rule = "only a tip, a loading or a survey changes a stock"

test "a tip leaves just the stock that comes of mixing it in, whoever reports it" {
  (pile, rule) = each(
    (pile_of(800, 62), ""),
    (pile_of(600, 64), stock_rule),
    (pile_of(800, 62.01), stock_rule),
    (pile_of(800.1, 62), stock_rule),
    (
      Stockpile { ..pile_of(800), stock: Stock { tonnes: 800, grade: 62.01, spare_iron: -8_000 } },
      stock_rule,
    ),
  )

  before = at_the_stockpile(hauling(ore(56), "rom", serving))
  expect before.rule_broken_by(each("t2", "kim"), state => {
    force_truck(edit state, "t2", Truck { payload: 200 })
    state.tips.put((Moment.epoch(), "first"), Tip {
      truck: "t2",
      load: ore(56),
      destination: "rom",
    })

    state.tonnes_tipped.put("rom", 200)
    put_pile(edit state, pile)
  }) == rule
}

test "a loading takes just its tonnes off the stock, and is recorded as reclaimed" {
  (load, pile, rule) = each(
    (reclaimed(64), pile_of(400), ""),
    (reclaimed(64), pile_of(600), stock_rule),
    (reclaimed(64), pile_of(400, 63.99), stock_rule),
    (reclaimed(64), Stockpile { load_seconds: 120 }, stock_rule),
    (Load { ..reclaimed(64), is_reclaimed: false }, pile_of(400), same_load_rule),
  )

  expect at_the_stockpile(fetching(reclaimed(64), "crusher", serving))
      .rule_broken_by(each("t2", "kim"), state => {
        load_t2(edit state, load)
        put_pile(edit state, pile)
      })
    == rule
}

test "only a controller surveys a stockpile, or changes its band or its loader" {
  mine_rule = "only a controller changes the mine"
  (pile, rule) = each(
    (pile_of(600.1), stock_rule),
    (Stockpile { ..pile_of(600), band: Band { min: 60 } }, mine_rule),
    (Stockpile { ..pile_of(600), load_seconds: none }, mine_rule),
  )

  before = at_the_stockpile(fetching(reclaimed(64), "crusher", serving))
  expect before.rule_broken_by("t2", state => put_pile(edit state, pile)) == rule
  expect before.rule_broken_by("kim", state => put_pile(edit state, pile)) == ""
}

test "a truck heads to reclaim only for the crusher, with a loader there and its payload" {
  rule = "a truck heads to reclaim only for the crusher, and while there's enough"
  step = each(queued, Step.driving("crusher", Moment.epoch()))
  sent = fetching(reclaimed(64), "crusher", step)
  (pile, truck, broken) = each(
    (pile_of(200), sent, ""),
    (pile_of(199.9), sent, rule),
    (Stockpile { ..pile_of(200), load_seconds: none }, sent, rule),
    (pile_of(200), fetching(reclaimed(64), "rom", step), rule),
    (pile_of(200), fetching(reclaimed(64), none, step), rule),
  )

  expect at_the_stockpile(sent).rule_broken_by("kim", state => {
    put_pile(edit state, pile)
    force_truck(edit state, "t2", truck)
  }) == broken
}

test "a truck begins to reclaim only with its payload there, at the grade that's shown" {
  rule = "a truck begins to reclaim only if there's enough"
  (pile, broken) = each((pile_of(200), ""), (pile_of(199.9), rule), (pile_of(200, 63), rule))
  var before = at_the_stockpile(fetching(reclaimed(64), "crusher", queued))
  put_pile(edit before, pile)
  expect before.rule_broken_by(
    "t2",
    state => force_truck(edit state, "t2", fetching(reclaimed(64), "crusher", serving)),
  ) == broken
}

test "a truck's label follows its stock's grade, until its loading begins" {
  (step, right) = each((queued, Grade(63)), (serving, Grade(64)))
  label = each(Grade(63), Grade(64))
  expect at_the_stockpile(fetching(reclaimed(64), "crusher", step)).rule_broken_by("kim", state => {
    put_pile(edit state, pile_of(600, 63))
    force_truck(edit state, "t2", fetching(reclaimed(label), "crusher", step))
  }) == if label == right { "" } else { "a truck expects what its shovel is digging" }
}
