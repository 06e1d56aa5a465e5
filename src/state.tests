// These break each rule in `State.rules` on purpose. The routes never do, so nothing else would
// notice if a rule were weakened or removed.
import error
import ./blend { Bin }
import ./cycle
import ./dispatch
import ./place { Kind }
import ./place_view { view_places }
import ./report
import ./samples { crusher_with, fetching, hauling, ore, queued, reclaimed, serving, waste }
import ./shift { Shift }
import ./stockpile { Band, Stock }
import ./truck { Step, Waiting }
import ./units { Grade, Material }

fn record_tip(edit state: State, id: Str, total: Tonnes) {
  state.tips.put((Moment.epoch(), id), Tip { truck: "t1", load: waste, destination: "east" })

  state.tonnes_tipped.put("east", total)
}

// t1 has tipped 200 t of waste at the dump, and is queued there with 200 t more.
fn at_the_dump() -> State {
  var state = State { tonnes_loaded: 400 }
  state.places.put("east", Place { kind: :dump, service_seconds: 60 })
  state.trucks.put("t1", hauling(waste, "east"))
  record_tip(edit state, "first", 200)
  state
}

// Returns the first rule that this edit breaks, or "". The caller is a truck, unless it's kim.
fn State.rule_broken_by(self, caller: Str, make_edit: fn(edit State)) -> Text {
  role = if caller == "kim" { access.controller_role } else { 0 }
  var after = copy self, tx = saved_state.fake_tx(caller, Moment.epoch(), role)
  make_edit(edit after)
  saved_state.run_rules(self, after, edit tx)
  tx.broken_rule?.text() else ""
}

fn broken_by(caller: Str, make_edit: fn(edit State)) -> Text {
  at_the_dump().rule_broken_by(caller, make_edit)
}

fn tip_second_load(edit state: State, total: Tonnes = 400) {
  state.trucks.put("t1", Truck { payload: 200 })
  record_tip(edit state, "second", total)
}

test "a truck may tip its own load" {
  expect broken_by("t1", state => tip_second_load(edit state)) == ""
}

test "tonnes can't vanish or appear" {
  rule = "every tonne loaded is on a truck or has been tipped"
  expect broken_by("t1", state => state.trucks.put("t1", Truck { payload: 200 })) == rule
  expect broken_by("t1", state => record_tip(edit state, "second", 400)) == rule
  expect broken_by("t1", state => { state.tonnes_loaded += 0.1 }) == rule
}

test "a destination's tonnes are the sum of its loads" {
  expect broken_by("t1", state => tip_second_load(edit state, total: 399.9))
    == "a destination's tonnes are the sum of its loads"
}

test "a recorded load never changes" {
  forged = Tip { truck: "t2", load: waste, destination: "east" }
  expect broken_by("t1", state => state.tips.put((Moment.epoch(), "first"), forged))
    == "a recorded load never changes"
}

test "waste is never sent to the crusher" {
  expect broken_by("t1", state => state.trucks.put("t1", hauling(waste, crusher_name)))
    == "waste is never sent to the crusher"
}

test "a place keeps its kind, and nothing else can pass for the crusher" {
  crusher = Kind.crusher(crusher_with(Bin.filled(800, 62)))
  (name, kind) = each(
    (Name("east"), Kind.stockpile(Stockpile {})),
    (Name("west"), crusher),
    (crusher_name, Kind.dump),
  )
  expect broken_by("kim", state => state.places.put(name, Place { kind, service_seconds: 60 }))
    == "a place keeps its kind, and only the crusher has that name"
}

test "a truck can't change the mine, or another truck's load" {
  rule = "only a controller changes the mine"
  expect broken_by("t1", state => state.places.put("west", Place {
    kind: :dump,
    service_seconds: 60,
  })) == rule

  expect broken_by("t1", state => state.roads.put(("east", "west"), 60)) == rule
  expect broken_by("t1", state => state.trucks.put("t2", Truck { payload: 200 })) == rule
  expect broken_by("t2", state => tip_second_load(edit state)) == "a truck speaks only for itself"
}

test "only a controller repairs a truck" {
  var before = at_the_dump()
  before.trucks.put("t2", Truck { payload: 200, is_down: true })
  (caller, rule) = each(("t2", "only a controller changes the mine"), ("kim", ""))
  expect before.rule_broken_by(caller, state => state.trucks.put("t2", Truck { payload: 200 }))
    == rule
}

test "a truck can't begin or end another's hold, or say that it has broken down" {
  now = Moment.epoch()
  tipping = hauling(waste, "east", serving)
  (was, truck) = each(
    (hauling(waste, "east"), tipping),
    (tipping, tipping.withdrawn(now)),
    (tipping, Truck { ..tipping, is_down: true }),
  )

  var before = at_the_dump()
  before.trucks.put("t1", was)
  (caller, rule) = each(("t2", "a truck speaks only for itself"), ("t1", ""), ("kim", ""))
  expect before.rule_broken_by(caller, state => state.trucks.put("t1", truck)) == rule
}

test "no truck is left heading for a breakdown" {
  broken = Place { kind: :dump, service_seconds: 60, is_down: true }
  expect broken_by("t1", state => state.places.put("east", broken))
    == "no truck is left heading for a breakdown"
}

test "no truck is left heading for a place that a broken truck holds" {
  step = each(queued, Step.driving("east", Moment.epoch()))
  expect broken_by("t1", state => {
    state.places.put("pit", Place { kind: :shovel(:waste), service_seconds: 180 })
    state.trucks.put("t2", Truck { ..fetching(waste, none, serving), is_down: true })
    state.trucks.put("t3", fetching(waste, none, step))
  }) == "no truck is left heading for a place that a broken truck holds"
}

// t2 is being loaded at the pit for the dump, where t1 is tipping.
fn both_being_served() -> State {
  var state = at_the_dump()
  state.places.put("pit", Place { kind: :shovel(:waste), service_seconds: 180 })
  state.trucks.put("t1", state.truck("t1").with_step(serving))
  state.trucks.put("t2", fetching(waste, "east", serving))
  state
}

test "a truck may finish where it has begun, but can't stay planned for a closed place" {
  (name, rule) = each((Name("pit"), ""), (Name("east"), "no truck is left heading for a breakdown"))
  expect both_being_served().rule_broken_by("kim", state => {
    _ = state.places.update(name, place => place.is_down = true)
  }) == rule

  expect both_being_served().rule_broken_by("t1", state => {
    _ = state.trucks.update("t1", truck => truck.is_down = true)
  }) == "no truck is left heading for a place that a broken truck holds"
}

// Whether t2 may go from one label to another, as the pit goes from the first to `digging`.
fn may_relabel(step: Step, was: Material, digging: Material, label: Material) -> Bool {
  var before = State {}
  before.places.put("pit", Place { kind: :shovel(was), service_seconds: 180 })
  before.trucks.put("t2", fetching(Load { ..waste, material: was }, none, step))
  broken = before.rule_broken_by("kim", state => {
    state.places.put("pit", Place { kind: :shovel(digging), service_seconds: 180 })
    state.trucks.put("t2", fetching(Load { ..waste, material: label }, none, step))
  })

  expect broken is "" | "a truck expects what its shovel is digging"
  broken == ""
}

test "a truck's label follows its shovel, except from waste while it's being loaded" {
  (step, was, digging, right) = each(
    (queued, Material.waste, Material.ore(62), Material.ore(62)),
    (queued, Material.ore(62), Material.waste, Material.waste),
    (serving, Material.ore(62), Material.ore(58), Material.ore(58)),
    (serving, Material.ore(62), Material.waste, Material.waste),
    (serving, Material.waste, Material.ore(62), Material.waste),
  )

  label = each(Material.waste, Material.ore(58), Material.ore(62))
  expect may_relabel(step, was, digging, label) == (label == right)
}

const same_load_rule =
  "a load is the same from its shovel to its record, unless a controller corrects it"

fn load_t2(edit state: State, load: Load) {
  waiting = Waiting { at: "pit", load, since: Moment.epoch() }
  state.trucks.put("t2", Truck { payload: 200, status: :waiting(waiting) })
  state.tonnes_loaded += load.tonnes
}

test "a truck gets only the load that it was being loaded with" {
  (load, rule) = each(
    (Load { ..waste, tonnes: 187.5 }, ""),
    (ore(62), same_load_rule),
    (Load { ..waste, shovel: "other" }, same_load_rule),
  )

  var before = both_being_served()
  expect before.rule_broken_by("t2", state => load_t2(edit state, load)) == rule
  before.trucks.put("t2", fetching(waste, none, queued))
  expect before.rule_broken_by("t2", state => load_t2(edit state, load)) == same_load_rule
}

test "only a controller corrects a load, and not its shovel, or once it's being tipped" {
  right = Load { ..waste, tonnes: 190 }
  (caller, step, load, rule) = each(
    ("kim", queued, right, ""),
    ("t1", queued, right, same_load_rule),
    ("t1", queued, ore(62), same_load_rule),
    ("kim", queued, Load { ..right, shovel: "other" }, same_load_rule),
    ("kim", serving, right, same_load_rule),
  )

  var before = at_the_dump()
  before.trucks.put("t1", before.truck("t1").with_step(step))
  expect before.rule_broken_by(caller, state => {
    state.trucks.put("t1", state.truck("t1").with_load(load))
    state.tonnes_loaded += load.tonnes - 200
  }) == rule
}

test "a truck's load takes its shovel's destination, and no other" {
  named = each(none, some(Name("east")))
  taken = each(none, some(Name("east")), some(Name("west")))
  load = Load { ..waste, directed_to: taken }
  expect both_being_served().rule_broken_by("kim", state => {
    _ = state.places.update("pit", place => place.destination = named)
    state.trucks.put("t2", fetching(load, "east", serving))
  }) == if taken == named { "" } else { "a truck expects what its shovel is digging" }

  expect both_being_served().rule_broken_by("t2", state => load_t2(edit state, load))
    == if taken is none { "" } else { same_load_rule }
}

test "a load on board loses its destination only to that place's removal, and loses nothing else" {
  dropped = waste
  (is_removed, load, rule) = each(
    (true, dropped, ""),
    (false, dropped, same_load_rule),
    (true, Load { ..dropped, directed_to: "east" }, same_load_rule),
    (true, Load { ..dropped, shovel: "other" }, same_load_rule),
  )

  var before = at_the_dump()
  before.places.put("west", Place { kind: :dump, service_seconds: 60, is_down: true })
  before.trucks.put("t1", before.truck("t1").with_load(Load { ..dropped, directed_to: "west" }))
  expect before.rule_broken_by("kim", state => {
    if is_removed { state.places.remove("west") }
    state.trucks.put("t1", state.truck("t1").with_load(load))
  }) == rule
}

test "a load on board can't be written off" {
  expect broken_by("kim", state => {
    state.trucks.put("t1", Truck { payload: 200 })
    state.tonnes_loaded -= 200
  }) == same_load_rule
}

test "a tip is recorded as its own truck's load, at its own destination" {
  right = Tip { truck: "t1", load: waste, destination: "east" }
  tip = each(
    Tip { ..right, truck: "t2" },
    Tip { ..right, load: ore(62) },
    Tip { ..right, destination: "west" },
  )

  expect broken_by("kim", state => {
    state.trucks.put("t1", Truck { payload: 200 })
    state.tips.put((Moment.epoch(), "second"), tip)
    state.tonnes_tipped.put(
      tip.destination,
      (state.tonnes_tipped.get(tip.destination) else 0) + 200,
    )
  }) == same_load_rule
}

fn put_bin(edit state: State, bin: Bin) {
  state.places.put(crusher_name, Place { kind: :crusher(crusher_with(bin)), service_seconds: 60 })
}

// t1 is tipping 200 t of 57% ore into 800 t of 62%, which makes 61%.
fn at_the_crusher() -> State {
  var state = State { tonnes_loaded: 200 }
  put_bin(edit state, Bin.filled(800, 62))
  state.trucks.put("t1", hauling(ore(57), crusher_name, serving))
  state
}

fn tip_at_crusher(edit state: State, leaves: Bin) {
  tip = Tip { truck: "t1", load: ore(57), destination: crusher_name }
  state.trucks.put("t1", Truck { payload: 200 })
  state.tips.put((Moment.epoch(), "first"), tip)
  state.tonnes_tipped.put(crusher_name, 200)
  put_bin(edit state, leaves)
}

test "a tip leaves just the bin that comes of stirring it in, whoever reports it" {
  rule = "the bin follows the loads tipped"
  right = Bin.filled(800, 61)
  (bin, broken) = each(
    (right, ""),
    (Bin.filled(800, 62), rule),
    (Bin.filled(1_000, 61), rule),
    (Bin { ..right, iron: right.iron + 1 }, rule),
    (Bin { ..right, iron: right.iron - 1 }, rule),
  )

  expect at_the_crusher()
      .rule_broken_by(each("t1", "kim"), state => tip_at_crusher(edit state, bin))
    == broken
}

test "without a tip, only a controller changes the bin" {
  bin = each(Bin.filled(800, 62.01), Bin.filled(801, 62))
  (caller, rule) = each(("t1", "the bin follows the loads tipped"), ("kim", ""))
  expect at_the_crusher().rule_broken_by(caller, state => put_bin(edit state, bin)) == rule
}

// ## Stockpiles

fn pile_of(tonnes: Tonnes, grade: Grade = 64) -> Stockpile {
  Stockpile { stock: Stock { tonnes, grade }, load_seconds: 120 }
}

fn put_pile(edit state: State, pile: Stockpile) {
  state.places.put("rom", Place { kind: :stockpile(pile), service_seconds: 45 })
}

// Rom has a loader, and 600 t at 64%.
fn at_the_stockpile(t2: Truck) -> State {
  var state = State { tonnes_loaded: t2.tonnes_on_board() }
  put_bin(edit state, Bin.filled(800, 62))
  put_pile(edit state, pile_of(600))
  state.trucks.put("t2", t2)
  state
}

const stock_rule = "only a tip, a loading or a survey changes a stock"

test "a tip leaves just the stock that comes of mixing it in, whoever reports it" {
  (pile, rule) = each(
    (pile_of(800, 62), ""),
    (pile_of(600, 64), stock_rule),
    (pile_of(800, 62.01), stock_rule),
    (pile_of(800.1, 62), stock_rule),
    (
      Stockpile { ..pile_of(800), stock: Stock { tonnes: 800, grade: 62.01, spare_iron: -8_000 } },
      stock_rule,
    ),
  )

  before = at_the_stockpile(hauling(ore(56), "rom", serving))
  expect before.rule_broken_by(each("t2", "kim"), state => {
    state.trucks.put("t2", Truck { payload: 200 })
    state.tips.put((Moment.epoch(), "first"), Tip {
      truck: "t2",
      load: ore(56),
      destination: "rom",
    })

    state.tonnes_tipped.put("rom", 200)
    put_pile(edit state, pile)
  }) == rule
}

test "a loading takes just its tonnes off the stock, and is recorded as reclaimed" {
  (load, pile, rule) = each(
    (reclaimed(64), pile_of(400), ""),
    (reclaimed(64), pile_of(600), stock_rule),
    (reclaimed(64), pile_of(400, 63.99), stock_rule),
    (reclaimed(64), Stockpile { load_seconds: 120 }, stock_rule),
    (Load { ..reclaimed(64), is_reclaimed: false }, pile_of(400), same_load_rule),
  )

  expect at_the_stockpile(fetching(reclaimed(64), "crusher", serving))
      .rule_broken_by(each("t2", "kim"), state => {
        load_t2(edit state, load)
        put_pile(edit state, pile)
      })
    == rule
}

test "only a controller surveys a stockpile, or changes its band or its loader" {
  mine_rule = "only a controller changes the mine"
  (pile, rule) = each(
    (pile_of(600.1), stock_rule),
    (Stockpile { ..pile_of(600), band: Band { min: 60 } }, mine_rule),
    (Stockpile { ..pile_of(600), load_seconds: none }, mine_rule),
  )

  before = at_the_stockpile(fetching(reclaimed(64), "crusher", serving))
  expect before.rule_broken_by("t2", state => put_pile(edit state, pile)) == rule
  expect before.rule_broken_by("kim", state => put_pile(edit state, pile)) == ""
}

test "a truck heads to reclaim only for the crusher, with a loader there and its payload" {
  rule = "a truck heads to reclaim only for the crusher, and while there's enough"
  step = each(queued, Step.driving("crusher", Moment.epoch()))
  sent = fetching(reclaimed(64), "crusher", step)
  (pile, truck, broken) = each(
    (pile_of(200), sent, ""),
    (pile_of(199.9), sent, rule),
    (Stockpile { ..pile_of(200), load_seconds: none }, sent, rule),
    (pile_of(200), fetching(reclaimed(64), "rom", step), rule),
    (pile_of(200), fetching(reclaimed(64), none, step), rule),
  )

  expect at_the_stockpile(sent).rule_broken_by("kim", state => {
    put_pile(edit state, pile)
    state.trucks.put("t2", truck)
  }) == broken
}

test "a truck begins to reclaim only with its payload there, at the grade that's shown" {
  rule = "a truck begins to reclaim only if there's enough"
  (pile, broken) = each((pile_of(200), ""), (pile_of(199.9), rule), (pile_of(200, 63), rule))
  var before = at_the_stockpile(fetching(reclaimed(64), "crusher", queued))
  put_pile(edit before, pile)
  expect before.rule_broken_by(
    "t2",
    state => state.trucks.put("t2", fetching(reclaimed(64), "crusher", serving)),
  ) == broken
}

test "a truck's label follows its stock's grade, until its loading begins" {
  (step, right) = each((queued, Grade(63)), (serving, Grade(64)))
  label = each(Grade(63), Grade(64))
  expect at_the_stockpile(fetching(reclaimed(64), "crusher", step)).rule_broken_by("kim", state => {
    put_pile(edit state, pile_of(600, 63))
    state.trucks.put("t2", fetching(reclaimed(label), "crusher", step))
  }) == if label == right { "" } else { "a truck expects what its shovel is digging" }
}

// ## Waits

fn change_t1(edit state: State, truck: Truck, now: Moment) {
  before = copy state.trucks
  state.put_truck("t1", truck)
  state.record_waits(before, now)
}

test "a wait is recorded when it ends, and only then" {
  var state = State {}
  (start, truck) = (Moment.epoch(), hauling(waste, "east"))
  key: (Moment, Name, Name) = (Shift.at(start).starts, "t1", "east")
  change_t1(edit state, truck, start)
  change_t1(edit state, Truck { ..truck, payload: 250 }, start + 1m)
  expect state.waits.get(key) is none
  change_t1(edit state, truck.withdrawn(start + 2m), start + 2m)
  change_t1(edit state, Truck { ..truck.withdrawn(start + 2m), is_down: true }, start + 5m)
  expect state.waits.get(key) == WaitTotals { at_destinations: 2m, unassigned: 3m }
}

// Up to about 30 years.
type Minutes = Int where 0 <= it <= 16_000_000

test "a wait of any length takes only a few rows, and each shift reports its own part" (
  begins: Minutes,
  lasts: Minutes,
  shift_after: Minutes,
) {
  since = Moment.epoch() + 1m * begins
  ends = since + 1m * lasts
  truck = hauling(waste, "east", :queued(since))
  var state = State {}
  change_t1(edit state, truck, since)
  going_on = copy state
  change_t1(edit state, truck.with_step(:serving(ends)), ends)
  expect state.waits.size() + state.long_waits.size() <= 3

  for moment in [since - 12h, since, since + 12h, since + 1m * shift_after, ends, ends + 12h] {
    during = Shift.at(moment)
    minutes = List.filled_by(720, i => during.starts + 1m * i).count(at => since <= at < ends)
    shown = report.for_shift(state, during, ends)
    expect shown.waiting_seconds.at_destinations == minutes * 60
    expect shown == report.for_shift(going_on, during, ends)
  }
}

// ## Data from before a truck held its place

// t1 and t2 are both being loaded at the only shovel, and t3 is queued there.
fn crowded_pit() -> State {
  var state = State {}
  state.places.put("pit", Place { kind: :shovel(:waste), service_seconds: 180 })
  state.places.put("east", Place { kind: :dump, service_seconds: 60 })
  state.roads.put(("pit", "east"), 600)
  state.roads.put(("east", "pit"), 600)
  state.trucks.put("t1", fetching(waste, none, serving))
  state.trucks.put("t2", fetching(waste, none, serving))
  state.trucks.put("t3", fetching(waste, none, queued))
  state
}

// Takes a truck's report as its route does, and expects the rules to let it be saved.
fn take_report(edit state: State, truck: Str, record: fn(edit State, Moment) fails error.Error) {
  before = copy state
  var tx = saved_state.fake_tx(truck, Moment.epoch())
  record(edit state, tx.now)
  dispatch.settle(edit state, before.trucks, tx.now)
  saved_state.run_rules(before, state, edit tx)
  expect tx.broken_rule is none
}

test "two trucks at one place may both finish, and no third begins until they have" {
  var state = crowded_pit()
  for name in [Name("t1"), Name("t2")] {
    expect cycle.begin(edit state, "t3", "pit", Moment.epoch()) fails error.Error {
      code: "place_busy",
      ..,
    }

    take_report(edit state, name, (next, now) => cycle.finish_loading(edit next, name, 200, now))
  }

  take_report(edit state, "t3", (next, now) => cycle.begin(edit next, "t3", "pit", now))
  expect state.truck("t3").held_place() == "pit"
}

test "trucks that were left behind a broken one are reassigned at the next change" {
  var state = crowded_pit()
  state.trucks.put("t1", Truck { ..state.truck("t1"), is_down: true })
  state.trucks.put("t4", fetching(waste, none, :driving("east", Moment.epoch())))
  state.trucks.put("t5", Truck { payload: 200 })

  take_report(edit state, "t5", (next, _) => cycle.break_down(edit next, "t5"))
  expect state.truck("t3").status is :waiting(_) and state.truck("t4").status is :waiting(_)
  take_report(edit state, "t2", (next, now) => cycle.finish_loading(edit next, "t2", 200, now))
  expect state.truck("t2").destination() == "east"
}

test "of two trucks at one place, the first by name is shown, and either can block it" {
  var state = crowded_pit()
  state.trucks.put("t0", fetching(waste, none, serving))
  state.trucks.remove("t1")
  broken = each(Name("t0"), Name("t2"), Name("t3"))
  state.trucks.put(broken, Truck { ..state.truck(broken), is_down: true })

  pit = view_places(state, Moment.epoch()).first_where(place => place.name == "pit")
  expect pit?.held_by == "t0" and pit?.is_blocked == (broken != "t3")
}
