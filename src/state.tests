// The record of waits, and data that older builds left. The tests of `State.rules` are in
// rules.tests.
import error
import ./cycle
import ./dispatch
import ./place_view { view_places }
import ./report
import ./samples { fetching, hauling, queued, serving, waste }
import ./shift { Shift }

// Lets another module's tests make a change that `State.put_truck` wouldn't allow.
pub fn force_truck(edit state: State, name: Name, truck: Truck) { state.trucks.put(name, truck) }

// ## Waits

fn change_t1(edit state: State, truck: Truck, now: Moment) {
  before = copy state.trucks
  state.put_truck("t1", truck)
  state.record_waits(before, now)
}

test "a wait is recorded when it ends, and only then" {
  var state = State {}
  (start, truck) = (Moment.epoch(), hauling(waste, "east"))
  key: (Moment, Name, Name) = (Shift.at(start).starts, "t1", "east")
  change_t1(edit state, truck, start)
  change_t1(edit state, Truck { ..truck, payload: 250 }, start + 1m)
  expect state.waits.get(key) is none
  change_t1(edit state, truck.withdrawn(start + 2m), start + 2m)
  change_t1(edit state, Truck { ..truck.withdrawn(start + 2m), is_down: true }, start + 5m)
  expect state.waits.get(key) == WaitTotals { at_destinations: 2m, unassigned: 3m }
}

// Up to about 30 years.
type Minutes = Int where 0 <= it <= 16_000_000

test "a wait of any length takes only a few rows, and each shift reports its own part" (
  begins: Minutes,
  lasts: Minutes,
  shift_after: Minutes,
) {
  since = Moment.epoch() + 1m * begins
  ends = since + 1m * lasts
  truck = hauling(waste, "east", :queued(since))
  var state = State {}
  change_t1(edit state, truck, since)
  going_on = copy state
  change_t1(edit state, truck.with_step(:serving(ends)), ends)
  expect state.waits.size() + state.long_waits.size() <= 3

  for moment in [since - 12h, since, since + 12h, since + 1m * shift_after, ends, ends + 12h] {
    during = Shift.at(moment)
    minutes = List.filled_by(720, i => during.starts + 1m * i).count(at => since <= at < ends)
    shown = report.for_shift(state, during, ends)
    expect shown.waiting_seconds.at_destinations == minutes * 60
    expect shown == report.for_shift(going_on, during, ends)
  }
}

// ## Data from before a truck held its place

// t1 and t2 are both being loaded at the only shovel, and t3 is queued there.
fn crowded_pit() -> State {
  var state = State {}
  state.places.put("pit", Place { kind: :shovel(:waste), service_seconds: 180 })
  state.places.put("east", Place { kind: :dump, service_seconds: 60 })
  state.roads.put(("pit", "east"), 600)
  state.roads.put(("east", "pit"), 600)
  state.trucks.put("t1", fetching(waste, none, serving))
  state.trucks.put("t2", fetching(waste, none, serving))
  state.trucks.put("t3", fetching(waste, none, queued))
  state
}

// Takes a truck's report as its route does, and expects the rules to let it be saved.
fn take_report(edit state: State, truck: Str, record: fn(edit State, Moment) fails error.Error) {
  before = copy state
  var tx = saved_state.fake_tx(truck, Moment.epoch())
  dispatch.change(edit state, tx.now, changed => record(edit changed, tx.now))
  saved_state.run_rules(before, state, edit tx)
  expect tx.broken_rule is none
}

test "two trucks at one place may both finish, and no third begins until they have" {
  var state = crowded_pit()
  for name in [Name("t1"), Name("t2")] {
    expect cycle.begin(edit state, "t3", "pit", Moment.epoch()) fails error.Error {
      code: "place_busy",
      ..,
    }

    take_report(edit state, name, (next, now) => cycle.finish_loading(edit next, name, 200, now))
  }

  take_report(edit state, "t3", (next, now) => cycle.begin(edit next, "t3", "pit", now))
  expect state.truck("t3").held_place() == "pit"
}

test "trucks that were left behind a broken one are reassigned at the next change" {
  var state = crowded_pit()
  state.trucks.put("t1", Truck { ..state.truck("t1"), is_down: true })
  state.trucks.put("t4", fetching(waste, none, :driving("east", Moment.epoch())))
  state.trucks.put("t5", Truck { payload: 200 })

  take_report(edit state, "t5", (next, _) => cycle.break_down(edit next, "t5"))
  expect state.truck("t3").status is :waiting(_) and state.truck("t4").status is :waiting(_)
  take_report(edit state, "t2", (next, now) => cycle.finish_loading(edit next, "t2", 200, now))
  expect state.truck("t2").destination() == "east"
}

test "of two trucks at one place, the first by name is shown, and either can block it" {
  var state = crowded_pit()
  state.trucks.put("t0", fetching(waste, none, serving))
  state.trucks.remove("t1")
  broken = each(Name("t0"), Name("t2"), Name("t3"))
  state.trucks.put(broken, Truck { ..state.truck(broken), is_down: true })

  pit = view_places(state, Moment.epoch()).first_where(place => place.name == "pit")
  expect pit?.held_by == "t0" and pit?.is_blocked == (broken != "t3")
}
