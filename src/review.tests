// Sends trucks for the crusher with the same poor ore, and then leaves room for fewer of them. The
// test keeps its own list of which are nearest.
import error
import random { Rng }
import ./blend { Range }
import ./cycle
import ./dispatch
import ./mine
import ./report
import ./shift { Shift }
import ./stockpile { Band, Stock, Survey }
import ./units { Grade, Payload, Percent }

// Where the trucks are heading: to the crusher with a load, or empty to a shovel or a stockpile.
table Errand | place: Name {
  tip        | "crusher"
  dig        | "pit"
  reclaim    | "rom"
}

// `trucks` has the nearest first, and `stood` is how long they have all stood waiting.
type Lineup {
  rng: Rng,
  errand: Errand,
  state: State = State(),
  now: Moment = Moment.epoch(),
  trucks: List<Name> = [],
  stood: Duration = 0s,
}

// Makes a change, up to five minutes after the last.
fn Lineup.change(edit self, record: fn(edit State, Moment) fails error.Error) {
  @change_after(1s * (1 + @rng.below(300)), record)
}

fn Lineup.change_after(
  edit self,
  pause: Duration,
  record: fn(edit State, Moment) fails error.Error,
) {
  @now += pause
  @stood += pause * @state.trucks.all().values().count(truck => {
    truck.status is :waiting(_) or truck.stop()?.step is some(:queued(_))
  })

  dispatch.change(edit @state, @now, state => record(edit state, @now))
  expect report.for_shift(@state, Shift.at(@now), @now).waiting_seconds.total == @stood.seconds()
}

fn Lineup.enter_range(edit self, min: Grade) {
  @change((state, _) => mine.put_crusher(edit state, Range { min, max: 63 }, 4_000, 62, 60))
}

fn Lineup.enter_source(edit self, grade: Grade, tonnes: Tonnes = 5_000) {
  if @errand is :reclaim {
    survey = Survey { stock: Stock { tonnes, grade } }
    @change((state, _) => mine.put_stockpile(edit state, "rom", survey, 45, Band {}, 100))
  } else {
    @change((state, _) => mine.put_shovel(edit state, "pit", :ore(grade), 100, none))
  }
}

fn Lineup.send(edit self, name: Name, payload: Payload) {
  @change((state, _) => mine.put_truck(edit state, name, payload))
  @change((state, now) => cycle.ask(edit state, name, "crusher", now))
  if @errand is not :tip { return }
  @change((state, now) => cycle.arrive(edit state, name, "pit", now))
  @change((state, now) => cycle.begin(edit state, name, "pit", now))
  @change((state, now) => cycle.finish_loading(edit state, name, payload, now))
}

// The trucks set off in any order, and some then arrive in any other. The rest may be overdue.
fn Lineup.new(seed: u64, errand: Errand) -> Lineup {
  var lineup = Lineup { rng: random.new(seed), errand }
  lineup.enter_range(min: 50)
  lineup.change((state, _) => mine.put_stockpile(edit state, "rom", none, 45))
  lineup.enter_source(58)
  for place in lineup.state.places.all().keys().filter(place => place != "crusher") {
    mine.put_road(edit lineup.state, place, "crusher", 600, 600)
  }

  var driving = List.filled_by(6, i => Name("t{i}"))
  lineup.rng.shuffle(edit driving)
  for name in driving {
    lineup.send(name, if lineup.rng.below(3) == 0 { 600 } else { 200 })
  }

  for _ in 0..lineup.rng.below(7) {
    name = driving.remove(lineup.rng.below(driving.size))
    lineup.change((state, now) => cycle.arrive(edit state, name, errand.place, now))
    lineup.trucks.push(name)
  }

  lineup.trucks.append(driving)
  expect lineup.trucks.all(name => lineup.is_kept(name))
  lineup
}

fn Lineup.is_kept(self, name: Name) -> Bool { @state.truck(name).destination() == "crusher" }

// A truck may be kept in place of a nearer one only if its load is smaller.
fn Lineup.expect_nearest_are_kept(self) {
  for at, nearer in @trucks {
    for further in @trucks[at + 1..].filter(name => @is_kept(name)) {
      expect @is_kept(nearer) or @state.truck(further).payload < @state.truck(nearer).payload
    }
  }
}

test "when the blend has room for fewer trucks, it keeps the nearest" (
  seed: u64,
  errand: Errand,
  is_regraded: Bool,
) {
  var lineup = Lineup(seed, errand)
  if is_regraded and errand is not :tip {
    lineup.enter_range(min: 60)
    lineup.enter_source(Grade(Percent(30 + lineup.rng.below(28))))
  } else {
    lineup.enter_range(min: Grade(Percent.units(6_100 + lineup.rng.below(100))))
  }

  lineup.expect_nearest_are_kept()
}

test "the trucks that stay keep their order, however many times the range is narrowed" (
  seed: u64,
  errand: Errand,
) {
  var lineup = Lineup(seed, errand), hundredths = 6_050
  while hundredths < 6_200 {
    lineup.enter_range(min: Grade(Percent.units(hundredths)))
    lineup.expect_nearest_are_kept()
    lineup.trucks = lineup.trucks.filter(name => lineup.is_kept(name))
    hundredths += lineup.rng.below(40)
  }
}

test "each survey leaves the stock to the first trucks that it covers" (seed: u64) {
  var lineup = Lineup(seed, :reclaim), stock: Tonnes = 2_400
  while stock > 0 {
    lineup.enter_source(58, stock)
    var left = stock, covered = List<Name>()
    for name in lineup.trucks {
      payload = lineup.state.truck(name).payload
      if payload > left { continue }
      left -= payload
      covered.push(name)
    }

    expect lineup.trucks.filter(name => lineup.is_kept(name)) == covered
    lineup.trucks = covered
    stock -= Tonnes(100 * lineup.rng.below(6))
  }
}

// This isn't a scene, since no two of a scene's requests come in the same millisecond.
test "of two trucks that arrive in the same millisecond, the first by name keeps the crusher" {
  var lineup = Lineup { rng: random.new(1), errand: :tip }
  lineup.enter_range(min: 61)
  lineup.change((state, _) => {
    mine.put_stockpile(edit state, "rom", none, 45)
    mine.put_shovel(edit state, "pit", :ore(58), 200, none)
    mine.put_road(edit state, "rom", "crusher", 60, 60)
    mine.put_road(edit state, "pit", "crusher", 600, 600)
  })

  trucks: List<Name> = ["t2", "t1"]
  for name in trucks { lineup.send(name, 230) }
  for name in trucks {
    lineup.change_after(0s, (state, now) => cycle.arrive(edit state, name, "crusher", now))
  }

  lineup.enter_range(min: 61.7)
  expect lineup.is_kept("t1") and lineup.state.truck("t2").destination() == "rom"
}
