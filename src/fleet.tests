// Drives a fleet through a whole shift, to see that the dispatcher's choices are good ones and not
// just legal. Drives, loadings and payloads all miss their estimates by up to a tenth.
import random { Rng }
import time { Date }
import ./blend { Range }
import ./cycle
import ./dispatch
import ./mine
import ./place { Kind, Place }
import ./report { Report }
import ./shift { Shift }
import ./state { State, TruckTable }
import ./stockpile { Band, Stock, Survey }
import ./units { Material, Name, Payload, Seconds, Tonnes }

// The number is the haul in seconds.
type Shovel = (Name, Material, Seconds)

// No shovel's ore is in the crusher's range by itself.
const mixed_shovels: List<Shovel> = [
  ("low", :ore(58), 420),
  ("mid", :ore(60.5), 600),
  ("high", :ore(65), 780),
  ("rock", :waste, 480),
]

const tick = 5s

// `settled` is the trucks as the last change left them, and `done_at` is when each will end its
// drive, loading or tipping.
type Fleet {
  rng: Rng,
  state: State,
  settled: TruckTable,
  now: Moment,
  trucks: List<Name>,
  done_at: Map<Name, Moment> = Map(),
}

fn the_shift() -> Shift {
  Shift.on(Date.of(2027, 3, 1) else panic("that's a date"), :day)
}

fn Fleet.new(size: Int, shovels: [Shovel] = mixed_shovels, destination: Name? = none) -> Fleet {
  var state = State()
  now = the_shift().starts
  mine.put_crusher(edit state, Range { min: 61.5, max: 62.5 }, 4_000, none, 60)
  mine.put_stockpile(edit state, "rom", none, 45)
  mine.put_place(edit state, "east", Place { kind: :dump, service_seconds: 45 })
  for (name, material, haul) in shovels {
    mine.put_shovel(edit state, name, material, 200, destination)
    for place in ["crusher", "rom", "east"] {
      mine.put_road(edit state, name, place, haul, haul * 2 / 3)
    }
  }

  trucks = List.filled_by(size, i => Name("t{i}"))
  for name in trucks {
    mine.put_truck(edit state, name, 230)
    cycle.ask(edit state, name, "rom", now)
  }

  var fleet = Fleet { rng: random.new(7), state, settled: State().trucks, now, trucks }
  fleet.settle()
  fleet
}

fn Fleet.is_done(edit self, name: Name, estimate: Duration) -> Bool {
  if not @done_at.has(name) {
    @done_at.put(name, @now + estimate * (90 + @rng.below(21)) / 100)
  }

  @now >= @done_at[name] and @done_at.swap_remove(name) is not none
}

fn Fleet.is_next_at(self, place: Name, since: Moment) -> Bool {
  @state.trucks.all().values().filter_map(truck => truck.stop()).all(stop => {
    stop.place != place or match stop.step {
      :driving(_, _) => true
      :queued(other) => since <= other
      :serving(_) => false
    }
  })
}

fn Fleet.move(edit self, name: Name) {
  truck = @state.truck(name)
  stop = truck.stop() else return
  match stop.step {
    :driving(_, due) => {
      if not @is_done(name, due - @now) { return }
      cycle.arrive(edit @state, name, stop.place, @now)
    }
    :queued(since) => {
      if not @is_next_at(stop.place, since) { return }
      cycle.begin(edit @state, name, stop.place, @now)
    }
    :serving(_) => {
      place = @state.places.get(stop.place) else panic("it exists")
      is_empty = truck.on_board() is none
      if not @is_done(name, if is_empty { place.loading_time() } else { place.service() }) {
        return
      }

      if is_empty {
        cycle.finish_loading(edit @state, name, Payload(Tonnes(207 + @rng.below(47))), @now)
      } else {
        cycle.finish_tipping(edit @state, name, name, @now)
        cycle.ask(edit @state, name, stop.place, @now)
      }
    }
  }

  @settle()
}

// A truck that is sent somewhere else starts a new drive.
fn Fleet.settle(edit self) {
  before = copy @state
  dispatch.settle(edit @state, @settled, @now)
  @settled = copy @state.trucks
  @done_at.retain((name, _) => before.truck(name).stop() == @state.truck(name).stop())
}

fn Fleet.run(edit self, length: Duration) {
  for _ in 0..length / tick {
    @now += tick
    for name in copy @trucks { @move(name) }
  }
}

fn Fleet.set_down(edit self, place: Name, is_down: Bool) {
  mine.set_place_down(edit @state, place, is_down)
  @settle()
}

fn Fleet.report(self) -> Report { report.for_shift(@state, the_shift(), @now) }

// The projection is only a prediction, so the bin may stray a little, and seldom.
fn expect_good_blend(shift: Report) {
  blend = shift.blend else panic("the crusher got nothing")
  expect 61.5 <= blend.grade <= 62.5
  expect blend.lowest >= 61.4 and blend.highest <= 62.6
  expect blend.loads_out_of_range * 100 <= shift.loads
}

fn whole_shift(trucks: Int, shovels: [Shovel] = mixed_shovels) -> Report {
  var fleet = Fleet(trucks, shovels)
  fleet.run(12h)
  fleet.report()
}

test "a small fleet feeds the crusher, and hardly queues" {
  shift = whole_shift(12)
  expect_good_blend(shift)
  expect shift.tonnes.crusher > 78_000 and shift.tonnes.stockpiles < 2_000
  expect shift.waiting_seconds.total < 60 * shift.loads
}

// Four shovels that take 200 s can load 864 trucks in a shift.
test "a fleet that is too large keeps every shovel busy, and still feeds the crusher" {
  set_time_limit(120s)
  shift = whole_shift(40)
  expect_good_blend(shift)
  expect shift.loads > 790 and shift.tonnes.crusher > 105_000
}

fn Fleet.lose_high_grade_for_three_hours(edit self) -> Report {
  @run(4h)
  @set_down("high", true)
  @run(3h)
  @set_down("high", false)
  @run(5h)
  @report()
}

test "the blend holds while the only high-grade shovel is down for three hours" {
  var fleet = Fleet(20)
  shift = fleet.lose_high_grade_for_three_hours()
  expect_good_blend(shift)
  expect shift.tonnes.stockpiles > 20_000 and shift.tonnes.crusher > 75_000
  expect shift.waiting_seconds.unassigned == 0
}

test "a rich stockpile keeps the crusher fed while the high-grade shovel is down" {
  var fleet = Fleet(20)
  survey = Survey { stock: Stock { tonnes: 100_000, grade: 65 } }
  mine.put_stockpile(edit fleet.state, "rich", survey, 45, Band { min: 64 }, load_seconds: 120)
  mine.put_road(edit fleet.state, "rich", "crusher", 60, 60)
  fleet.settle()

  shift = fleet.lose_high_grade_for_three_hours()
  expect_good_blend(shift)
  expect shift.tonnes.crusher > 120_000 and shift.tonnes.reclaimed > 20_000
  expect fleet.state.stockpile("rich")?.stock?.grade == 65
}

fn Fleet.direct(edit self, shovel: Name, destination: Name) {
  material = @state.places.get(shovel)?.material() else panic("it's a shovel")
  mine.put_shovel(edit @state, shovel, material, 200, destination)
  @settle()
}

test "a face's own stockpile gets all of its ore, and the others still feed the crusher" {
  var fleet = Fleet(20)
  mine.put_stockpile(edit fleet.state, "own", none, 45, Band { min: 70 })
  mine.put_road(edit fleet.state, "low", "own", 600, 400)
  fleet.direct("low", "own")
  fleet.run(12h)

  shift = fleet.report()
  expect_good_blend(shift)
  expect shift.tonnes.crusher > 60_000
  tips = fleet.state.tips.all().values()
  expect tips.all(tip => (tip.load.shovel == "low") == (tip.destination == "own"))
  expect tips.any(tip => tip.destination == "own")
}

test "direct feed from every face holds the blend, even with too many trucks" {
  set_time_limit(120s)
  var fleet = Fleet(35)
  for shovel in [Name("low"), Name("mid"), Name("high")] { fleet.direct(shovel, "crusher") }
  fleet.run(12h)
  expect_good_blend(fleet.report())
}

test "a shift with every face on direct feed is just like one without" {
  set_time_limit(120s)
  var fleet = Fleet(20, destination: "crusher")
  fleet.run(12h)
  expect fleet.report() == whole_shift(20)
}

// The whole fleet asks at once as the shift starts. Two of the eight would then wait 400 s at a
// near shovel, which does cost more than the long drive.
test "a distant shovel takes no truck from a fleet that's under way" {
  near: List<Shovel> = [("five", :ore(62), 300), ("six", :ore(62), 360)]
  distant: List<Shovel> = [("forty", :ore(62), 2_400)]
  expect whole_shift(8, near).tonnes.crusher > 88_000

  shift = whole_shift(8, near + distant)
  expect shift.tonnes.crusher > 88_000
  expect shift.shovels.first_where(line => line.name == "forty")?.loads == 2
}
