// The proofs cover the changes that come to an end without a panic. This tears a small mine apart
// and rebuilds it under its trucks, to see that every change does.
import error
import random { Rng }
import server/saved_state
import ./access
import ./blend { Mix, Range }
import ./cycle
import ./dispatch
import ./mine
import ./outlook { crusher_load, ore_in }
import ./place { Kind, Place }
import ./state { State }
import ./stockpile { Band, Stock, Survey }
import ./units { Material, Name, Payload, Seconds, Tonnes }

const truck_names: List<Name> = ["t1", "t2", "t3", "t4", "t5"]
const place_names: List<Name> = ["crusher", "rom", "lean", "east", "s1", "s2", "s3"]

const materials: List<Material> = [
  :waste,
  :ore(0),
  :ore(58),
  :ore(61),
  :ore(62),
  :ore(66),
  :ore(100),
]

const payloads: List<Payload> = [0.1, 200, 200, 1_000]

const bands: List<Band> = [Band {}, Band { min: 62 }, Band { max: 59 }, Band { min: 100, max: 100 }]

const surveys: List<Survey?> = [
  none,
  none,
  Survey { stock: none },
  Survey { stock: Stock { tonnes: 0.1, grade: 100 } },
  Survey { stock: Stock { tonnes: 400, grade: 62 } },
  Survey { stock: Stock { tonnes: 1_200, grade: 58 } },
  Survey { stock: Stock { tonnes: 10_000_000, grade: 63 } },
]

const loaders: List<Seconds?> = [none, 1, 120, 86_400]

type Upheaval {
  rng: Rng,
  state: State = State(),
  now: Moment = Moment.epoch(),
  entered: Name? = none,
  corrected: Name? = none,
}

fn Upheaval.pick<T: Copy>(edit self, choices: [T]) -> T { choices[@rng.below(choices.size)] }

fn Upheaval.new(seed: u64) -> Upheaval {
  var run = Upheaval { rng: random.new(seed) }
  for name in place_names { run.enter_place(name) }
  for name in truck_names { mine.put_truck(edit run.state, name, 200) }
  run
}

fn is_place_to_tip(state: State, name: Name) -> Bool {
  state.places.get(name)?.kind is some(:crusher(_) | :stockpile(_) | :dump)
}

// A place comes with a road to one other, if that exists.
fn Upheaval.enter_place(edit self, name: Name) {
  @entered = name
  if name == "crusher" {
    bin_grade = @pick(materials).grade()
    mine.put_crusher(edit @state, Range { min: 61, max: 63 }, @pick([100, 4_000]), bin_grade, 60)
  } else if name == "rom" or name == "lean" {
    mine.put_stockpile(edit @state, name, @pick(surveys), 60, @pick(bands), @pick(loaders))
  } else if name == "east" {
    mine.put_place(edit @state, name, Place { kind: :dump, service_seconds: 60 })
  } else {
    outlets = place_names.filter(other => is_place_to_tip(@state, other))
    destination: Name? = if outlets.is_empty() or @rng.below(2) == 0 {
      none
    } else {
      @pick(outlets)
    }

    mine.put_shovel(edit @state, name, @pick(materials), 60, destination)
  }

  other = @pick(place_names)
  if other != name and @state.places.has(other) { mine.put_road(edit @state, name, other, 300, 1) }
}

fn Upheaval.advance(edit self, name: Name, at: Name) {
  truck = error.found(@state.trucks.get(name))
  stop = truck.stop() else return cycle.ask(edit @state, name, at, @now)
  match stop.step {
    :driving(_, _) => cycle.arrive(edit @state, name, stop.place, @now)
    :queued(_) => cycle.begin(edit @state, name, stop.place, @now)
    :serving(_) if truck.on_board() is none =>
      cycle.finish_loading(edit @state, name, @pick(payloads), @now)
    :serving(_) => cycle.finish_tipping(edit @state, name, "{@state.tips.size()}", @now)
  }
}

fn Upheaval.correct(edit self, name: Name) {
  mine.correct_load(edit @state, name, @pick(materials), @pick(payloads), @now)
  @corrected = name
}

fn Upheaval.do_something(edit self) {
  (truck, place, other) = (@pick(truck_names), @pick(place_names), @pick(place_names))
  match @rng.below(44) {
    0..=3 => @enter_place(place)
    4 => mine.remove_place(edit @state, place)
    5..=6 => mine.put_road(edit @state, place, other, @pick([1, 600, 86_400]), 300)
    7..=9 => mine.remove_road(edit @state, place, other)
    10..=11 => mine.put_truck(edit @state, truck, @pick(payloads))
    12 => mine.remove_truck(edit @state, truck)
    13..=14 => mine.set_place_down(edit @state, place, is_down: @rng.below(4) == 0)
    15 => cycle.break_down(edit @state, truck)
    16..=18 => cycle.repair(edit @state, truck, @now)
    19 => cycle.abort(edit @state, truck, @now)
    20 => cycle.ask(edit @state, truck, place, @now)
    21..=24 => @correct(truck)
    else => @advance(truck, place)
  }
}

fn Upheaval.step(edit self) {
  @now += @pick([0s, 30s, 30s, 13h, -2m])  // A clock can be set back.
  @entered = none
  @corrected = none
  before = copy @state
  @do_something() catch error.Error { status: 400 | 404 | 409, .. } { return }
  dispatch.settle(edit @state, before.trucks, @now, @corrected)

  var tx = saved_state.fake_tx("kim", @now, access.controller_role)
  saved_state.run_rules(before, @state, edit tx)
  expect tx.broken_rule is none

  // The rules let a controller set the bin by any request that tips nothing.
  if before.crusher() is some(was) and @state.crusher() is some(crusher) and @entered != "crusher" {
    expect crusher.bin == was.bin or @state.tips.size() > before.tips.size()
  }

  // Nor do they tell a survey from a controller's other requests.
  for name in place_names.filter(name => @entered != name) {
    if before.stockpile(name) is some(was) and @state.stockpile(name) is some(pile) {
      has_loaded = @corrected is none and @state.tonnes_loaded > before.tonnes_loaded
      expect pile == was or has_loaded or @state.tips.size() > before.tips.size()
    }
  }

  named = @state.places.all().values().filter_map(place => copy place.destination)
    + @state.trucks.all().values().filter_map(truck => copy truck.on_board()?.directed_to)
  expect named.all(name => is_place_to_tip(@state, name))

  // Nothing is left for the next change to put right.
  var again = copy @state
  dispatch.settle(edit again, @state.trucks, @now)
  expect again.trucks.all().to_list() == @state.trucks.all().to_list()
  expect_crusher_is_used(@state)
}

// The proof that trucks get work leaves out the crusher. While its bin and all that's coming are in
// range, no truck waits that could bring it more such ore.
fn expect_crusher_is_used(state: State) {
  crusher = state.crusher() else return
  fleet = state.trucks.all().values()
  coming = fleet.filter_map(truck => crusher_load(truck)).map(load => ore_in(load))
  if not (coming + [crusher.bin.mix()]).all(mix => crusher.range.contains(mix)) { return }

  for truck in fleet.filter(truck => not truck.is_down) {
    :waiting(waiting) = truck.status else continue
    if waiting.load is some(load) {
      expect not can_feed(state, load.material, waiting.at)
    } else {
      expect not state.places.all().to_list().any(((name, place)) => {
        offer_to(truck.payload, state, name, place) is some(material)
          and can_reach(state, waiting.at, name)
          and can_feed(state, material, name)
      })
    }
  }
}

fn offer_to(payload: Payload, state: State, name: Name, place: Place) -> Material? {
  pile = place.stockpile() else return place.material()
  stock = try pile.stock
  ahead = state.trucks.all()
    .values()
    .filter(truck => truck.on_board() is none and truck.stop()?.place == name)
  is_covered = ahead.sum(truck => Tonnes(truck.payload)) + payload <= stock.tonnes
  if pile.load_seconds is not none and is_covered { :ore(stock.grade) } else { none }
}

fn can_feed(state: State, material: Material, from: Name) -> Bool {
  material is :ore(grade) and 61 <= grade <= 63 and can_reach(state, from, "crusher")
}

fn can_reach(state: State, from: Name, to: Name) -> Bool {
  state.open_places().has(to) and state.network().drive(from, to) is not none
}

test "whatever is added, changed or removed, each change is settled and saved" (seed: u64) {
  var run = Upheaval(seed)
  for _ in 0..300 { run.step() }
}

test "a long upheaval still tips loads at every destination" {
  var run = Upheaval(1)
  for _ in 0..5_000 { run.step() }
  expect run.state.tonnes_tipped.size() == 4
  expect run.state.tips.all().values().any(tip => tip.load.is_reclaimed)
  expect run.state.tips.all().values().any(tip => tip.load.directed_to == tip.destination)
}
