// Runs a small mine through random reports, breakdowns and changes. An auditor keeps its own books,
// in floats and from the brief's words, and checks each outcome.
import error
import random { Rng }
import ./blend { Range }
import ./cycle
import ./mine
import ./outlook { crusher_load }
import ./place { Place }
import ./stockpile { Band, Stock, Survey }
import ./truck { Load }
import ./units { Grade, Material, Payload, Percent, Tonnes }

const truck_names: List<Name> = ["t1", "t2", "t3", "t4", "t5", "t6"]
const shovel_names: List<Name> = ["s1", "s2", "s3"]
const pile_names: List<Name> = ["rom", "lean"]
const destination_names: List<Name> = ["crusher", "rom", "lean", "east"]
const bin_tonnes = 1_000

// `grade` is none for waste.
data Cargo { tonnes: F64, grade: F64? }

// A band's open ends are at 0 and 100.
data Pile {
  tonnes: Tonnes = 0,
  grade: F64 = 0.0,
  low: F64 = 0.0,
  high: F64 = 100.0,
  has_loader: Bool = false,
}

// Which shovels name the crusher, of those that don't name a stockpile or a dump.
type DirectFeed = at_random | everywhere | nowhere

type Audit {
  rng: Rng,
  state: State = State(),
  now: Moment = Moment.epoch(),
  low: F64 = 61.0,
  high: F64 = 63.0,
  bin_grade: F64 = 62.0,
  digging: Map<Name, F64?> = Map(),   // by shovel
  named: Map<Name, Name?> = Map(),    // by shovel, its destination
  given: Map<Name, Name?> = Map(),    // by truck, the destination that its last load was given
  piles: Map<Name, Pile> = Map(),     // by stockpile
  began_at: Map<Name, F64> = Map(),   // by truck, the grade shown when it last began to reclaim
  reclaimed: Int = 0,                 // how many loads
  has_waste: Set<Name> = Set(),       // trucks whose shovel was in waste as it loaded them
  holding: Map<Name, Name> = Map(),   // by truck, the place where it has begun and not yet ended
  cargo: Map<Name, Cargo> = Map(),    // by truck
  tipped: Map<Name, Tonnes> = Map(),  // by destination
  corrected: Name? = none,            // the truck whose load this step has corrected
  direct_feed: DirectFeed,
}

fn Audit.pick(edit self, names: [Name]) -> Name { names[@rng.below(names.size)] }

fn Audit.new(seed: u64, direct_feed: DirectFeed = :at_random) -> Audit {
  var audit = Audit { rng: random.new(seed), direct_feed }
  mine.put_crusher(edit audit.state, Range { min: 61, max: 63 }, bin_tonnes, none, 60)
  for name in pile_names {
    mine.put_stockpile(edit audit.state, name, none, 60)
    audit.piles.put(name, Pile {})
  }

  mine.put_place(edit audit.state, "east", Place { kind: :dump, service_seconds: 60 })
  for shovel in shovel_names {
    audit.move_shovel(shovel)
    for destination in destination_names {
      mine.put_road(edit audit.state, shovel, destination, 300 + audit.rng.below(600), 300)
    }
  }

  for name in truck_names { mine.put_truck(edit audit.state, name, 200) }
  audit
}

fn Audit.pick_material(edit self) -> Material {
  grade = Grade(Percent.units(5_600 + @rng.below(1_200)))
  if @rng.below(4) == 0 { :waste } else { :ore(grade) }
}

fn Audit.pick_tonnes(edit self) -> Payload { Payload(Tonnes.units(500 + @rng.below(3_000))) }

fn cargo_in(load: Load) -> Cargo {
  Cargo { tonnes: F64(load.tonnes), grade: load.material.grade().map(grade => F64(grade)) }
}

fn Audit.move_shovel(edit self, name: Name) {
  material = @pick_material()
  var destination: Name? = if @rng.below(2) == 0 { @pick(destination_names) } else { none }
  if destination is none and @direct_feed is :everywhere { destination = "crusher" }
  if destination == "crusher" and @direct_feed is :nowhere { destination = none }
  mine.put_shovel(edit @state, name, material, 180, destination)
  @named.put(name, destination)
  @digging.put(name, material.grade().map(grade => F64(grade)))
}

fn Audit.change_range(edit self) {
  low = 59 + @rng.below(5)
  high = low + @rng.below(3)
  mine.put_crusher(
    edit @state,
    Range { min: Grade(Percent(low)), max: Grade(Percent(high)) },
    bin_tonnes,
    none,
    60,
  )
  @low = F64(low)
  @high = F64(high)
}

fn Audit.pick_end(edit self, from: Int) -> Grade? {
  if @rng.below(3) == 0 { none } else { Grade(Percent(from + @rng.below(6))) }
}

fn Audit.enter_pile(edit self, name: Name) {
  band = Band { min: @pick_end(from: 57), max: @pick_end(from: 62) }
  has_loader = @rng.below(4) > 0
  var pile = Pile {
    ..@piles[name],
    low: F64(band.min else 0),
    high: F64(band.max else 100),
    has_loader,
  }

  var survey: Survey? = none
  if @rng.below(2) == 0 {
    (tonnes, grade) = (Tonnes(100 * @rng.below(8)), Grade(Percent(58 + @rng.below(9))))
    survey = Survey { stock: if tonnes == 0 { none } else { Stock { tonnes, grade } } }
    pile = Pile { ..pile, tonnes, grade: F64(grade) }
  }

  mine.put_stockpile(edit @state, name, survey, 60, band, if has_loader { 120 } else { none })
  @piles.put(name, pile)
}

// Has a truck take its next step.
fn Audit.advance(edit self, name: Name) {
  truck = @state.truck(name)
  stop = truck.stop() else return cycle.ask(edit @state, name, @pick(destination_names), @now)
  match stop.step {
    :driving(_, _) => cycle.arrive(edit @state, name, stop.place, @now)
    :queued(_) => @begin(name, stop.place)
    :serving(_) => if @cargo.has(name) { @tip(name, stop.place) } else { @load(name, stop.place) }
  }
}

// A queued truck is let in if nobody holds the place, and only then.
fn Audit.begin(edit self, name: Name, place: Name) {
  is_held = @holding.values().has(place)
  cycle.begin(edit @state, name, place, @now) catch e {
    expect is_held and e.client_code() == "place_busy"
    return
  }

  expect not is_held
  @holding.put(name, place)
  _ = @has_waste.swap_remove(name)
  if @piles.get(place) is some(pile) and not @cargo.has(name) {
    expect pile.has_loader and pile.tonnes >= @state.truck(name).payload
    @began_at.put(name, F64(@state.stockpile(place)?.stock?.grade else panic("it isn't empty")))
  }
}

fn Audit.abort(edit self, name: Name) {
  cycle.abort(edit @state, name, @now)
  _ = @holding.swap_remove(name)
}

fn Audit.load(edit self, name: Name, shovel: Name) {
  tonnes = @pick_tonnes()
  cycle.finish_loading(edit @state, name, tonnes, @now)
  _ = @holding.swap_remove(name)
  @given.put(name, @named.get(shovel) else none)
  if edit @piles.get(shovel) is some(pile) {
    pile.tonnes = max(pile.tonnes - tonnes, 0)
    @reclaimed += 1
    return @cargo.put(name, Cargo { tonnes: F64(tonnes), grade: @began_at[name] })
  }

  @cargo.put(name, Cargo {
    tonnes: F64(tonnes),
    grade: if @has_waste.has(name) { none } else { @digging[shovel] },
  })
}

fn Audit.tip(edit self, name: Name, destination: Name) {
  cycle.finish_tipping(edit @state, name, name, @now)
  _ = @holding.swap_remove(name)
  cargo = @cargo.swap_remove(name) else panic("it's loaded")
  tonnes = Tonnes.from_float(cargo.tonnes, :half_even) else panic("it fits")
  @tipped.get_or_insert(destination, 0) += tonnes
  if destination == "crusher" { @bin_grade = @blend_with([cargo]) }
  if edit @piles.get(destination) is some(pile) {
    iron = F64(pile.tonnes) * pile.grade
      + cargo.tonnes * (cargo.grade else panic("waste was stockpiled"))
    pile.tonnes += tonnes
    pile.grade = iron / F64(pile.tonnes)
  }
}

// Any load on board can be corrected, unless it's being tipped.
fn Audit.correct(edit self, name: Name) {
  (material, tonnes) = (@pick_material(), @pick_tonnes())
  refusal = if not @cargo.has(name) {
    "no_load"
  } else if @holding.has(name) {
    "out_of_step"
  } else {
    ""
  }

  mine.correct_load(edit @state, name, material, tonnes, @now) catch e {
    expect e.client_code() == refusal
    return
  }

  expect refusal == ""
  @cargo.put(name, Cargo { tonnes: F64(tonnes), grade: material.grade().map(grade => F64(grade)) })
  @corrected = name
}

fn Audit.do_something(edit self) {
  (truck, place) = (@pick(truck_names), @pick(shovel_names + destination_names))
  match @rng.below(47) {
    0 => @move_shovel(@pick(shovel_names))
    1 => @change_range()
    2 => mine.set_place_down(edit @state, place, is_down: true)
    3..=5 => mine.set_place_down(edit @state, place, is_down: false)
    6 => cycle.break_down(edit @state, truck)
    7..=9 => cycle.repair(edit @state, truck, @now)
    10 => @abort(truck)
    11 => cycle.ask(edit @state, truck, place, @now)
    12..=15 => @correct(truck)
    16..=18 => @enter_pile(@pick(pile_names))
    else => @advance(truck)
  }
}

fn Audit.blend_with(self, loads: [Cargo]) -> F64 {
  iron = loads.sum(cargo => cargo.tonnes * (cargo.grade else panic("waste went to the crusher")))
  (@bin_grade * F64(bin_tonnes) + iron) / (F64(bin_tonnes) + loads.sum(cargo => cargo.tonnes))
}

fn Audit.distance_with(self, trucks: [Name]) -> F64 {
  grade = @blend_with(trucks.map(name => @cargo[name]))
  max(max(@low - grade, grade - @high), 0.0)
}

// The auditor doesn't round its bin, and the dispatcher does, by a millionth of a percent a load.
const rounding = 1e-4

fn Audit.check_blend(self, unsettled: State) {
  bin = @state.crusher()?.bin else panic("the crusher is never removed")
  expect bin.tonnes == bin_tonnes
  expect (F64(bin.iron) / F64(bin_tonnes * 1_000) - @bin_grade).abs() < rounding

  bound =
    truck_names.filter(name => @cargo.has(name) and @state.truck(name).destination() == "crusher")
  sent_earlier = bound.filter(name => @state.truck(name) == unsettled.truck(name))
  expect @distance_with(bound) <= @distance_with(sent_earlier) + rounding

  // Nor does any load that can still be turned away make the blend worse than it would be without.
  for name in bound.filter(name => not @holding.has(name)) {
    others = bound.filter(other => other != name)
    expect @distance_with(bound) <= @distance_with(others) + rounding
  }
}

fn Audit.check_truck(self, name: Name) {
  truck = @state.truck(name)
  expect truck.on_board().map(load => cargo_in(load)) == @cargo.get(name)

  served_at = if truck.is_being_served() { truck.stop()?.place } else { none }
  expect served_at == @holding.get(name)

  if truck.destination() is some(destination) {
    grade = @grade_for(name)
    expect (grade is none) == (destination == "east")
    if @holding.get(name) != destination or not @cargo.has(name) {
      expect @destination_for(name) == destination or not @has_nearer_band(grade, destination)
    }
  }

  if truck.stop() is some(stop) and stop.step is not :serving(_) {
    expect not truck.is_down and @is_open(stop.place)
  }

  // No truck stands idle while there's plainly somewhere for it to go.
  if truck.status is :waiting(_) and not truck.is_down {
    if @cargo.get(name) is some(cargo) {
      expect not @has_outlet(cargo.grade)
    } else {
      expect not shovel_names.any(shovel => @is_open(shovel) and @has_outlet(@digging[shovel]))
    }
  }
}

// The grade of what a truck is carrying or is to fetch, or none for waste.
fn Audit.grade_for(self, name: Name) -> F64? {
  :fetching(fetch) = @state.truck(name).status else return @cargo[name].grade
  has_begun = @holding.has(name)
  if @piles.has(fetch.load.shovel) {
    return if has_begun { @began_at[name] } else { @piles[fetch.load.shovel].grade }
  }

  if has_begun and @has_waste.has(name) { none } else { @digging[fetch.load.shovel] }
}

// Where a controller wants the load that a truck is carrying or is to fetch.
fn Audit.destination_for(self, name: Name) -> Name? {
  if @cargo.has(name) { return @given[name] }
  try @named.get(try @state.truck(name).stop()?.place)
}

// A truck is for the stockpile or dump that a controller chose, if that can take its load. Only a
// load that was already on its way elsewhere may carry on.
fn Audit.check_destination(self, name: Name, before: State) {
  wanted = @destination_for(name) else return
  (was, truck) = (before.truck(name), @state.truck(name))
  is_taken = (@grade_for(name) is none) == (wanted == "east")
  if wanted == "crusher" or truck.is_down or not is_taken or not @is_open(wanted) { return }
  expect truck.destination() == wanted
    or (was.status is :hauling(haul) and truck.destination() == haul.destination)
}

fn Pile.distance(self, grade: F64) -> F64 { max(max(@low - grade, grade - @high), 0.0) }

fn Audit.has_nearer_band(self, grade: F64?, than: Name) -> Bool {
  grade is some(ore) and @piles.get(than) is some(present) and @piles.any((name, pile) => {
    @is_open(name) and pile.distance(ore) < present.distance(ore) - rounding
  })
}

fn Audit.check_pile(self, name: Name) {
  (pile, stock) = (@piles[name], @state.stockpile(name)?.stock)
  expect (stock?.tonnes else 0) == pile.tonnes
  if stock is some(shown) {
    expect (F64(shown.grade) - pile.grade).abs() < 0.005 + rounding
  }

  loaders =
    truck_names.filter(truck => not @cargo.has(truck) and @state.truck(truck).stop()?.place == name)
  for truck in loaders.filter(truck => not @holding.has(truck)) {
    expect pile.has_loader and @state.truck(truck).destination() == "crusher"
    expect loaders.sum(loader => Tonnes(@state.truck(loader).payload)) <= pile.tonnes
  }
}

fn Audit.has_outlet(self, grade: F64?) -> Bool {
  if grade is none { @is_open("east") } else { pile_names.any(name => @is_open(name)) }
}

fn Audit.blocked(self) -> List<Name> {
  @holding.filter_map((name, place) => if @state.truck(name).is_down { copy place } else { none })
}

fn Audit.is_open(self, place: Name) -> Bool {
  @state.places.get(place)?.is_down == false and not @blocked().has(place)
}

// Trucks go just where they would if each place that a broken truck holds had broken down itself.
fn Audit.check_blocked_places(self, before: State, unsettled: State) {
  var twin = copy unsettled
  for place in @blocked() { mine.set_place_down(edit twin, place, is_down: true) }
  settle(edit twin, before.trucks, @now, @corrected)
  expect @state.trucks.all().to_list() == twin.trucks.all().to_list()
  expect @state.places.all().to_list() == unsettled.places.all().to_list()
}

// A corrected truck carries on if its place takes the load, is its shovel's destination or has the
// nearest band, and the blend is plainly in range.
fn Audit.check_correction(self, name: Name, before: State) {
  was = before.truck(name).stop() else return
  stop = @state.truck(name).stop()
  is_taken = (@cargo[name].grade is none) == (was.place == "east")
    and (@given[name] == was.place or not @has_nearer_band(@cargo[name].grade, was.place))
  if is_taken and (was.place != "crusher" or @is_in_range_with_trips_of(before)) {
    expect stop == was
  }

  // Even if it was in doubt, one that's left for the same place is as far along as it was.
  if stop is some(same) and same.place == was.place { expect same.step == was.step }
}

fn Audit.is_in_range_with_trips_of(self, state: State) -> Bool {
  bound = truck_names.filter(name => state.truck(name).destination() == "crusher")
  loaded = bound.filter_map(name => @cargo.get(name))
  planned = bound
    .filter(name => not @cargo.has(name))
    .filter_map(name => crusher_load(state.truck(name)).map(load => cargo_in(load)))
  [loaded, loaded + planned].all(loads => @low + rounding < @blend_with(loads) < @high - rounding)
}

// Each load that would stay for the crusher if no empty truck were at work does stay, unless
// another load on board has been sent there.
fn Audit.check_plans_displace_nothing(self, before: State, unsettled: State) {
  was_bound =
    loads_for_crusher(before).keys().filter(name => before.truck(name).on_board() is not none)
  bound = loads_for_crusher(@state).keys().filter(name => @cargo.has(name))
  if bound.any(name => not was_bound.has(name)) { return }

  var twin = copy unsettled
  for name in truck_names.filter(name => not @cargo.has(name) and not @state.truck(name).is_down) {
    if @holding.has(name) { cycle.abort(edit twin, name, @now) }
    mine.remove_truck(edit twin, name)
  }

  settle(edit twin, before.trucks, @now, @corrected)
  for name in was_bound.filter(name => twin.trucks.get(name)?.destination() == "crusher") {
    expect bound.has(name)
  }
}

fn Audit.step(edit self) {
  @now += 1s * (1 + @rng.below(60))
  @corrected = none
  before = copy @state
  @do_something() catch error.Error { status: 409, .. } {}
  for name in truck_names {
    if @state.truck(name).stop() is some(stop)
        and stop.step is :serving(_)
        and @digging.get(stop.place) == some(none) {
      @has_waste.add(name)
    }
  }

  unsettled = copy @state
  settle(edit @state, before.trucks, @now, @corrected)
  if @corrected is some(name) { @check_correction(name, before) }
  @check_blend(unsettled)
  @check_blocked_places(before, unsettled)
  @check_plans_displace_nothing(before, unsettled)
  for name in truck_names {
    @check_truck(name)
    @check_destination(name, before)
  }

  for name in pile_names { @check_pile(name) }
  expect @state.tonnes_tipped.all().to_map() == @tipped
  on_trucks = @cargo.values().sum(cargo => cargo.tonnes)
  expect (F64(@state.tonnes_loaded - @tipped.values().sum()) - on_trucks).abs() < 0.01
}

test "whatever happens, the auditor agrees" (seed: u64) {
  var audit = Audit(seed)
  for _ in 0..200 { audit.step() }
}

test "a long run reaches every destination, and the auditor agrees" {
  var audit = Audit(1)
  for _ in 0..10_000 { audit.step() }
  expect destination_names.all(name => audit.tipped[name] > 5_000) and audit.reclaimed > 20
}

test "a mine on direct feed is dispatched just like one that isn't" (seed: u64) {
  var direct = Audit(seed, :everywhere), plain = Audit(seed, :nowhere)
  for _ in 0..200 {
    direct.step()
    plain.step()
    for name in truck_names {
      (truck, twin) = (direct.state.truck(name), plain.state.truck(name))
      expect truck.destination() == twin.destination() and truck.stop() == twin.stop()
    }
  }
}

fn loads_for_crusher(state: State) -> Set<Name> {
  Set.of(truck_names.filter(name => state.truck(name).destination() == "crusher"))
}

// Any truck may give up its assignment. If it's for the crusher again, with the same load, and no
// other has joined it, the blend is as it was.
test "a change that leaves the blend as it was turns no load away" (seed: u64) {
  var audit = Audit(seed)
  for _ in 0..200 {
    audit.step()
    bound = loads_for_crusher(audit.state)
    for name in bound.keys().filter(name => audit.cargo.has(name)) {
      var state = copy audit.state
      if audit.holding.has(name) {
        cycle.abort(edit state, name, audit.now)
      } else {
        cycle.ask(edit state, name, "east", audit.now)
      }

      settle(edit state, audit.state.trucks, audit.now)
      still_bound = loads_for_crusher(state)
      if still_bound.has(name) and bound.has_all(still_bound) { expect still_bound == bound }
    }
  }
}

test "once the feeding rounds are over, even good ore is planned for a stockpile" {
  var state = Audit(1).state
  now = Moment.epoch()
  for name in shovel_names {
    mine.put_place(edit state, name, Place { kind: :shovel(:ore(62)), service_seconds: 180 })
  }

  mine.remove_place(edit state, "lean")
  cycle.ask(edit state, "t1", "rom", now)
  (may_feed, destination) = each((true, "crusher"), (false, "rom"))
  fleet = copy state.trucks
  history = FleetHistory { before_request: fleet, before_review: fleet }
  expect assign_trucks(edit state, history, state.network(), now, may_feed)
  expect state.truck("t1").destination() == destination
}
