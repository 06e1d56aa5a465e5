// The stored data, and the rules that every change to it has to follow.
part state_terms

import server/saved_state { Tx }
import server/store
import ./access
import ./blend { Crusher, Reading }
import ./forecast { Forecast }
import ./network { Network, Road }
import ./outlook {
  crusher_load, is_returning, should_still_accept, on_its_way, Outlook,
  should_still_accept_without_plans,
}
import ./place { crusher_name, open_places, Place, takes }
import ./rules
import ./shift
import ./stockpile { has_on_offer, holds, Stockpile }
import ./truck {
  cargo_of, is_blocking, is_bound_for, is_only_reassigned, is_served_at, is_tipping, keeps_progress,
  Load, reclaim_ahead, Truck,
}
import ./units { Name, Seconds, Tonnes }
import ./waiting { Wait, wait_of, WaitTotals }
import ./work

// The record of a load that has been tipped. At the crusher, `bin` is the blend that it left.
pub data Tip { truck: Name, load: Load, destination: Name, bin: Reading? = none }

pub type TruckTable = store.Table<Name, Truck>
pub type WaitTable = store.Table<(Moment, Name, Name), WaitTotals, store.OnDisk>
pub type LongWaitTable = store.Table<(Moment, Name), Wait, store.OnDisk>

pub type State {
  pub places: store.Table<Name, Place> = store.Table(),
  pub roads: store.Table<(Name, Name), Seconds> = store.Table(),  // by where from and where to
  pub readonly trucks: store.Table<Name, Truck> = store.Table(),
  pub tonnes_loaded: Tonnes = 0,
  pub tonnes_tipped: store.Table<Name, Tonnes> = store.Table(),  // by destination

  // These two grow by thousands of rows a day, so they're on disk. A tip's key is its time and an
  // id. The waits that have ended are added up by the shift's start, the truck and the place.
  pub tips: store.Table<(Moment, Text), Tip, store.OnDisk> = store.Table(),
  pub readonly waits: WaitTable = store.Table(),

  // A wait that's too long to split among its shifts is kept whole, by its end and its truck.
  pub readonly long_waits: LongWaitTable = store.Table(),
}

pub State is store.Tables

// A mine with nothing in it.
pub fn State.new() -> State { State {} }

pub fn State.crusher(self) -> Crusher? { @places.get(crusher_name)?.crusher() }

pub fn State.stockpile(self, name: Name) -> Stockpile? { @places.get(name)?.stockpile() }

pub fn State.open_places(self) -> Set<Name> {
  claim every place: Name { result.has(place) == @is_open(place) }

  open_places(@places.all().to_list(), @trucks.all().values())
}

pub fn State.is_held(self, place: Name) -> Bool {
  claim result == not @is_free(place)

  @trucks.all().values().any(truck => truck.held_place() == place)
}

pub fn State.road_list(self) -> List<Road> {
  @roads.all().to_list().map((((from, to), seconds)) => Road { from, to, seconds })
}

pub fn State.network(self) -> Network {
  claim @is_mapped_by(result)

  network = Network(@road_list())
  prove every stops: List<Name> {
    if @is_route(stops) { network.joins(stops[0], stops[stops.size - 1]) }
  } by {
    @route_is_joined(network, stops, stops.size - 1)
  }

  network
}

// For a name that has come from the table itself.
pub fn State.truck(self, name: Name) -> Truck { @trucks.get(name) else panic("that truck exists") }

pub fn State.outlook(self) -> Outlook? {
  claim (result is not none) == (@places.row("crusher")?.kind is some(:crusher(_)))
  claim if result is some(outlook) {
    @places.row("crusher")?.kind is some(:crusher(crusher))
      and outlook.describes(crusher, @trucks.entries().map(((_, truck)) => truck))
  }

  Outlook(try @crusher(), @trucks.all().values())
}

pub fn State.forecast(self, network: Network, now: Moment) -> Forecast {
  claim @is_shown_by(result)

  Forecast(@places.all().to_list(), @trucks.all().values(), network, now)
}

// Every change to a truck goes through here, apart from the end of a hold and one to its load.
// `before_request` is the truck as it was when this change began.
pub fn State.put_truck(edit self, name: Name, truck: Truck, before_request: Truck? = none) {
  // Whenever a load is sent to the crusher, or planned for it, the projected blend has room for it.
  // Plans don't count against one that was on its way there when the change began.
  proved require if on_its_way(truck, counts_planned: true) is some(load) {
    (@trucks.row(name) is some(was) and has_same_load_for_crusher(was, truck))
      or (@outlook() is some(outlook)
        and not @is_counted(name)
        and (outlook.should_accept(load)
          or (is_returning(before_request, truck) and outlook.should_accept_without_plans(load))))
  }

  // Any load is sent, or planned, only for a place that takes its material.
  proved require if cargo_of(truck) is some((material, destination)) {
    (@trucks.row(name) is some(was) and cargo_of(was) == cargo_of(truck))
      or (@places.row(destination) is some(place) and takes(place.kind, material))
  }

  // A truck takes a place only if it's free. This is about the change and not about the rows, since
  // older data may have two trucks at one place, and both may finish.
  proved require every place: Name {
    if is_served_at(truck, place) { @is_serving(place, name) or @is_free(place) }
  }

  // And it keeps that place, whatever else happens to it.
  proved require every place: Name {
    if @is_serving(place, name) { is_served_at(truck, place) }
  }

  // It keeps its load too.
  proved require truck.on_board() == @trucks.row(name)?.on_board()

  @trucks.put(name, truck)
}

// Frees the place where a truck has been loading or tipping, and leaves it without an assignment.
// main.stet says who may call this.
pub fn State.end_hold(edit self, name: Name, truck: Truck) {
  proved require @trucks.row(name) is some(was) and was.is_being_served()
  proved require truck.status is :parked | :waiting(_)

  // The truck may have been loaded or emptied, but a load that it still has is the same.
  proved require if @trucks.row(name)?.on_board() is some(earlier)
      and truck.on_board() is some(load) {
    load == earlier
  }

  @trucks.put(name, truck)
}

// Replaces the load on board, and leaves the truck's trip as it is. main.stet says who may call
// this. If the blend has no room for the new load, `dispatch.settle` diverts it.
pub fn State.replace_load(edit self, name: Name, load: Load) {
  proved require @trucks.row(name) is some(was)
    and was.on_board() is not none
    and not is_tipping(was)
  proved require if @trucks.row(name)?.destination() is some(destination) {
    @places.row(destination) is some(place) and takes(place.kind, load.material)
  }

  truck = @truck(name)
  @tonnes_loaded += load.tonnes - truck.tonnes_on_board()
  @trucks.put(name, truck.with_load(load))
}

// Drops a load's direction to a place that has been removed. Its trip is left to `dispatch.settle`.
pub fn State.drop_directed_to(edit self, name: Name) {
  proved require @trucks.row(name)?.on_board()?.directed_to is some(place)
    and @places.row(place) is none

  truck = @truck(name)
  load = truck.on_board() else panic("only a load on board has a direction to drop")
  @trucks.put(name, truck.with_load(Load { ..load, directed_to: none }))
}

fn tenths_on_board(truck: Truck) -> Int { truck.tonnes_on_board().units }

pub fn State.remove_truck(edit self, name: Name) {
  proved require @holds_nothing(name)

  @trucks.remove(name)
}

// Records each wait that a change has ended. It's done once for the whole change, which may take a
// truck out of its queue and put it back.
pub fn State.record_waits(edit self, before_request: TruckTable, now: Moment) {
  claim identical(self, State { ..old self, waits: @waits, long_waits: @long_waits })

  for (name, was) in before_request.all().to_list() {
    wait = wait_of(was) else continue
    goes_on = @trucks.get(name) is some(truck) and wait_of(truck) == wait
    if not goes_on { record_wait(edit @waits, edit @long_waits, name, wait, now) }
  }
}

fn record_wait(
  edit waits: WaitTable,
  edit long_waits: LongWaitTable,
  truck: Name,
  wait: Wait,
  ends: Moment,
) {
  if ends - wait.since > shift.longest_split { return long_waits.put((ends, truck), wait) }

  for (during, length) in shift.split(wait.since, ends) {
    key = (during.starts, truck, wait.place)
    var totals = waits.get(key) else WaitTotals {}
    totals.add(wait.cause, length)
    waits.put(key, totals)
  }
}

pub const database = saved_state.Database<State>.new()

pub State is saved_state.Stored {
  // This runs after every change. If a rule is broken, nothing is saved.
  fn rules(before: State, after: State, edit tx: Tx) {
    // A new table won't compile until it's listed here.
    State {
      places: _,
      roads: _,
      trucks,
      tonnes_loaded,
      tonnes_tipped,
      tips,
      waits: _,
      long_waits: _,
    } = after

    carried = trucks.total_change(before.trucks, tenths_on_board)
    tipped = tips.total_change(before.tips, tip => tip.load.tonnes.units)
    loaded = i128(tonnes_loaded.units) - i128(before.tonnes_loaded.units)
    kept_every_tonne = tx.keeps_rule(
      "every tonne loaded is on a truck or has been tipped",
      loaded == carried + tipped,
    )
    proved require kept_every_tonne

    totals_add_up = tips.totals_match(
      before.tips,
      key: tip => tip.destination,
      amount: tip => tip.load.tonnes.units,
      totals: tonnes_tipped,
      totals_before: before.tonnes_tipped,
      total: tonnes => tonnes.units,
    )
    kept_totals = tx.keeps_rule("a destination's tonnes are the sum of its loads", totals_add_up)
    proved require kept_totals

    kept_records =
      tx.keeps_rule("a recorded load never changes", tips.all_old_rows(before.tips, _ => false))
    proved require kept_records

    no_waste_crushed = trucks.all_changes(before.trucks, (_, _, truck) => {
      not (truck is some(sent) and crusher_load(sent)?.material is some(:waste))
    })

    tx.guard_rule("waste is never sent to the crusher", no_waste_crushed)

    // The rules about the crusher know it by its name.
    kept_kinds = tx.keeps_rule(
      "a place keeps its kind, and only the crusher has that name",
      rules.places_keep_their_kinds(before, after),
    )
    proved require kept_kinds

    // A change to a place or to another truck can break these too, so they look at every truck.
    kept_from_breakdowns =
      tx.keeps_rule("no truck is left heading for a breakdown", rules.avoids_breakdowns(after))
    proved require kept_from_breakdowns

    kept_from_blockages = tx.keeps_rule(
      "no truck is left heading for a place that a broken truck holds",
      rules.avoids_broken_trucks(after),
    )
    proved require kept_from_blockages

    kept_labels = tx.keeps_rule(
      "a truck expects what its shovel is digging",
      rules.labels_follow_shovels(before, after),
    )
    proved require kept_labels

    is_controller = tx.role >= access.controller_role
    kept_loads = tx.keeps_rule(
      "a load is the same from its shovel to its record, unless a controller corrects it",
      rules.loads_keep_their_labels(before, after, may_correct: is_controller)
        and rules.tips_were_carried(before, after),
    )
    proved require kept_loads

    // A controller may enter the crusher again, or remove it.
    kept_bin = tx.keeps_rule(
      "the bin follows the loads tipped",
      rules.bin_follows_tips(before, after)
        or (is_controller and rules.crushed_nothing(before, after)),
    )
    proved require kept_bin

    kept_stocks = tx.keeps_rule(
      "only a tip, a loading or a survey changes a stock",
      rules.stocks_follow_loads(before, after, may_survey: is_controller),
    )
    proved require kept_stocks

    kept_for_crusher = tx.keeps_rule(
      "a truck heads to reclaim only for the crusher, and while there's enough",
      rules.reclaims_for_crusher(after),
    )
    proved require kept_for_crusher

    began_with_stock = rules.loadings_begin_with_stock(before, after)
    tx.guard_rule("a truck begins to reclaim only if there's enough", began_with_stock)

    kept_mine = tx.keeps_rule(
      "only a controller changes the mine",
      is_controller or rules.leaves_mine_alone(before, after),
    )
    proved require kept_mine

    kept_to_itself = tx.keeps_rule(
      "a truck speaks only for itself",
      is_controller or rules.leaves_others_alone(before, after, tx.user_id),
    )
    proved require kept_to_itself

    // These never run. The tests that break a rule on purpose skip them.
    if not tx.skips_proof {
      proved require after.is_clear_for_all()
      proved require after.should_still_accept_all()
      proved require work.owes_no_assignment(after)
      proved require work.follows_directions(after, before.trucks)
      proved require after.is_ready_to_reclaim()
      proved require if before.is_ready_to_reclaim() { began_with_stock }
    }
  }
}
