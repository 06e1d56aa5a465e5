// The shift report. A load counts in the shift in which it was tipped.
import json { Json }
import time { Date }
import ./blend { Mix }
import ./outlook { ore_in }
import ./place { crusher_name }
import ./shift { Half, Shift }
import ./state { State, Tip }
import ./units { Grade, Name, Tonnes }
import ./waiting { Wait, wait_of, WaitTotals }

pub data Report is Json {
  date: Date,
  shift: Half,
  starts: Moment,
  ends: Moment,
  loads: Int,
  tonnes: Tonnage,
  waiting_seconds: WaitingSeconds,
  blend: Blend?,
  shovels: List<Line>,
  destinations: List<Line>,
  trucks: List<Line>,
}

// `reclaimed` is the part of `total` that was loaded at stockpiles, and so had been mined already.
pub data Tonnage {
  total: Tonnes,
  crusher: Tonnes,
  stockpiles: Tonnes,
  dumps: Tonnes,
  reclaimed: Tonnes,
}

pub data WaitingSeconds { total: Int, at_shovels: Int, at_destinations: Int, unassigned: Int }

// `grade` is the average of the ore that the crusher received. The rest describe its bin, just
// after each of those loads.
pub data Blend { grade: Grade, lowest: Grade, highest: Grade, loads_out_of_range: Int }

// The share of one shovel, destination or truck. `grade` is that of its ore, if it had any.
pub data Line { name: Name, loads: Int, tonnes: Tonnes, grade: Grade?, waiting_seconds: Int }

data Tally { loads: Int = 0, tonnes: Tonnes = 0, ore: Mix = Mix {}, waiting: Duration = 0s }

fn Tally.add(edit self, tip: Tip) {
  @loads += 1
  @tonnes += tip.load.tonnes
  @ore = @ore.plus(ore_in(tip.load))
}

type Tallies { by_name: Map<Name, Tally> = Map() }

fn Tallies.of(self, name: Name) -> Tally { @by_name.get(name) else Tally {} }

fn Tallies.add_tip(edit self, name: Name, tip: Tip) {
  @by_name.get_or_insert(name, Tally {}).add(tip)
}

fn Tallies.add_waiting(edit self, name: Name, length: Duration) {
  if length > 0s { @by_name.get_or_insert(name, Tally {}).waiting += length }
}

fn Tallies.lines(self) -> List<Line> {
  @by_name.keys().sorted().map(name => {
    tally = @of(name)
    Line {
      name,
      loads: tally.loads,
      tonnes: tally.tonnes,
      grade: tally.ore.grade(),
      waiting_seconds: tally.waiting.seconds(),
    }
  })
}

pub fn for_shift(state: State, shift: Shift, now: Moment) -> Report {
  var shovels = Tallies {}, destinations = Tallies {}, trucks = Tallies {}
  tips = state.tips.all().from(shift.starts).before(shift.ends()).values()
  for tip in tips {
    shovels.add_tip(tip.load.shovel, tip)
    destinations.add_tip(tip.destination, tip)
    trucks.add_tip(tip.truck, tip)
  }

  waits = waits_in(state, shift, now)
  for (truck, place, totals) in waits {
    shovels.add_waiting(place, totals.at_shovels)
    destinations.add_waiting(place, totals.at_destinations)
    trucks.add_waiting(truck, totals.at_shovels + totals.at_destinations + totals.unassigned)
  }

  Report {
    date: shift.date(),
    shift: shift.half(),
    starts: shift.starts,
    ends: shift.ends(),
    loads: tips.size,
    tonnes: tonnage(tips),
    waiting_seconds: waiting_seconds(waits.map(((_, _, totals)) => totals)),
    blend: blend_achieved(tips, destinations.of(crusher_name).ore),
    shovels: shovels.lines(),
    destinations: destinations.lines(),
    trucks: trucks.lines(),
  }
}

// The waiting of each truck at each place, including any that is still going on.
fn waits_in(state: State, shift: Shift, now: Moment) -> List<(Name, Name, WaitTotals)> {
  var waits = List<(Name, Name, WaitTotals)>()
  for ((_, truck, place), totals) in state.waits.all().under(shift.starts).to_list() {
    waits.push((truck, place, totals))
  }

  for row in state.long_waits.all().from(shift.starts) {
    ((ends, truck), wait) = (row.key(), row.value())
    if wait.since < shift.ends() { waits.push((truck, wait.place, part_in(shift, wait, ends))) }
  }

  for (name, truck) in state.trucks.all().to_list() {
    wait = wait_of(truck) else continue
    waits.push((name, wait.place, part_in(shift, wait, now)))
  }

  waits
}

fn part_in(shift: Shift, wait: Wait, ends: Moment) -> WaitTotals {
  var totals = WaitTotals {}
  totals.add(wait.cause, shift.overlap(wait.since, ends))
  totals
}

fn tonnage(tips: [Tip]) -> Tonnage {
  var tonnes = Tonnage { total: 0, crusher: 0, stockpiles: 0, dumps: 0, reclaimed: 0 }
  for tip in tips {
    tonnes.total += tip.load.tonnes
    if tip.load.is_reclaimed { tonnes.reclaimed += tip.load.tonnes }
    if tip.destination == crusher_name {
      tonnes.crusher += tip.load.tonnes
    } else if tip.load.material is :waste {
      tonnes.dumps += tip.load.tonnes
    } else {
      tonnes.stockpiles += tip.load.tonnes
    }
  }

  tonnes
}

fn waiting_seconds(waits: [WaitTotals]) -> WaitingSeconds {
  at_shovels = waits.sum(wait => wait.at_shovels).seconds()
  at_destinations = waits.sum(wait => wait.at_destinations).seconds()
  unassigned = waits.sum(wait => wait.unassigned).seconds()
  WaitingSeconds {
    total: at_shovels + at_destinations + unassigned,
    at_shovels,
    at_destinations,
    unassigned,
  }
}

// Returns none if the crusher received nothing.
fn blend_achieved(tips: [Tip], received: Mix) -> Blend? {
  readings = tips.filter_map(tip => tip.bin)
  grades = readings.map(reading => reading.grade)
  Blend {
    grade: try received.grade(),
    lowest: try grades.min(),
    highest: try grades.max(),
    loads_out_of_range: readings.count(reading => not reading.is_in_range),
  }
}
