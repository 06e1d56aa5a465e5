import ./blend { Bin }
import ./network { Road }
import ./place { Place }
import ./samples { crusher_with, fetching }
import ./stockpile { Stock, Stockpile }
import ./truck { Truck }
import ./units { Grade, Material }

const now = Moment.epoch()

// A shovel or a stockpile to load at, and how many minutes it is from each destination.
data Pit { name: Name, material: Material, minutes: Int = 10, is_stockpile: Bool = false }

fn Pit.place(self) -> Place {
  if not @is_stockpile {
    return Place { kind: :shovel(@material), service_seconds: 180 }
  }

  stock = Stock { tonnes: 5_000, grade: @material.grade() else panic("stockpiles hold ore") }
  Place { kind: :stockpile(Stockpile { stock, load_seconds: 180 }), service_seconds: 1 }
}

// The crusher needs 61% to 63%, and its bin holds 1,000 t.
data Scene {
  pits: List<Pit>,
  bin_grade: Grade = 62,
  destinations: List<(Name, Kind)> = [("rom", :stockpile(Stockpile {})), ("tip", :dump)],
  trucks: List<Truck> = [],
}

// Returns the shovel and the destination for a 200 t truck at the crusher.
fn Scene.choice(self) -> Text {
  crusher = crusher_with(Bin.filled(1_000, @bin_grade))
  var places = List<(Name, Place)>(), roads = List<Road>()
  for (name, kind) in @destinations + [(crusher_name, Kind.crusher(crusher))] {
    places.push((name, Place { kind, service_seconds: 60 }))
    for pit in @pits {
      roads.push(Road { from: pit.name, to: name, seconds: pit.minutes * 60 })
      roads.push(Road { from: name, to: pit.name, seconds: pit.minutes * 60 })
    }
  }

  for pit in @pits { places.push((pit.name, pit.place())) }

  network = Network(roads)
  forecast = Forecast(places, @trucks, network, now)
  planner = Planner { network, forecast, outlook: Outlook(crusher, @trucks) }
  plan = planner.choose_trip(200, crusher_name) else return "nothing"
  "{plan.load.shovel} to {plan.delivery.destination}"
}

fn heading_for(pit: Pit) -> Truck {
  load = Load {
    shovel: pit.name,
    material: pit.material,
    tonnes: 200,
    is_reclaimed: pit.is_stockpile,
  }

  fetching(load, none, :driving(crusher_name, now + 1m * pit.minutes))
}

const near = Pit { name: "near", material: :ore(62), minutes: 5 }
const far = Pit { name: "far", material: :ore(62), minutes: 15 }
const low = Pit { name: "low", material: :ore(58) }
const high = Pit { name: "high", material: :ore(66) }
const rock = Pit { name: "rock", material: :waste, minutes: 1 }

test "a truck goes to the nearer shovel, unless it would queue there" {
  expect Scene { pits: [far, near] }.choice() == "near to crusher"
  expect Scene { pits: [far, near], trucks: [heading_for(near)] }.choice() == "far to crusher"
}

test "the crusher is fed first, and waste is cleared by the trucks that it can't use" {
  expect Scene { pits: [rock, far] }.choice() == "far to crusher"
  expect Scene { pits: [rock, far], trucks: [heading_for(far)] }.choice() == "rock to tip"
  expect Scene { pits: [rock, low], bin_grade: 61 }.choice() == "rock to tip"
}

test "the blend is steered away from the edges of the range" {
  expect Scene { pits: [high, low], bin_grade: 62.2 }.choice() == "low to crusher"
  expect Scene { pits: [high, low], bin_grade: 61.8 }.choice() == "high to crusher"
}

test "ore that would spoil the blend goes to a stockpile, or isn't dug" {
  expect Scene { pits: [low], bin_grade: 61 }.choice() == "low to rom"
  expect Scene { pits: [low], bin_grade: 61, destinations: [("tip", :dump)] }.choice() == "nothing"
}

test "waste isn't dug without a dump" {
  expect Scene { pits: [rock], destinations: [("rom", :stockpile(Stockpile {}))] }.choice()
    == "nothing"
}

fn stocked(pit: Pit) -> Pit { Pit { ..pit, is_stockpile: true } }

test "reclaiming is less useful than digging for the crusher, and more than clearing waste" {
  expect Scene { pits: [stocked(near), far] }.choice() == "far to crusher"
  expect Scene { pits: [stocked(far), rock] }.choice() == "far to crusher"
}

test "a stockpile's trip is costed and judged for the blend as a shovel's is" {
  piles = [stocked(far), stocked(near)]
  expect Scene { pits: piles }.choice() == "near to crusher"
  expect Scene { pits: piles, trucks: [heading_for(stocked(near))] }.choice() == "far to crusher"

  expect Scene { pits: [stocked(high), stocked(low)], bin_grade: 62.2 }.choice() == "low to crusher"
  expect Scene { pits: [stocked(high), stocked(low)], bin_grade: 61.8 }.choice()
    == "high to crusher"
  expect Scene { pits: [stocked(low)], bin_grade: 61 }.choice() == "nothing"
}

type Minutes = Int where 1 <= it <= 180
type Crowd = Int where 0 <= it <= 4

// Each truck that's ahead at a shovel adds its 3 minutes of loading to the wait there. None of them
// has a destination yet, so that's all the waiting.
test "of shovels that dig the same, a truck gets one that costs least, wherever they are" (
  drawn: [(Minutes, Crowd); 4],
  is_waste: Bool,
) {
  material: Material = if is_waste { :waste } else { :ore(62) }
  var pits = List<Pit>(), trucks = List<Truck>(), costs = List<Int>()
  for i, (minutes, ahead) in drawn {
    pit = Pit { name: Name("s{i}"), material, minutes }
    pits.push(pit)
    trucks.grow_by(ahead, heading_for(pit))
    costs.push(2 * minutes + 10 * 3 * ahead)
  }

  choice = Scene { pits, trucks }.choice()
  chosen = pits.find_where(pit => choice.starts_with(pit.name)) else panic("it got no trip")
  expect costs.all(cost => costs[chosen] <= cost)
}
