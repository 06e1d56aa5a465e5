// The mines that scenes start from.
import ../main { with_server }
import ../units { Grade, Tonnes }
import ./steps { enter_crusher, enter_dump, enter_road, enter_shovel, enter_stockpile, enter_truck }

pub data Shovel { name: Text, grade: Grade }
pub data Road { from: Text, to: Text, seconds: Int, return_seconds: Int? = none }

// In every mine, the crusher takes 61% to 63%, and the trucks start parked.
pub data Mine {
  bin_tonnes: Tonnes = 4_000,
  bin_grade: Grade = 62,
  trucks: List<Text> = ["t1", "t2", "t3", "t4"],
  payload_tonnes: Tonnes = 230,
  shovels: List<Shovel> = [],
  stockpiles: List<Text> = ["rom"],
  dumps: List<Text> = [],
  roads: List<Road>,
}

// There are no shovels, and rom is a minute from the crusher.
pub const bare_mine = Mine { roads: [Road { from: "rom", to: "crusher", seconds: 60 }] }

const north = Shovel { name: "north", grade: 62 }

fn from_north(to: Str, seconds: Int) -> Road { Road { from: "north", to, seconds } }

// North's only road is to the crusher, so its way to rom is through there.
pub const one_road_mine = Mine {
  shovels: [north],
  roads: bare_mine.roads + [from_north("crusher", 600)],
}

// North has a road to each kind of destination.
pub const north_mine = Mine {
  shovels: [north],
  dumps: ["east"],
  roads: [from_north("crusher", 600), from_north("rom", 540), from_north("east", 500)],
}

// It has a second stockpile and a second dump, and both are further from north than the first.
pub const wide_mine = Mine {
  shovels: [north],
  stockpiles: ["rom", "lean"],
  dumps: ["east", "west"],
  roads: north_mine.roads + bare_mine.roads + [from_north("lean", 700), from_north("west", 900)],
}

fn from_low(to: Str) -> Road { Road { from: "low", to, seconds: 600, return_seconds: 300 } }

// Its bin is so small that the range has room for just one load of low's ore.
pub const small_mine = Mine {
  bin_tonnes: 1_000,
  payload_tonnes: 200,
  shovels: [Shovel { name: "low", grade: 58 }],
  dumps: ["east"],
  roads: [from_low("crusher"), from_low("rom"), from_low("east")],
}

pub fn Mine.with_bin_at(self, bin_grade: Grade) -> Mine { Mine { ..self, bin_grade } }

// The less that a race has to enter, the more orders its tasks are tried in.
pub fn Mine.with_only(self, trucks: List<Text>) -> Mine { Mine { ..self, trucks } }

// Starts a server, enters the mine, and plays the scene.
pub fn with_mine(mine: Mine, scene: fn()) {
  with_server(() => {
    enter_crusher(bin_tonnes: mine.bin_tonnes, bin_grade: mine.bin_grade)
    for name in mine.stockpiles { enter_stockpile(name) }
    for name in mine.dumps { enter_dump(name) }
    for shovel in mine.shovels { enter_shovel(shovel.name, :ore(shovel.grade)) }
    for road in mine.roads {
      enter_road(road.from, road.to, road.seconds, road.return_seconds)
    }

    for name in mine.trucks { enter_truck(name, mine.payload_tonnes) }
    scene()
  })
}
