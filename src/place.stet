// The places where trucks are loaded and unloaded.
import server/store
import ./blend { Bin, Crusher }
import ./stockpile { Stockpile }
import ./truck { blocked_places, is_blocking, Truck }
import ./units { Material, Name, Percent, Seconds }

// There is one crusher, and no other place may have its name.
pub const crusher_name: Name = "crusher"

// Stockpiles take only ore, and dumps take only waste.
pub type Kind = shovel(Material) | crusher(Crusher) | stockpile(Stockpile) | dump

pub table Kind.word(self) -> Str {
  :shovel(_)    => "shovel"
  :crusher(_)   => "crusher"
  :stockpile(_) => "stockpile"
  :dump         => "dump"
}

// A place serves one truck at a time, and takes `service_seconds` to load it at a shovel, or to tip
// it anywhere else. `destination` is where a controller wants a shovel's loads to go, and each load
// keeps it as `Load.directed_to`.
pub data Place {
  kind: Kind,
  service_seconds: Seconds,
  is_down: Bool = false,
  destination: Name? = none,
} where destination is none or kind is :shovel(_)

pub Place is store.Row {
  version = 2
  fn upgrade(take old: PlaceV1) -> Place {
    kind: Kind = match old.kind {
      :shovel(material) => :shovel(material)
      :crusher(crusher) => :crusher(crusher)
      :stockpile => :stockpile(Stockpile {})
      :dump => :dump
    }

    Place { kind, service_seconds: old.service_seconds, is_down: old.is_down }
  }
}

// A place as it was saved before stockpiles had a stock.
type KindV1 = shovel(Material) | crusher(Crusher) | stockpile | dump
data PlaceV1 { kind: KindV1, service_seconds: Seconds, is_down: Bool = false }
pub PlaceV1 is store.Row

pub fn Place.service(self) -> Duration { Duration.from_seconds(@service_seconds) }

// A loading that has outlasted its stockpile's loader is expected to take as long as a tip.
pub fn Place.loading_time(self) -> Duration {
  Duration.from_seconds(@stockpile()?.load_seconds else @service_seconds)
}

pub fn Place.material(self) -> Material? {
  if @kind is :shovel(material) { material } else { none }
}

pub fn Place.accepts(self, material: Material) -> Bool {
  claim result == takes(@kind, material)

  (@kind, material) is (:crusher(_) | :stockpile(_), :ore(_)) | (:dump, :waste)
}

pub fn Place.crusher(self) -> Crusher? {
  if @kind is :crusher(crusher) { crusher } else { none }
}

pub fn Place.stockpile(self) -> Stockpile? {
  if @kind is :stockpile(pile) { pile } else { none }
}

// How far the material is from this place's band. Only a stockpile has one.
pub fn Place.band_distance(self, material: Material) -> Percent {
  if @kind is :stockpile(pile) and material is :ore(grade) { pile.band.distance(grade) } else { 0 }
}

// Any place but the crusher has no bin, and stays as it is.
pub fn Place.with_bin(self, bin: Bin) -> Place {
  :crusher(crusher) = @kind else return self
  Place { ..self, kind: :crusher(Crusher { ..crusher, bin }) }
}

// The places that trucks may be sent to. One that a broken truck holds counts as broken down.
pub fn open_places(places: [(Name, Place)], trucks: [Truck]) -> Set<Name> {
  claim every name: Name { result.has(name) == is_open_among(places, trucks, name) }

  blocked = blocked_places(trucks)
  var open = Set<Name>()
  for (name, place) in places {
    if not place.is_down and not blocked.has(name) { open.add(name) }
  }

  open
}

pub spec fn is_open_among(places: [(Name, Place)], trucks: [Truck], name: Name) -> Bool {
  (any (other, place) in places { other == name and not place.is_down })
    and not (any truck in trucks { is_blocking(truck, name) })
}

pub spec fn takes(kind: Kind, material: Material) -> Bool {
  if material is :waste { kind is :dump } else { kind is :stockpile(_) | :crusher(_) }
}
