// The places where trucks are loaded and unloaded.
import ./blend { Bin, Crusher }
import ./truck { blocked_places, is_blocking, Truck }
import ./units { Material, Name, Seconds }

// There is one crusher, and no other place may have its name.
pub const crusher_name: Name = "crusher"

// Stockpiles take only ore, and dumps take only waste.
pub type Kind = shovel(Material) | crusher(Crusher) | stockpile | dump

pub table Kind.word(self) -> Str {
  :shovel(_)  => "shovel"
  :crusher(_) => "crusher"
  :stockpile  => "stockpile"
  :dump       => "dump"
}

// A place serves one truck at a time, and takes `service_seconds` to load or to tip it.
pub data Place { kind: Kind, service_seconds: Seconds, is_down: Bool = false }

pub fn Place.service(self) -> Duration { Duration.from_seconds(@service_seconds) }

pub fn Place.material(self) -> Material? {
  if @kind is :shovel(material) { material } else { none }
}

pub fn Place.accepts(self, material: Material) -> Bool {
  claim result == takes(@kind, material)

  (@kind, material) is (:crusher(_) | :stockpile, :ore(_)) | (:dump, :waste)
}

pub fn Place.crusher(self) -> Crusher? {
  if @kind is :crusher(crusher) { crusher } else { none }
}

// Any place but the crusher has no bin, and stays as it is.
pub fn Place.with_bin(self, bin: Bin) -> Place {
  :crusher(crusher) = @kind else return self
  Place { ..self, kind: :crusher(Crusher { ..crusher, bin }) }
}

// The places that trucks may be sent to. One that a broken truck holds counts as broken down.
pub fn open_places(places: [(Name, Place)], trucks: [Truck]) -> Set<Name> {
  claim every name: Name { result.has(name) == is_open_among(places, trucks, name) }

  blocked = blocked_places(trucks)
  var open = Set<Name>()
  for (name, place) in places {
    if not place.is_down and not blocked.has(name) { open.add(name) }
  }

  open
}

pub spec fn is_open_among(places: [(Name, Place)], trucks: [Truck], name: Name) -> Bool {
  (any (other, place) in places { other == name and not place.is_down })
    and not (any truck in trucks { is_blocking(truck, name) })
}

pub spec fn takes(kind: Kind, material: Material) -> Bool {
  if material is :waste { kind is :dump } else { kind is :stockpile | :crusher(_) }
}
