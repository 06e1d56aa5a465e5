// The names and measures that the rest of the program shares.

// The name of a place or a truck. It has one spelling, so "S1" and "s1" are different names.
pub type Name = Text
  where 1 <= it.size <= 40 and it.bytes.all(b => b.is_letter() or b.is_digit() or b == '-'),
    "must be 1 to 40 letters, digits or hyphens"

pub type Percent = Decimal(2)

// The share of ore that is iron.
pub type Grade = Percent where 0 <= it <= 100

// How long a drive, a loading or a tipping takes.
pub type Seconds = Int where 1 <= it <= 86_400

pub type Material = ore(Grade) | waste

pub table Material.word(self) -> Str {
  :ore(_) => "ore"
  :waste  => "waste"
}

pub fn Material.grade(self) -> Grade? {
  match self {
    :ore(grade) => grade
    :waste => none
  }
}

pub type Tonnes = Decimal(1)

// What a truck can carry. The largest haul trucks carry about 450 t.
pub type Payload = Tonnes where 0 < it <= 1_000
