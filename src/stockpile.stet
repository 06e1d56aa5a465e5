// A stockpile, and the ore that it holds.
import ./blend { Mix }
import ./units { Grade, Material, Payload, Percent, Seconds, Tonnes }

// Ore that's taken to be well mixed. Its `grade` is rounded, and `spare_iron` is what that leaves
// out, in a Mix's units. Without it, no number of tips would move a large stock's grade.
pub data Stock { tonnes: Tonnes, grade: Grade, spare_iron: Int = 0 } where tonnes > 0

pub fn Stock.mix(self) -> Mix { Mix.of(@tonnes, @grade).plus(Mix { iron: @spare_iron }) }

// The grades that a stockpile is meant for, including both ends. A missing end is open.
pub data Band { min: Grade? = none, max: Grade? = none } where (min else 0) <= (max else 100)

// How far the grade is outside the band.
pub fn Band.distance(self, grade: Grade) -> Percent {
  claim result.units == gap(self, grade)

  if @min is some(low) and grade < low { return low - grade }
  if @max is some(high) and grade > high { return grade - high }
  0
}

// `stock` is none if it's empty, and `load_seconds` if it has no loader.
pub data Stockpile { stock: Stock? = none, band: Band = Band {}, load_seconds: Seconds? = none }

pub fn Stockpile.tonnes(self) -> Tonnes { @stock?.tonnes else 0 }

// What a truck would be loaded with, or none without a loader or a stock.
pub fn Stockpile.on_offer(self) -> Material? {
  if @load_seconds is not none and @stock is some(stock) { :ore(stock.grade) } else { none }
}

pub fn Stockpile.after_tip(self, tonnes: Payload, grade: Grade) -> Stockpile {
  claim result == Stockpile { ..self, stock: result.stock }
  claim is_after_tip(result, self, tonnes, grade)

  mix = Mix.of(tonnes, grade).plus(@stock?.mix() else Mix {})
  mixed = mix.grade() else panic("a load is never empty")
  spare_iron = mix.iron - mix.mass * mixed.units
  Stockpile { ..self, stock: Stock { tonnes: @tonnes() + tonnes, grade: mixed, spare_iron } }
}

// A stock is only an estimate, so a truck may find more than it has.
pub fn Stockpile.after_loading(self, tonnes: Payload) -> Stockpile {
  stock = @stock else return self
  if tonnes >= stock.tonnes { return Stockpile { ..self, stock: none } }
  left = stock.tonnes - tonnes
  spare_iron = stock.spare_iron.mul_div(left.units, stock.tonnes.units, :down)
    else panic("a share can't overflow")
  Stockpile { ..self, stock: Stock { ..stock, tonnes: left, spare_iron } }
}

// What a controller has found at a stockpile.
pub data Survey { stock: Stock? }

// ## What the claims mean by it

// It has a loader, and a stock of this grade.
pub spec fn has_on_offer(pile: Stockpile, material: Material) -> Bool {
  pile.load_seconds is not none and pile.stock is some(stock) and material == :ore(stock.grade)
}

pub spec fn holds(pile: Stockpile, tonnes: Payload) -> Bool {
  pile.stock is some(stock) and stock.tonnes >= tonnes
}

// The stock has all of the tonnes and the iron, and its grade is their average to 0.01 of a point.
pub spec fn is_after_tip(pile: Stockpile, was: Stockpile, tonnes: Payload, grade: Grade) -> Bool {
  pile.stock is some(stock)
    and stock.tonnes.units == (was.stock?.tonnes.units else 0) + tonnes.units
    and iron_of(stock) == iron_of(was.stock) + tonnes.units * grade.units
    and -stock.tonnes.units <= 2 * stock.spare_iron <= stock.tonnes.units
}

spec fn iron_of(stock: Stock?) -> Int {
  if stock is some(ore) { ore.tonnes.units * ore.grade.units + ore.spare_iron } else { 0 }
}

pub spec fn is_nearer(band: Band, than: Band, material: Material) -> Bool {
  material is :ore(grade) and gap(band, grade) < gap(than, grade)
}

spec fn gap(band: Band, grade: Grade) -> Int {
  max(max((band.min else 0).units - grade.units, grade.units - (band.max else 100).units), 0)
}
