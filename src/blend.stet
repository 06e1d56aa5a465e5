// The blend of ore at the crusher, and the rule for which loads may join it. The arithmetic is in
// whole numbers, so that a blend exactly on the edge of the range is in range.
import ./units { Grade, Payload, Percent, Tonnes }

// A quantity of ore. `mass` is in tenths of a tonne, and `iron` is the mass times the grade in
// hundredths of a percent.
pub data Mix { mass: Int = 0, iron: Int = 0 } where mass >= 0

pub fn Mix.of(tonnes: Tonnes, grade: Grade) -> Mix {
  Mix { mass: tonnes.units, iron: tonnes.units * grade.units }
}

pub fn Mix.plus(self, other: Mix) -> Mix {
  Mix { mass: @mass + other.mass, iron: @iron + other.iron }
}

pub fn Mix.minus(self, other: Mix) -> Mix {
  Mix { mass: @mass - other.mass, iron: @iron - other.iron }
}

// The average grade, rounded for display, or none if there is no ore.
pub fn Mix.grade(self) -> Grade? {
  if @mass == 0 { return none }
  hundredths = @iron.mul_div(1, @mass, :half_even) else panic("dividing can't overflow")
  Grade(Percent.units(hundredths))
}

// The grades that the crusher needs, including both ends.
pub data Range { min: Grade, max: Grade } where min <= max

pub fn Range.middle(self) -> Grade { Grade((@min + @max).div(2, :down)) }

// How much iron the mix has too little or too much of. Divided by its mass, that's how far its
// grade is from the range.
fn Range.gap(self, mix: Mix) -> Int {
  max(max(@min.units * mix.mass - mix.iron, mix.iron - @max.units * mix.mass), 0)
}

pub fn Range.contains(self, mix: Mix) -> Bool { @gap(mix) == 0 }

// A grade is iron over mass, so these compare grades by multiplying out.
pub spec fn is_in_range(range: Range, mass: Int, iron: Int) -> Bool {
  range.min.units * mass <= iron <= range.max.units * mass
}

spec fn miss(range: Range, mass: Int, iron: Int) -> Int {
  if iron < range.min.units * mass { return range.min.units * mass - iron }
  if iron > range.max.units * mass { iron - range.max.units * mass } else { 0 }
}

// The brief's words: with the load added, the blend stays in range or moves toward it.
pub spec fn follows_blend_rule(
  range: Range,
  mass: Int,
  iron: Int,
  load_mass: Int,
  load_iron: Int,
) -> Bool {
  is_in_range(range, mass + load_mass, iron + load_iron)
    or miss(range, mass + load_mass, iron + load_iron) * mass
      < miss(range, mass, iron) * (mass + load_mass)
}

// The blend rule: with the load added, the blend is in range, or nearer to it than it was.
pub fn Range.allows(self, blend: Mix, load: Mix) -> Bool {
  claim result == follows_blend_rule(self, blend.mass, blend.iron, load.mass, load.iron)

  // The harm that it's there to stop: a good blend is never spoiled, a poor one is never made
  // poorer, and a rich one never richer.
  claim if result and blend.mass > 0 and load.mass > 0 {
    (if is_in_range(self, blend.mass, blend.iron) {
      is_in_range(self, blend.mass + load.mass, blend.iron + load.iron)
    })
      and (if blend.iron < @min.units * blend.mass {
        load.iron * blend.mass > blend.iron * load.mass
      })
      and (if blend.iron > @max.units * blend.mass {
        load.iron * blend.mass < blend.iron * load.mass
      })
  }

  with_load = blend.plus(load)
  @contains(with_load) or @gap(with_load) * blend.mass < @gap(blend) * with_load.mass
}

pub type BinSize = Tonnes where 100 <= it <= 100_000

// The ore that the crusher is drawing on. It's taken to be well mixed, and always full.
pub data Bin { tonnes: BinSize, iron: Int }

pub fn Bin.filled(tonnes: BinSize, grade: Grade) -> Bin {
  Bin { tonnes, iron: Mix.of(tonnes, grade).iron }
}

pub fn Bin.mix(self) -> Mix { Mix { mass: @tonnes.units, iron: @iron } }

// A bin of this size with the same grade as the mix.
fn Bin.drawn_from(mix: Mix, tonnes: BinSize) -> Bin {
  Bin { tonnes, iron: mix.iron * tonnes.units / mix.mass }
}

pub fn Bin.resized(self, tonnes: BinSize) -> Bin { Bin.drawn_from(@mix(), tonnes) }

// The bin once a load has been stirred in, and as many tonnes have been drawn off.
pub fn Bin.after_tip(self, tonnes: Payload, grade: Grade) -> Bin {
  // The bin's grade never moves away from the load's, or past it.
  spec all_load = @tonnes.units * grade.units
  claim min(@iron, all_load) <= result.iron <= max(@iron, all_load)

  Bin.drawn_from(@mix().plus(Mix.of(tonnes, grade)), @tonnes)
}

pub data Crusher { range: Range, bin: Bin }

pub data Reading { grade: Grade, is_in_range: Bool }

pub fn Crusher.reading(self) -> Reading {
  grade = @bin.mix().grade() else panic("the bin is never empty")
  Reading { grade, is_in_range: @range.contains(@bin.mix()) }
}
