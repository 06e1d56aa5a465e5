// The blend of ore at the crusher, and the rule for which loads may join it. The arithmetic is in
// whole numbers, so that a blend exactly on the edge of the range is in range.
import ./units { Grade, Payload, Percent, Tonnes }

// A quantity of ore. `mass` is in tenths of a tonne, and `iron` is the mass times the grade in
// hundredths of a percent.
pub data Mix { mass: Int = 0, iron: Int = 0 }

pub fn Mix.of(tonnes: Tonnes, grade: Grade) -> Mix {
  Mix { mass: tonnes.units, iron: tonnes.units * grade.units }
}

pub fn Mix.plus(self, other: Mix) -> Mix {
  Mix { mass: @mass + other.mass, iron: @iron + other.iron }
}

pub fn Mix.minus(self, other: Mix) -> Mix {
  Mix { mass: @mass - other.mass, iron: @iron - other.iron }
}

// The average grade, rounded for display, or none if there is no ore.
pub fn Mix.grade(self) -> Grade? {
  if @mass == 0 { return none }
  hundredths = @iron.mul_div(1, @mass, :half_even) else panic("dividing can't overflow")
  Grade(Percent.units(hundredths))
}

// The grades that the crusher needs, including both ends.
pub data Range { min: Grade, max: Grade } where min <= max

pub fn Range.middle(self) -> Grade { Grade((@min + @max).div(2, :down)) }

// How much iron the mix has too little or too much of. Divided by its mass, that's how far its
// grade is from the range.
fn Range.gap(self, mix: Mix) -> Int {
  max(max(@min.units * mix.mass - mix.iron, mix.iron - @max.units * mix.mass), 0)
}

pub fn Range.contains(self, mix: Mix) -> Bool { @gap(mix) == 0 }

// The blend rule: with the load added, the blend is in range, or nearer to it than it was.
pub fn Range.allows(self, blend: Mix, load: Mix) -> Bool {
  with_load = blend.plus(load)
  @contains(with_load) or @gap(with_load) * blend.mass < @gap(blend) * with_load.mass
}

pub type BinSize = Tonnes where 100 <= it <= 100_000

// The ore that the crusher is drawing on. It's taken to be well mixed, and always full.
pub data Bin { tonnes: BinSize, iron: Int }

pub fn Bin.filled(tonnes: BinSize, grade: Grade) -> Bin {
  Bin { tonnes, iron: Mix.of(tonnes, grade).iron }
}

pub fn Bin.mix(self) -> Mix { Mix { mass: @tonnes.units, iron: @iron } }

// A bin of this size with the same grade as the mix.
fn Bin.drawn_from(mix: Mix, tonnes: BinSize) -> Bin {
  Bin { tonnes, iron: mix.iron * tonnes.units / mix.mass }
}

pub fn Bin.resized(self, tonnes: BinSize) -> Bin { Bin.drawn_from(@mix(), tonnes) }

// The bin once a load has been stirred in, and as many tonnes have been drawn off.
pub fn Bin.after_tip(self, tonnes: Payload, grade: Grade) -> Bin {
  Bin.drawn_from(@mix().plus(Mix.of(tonnes, grade)), @tonnes)
}

pub data Crusher { range: Range, bin: Bin }

pub data Reading { grade: Grade, is_in_range: Bool }

pub fn Crusher.reading(self) -> Reading {
  grade = @bin.mix().grade() else panic("the bin is never empty")
  Reading { grade, is_in_range: @range.contains(@bin.mix()) }
}
