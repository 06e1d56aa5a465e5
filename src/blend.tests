const range = Range { min: 61, max: 63 }

// Whether 100 t of one grade may join 900 t of another, which moves the blend a tenth of the way.
fn allows(blend: Grade, load: Grade) -> Bool { range.allows(Mix.of(900, blend), Mix.of(100, load)) }

test "a load may take the blend to the edge of the range, but not past it" {
  expect allows(62, 52) and not allows(62, 51.99)
  expect allows(62, 72) and not allows(62, 72.01)
}

test "a blend that is out of range takes only loads that bring it nearer" {
  expect allows(58, 58.01) and not allows(58, 58) and not allows(58, 57)
  expect allows(66, 65.99) and not allows(66, 66) and not allows(66, 67)
}

test "a load may carry the blend past the range only if it ends up nearer" {
  expect allows(60, 99.99) and not allows(60, 100)
}

test "a tipped load is stirred into the bin" {
  bin = Bin.filled(900, 62).after_tip(100, 52)
  expect bin == Bin.filled(900, 61)
  expect bin.resized(5_000) == Bin.filled(5_000, 61)
}

test "a mix's grade is weighted by tonnes" {
  expect Mix.of(300, 60).plus(Mix.of(100, 64)).grade() == 61
  expect Mix {}.grade() is none
}

test "the rule agrees with one worked out in floats" (
  low: Grade,
  high: Grade,
  size: BinSize,
  grade: Grade,
  tonnes: Payload,
  load: Grade,
) {
  wanted = Range { min: min(low, high), max: max(low, high) }
  blended = (F64(size) * F64(grade) + F64(tonnes) * F64(load)) / (F64(size) + F64(tonnes))
  (before, after) = (distance(wanted, F64(grade)), distance(wanted, blended))
  is_allowed = wanted.allows(Mix.of(size, grade), Mix.of(tonnes, load))

  // Floats can't settle a tie, so the tests above have those.
  if after > max(before, 0.0) + 1e-9 { expect not is_allowed }
  if after < max(before, 0.0) - 1e-9 { expect is_allowed }
}

// This is negative inside the range.
fn distance(wanted: Range, grade: F64) -> F64 {
  max(F64(wanted.min) - grade, grade - F64(wanted.max))
}
