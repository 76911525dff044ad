// One material's mean reading on each analyzer. Rounding makes the means move by `step`.
pub data Pair { on_old: F64, on_new: F64, step: F64 = 0.0 }
  where on_old.is_finite() and on_new.is_finite()

pub fn Pair.magnitude(self) -> F64 { max(@on_old.abs(), @on_new.abs()) }

pub fn largest_magnitude(pairs: [Pair]) -> F64 {
  pairs.map(pair => pair.magnitude()).max() else 0.0
}

// The upper quartile, which a stray reading can't inflate. Judging the error of floats by the
// largest magnitude would let one scanned barcode make all the other pairs look tied.
pub fn usual_magnitude(pairs: [Pair]) -> F64 {
  if pairs.is_empty() { return 0.0 }
  pairs.map(pair => pair.magnitude()).sorted()[(pairs.size - 1) * 3 / 4]
}
