// One material's mean reading on each analyzer. Rounding makes the means move by `step`.
pub data Pair { on_old: F64, on_new: F64, step: F64 = 0.0 }
  where on_old.is_finite() and on_new.is_finite()

pub fn Pair.magnitude(self) -> F64 { max(@on_old.abs(), @on_new.abs()) }
