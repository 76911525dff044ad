// The range that the laboratory asks to compare, which a material is "inside" or "outside".
//
// The code has other words for the two other ranges. `tested_range` is the one that the pairs' old
// means cover, and a reading is "marked" if it's beyond what its analyzer can measure.
import ./number

pub data AskedRange { low: F64, high: F64 } where low < high

pub AskedRange is Shown, FromText {
  misfit = "has to be a number and a higher one, such as 40:250"

  fn text(self) -> Text { "{@low}:{@high}" }

  fn read(text: Str) -> AskedRange? {
    (before, after) = text.cut(':')
    low = try number.read(before)
    high = try number.read(try after)
    if low < high { AskedRange { low, high } } else { none }
  }
}

// A place that matches an end to 11 digits isn't outside.
pub spec fn falls_outside(place: F64, range: AskedRange) -> Bool {
  range.low - 1e-11 * place.abs() > place or place - 1e-11 * place.abs() > range.high
}

// A place is a mean, so one that only the error of floats puts beyond an end is inside.
pub fn AskedRange.excludes(self, place: F64) -> Bool {
  claim result == falls_outside(place, self)

  number.exceeds(@low, place, place.abs()) or number.exceeds(place, @high, place.abs())
}
