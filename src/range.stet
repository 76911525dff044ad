// The range that the laboratory asks to compare.
import ./number

pub data Range { low: F64, high: F64 } where low < high

pub Range is Shown, FromText {
  misfit = "has to be a number and a higher one, such as 40:250"

  fn text(self) -> Text { "{@low}:{@high}" }

  fn read(text: Str) -> Range? {
    (before, after) = text.cut(':')
    low = try number.read(before)
    high = try number.read(try after)
    if low < high { Range { low, high } } else { none }
  }
}

// A place that matches an end to 11 digits isn't beyond it.
pub spec fn is_beyond(place: F64, range: Range) -> Bool {
  range.low - 1e-11 * place.abs() > place or place - 1e-11 * place.abs() > range.high
}

// A place is a mean, so one that only the error of floats puts beyond an end is inside.
pub fn Range.excludes(self, place: F64) -> Bool {
  claim result == is_beyond(place, self)

  number.exceeds(@low, place, place.abs()) or number.exceeds(place, @high, place.abs())
}
