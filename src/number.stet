// Reading, rounding and writing the numbers that a laboratory works with.

// Within this range, no square or weight in a fit can overflow a float or vanish.
const smallest = 1e-30
const largest = 1e30

// Returns none unless the text is a decimal number that's 0, or from 1e-30 to 1e30 in size.
pub fn read(text: Str) -> F64? {
  claim (result is not none)
    == (text.to_float() is some(written)
      and if written == 0.0 { is_written_as_zero(text) } else { 1e-30 <= written.abs() <= 1e30 })
  claim if result is some(taken) { text.to_float() is some(written) and taken == written }

  value = try text.to_float()
  if value == 0.0 {
    // A number that's too small for a float, such as 1e-400, also comes back as 0.
    digits = text.bytes[..text.bytes.find_where(c => c is 'e' | 'E') else text.size]
    return if digits.any(c => c is '1'..='9') { none } else { 0.0 }
  }

  if smallest <= value.abs() <= largest { value } else { none }
}

// Any digit but 0 is in the exponent.
spec fn is_written_as_zero(text: Str) -> Bool {
  every at, byte in text.bytes {
    if '1' <= byte <= '9' {
      any earlier in 0..at { text[earlier] is 'e' | 'E' }
    }
  }
}

// Rounds away the last digits of a result that was worked out from numbers as large as `scale`.
// Floats make 0.15000000000000002 of the mean of 0.1 and 0.2, and this turns it back into 0.15.
pub fn without_noise(value: F64, scale: F64) -> F64 {
  if scale == 0.0 { return value }
  round(value, places_for(scale, 14), scaled => scaled.round())
}

pub fn to_significant(value: F64, digits: Int) -> F64 {
  if value == 0.0 { return value }
  round(value, places_for(value, digits), scaled => scaled.round())
}

// No analyzer measures to 11 digits, and floats keep more than that through a fit.
const noise = 1e-11

// Says whether a difference between numbers as large as `scale` is only the error of floats.
pub fn is_noise(difference: F64, scale: F64) -> Bool { difference.abs() <= noise * scale }

// Says whether a value is above a limit by more than that error.
pub fn exceeds(value: F64, limit: F64, scale: F64) -> Bool { value - noise * scale > limit }

// Makes values equal if only the error of floats sets them apart. Each was worked out from numbers
// as large as its scale. Rounding can't do this, since two such values may lie either side of a
// boundary, however many digits are dropped.
pub fn with_ties(values: [F64], scales: [F64]) -> List<F64> {
  require values.size == scales.size

  order = List.filled_by(values.size, at => at).sorted_by(at => values[at])
  var tied = copy values, below = order.first() else return []
  for at in order[1..] {
    is_tied = is_noise(values[at] - values[below], max(scales[at], scales[below]))
    if is_tied { tied[at] = tied[below] }

    // A coarse value mustn't tie the finer ones on either side of it to each other.
    if not is_tied or scales[at] <= scales[below] { below = at }
  }

  tied
}

// Single readings were rounded to `step`, and `last_digit` is the largest amount that divides them
// all. Both are 0 if every reading is.
pub data Rounding { step: F64, last_digit: F64 } where step >= 0.0

// Readings that were converted to other units were rounded again, which alone can give an interval
// this much width.
pub fn Rounding.false_width(self) -> F64 {
  // A step is a whole number of digits, apart from the error of floats.
  if @step > 1.5 * @last_digit { @last_digit } else { 0.0 }
}

pub fn rounding_of(readings: [F64]) -> Rounding {
  // A spreadsheet may write 5.1 as 5.1000000000000005.
  var values = readings.map(reading => without_noise(reading, reading))
  values.sort()
  values.dedup()
  digit = common_step(values)
  if values.size < 2 { return Rounding { step: digit, last_digit: digit } }

  // Readings that were converted to other units are coarser than their digits, as 88, 97 and 106
  // are. The finest gap shows that, but only if most neighbors are that close.
  gaps = List.filled_by(values.size - 1, at => values[at + 1] - values[at])
  scales = List.filled_by(gaps.size, at => max(values[at].abs(), values[at + 1].abs()))
  finest_at = gaps.find_min_by(gap => gap) else panic("there's a gap")
  finest = gaps[finest_at]
  var close = 0
  for at, gap in gaps {
    if not exceeds(gap, finest + digit, max(scales[at], scales[finest_at])) { close += 1 }
  }

  Rounding { step: if 2 * close > gaps.size { finest } else { digit }, last_digit: digit }
}

// Returns the largest step that every value is a whole number of, or 0 if they're all 0. That's
// 0.1 for 5.2 and 12.9, and 5 for 15 and 40.
fn common_step(values: [F64]) -> F64 {
  decimals = values
    .filter(value => value != 0.0)
    .map(value => value.decimal_digits() else panic("the value is finite"))
  (first, finest) = decimals.min_by(((_, exponent)) => exponent) else return 0.0

  var step = first.abs()
  for (digits, exponent) in decimals {
    // Bringing in the zeros one at a time keeps the product within an Int.
    var shared = step.gcd(digits)
    for _ in finest..exponent { shared = step.gcd(shared * 10) }

    step = shared
  }

  F64.from_decimal(step, finest)
}

// Returns how many decimal places show `digits` significant digits of a value that isn't 0.
// It's negative if they end before the decimal point.
pub fn places_for(value: F64, digits: Int) -> Int {
  exponent = value.abs().log10().floor().to_int() else panic("the value is finite and isn't 0")
  digits - 1 - exponent
}

// Rounds to a number of decimal places, in the direction that `to_whole` chooses. The result is
// the very float that reading its digits would give.
pub fn round(value: F64, places: Int, to_whole: fn(F64) -> F64) -> F64 {
  // A value that's too large for an Int has no digits left at that place.
  digits = to_whole(value * F64.from_decimal(1, places)).to_int() else return value
  F64.from_decimal(digits, -places)
}

expect read("5.25") == 5.25
expect read("-1.5E3") == -1500.0
expect read(each("", "1,5", "NaN", "inf", "5 mg", "1e31", "1e-31")) is none
expect read(each("1e-400", "-1E-400", "0.001e-322", "0." + "0".repeat(400) + "1")) is none
expect read(each("0", "-0.0", "+.0", "0e-400", "0.00E12")) == 0.0
expect read("1e-30") == 1e-30 and read("-1e30") == -1e30
expect without_noise((0.1 + 0.2) / 2.0, 0.2) == 0.15
expect without_noise(0.1 + 0.2 - 0.3, 0.3) == 0.0
expect to_significant(905.0 / 3.0, 6) == 301.667 and to_significant(0.0, 6) == 0.0
expect to_significant(-1_234_567.0, 6) == -1_234_570.0 and to_significant(0.09999999, 6) == 0.1
expect common_step([5.2, 0.0, -12.9]) == 0.1 and common_step([15.0, 40.0]) == 5.0
expect common_step([1e30, 2.5e-30]) == 2.5e-30
expect common_step([]) == 0.0 and common_step([0.0]) == 0.0
expect rounding_of([25.0, 35.2, 50.0, 62.9, 75.0, 87.1]).step == 0.1
expect rounding_of([5.1000000000000005, 5.1, 7.0, 12.0]).step == 0.1

expect rounding_of([88.0, 97.0, 106.0, 115.0, 124.0, 133.0, 141.0, 177.0])
  == Rounding { step: 8.0, last_digit: 1.0 }

expect rounding_of([80.0, 81.0, 82.0, 83.0, 99.0].map(each => each / 18.016)).step
  .is_near(0.0555, 1e-4)

expect rounding_of([0.7, 0.8]).false_width() == 0.0  // Floats make this gap a little over 0.1.
expect rounding_of([0.7, 0.9]).false_width() == 0.1

expect places_for(0.0123, 3) == 4
expect places_for(-12_300.0, 3) == -2
expect round(F64.infinity(), 2, scaled => scaled.ceil()) == F64.infinity()
expect is_noise(0.1 + 0.2 - 0.3, 0.3)
expect not is_noise(0.000001, 0.3)
expect not exceeds(0.1 + 0.2, 0.3, 0.3)
expect exceeds(0.3000000001, 0.3, 0.3)
expect with_ties([0.1 + 0.2, 0.300001, 0.3, -1.0], [1.0; 4]) == [0.3, 0.300001, 0.3, -1.0]
expect with_ties([2e-20, 1e-20, 1e20], [2e-20, 1e-20, 1e20]) == [2e-20, 1e-20, 1e20]
expect with_ties([1.0, 2.0, 3.0], [1.0, 1e20, 1.0]) == [1.0, 1.0, 3.0]

type Exponent = Int where -25 <= it <= 20

test "the common step is the greatest common divisor, in any units" (
  multiples: List<(i8, u8)>,
  exponent: Exponent,
) {
  wholes = multiples.map(((digits, zeros)) => Int(digits) * 10.pow(zeros % 6))
  var divisor = 0
  for whole in wholes { divisor = divisor.gcd(whole) }

  values = wholes.map(whole => F64.from_decimal(whole, exponent))
  expect common_step(values) == F64.from_decimal(divisor, exponent)
}
