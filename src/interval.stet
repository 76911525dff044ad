import ./number

// Every interval in the program is a two-sided 95% confidence interval, which leaves this much
// chance on each side.
pub const tail = 0.025

// An end is infinite if the data doesn't bound it.
pub data Interval { low: F64, high: F64 }

pub fn Interval.has(self, value: F64) -> Bool { @low <= value <= @high }

pub data Estimate { value: F64, interval: Interval }

// This happens when the readings are rounded so coarsely that most pairs lie exactly on one line.
// The estimate was worked out from readings as large as `scale`, and up to `false_width` is
// ignored.
pub fn Estimate.has_no_width(self, scale: F64, false_width: F64 = 0.0) -> Bool {
  beyond = @interval.high - @interval.low - false_width
  beyond <= 0.0 or number.is_noise(beyond, scale)
}

pub fn Estimate.widened(self, margin: F64) -> Estimate {
  Estimate {
    ..self,
    interval: Interval { low: @interval.low - margin, high: @interval.high + margin },
  }
}

test "exactly the false width counts as none, in any units, and a hair more doesn't" {
  (digits, exponent) = (each(-20..=20), each(-6..=3))
  digit = F64.from_decimal(1, exponent)
  (low, high) = (F64.from_decimal(digits, exponent), F64.from_decimal(digits + 1, exponent))
  (excess, has_none) = each((0.0, true), (1e-6 * digit, false))
  estimate = Estimate { value: low, interval: Interval { low, high: high + excess } }
  expect estimate.has_no_width(100.0 * digit, false_width: digit) == has_none
}
