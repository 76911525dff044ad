import ./number

// Every interval in the program is a two-sided 95% confidence interval, which leaves this much
// chance on each side.
pub const tail = 0.025

// An end is infinite if the data doesn't bound it.
pub data Interval { low: F64, high: F64 }

pub fn Interval.has(self, value: F64) -> Bool { @low <= value <= @high }

pub data Estimate { value: F64, interval: Interval }

// This happens when the readings are rounded so coarsely that most pairs lie exactly on one line.
// The estimate was worked out from readings as large as `scale`.
pub fn Estimate.has_no_width(self, scale: F64) -> Bool {
  number.is_noise(@interval.high - @interval.low, scale)
}

pub fn Estimate.widened(self, margin: F64) -> Estimate {
  Estimate {
    ..self,
    interval: Interval { low: @interval.low - margin, high: @interval.high + margin },
  }
}
