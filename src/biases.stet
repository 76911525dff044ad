// Works out the two lines' biases at a level, as they're printed and judged.
import ./analysis { Analysis }
import ./fit { Fit }
import ./interval { Estimate, Interval }
import ./level { Level }
import ./noise
import ./number { Rounding }
import ./summary { Summary }

// `is_widened` says whether either interval had no width as it was fitted.
pub data Biases { passing_bablok: Estimate, deming: Estimate, is_widened: Bool }

pub spec fn fits(bias: Estimate, level: Level) -> Bool {
  -level.allowed <= bias.interval.low <= bias.interval.high <= level.allowed
}

pub spec fn fits_unrounded(bias: Estimate, level: Level) -> Bool {
  leeway = level.allowed * 1e-7
  -level.allowed <= bias.interval.low + leeway and bias.interval.high - leeway <= level.allowed
}

// The bias that a fit gives at a level, before any rounding. This is the claims' own formula. It
// mustn't share code with `bias_at` or `Line.bias_at`, or one slip would change both.
pub spec fn fitted_bias(fitted: Fit, level: Level) -> Estimate {
  fitted.estimate(line => line.intercept + (line.slope - 1.0) * level.value)
}

// A fitted bias, with half of the readings' rounding added at each end if it has no width, and then
// rounded.
pub spec fn judged_bias(fitted: Fit, level: Level, summary: Summary, lines: Analysis) -> Estimate {
  bias = fitted_bias(fitted, level)
  of_lines = noise.interval_scale(summary.inside.pairs, lines.passing_bablok.line)
  scale = max(of_lines, level.value.abs())
  if not bias.has_no_width(scale, summary.rounding.false_width()) { return level.round(bias) }
  low = bias.interval.low - summary.rounding.step / 2.0
  high = bias.interval.high + summary.rounding.step / 2.0
  level.round(Estimate { value: bias.value, interval: Interval { low, high } })
}

pub fn biases_at(level: Level, lines: Analysis, rounding: Rounding) -> Biases {
  scale = max(lines.noise_scale, level.value.abs())
  robust = as_printed(bias_at(level, lines.passing_bablok), level, scale, rounding)
  least_squares = as_printed(bias_at(level, lines.deming), level, scale, rounding)
  Biases {
    passing_bablok: robust.bias,
    deming: least_squares.bias,
    is_widened: robust.is_widened or least_squares.is_widened,
  }
}

fn bias_at(level: Level, fitted: Fit) -> Estimate {
  fitted.estimate(line => line.bias_at(level.value))
}

data Printed { bias: Estimate, is_widened: Bool }

// An interval with no width gets half of the readings' rounding at each end. Repeats don't reveal a
// bias that small, since they may all be rounded the same way.
fn as_printed(bias: Estimate, level: Level, scale: F64, rounding: Rounding) -> Printed {
  claim if fits(result.bias, level) { fits_unrounded(bias, level) }

  if not bias.has_no_width(scale, rounding.false_width()) {
    return Printed { bias: level.round(bias), is_widened: false }
  }

  wider = bias.widened(rounding.step / 2.0)
  prove if fits_unrounded(wider, level) { fits_unrounded(bias, level) }
  Printed { bias: level.round(wider), is_widened: true }
}
