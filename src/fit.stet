// A fitted line, with the refits that show how uncertain it is.
import math
import ./interval { Estimate, Interval, tail }
import ./line { Line }
import ./statistics

pub type Refits =
  // A line for each random resample of the pairs, or none if that resample has no line.
  | bootstrap(List<Line?>)
  // A line for each way of leaving out one pair.
  | jackknife(List<Line>)

pub data Fit { line: Line, refits: Refits }

// Estimates something that a line determines, such as its slope or its bias at a level.
pub fn Fit.estimate(self, quantity: fn(Line) -> F64) -> Estimate {
  value = quantity(@line)
  interval = match @refits {
    :bootstrap(lines) =>
      percentile_interval(lines.filter_map(each => each).map(line => quantity(line)), lines.size)
    :jackknife(lines) => jackknife_interval(value, lines.map(line => quantity(line)))
  }

  Estimate { value, interval }
}

// A resample with no line could lie on either side, so it counts against both ends. Dropping it
// would make the interval of a tiny study look narrow.
fn percentile_interval(values: [F64], resamples: Int) -> Interval {
  rank = (F64(resamples + 1) * tail).round().to_int() else panic("a share of a count fits")
  outside = rank - 1 - (resamples - values.size)
  if outside < 0 {
    return Interval { low: -F64.infinity(), high: F64.infinity() }
  }

  ordered = values.sorted()
  Interval { low: ordered[outside], high: ordered[ordered.size - 1 - outside] }
}

fn jackknife_interval(value: F64, left_out: [F64]) -> Interval {
  count = F64(left_out.size)
  mean = math.sum(left_out) / count
  variance = math.sum_of(left_out, each => (each - mean).powi(2)) * (count - 1.0) / count
  margin = statistics.student_quantile(tail, left_out.size - 2) * variance.sqrt()
  Interval { low: value - margin, high: value + margin }
}
