// The line of Passing and Bablok (1983): a shifted median of the slopes between all the pairs.
import random
import ./fit { Fit }
import ./line { Line }
import ./number
import ./pair { Pair }
import ./statistics { median }

// The slope between two pairs, which are named by their positions. It's infinite if it's vertical.
data Slope { value: F64, first: u32, second: u32 }

const resamples = 1999  // With this many, the 50th from each end bounds a 95% interval.
const seed = 1983       // It's fixed, so that the same readings always get the same verdict.

// Returns none if the pairs don't determine a line.
//
// The paper has no interval for the bias at a level, so this bootstraps, as CLSI EP09 does.
pub fn fit(pairs: [Pair]) -> Fit? {
  slopes = ordered_slopes(pairs)
  line = try line_through(pairs, slopes, List.filled(pairs.size, 1))

  // A resample has the same slopes in different numbers, so they're only sorted once.
  var rng = random.new(seed), lines = List<Line?>()
  for _ in 0..resamples {
    var copies = List.filled(pairs.size, 0)
    for _ in 0..pairs.size { copies[rng.below(pairs.size)] += 1 }

    lines.push(line_through(pairs, slopes, copies))
  }

  Fit { line, refits: :bootstrap(lines) }
}

// The paper shifts the median by the number of slopes below -1. Moving those slopes to the end of
// the order and taking the plain median is the same thing.
fn ordered_slopes(pairs: [Pair]) -> List<Slope> {
  var slopes = List<Slope>()
  for second in 0..pairs.size {
    for first in 0..second {
      value = slope_between(pairs[first], pairs[second]) else continue
      slopes.push(Slope { value, first: u32(first), second: u32(second) })
    }
  }

  slopes.sort_by(slope => (slope.value < -1.0, slope.value))
  slopes
}

// Returns none for the two cases that the method leaves out: equal pairs, and a slope of -1.
fn slope_between(a: Pair, b: Pair) -> F64? {
  run = b.on_old - a.on_old
  rise = b.on_new - a.on_new
  if number.is_noise(run + rise, max(a.magnitude(), b.magnitude())) { return none }
  if run == 0.0 { F64.infinity() } else { rise / run }
}

// Fits a sample that has `copies[i]` copies of `pairs[i]`.
fn line_through(pairs: [Pair], slopes: [Slope], copies: [Int]) -> Line? {
  slope = try median_slope(slopes, copies)
  var offsets = List<F64>()
  for at, pair in pairs {
    offsets.grow_by(copies[at], pair.on_new - slope * pair.on_old)
  }

  Line { intercept: median(offsets), slope }
}

fn median_slope(slopes: [Slope], copies: [Int]) -> F64? {
  total = slopes.sum(slope => copies[slope.first] * copies[slope.second])
  var passed = 0
  var lower: F64? = none
  for slope in slopes {
    passed += copies[slope.first] * copies[slope.second]
    if lower is none and passed > (total - 1) / 2 { lower = slope.value }
    if passed > total / 2 {
      // The shift has run off the end of the finite slopes.
      if slope.value < -1.0 or not slope.value.is_finite() { return none }
      return ((lower else panic("the lower middle comes first")) + slope.value) / 2.0
    }
  }

  none
}
