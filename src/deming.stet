// Deming's line, which allows for error in both analyzers.
import math
import ./fit { Fit }
import ./line { Line }
import ./number
import ./pair { Pair }

// The variance of the old analyzer's errors, divided by that of the new one's.
pub type ErrorRatio = F64 where 1e-6 <= it <= 1e6, "has to be from 0.000001 to 1000000"

pub type Weighting = ordinary | weighted

// Returns none unless there's a line through all the pairs, and still one with any pair left out.
pub fn fit(pairs: [Pair], ratio: ErrorRatio, weighting: Weighting) -> Fit? {
  line = try fit_line(pairs, ratio, weighting)
  var lines = List<Line>()
  for left_out in 0..pairs.size {
    lines.push(try fit_line(pairs[..left_out] + pairs[left_out + 1..], ratio, weighting))
  }

  Fit { line, refits: :jackknife(lines) }
}

fn fit_line(pairs: [Pair], ratio: ErrorRatio, weighting: Weighting) -> Line? {
  match weighting {
    :ordinary => ordinary_line(pairs, ratio)
    :weighted => weighted_line(pairs, ratio)
  }
}

// For scatter that's the same at every concentration. Returns none if the pairs don't determine a
// line.
fn ordinary_line(pairs: [Pair], ratio: ErrorRatio) -> Line? {
  line_with_weights(pairs, List.filled(pairs.size, 1.0), ratio)
}

// For scatter that's proportional to concentration (Linnet, 1990). Each pair is weighted by its
// true concentration, which is estimated from the line, so this refits until the line settles.
// Returns none if it doesn't, or if a reading or an estimate isn't above 0.
fn weighted_line(pairs: [Pair], ratio: ErrorRatio) -> Line? {
  if pairs.any(pair => pair.on_old <= 0.0 or pair.on_new <= 0.0) { return none }
  var concentrations = pairs.map(pair => blend(pair, ratio))
  for _ in 0..max_refits {
    line = try line_with_weights(pairs, concentrations.map(each => 1.0 / (each * each)), ratio)
    improved = pairs.map(pair => blend(nearest_on(line, pair, ratio), ratio))
    if not improved.all(each => each > 0.0) { return none }
    if every at, each in improved { (each - concentrations[at]).abs() <= 1e-9 * each } {
      return line
    }

    concentrations = improved
  }

  none
}

const max_refits = 100  // A handful is usual.

// The mean of the two readings, leaning toward the more precise analyzer.
fn blend(pair: Pair, ratio: ErrorRatio) -> F64 {
  (pair.on_old + ratio * pair.on_new) / (1.0 + ratio)
}

// The point on the line that most likely gave this pair.
fn nearest_on(line: Line, pair: Pair, ratio: ErrorRatio) -> Pair {
  share = line.residual_intercept_first(pair) / (1.0 + ratio * line.slope * line.slope)
  Pair { on_old: pair.on_old + ratio * line.slope * share, on_new: pair.on_new - share }
}

fn line_with_weights(pairs: [Pair], weights: [F64], ratio: ErrorRatio) -> Line? {
  if pairs.all(pair => pair.on_old == pairs[0].on_old) { return none }
  old_mean = weighted_mean(pairs, weights, pair => pair.on_old)
  new_mean = weighted_mean(pairs, weights, pair => pair.on_new)
  old_variance = weighted_mean(pairs, weights, pair => (pair.on_old - old_mean).powi(2))
  new_variance = weighted_mean(pairs, weights, pair => (pair.on_new - new_mean).powi(2))
  var covariance =
    weighted_mean(pairs, weights, pair => { (pair.on_old - old_mean) * (pair.on_new - new_mean) })

  gap = old_variance - ratio * new_variance
  if gap <= 0.0 and number.is_noise(covariance, (old_variance * new_variance).sqrt()) {
    covariance = faint_covariance(pairs, weights, old_mean) else return none  // It's vertical.
  }

  root = (gap * gap + 4.0 * ratio * covariance * covariance).sqrt()

  // The two forms are equal, and each is used where its sum doesn't cancel.
  slope = if gap > 0.0 {
    2.0 * covariance / (root + gap)
  } else {
    (root - gap) / (2.0 * ratio * covariance)
  }

  Line { intercept: new_mean - slope * old_mean, slope }
}

// A stray new reading at the old readings' mean adds nothing to the covariance, but drags the new
// mean so far that floats lose the other pairs. So this measures from the smallest new reading,
// which gives the same sum. Returns none if there's really no covariance.
fn faint_covariance(pairs: [Pair], weights: [F64], old_mean: F64) -> F64? {
  origin = (try pairs.min_by(pair => pair.on_new.abs())).on_new
  old_scale = weighted_mean(pairs, weights, pair => pair.on_old.abs())
  terms = pairs.map(pair => {
    offset = pair.on_old - old_mean
    if number.is_noise(offset, old_scale) { 0.0 } else { offset * (pair.on_new - origin) }
  })

  total = math.dot(terms, weights)
  scale = math.dot(terms.map(term => term.abs()), weights)
  if number.is_noise(total, scale) { none } else { total / math.sum(weights) }
}

fn weighted_mean(pairs: [Pair], weights: [F64], value: fn(Pair) -> F64) -> F64 {
  math.sum_of_pairs(pairs, weights, (pair, weight) => weight * value(pair)) / math.sum(weights)
}
