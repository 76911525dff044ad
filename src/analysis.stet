// Fits both lines to the pairs, and checks whether they can be trusted.
import ./checks { Check }
import ./deming { ErrorRatio, Weighting }
import ./fit { Fit }
import ./noise
import ./pair { Pair }
import ./passing_bablok

pub data Analysis {
  passing_bablok: Fit,
  deming: Fit,
  weighting: Weighting,
  relation: Check,
  growing_scatter: Check,
  cusum: Check,
  quadratic_term: Check,
  noise_scale: F64,  // The lines have the error that floats make in numbers this large.
}

// A reason not to trust the intervals. With any of these, no level agrees or differs.
pub type Doubt = no_line | unrelated | curved

// Returns none unless both lines can be fitted.
pub fn analyze(pairs: [Pair], ratio: ErrorRatio) -> Analysis? {
  robust = try passing_bablok.fit(pairs)
  growing_scatter = checks.growing_scatter(pairs, robust.line)
  (weighting, deming_fit) = try fit_deming(pairs, ratio, growing_scatter)
  Analysis {
    passing_bablok: robust,
    deming: deming_fit,
    weighting,
    relation: checks.relation(pairs),
    growing_scatter,
    cusum: checks.cusum(pairs, robust.line),
    quadratic_term: checks.quadratic_term(pairs, robust.line, weighting),
    noise_scale: noise.interval_scale(pairs, robust.line),
  }
}

// Where weights can't be used, the ordinary line is less precise, but its jackknife still holds.
fn fit_deming(pairs: [Pair], ratio: ErrorRatio, growing_scatter: Check) -> (Weighting, Fit)? {
  if growing_scatter.is_found() and deming.fit(pairs, ratio, :weighted) is some(weighted) {
    return (:weighted, weighted)
  }

  (:ordinary, try deming.fit(pairs, ratio, :ordinary))
}

pub fn doubt_about(analysis: Analysis?) -> Doubt? {
  checked = analysis else return :no_line
  if not checked.relation.is_found() { return :unrelated }
  if checked.cusum.is_found() or checked.quadratic_term.is_found() { return :curved }
  none
}
