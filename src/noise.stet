// Keeps a stray reading, such as a scanned barcode, from making real differences pass for noise.
//
// Noise is the error of floats. `number.is_noise` and `number.exceeds` judge it by a scale, which
// is the size of the numbers that an amount came from. For an amount from one or two pairs, that's
// just their magnitude. But a line comes from all the pairs, and the largest may be a stray. So for
// an amount that comes from a line, choose by what's being judged:
// - `residual_scales`, for whether a pair is on the line, or as far from it as another
// - `outlier_scales`, for whether a pair is far from the line
// - `interval_scale`, for a number that belongs to the whole fit, such as an interval's width
import ./line { Line }
import ./number
import ./pair { Pair }

// Returns a scale for each pair. Its residual has the noise of the line and of its own terms, but
// not of any other pair, so a stray blurs only its own.
pub fn residual_scales(pairs: [Pair], line: Line) -> List<F64> {
  of_line = max(usual_magnitude(pairs), line.intercept.abs())
  pairs.map(pair => max(of_line, max(pair.on_new.abs(), (line.slope * pair.on_old).abs())))
}

// A pair on the line gets exactly 0, since the checks would make much of its noise.
pub fn clean_residuals(pairs: [Pair], line: Line) -> List<F64> {
  scales = residual_scales(pairs, line)
  List.filled_by(pairs.size, at => {
    residual = line.residual(pairs[at])
    if number.is_noise(residual, scales[at]) { 0.0 } else { residual }
  })
}

// Returns a scale for each pair. Here the line's noise goes by the half of the pairs that's closest
// to it, and not by the usual pair. No outlier is in that half, so none can blur another.
pub fn outlier_scales(pairs: [Pair], closest_half: [Pair]) -> List<F64> {
  of_line = largest_magnitude(closest_half)
  pairs.map(pair => max(of_line, pair.magnitude()))
}

// An interval has the noise of every pair, which a resample can magnify, so the usual pair would be
// too small a scale. This goes by the largest, but caps it in case that's a stray. If every pair is
// on Passing-Bablok's line, none is a stray.
pub fn interval_scale(pairs: [Pair], robust: Line) -> F64 {
  largest = largest_magnitude(pairs)
  if clean_residuals(pairs, robust).all(residual => residual == 0.0) { return largest }
  min(largest, max_times_usual * usual_magnitude(pairs))
}

const max_times_usual = 1000.0  // This leaves a width 8 digits of the usual pair to show in.

// The upper quartile, which a stray reading can't inflate.
fn usual_magnitude(pairs: [Pair]) -> F64 {
  if pairs.is_empty() { return 0.0 }
  pairs.map(pair => pair.magnitude()).sorted()[(pairs.size - 1) * 3 / 4]
}

fn largest_magnitude(pairs: [Pair]) -> F64 { pairs.map(pair => pair.magnitude()).max() else 0.0 }
