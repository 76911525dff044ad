import ./pair { Pair }

// A straight line that predicts the new analyzer's reading from the old one's.
pub data Line { intercept: F64, slope: F64 }

// Returns how much higher the new analyzer reads where the old one reads `level`.
pub fn Line.bias_at(self, level: F64) -> F64 { @intercept + (@slope - 1.0) * level }

// Returns how far a pair's new mean is above the line. New code should use this form.
//
// The two forms after it are equal to it in exact arithmetic, but floats round each differently.
// Beside a stray reading, using one in place of another changes some reports, so each keeps its
// order. This one's shows in the checks' p-values.
pub fn Line.residual(self, pair: Pair) -> F64 { pair.on_new - @slope * pair.on_old - @intercept }

// This order shows in the last digits of the weighted Deming line's intervals.
pub fn Line.residual_intercept_first(self, pair: Pair) -> F64 {
  pair.on_new - @intercept - @slope * pair.on_old
}

// This order shows in which pairs are named as outliers.
pub fn Line.residual_from_bias(self, pair: Pair) -> F64 {
  pair.on_new - pair.on_old - @bias_at(pair.on_old)
}
