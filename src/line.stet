// A straight line that predicts the new analyzer's reading from the old one's.
pub data Line { intercept: F64, slope: F64 }

// Returns how much higher the new analyzer reads where the old one reads `level`.
pub fn Line.bias_at(self, level: F64) -> F64 { @intercept + (@slope - 1.0) * level }

expect Line { intercept: 2.0, slope: 1.5 }.bias_at(10.0) == 7.0
