// The distributions that the intervals and the checks need.
import math { pi }

// Returns the chance that Student's t is above `t` (Abramowitz and Stegun, 26.7.3 and 26.7.4).
pub fn student_tail(t: F64, freedom: Int) -> F64 {
  require freedom >= 1

  angle = (t / F64(freedom).sqrt()).atan()
  cosine = angle.cos()
  is_odd = freedom % 2 == 1
  var term = if is_odd { cosine } else { 1.0 }, series = 0.0
  for power in (freedom % 2)..(freedom - 1) by 2 {
    series += term
    term *= cosine * cosine * F64(power + 1) / F64(power + 2)
  }

  central = if is_odd { (angle + angle.sin() * series) * 2.0 / pi } else { angle.sin() * series }
  (1.0 - central) / 2.0
}

// Returns the t that has `tail` of the distribution above it.
pub fn student_quantile(tail: F64, freedom: Int) -> F64 {
  require 0.001 <= tail <= 0.5, freedom >= 1

  var low = 0.0, high = 1000.0
  for _ in 0..64 {
    middle = (low + high) / 2.0
    if student_tail(middle, freedom) > tail { low = middle } else { high = middle }
  }

  high
}
