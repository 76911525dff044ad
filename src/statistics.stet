// The median, and the distributions that the intervals and the checks need.
import math { pi }

pub fn median(take values: List<F64>) -> F64 {
  require values.size > 0

  values.sort()
  (values[(values.size - 1) / 2] + values[values.size / 2]) / 2.0
}

// Returns the chance that Student's t is above `t` (Abramowitz and Stegun, 26.7.3 and 26.7.4).
pub fn student_tail(t: F64, freedom: Int) -> F64 {
  require freedom >= 1

  angle = (t / F64(freedom).sqrt()).atan()
  cosine = angle.cos()
  is_odd = freedom % 2 == 1
  var term = if is_odd { cosine } else { 1.0 }, series = 0.0
  for power in (freedom % 2)..(freedom - 1) by 2 {
    series += term
    term *= cosine * cosine * F64(power + 1) / F64(power + 2)
  }

  central = if is_odd { (angle + angle.sin() * series) * 2.0 / pi } else { angle.sin() * series }
  (1.0 - central) / 2.0
}

// Returns the t that has `tail` of the distribution above it.
pub fn student_quantile(tail: F64, freedom: Int) -> F64 {
  require 0.001 <= tail <= 0.5, freedom >= 1

  var low = 0.0, high = 1000.0
  for _ in 0..64 {
    middle = (low + high) / 2.0
    if student_tail(middle, freedom) > tail { low = middle } else { high = middle }
  }

  high
}

// Returns the chance that unrelated values would rise together as strongly as these, by Spearman's
// rank correlation. Returns none if there are fewer than three, or if one side never varies.
pub fn chance_of_rise(xs: [F64], ys: [F64]) -> F64? {
  require xs.size == ys.size

  if xs.size < 3 { return none }
  (x_ranks, y_ranks) = (centered_ranks(xs), centered_ranks(ys))
  spread = math.dot(x_ranks, x_ranks) * math.dot(y_ranks, y_ranks)
  if spread == 0.0 { return none }

  together = math.dot(x_ranks, y_ranks)
  if xs.size <= max_counted {
    var orders = 1
    for count in 1..=xs.size { orders *= count }

    return F64(orders_reaching(together, x_ranks, y_ranks)) / F64(orders)
  }

  // A perfect correlation gives an infinite t.
  freedom = xs.size - 2
  student_tail(together * (F64(freedom) / (spread - together * together).abs()).sqrt(), freedom)
}

// Student's t is far off for so few values, and they have at most 40,320 orders to count.
const max_counted = 8

// Counts the orders of `ys` whose dot product with `xs` is at least `needed`. Ranks are whole
// numbers or halves, so floats add their products exactly.
fn orders_reaching(needed: F64, xs: [F64], ys: [F64]) -> Int {
  if xs.is_empty() { return Int(needed <= 0.0) }
  var count = 0
  for at, y in ys {
    count += orders_reaching(needed - xs[0] * y, xs[1..], ys[..at] + ys[at + 1..])
  }

  count
}

// Ranks around 0, where equal values share the mean of their ranks.
fn centered_ranks(values: [F64]) -> List<F64> {
  ordered = values.sorted()
  values.map(value => {
    below = ordered.partition_point(each => each < value)
    above = values.size - ordered.partition_point(each => each <= value)
    F64(below - above) / 2.0
  })
}

// Returns the chance that Kolmogorov's statistic is above `x`.
pub fn kolmogorov_tail(x: F64) -> F64 {
  if x < 0.2 { return 1.0 }  // That's right to 12 places, and the series is slow here.
  var total = 0.0
  for k in 1..=40 {
    term = 2.0 * (-2.0 * (F64(k) * x).powi(2)).exp()
    total += if k % 2 == 1 { term } else { -term }
  }

  total
}
