// Tests whether points bend, by fitting a parabola with weighted least squares.
import math
import ./number
import ./statistics

// Returns the chance that points along a straight line would bend this much, either way. Each
// point's error is multiplied by its weight. The standard error (HC3) holds even if that leaves the
// scatter uneven. Returns none if the parabola can't be fitted without some one point.
pub fn chance_of_bend(xs: [F64], ys: [F64], weights: [F64]) -> F64? {
  require xs.size == ys.size == weights.size

  if xs.size < 4 { return none }
  flat = try unit_part(copy weights, [])
  sloped = try unit_part(times(flat, xs), [flat])
  bent = try unit_part(times(sloped, xs), [flat, sloped])
  weighted = times(ys, weights)
  errors = without(weighted, [flat, sloped, bent])

  var variance = 0.0
  for at, error in errors {
    slack = 1.0 - flat[at].powi(2) - sloped[at].powi(2) - bent[at].powi(2)  // 1 less the leverage
    if number.is_noise(slack, 1.0) { return none }
    variance += (bent[at] * error / slack).powi(2)
  }

  bend = math.dot(bent, weighted)
  if bend == 0.0 { return 1.0 }
  2.0 * statistics.student_tail(bend.abs() / variance.sqrt(), xs.size - 3)
}

// Returns the part of a vector that's at right angles to these unit vectors, with a length of 1.
fn unit_part(take vector: List<F64>, units: [List<F64>]) -> List<F64>? {
  whole = length(vector)

  // If little remains, as beside a stray point, floats leave it askew. A second pass mends that.
  rest = without(without(vector, units), units)
  remaining = length(rest)
  if number.is_noise(remaining, whole) { none } else { rest.map(each => each / remaining) }
}

fn without(take vector: List<F64>, units: [List<F64>]) -> List<F64> {
  for unit in units {
    overlap = math.dot(vector, unit)
    for at in 0..vector.size { vector[at] -= overlap * unit[at] }
  }

  vector
}

fn length(vector: [F64]) -> F64 { math.dot(vector, vector).sqrt() }

fn times(a: [F64], b: [F64]) -> List<F64> { List.filled_by(a.size, at => a[at] * b[at]) }

test "a parabola bends, and a line doesn't" {
  xs = [1.0, 2.0, 4.0, 7.0, 9.0]
  expect chance_of_bend(xs, xs.map(x => x * x), [1.0; 5]) is some(p) and p < 1e-9
  expect chance_of_bend(xs, [0.0; 5], [1.0; 5]) == 1.0
}

test "points at too few places can't show a bend" {
  xs = each([1.0, 1.0, 1.0, 1.0], [1.0, 1.0, 2.0, 2.0], [1.0, 1.0, 2.0, 3.0])
  expect chance_of_bend(xs, [1.0, 2.0, 4.0, 3.0], [1.0; 4]) is none
}
