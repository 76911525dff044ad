import ./helpers { pairs_of }

test "one wild pair doesn't move the line" {
  pairs = pairs_of([(1.0, 3.0), (2.0, 5.0), (3.0, 70.0), (4.0, 9.0), (5.0, 11.0), (6.0, 13.0)])
  expect fit(pairs)?.line == Line { intercept: 1.0, slope: 2.0 }
}

test "pairs that don't determine a line get none" {
  expect fit([]) is none
  expect fit(pairs_of([(1.0, 1.0), (1.0, 1.0)])) is none
  expect fit(pairs_of([(1.0, 1.0), (1.0, 2.0), (1.0, 3.0)])) is none
  expect fit(pairs_of([(1.0, 9.0), (2.0, 6.0), (3.0, 3.0)])) is none
}

fn plain_median(values: [F64], shift: Int) -> F64? {
  if values.is_empty() { return none }
  ordered = values.sorted()
  lower = try ordered.get((ordered.size - 1) / 2 + shift)
  upper = try ordered.get(ordered.size / 2 + shift)
  (lower + upper) / 2.0
}

// The method as the paper gives it, on whole numbers, where ties are exact.
fn plain_line(points: [(Int, Int)]) -> Line? {
  var slopes = List<F64>()
  for at, (x1, y1) in points {
    for (x2, y2) in points[at + 1..] {
      if y2 - y1 != x1 - x2 { slopes.push(F64(y2 - y1) / F64(x2 - x1)) }
    }
  }

  slope = try plain_median(slopes, shift: slopes.count(each => each < -1.0))
  if not slope.is_finite() { return none }
  intercept = try plain_median(points.map(((x, y)) => F64(y) - slope * F64(x)), shift: 0)
  Line { intercept, slope }
}

// These are few, so that there are many ties, vertical slopes and slopes of -1.
type Tenths = Int where -3 <= it <= 12
type Copies = Int where 0 <= it <= 3

test "a sample in tenths gets the paper's line" (sample: List<(Tenths, Tenths, Copies)>) {
  var points = List<(Int, Int)>()
  for (x, y, copies) in sample { points.grow_by(copies, (x, y)) }

  pairs = sample.map(((x, y, _)) => Pair { on_old: F64(x) / 10.0, on_new: F64(y) / 10.0 })
  found = line_through(pairs, ordered_slopes(pairs), sample.map(each => Int(each.2)))
  expected = plain_line(points)
  expect (found is none) == (expected is none)
  if found is some(line) and expected is some(plain) {
    expect line.slope.is_near(plain.slope, 1e-9)
    expect line.intercept.is_near(plain.intercept / 10.0, 1e-9)
  }
}

type Sample = List<(Tenths, Tenths)> where it.size <= 10

// This draws what `fit` draws, but builds each resample and fits it from the start.
test "the interval is that of a plain bootstrap" (scatter: Sample) {
  points = List.filled_by(scatter.size, at => (8 * at + scatter[at].0, 8 * at + scatter[at].1))
  pairs = pairs_of(points.map(((x, y)) => (F64(x), F64(y))))
  fitted = fit(pairs) else return

  // A resample with no line is put beyond whichever end is being found.
  var rng = random.new(seed), lows = List<F64>(), highs = List<F64>()
  for _ in 0..1999 {
    var resample = List<(Int, Int)>()
    for _ in 0..points.size { resample.push(points[rng.below(points.size)]) }

    bias = plain_line(resample).map(line => line.intercept + line.slope * 20.0 - 20.0)
    lows.push(bias else -F64.infinity())
    highs.push(bias else F64.infinity())
  }

  found = fitted.estimate(line => line.bias_at(20.0)).interval
  for (end, plain) in [(found.low, lows.sorted()[49]), (found.high, highs.sorted()[1949])] {
    expect end == plain or end.is_near(plain, 1e-9)
  }
}
