import ./helpers { Analyzers, pairs_of }

test "pairs on a line give that line" {
  pairs = pairs_of([(1.0, 3.0), (2.0, 5.0), (7.0, 15.0)])
  ratio = each(0.01, 1.0, 100.0)
  line = each(ordinary_line(pairs, ratio), weighted_line(pairs, ratio)) else panic("no line")
  expect line.slope.is_near(2.0, 1e-12) and line.intercept.is_near(1.0, 1e-12)
}

// The sum that Deming's line minimizes, with the new analyzer's error variance taken as 1.
fn misfit(pairs: [Pair], line: Line, ratio: F64) -> F64 {
  squares = math.sum_of(pairs, pair => {
    (pair.on_new - line.intercept - line.slope * pair.on_old).powi(2)
  })

  squares / (1.0 + ratio * line.slope * line.slope)
}

test "no nearby line fits better" (seed: u16) {
  pairs = Analyzers { intercept: 5.0, slope: 1.2, noise: 30.0 }.measure(12, seed)
  ratio = each(0.25, 1.0, 4.0)
  best = ordinary_line(pairs, ratio) else panic("no line")
  for (up, steeper) in [(0.1, 0.0), (-0.1, 0.0), (-0.22, 0.001), (0.22, -0.001)] {
    other = Line { intercept: best.intercept + up, slope: best.slope + steeper }
    expect misfit(pairs, best, ratio) < misfit(pairs, other, ratio)
  }
}

test "neither analyzer is taken to be right: swapping them gives the same line" (seed: u16) {
  pairs = Analyzers { slope: 1.2, relative_noise: 0.05 }.measure(12, seed)
  swapped = pairs.map(pair => Pair { on_old: pair.on_new, on_new: pair.on_old })
  (some(line), some(inverse)) = each(
    (ordinary_line(pairs, 4.0), ordinary_line(swapped, 0.25)),
    (weighted_line(pairs, 4.0), weighted_line(swapped, 0.25)),
  ) else panic("no line")
  expect (line.slope * inverse.slope).is_near(1.0, 1e-8)
  expect (line.intercept + line.slope * inverse.intercept).is_near(0.0, 1e-6)
}

test "the weighted line follows the precise, low materials" {
  pairs = pairs_of([(1.0, 1.0), (2.0, 2.0), (4.0, 4.0), (500.0, 480.0), (1000.0, 1050.0)])
  weighted = weighted_line(pairs, 1.0) else panic("no line")
  ordinary = ordinary_line(pairs, 1.0) else panic("no line")
  expect weighted.bias_at(2.0).abs() < 0.01 and ordinary.bias_at(2.0).abs() > 1.0
}

test "pairs that don't determine a line get none" {
  expect ordinary_line([], 1.0) is none
  expect ordinary_line(pairs_of([(0.1, 1.0), (0.1, 2.0), (0.1, 4.0)]), 1.0) is none
  expect ordinary_line(pairs_of([(1.0, 1.0), (1.0, 9.0), (2.0, 1.0), (2.0, 9.0)]), 1.0) is none
  expect weighted_line(pairs_of([(0.0, 1.0), (2.0, 2.0), (3.0, 3.0)]), 1.0) is none
}

// The covariance is 2/4 and the new variance is 3/16 of the stray's square, to many digits.
test "a stray new reading at the old mean gives a steep line, and not a vertical one" {
  (stray, unit) = (10.0.powi(each(12..=30)), each(1.0, 0.1))
  pairs = pairs_of([(unit, unit), (2.0 * unit, 2.0 * unit), (3.0 * unit, 3.0 * unit)])
  line = ordinary_line(pairs + pairs_of([(2.0 * unit, stray)]), 1.0) else panic("no line")
  expect (line.slope / (stray / unit).powi(2)).is_near(0.375, 1e-3)
}
