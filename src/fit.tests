import ./deming
import ./helpers { Analyzers, pairs_of }
import ./passing_bablok

test "a bootstrap interval runs from the 50th of 1,999 values to the 1,950th" {
  values = List.filled_by(1999, at => F64(1999 - at))
  expect percentile_interval(values, 1999) == Interval { low: 50.0, high: 1950.0 }
}

test "resamples with no line widen both ends, until there are none" {
  expect percentile_interval(List.filled_by(1950, at => F64(at + 1)), 1999)
    == Interval { low: 1.0, high: 1950.0 }
  expect percentile_interval(List.filled(1949, 1.0), 1999).high == F64.infinity()
}

test "the jackknife gives the usual standard error of a mean" {
  // These are the means of 1, 2, 3 and 6 with each left out. The standard error is 1.0801.
  found = jackknife_interval(3.0, [11.0 / 3.0, 10.0 / 3.0, 3.0, 2.0])
  expect found.low.is_near(3.0 - 4.3027 * 1.0801, 1e-3)
  expect found.high.is_near(3.0 + 4.3027 * 1.0801, 1e-3)
}

test "two pairs give no interval, and three give no bound by bootstrap" {
  pairs = pairs_of([(1.0, 1.0), (2.0, 2.0), (3.0, 3.0)])
  expect deming.fit(pairs[..2], 1.0, :ordinary) is none
  three = passing_bablok.fit(pairs) else panic("no fit")
  expect three.estimate(line => line.slope).interval.high == F64.infinity()
}

type Method = passing_bablok | ordinary_deming | weighted_deming

// With 200 studies, a true 95% is 190, give or take 3.
test "about 95% of intervals hold the true bias" {
  set_time_limit(120s)
  method = each(Method.all)
  analyzers = Analyzers { intercept: 3.0, slope: 1.04, noise: 0.5, relative_noise: 0.03 }
  var held = 0
  for seed in 0..200 {
    pairs = analyzers.measure(30, seed)
    found = match method {
      :passing_bablok => passing_bablok.fit(pairs)
      :ordinary_deming => deming.fit(pairs, 1.0, :ordinary)
      :weighted_deming => deming.fit(pairs, 1.0, :weighted)
    }

    bias = (found else panic("no fit")).estimate(line => line.bias_at(200.0))
    if bias.interval.has(11.0) { held += 1 }
  }

  expect 182 <= held <= 198
}

// Each end is counted by itself, since only the end nearer the limit decides a verdict. In 4,000 of
// each kind of study, an end missed in 1.2% to 3.6%. The bound here is 5%.
test "each end of Passing-Bablok's interval seldom misses, in any part of the range" {
  set_time_limit(120s)
  count = each(12, 40)
  (noise, relative_noise) = each((3.0, 0.0), (0.0, 0.03))
  analyzers = Analyzers { intercept: 3.0, slope: 0.9, noise, relative_noise }
  fits = List.filled_by(
    600,
    seed => passing_bablok.fit(analyzers.measure(count, seed)) else panic("no fit"),
  )
  for level in [30.0, 220.0, 410.0] {
    intervals = fits.map(fitted => fitted.estimate(line => line.bias_at(level)).interval)
    truth = 3.0 - 0.1 * level
    expect intervals.count(each => each.low > truth) <= 30
    expect intervals.count(each => each.high < truth) <= 30
  }
}
