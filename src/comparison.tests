import ./helpers { Analyzers, pairs_of, sodium, summary_of }

fn verdict_at(value: F64, allowed: F64, pairs: [Pair]) -> Verdict? {
  compare(summary_of(pairs), [Level { value, allowed }], 1.0).findings[0].verdict
}

test "a shift of 4 agrees, differs or is inconclusive, by what's allowed" {
  pairs = Analyzers { intercept: 4.0, noise: 1.0 }.measure(40, seed: 2)
  expect verdict_at(200.0, allowed: 6.0, pairs) == :agrees
  expect verdict_at(200.0, allowed: 4.0, pairs) == :inconclusive
  expect verdict_at(200.0, allowed: 2.0, pairs) == :differs
}

test "a small bias with a wide interval isn't agreement" {
  pairs = Analyzers { noise: 15.0 }.measure(12, seed: 1)
  finding = compare(summary_of(pairs), [Level { value: 200.0, allowed: 8.0 }], 1.0).findings[0]
  biases = finding.biases else panic("no biases")
  expect biases.passing_bablok.value.abs() < 8.0 and biases.deming.value.abs() < 8.0
  expect finding.verdict == :inconclusive
}

test "the tested range is the old analyzer's, and includes its ends" {
  pairs = List.filled_by(10, at => Pair { on_old: F64(at + 1), on_new: F64(at + 2) })
  expect verdict_at(each(1.0, 10.0), allowed: 2.0, pairs) == :agrees
  expect verdict_at(each(0.999, 10.001), allowed: 2.0, pairs) is none
}

test "a shift that's half a step under what's allowed agrees, whatever floats make of it" {
  pairs = List.filled_by(30, at => {
    Pair { on_old: F64(25 + at) / 10.0, on_new: F64(28 + at) / 10.0, step: 0.1 }
  })

  level = each(2.5, 3.7, 5.4)
  expect verdict_at(level, allowed: 0.35, pairs) == :agrees
  expect verdict_at(level, allowed: each(0.349, 0.3, 0.25), pairs) == :inconclusive
  expect verdict_at(level, allowed: 0.249, pairs) == :differs
}

test "too few pairs never agree, however well they match" {
  pairs = pairs_of([(1.0, 1.0), (2.0, 2.0), (3.0, 3.0)])
  expect verdict_at(1.0, allowed: 100.0, pairs[..each(1, 2, 3)]) == :inconclusive
  expect verdict_at(1.0, allowed: 100.0, []) is none
}

test "an analyzer that's stuck on one number doesn't agree at that number" {
  pairs = Analyzers { intercept: 200.0, slope: 0.0 }.measure(40, seed: 1)
  expect compare(summary_of(pairs), [], 1.0).doubt == :unrelated
  expect verdict_at(200.0, allowed: 5.0, pairs) == :inconclusive
}

test "an analyzer whose readings fall as the old one's rise doesn't agree where they cross" {
  pairs = Analyzers { intercept: 300.0, slope: -0.5, noise: 1.0 }.measure(40, seed: 2)
  compared = compare(summary_of(pairs), [Level { value: 200.0, allowed: 5.0 }], 1.0)
  biases = compared.findings[0].biases else panic("no biases")
  expect verdict.judge([biases.passing_bablok.interval, biases.deming.interval], 5.0) == :agrees
  expect compared.doubt == :unrelated and compared.findings[0].verdict == :inconclusive
}

test "Deming's line is weighted if scatter grows and every reading is above 0" {
  even = Analyzers { noise: 3.0 }.measure(40, seed: 1)
  growing = Analyzers { relative_noise: 0.03 }.measure(40, seed: 1)
  expect analyze(even, 1.0)?.weighting == :ordinary
  expect analyze(growing, 1.0)?.weighting == :weighted
  expect analyze(pairs_of([(0.0, 0.0)]) + growing, 1.0)?.weighting == :ordinary
}

test "a curve gets no agreement, though the straight lines' intervals fit" {
  // The true bias at 420 is -12.
  pairs = Analyzers { bend: 12.0, noise: 1.0 }.measure(each(20, 40), seed: 1)
  compared = compare(summary_of(pairs), [Level { value: 415.0, allowed: 11.0 }], 1.0)
  biases = compared.findings[0].biases else panic("no biases")
  expect verdict.judge([biases.passing_bablok.interval, biases.deming.interval], 11.0) == :agrees
  expect compared.doubt == :curved and compared.findings[0].verdict == :inconclusive
}

test "even a slight bend that came by chance withholds the verdict" {
  pairs = Analyzers { intercept: 4.0, noise: 1.0 }.measure(40, seed: 1)
  expect compare(summary_of(pairs), [], 1.0).doubt == :curved
  expect verdict_at(200.0, allowed: each(2.0, 6.0), pairs) == :inconclusive
}

// The checks for curvature raise a false alarm in about 5% of studies.
test "analyzers that match are usually found to agree" {
  set_time_limit(120s)
  analyzers = each(Analyzers { noise: 2.0 }, Analyzers { relative_noise: 0.02 })
  verdicts = List.filled_by(200, seed => verdict_at(100.0, 5.0, analyzers.measure(40, seed)))
  expect verdicts.count(each => each == :agrees) >= 182
}

// A sound 95% interval allows this in 2.5% of studies.
test "a bias just over the limit is seldom called agreement" {
  set_time_limit(120s)
  count = each(5, 10, 40)
  (noise, relative_noise) = each((3.0, 0.0), (0.0, 0.03))
  analyzers = Analyzers { slope: 1.0501, noise, relative_noise }
  var agreed = 0
  for seed in 0..200 {
    if verdict_at(100.0, allowed: 5.0, analyzers.measure(count, seed)) == :agrees { agreed += 1 }
  }

  expect agreed <= 8
}

fn findings_at(level: Level, studies: Int, measure: fn(Int) -> List<Pair>) -> List<Finding> {
  List.filled_by(studies, seed => compare(summary_of(measure(seed)), [level], 1.0).findings[0])
}

// Passing-Bablok's interval sticks to whole numbers here, so this rests on Deming's.
test "in whole-number sodium, a bias just over the limit is seldom called agreement" {
  set_time_limit(120s)
  (count, studies) = each((10, 400), (40, 200))
  noise = each(0.5, 1.2)
  (slope, value, bias) = each((1.0, 140.0, 2.02), (1.0, 140.0, -2.02), (1.05, 146.0, 1.72))
  findings = findings_at(
    Level { value, allowed: 2.0 },
    studies,
    seed => sodium(count, seed, bias, noise, slope),
  )
  expect findings.count(each => each.verdict == :agrees) <= studies * 4 / 100
}

test "in whole-number sodium, a bias just under the limit is seldom called a difference" {
  set_time_limit(120s)
  (count, studies) = each((10, 400), (40, 200))
  findings = findings_at(
    Level { value: 140.0, allowed: 1.8 },
    studies,
    seed => sodium(count, seed, 1.79, noise: 0.5),
  )
  expect findings.count(each => each.verdict == :differs) <= studies * 4 / 100
}

test "in whole-number sodium, analyzers that match usually agree" {
  set_time_limit(120s)
  noise = each(0.5, 1.2)
  findings =
    findings_at(Level { value: 140.0, allowed: 2.0 }, 200, seed => sodium(40, seed, 0.0, noise))
  expect findings.count(each => each.verdict == :agrees) >= 180
}

// If every pair differs by the same whole number, neither fitted interval has any width, and the
// fraction that the rounding hid can't be seen.
test "where rounding hides the scatter, a bias just over the limit is seldom called agreement" {
  set_time_limit(120s)
  count = each(5, 10, 20)
  noise = each(0.02, 0.1, 0.3)
  findings =
    findings_at(Level { value: 140.0, allowed: 2.0 }, 300, seed => sodium(count, seed, 2.02, noise))
  expect findings.count(each => each.verdict == :agrees) <= 12
}

test "rounding seldom hides a bias that's half a step over the limit" {
  set_time_limit(120s)
  count = each(5, 10, 20)
  noise = each(0.02, 0.1, 0.3)
  findings =
    findings_at(Level { value: 140.0, allowed: 2.0 }, 300, seed => sodium(count, seed, 2.5, noise))
  expect findings.count(each => each.verdict == :agrees) <= 12
}

// Few values make ties, and the extremes are those of `number.read`.
table Odd | value: F64 {
  zero    | 0.0
  tenth   | 0.1
  third   | 0.3
  one     | 1.0
  minus   | -1.0
  tiny    | 1e-30
  huge    | 1e30
  lowest  | -1e30
}

test "odd readings never give a bias that isn't a number" (points: List<(Odd, Odd)>, at: Odd) {
  pairs = points.first_items(12).map(((x, y)) => Pair { on_old: x.value, on_new: y.value })
  finding = compare(summary_of(pairs), [Level { value: at.value, allowed: 0.5 }], 1.0).findings[0]
  biases = finding.biases else return
  for bias in [biases.passing_bablok, biases.deming] {
    expect bias.value.is_finite() and bias.interval.low <= bias.interval.high
  }
}
