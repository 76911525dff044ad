import ./helpers { Analyzers, pairs_of }

const identity = Line { intercept: 0.0, slope: 1.0 }

// Returns in how many of 1,000 simulated studies a check finds something.
fn times_found(analyzers: Analyzers, count: Int, check: fn([Pair]) -> Check) -> Int {
  List.filled_by(1000, seed => check(analyzers.measure(count, seed))).count(each => each.is_found())
}

test "scatter that grows is usually found, and even scatter seldom is" {
  expect times_found(
    Analyzers { relative_noise: 0.03 },
    40,
    pairs => growing_scatter(pairs, identity),
  ) >= 900
  expect times_found(Analyzers { noise: 3.0 }, 40, pairs => growing_scatter(pairs, identity)) <= 90
}

test "scatter that shrinks isn't scatter that grows" {
  pairs = pairs_of([(10.0, 14.0), (20.0, 17.0), (30.0, 32.0), (40.0, 39.0), (50.0, 50.0)])
  expect not growing_scatter(pairs, identity).is_found()
}

test "the error of floats isn't scatter" {
  pairs = Analyzers { intercept: 0.1, slope: 1.1 }.measure(40, seed: 0)
  expect growing_scatter(pairs, Line { intercept: 0.1, slope: 1.1 }).p_value is none
}

// Gives each mean in thirds, as triplicates do, rounded as a study rounds it.
fn in_thirds(totals: [(F64, F64)]) -> List<Pair> {
  pairs_of(
    totals.map(
      ((x, y)) => (number.without_noise(x / 3.0, x / 3.0), number.without_noise(y / 3.0, y / 3.0))
    )
  )
}

test "means in thirds that have the same sum tie" {
  totals = [(20.0, 21.0), (31.0, 31.0), (30.0, 32.0), (29.0, 33.0), (40.0, 43.0), (50.0, 49.0)]
  expect growing_scatter(in_thirds(totals), identity) == growing_scatter(pairs_of(totals), identity)
}

fn with_step(pairs: [Pair], step: F64) -> List<Pair> { pairs.map(pair => Pair { ..pair, step }) }

// Sums near 60 give means on both sides of 10, which are rounded to different places.
type Total = Int where 24 <= it <= 36

test "the checks by rank and sign don't depend on the units" (points: List<(Total, Total)>) {
  totals = points.map(((x, y)) => (F64(x), F64(y)))
  (whole, line) = (pairs_of(totals), Line { intercept: 0.5, slope: 1.0 })
  (divided, divisor) =
    each((in_thirds(totals), 3.0), (pairs_of(totals.map(((x, y)) => (x / 10.0, y / 10.0))), 10.0))
  same_line = Line { ..line, intercept: line.intercept / divisor }
  expect growing_scatter(divided, same_line) == growing_scatter(whole, line)
  expect cusum(with_step(divided, 1.0 / divisor), same_line) == cusum(with_step(whole, 1.0), line)
}

test "a huge pair that's on the line doesn't tie the others" (points: List<(Total, Total)>) {
  pairs = pairs_of(points.map(((x, y)) => (F64(x), F64(y))))
  (large, huge) = (pairs + pairs_of([(1000.0, 1000.0)]), pairs + pairs_of([(1e30, 1e30)]))
  expect growing_scatter(huge, identity) == growing_scatter(large, identity)
  expect cusum(huge, identity) == cusum(large, identity)
}

test "the quadratic term can't tell, beside a stray reading that's far beyond the others" (
  seed: u16,
) {
  stray = each(1.0, -1.0) * 4.006381333931 * 10.0.powi(each(10..=29))
  pairs =
    Analyzers { noise: 3.0 }.measure(32, seed) + pairs_of([each((100.0, stray), (stray, 100.0))])
  expect quadratic_term(pairs, identity, :ordinary).p_value is none
  expect stray < 0.0 or quadratic_term(pairs, identity, :weighted).p_value is none
}

test "only readings that rise together are related" {
  expect times_found(Analyzers { noise: 30.0 }, 20, pairs => relation(pairs)) == 1000
  expect times_found(Analyzers { slope: 0.0, noise: 3.0 }, 20, pairs => relation(pairs)) <= 90
  expect times_found(Analyzers { slope: -0.5, noise: 3.0 }, 20, pairs => relation(pairs)) == 0
}

test "the cusum of a worked example" {
  // Ten pairs below the line, twenty above and ten below: the sum reaches 10, and 10 / √40 is
  // 1.581.
  pairs = List.filled_by(40, at => {
    Pair { on_old: F64(at), on_new: F64(at) + if 10 <= at < 30 { 0.45 } else { -0.45 } }
  })

  expect cusum(pairs, identity).p_value is some(p) and p.is_near(0.0135, 1e-4)
}

test "pairs at the same place along the line don't add up to a curve" {
  pairs = List.filled(50, Pair { on_old: 1.0, on_new: 3.0 })
    + List.filled(50, Pair { on_old: 3.0, on_new: 1.0 })
    + [Pair { on_old: 3.1, on_new: 3.1 }]
  expect cusum(pairs, identity).p_value == 1.0
}

test "readings in whole numbers don't make a straight line look curved" {
  // As sodium does: the difference steps from -1 to 0 to 1 across a narrow range.
  pairs = List.filled_by(120, at => {
    Pair { on_old: F64(120 + at / 3), on_new: F64(119 + at / 3 + at / 40) }
  })

  expect not cusum(with_step(pairs, 1.0), identity).is_found()
}

test "a bend is usually found even in a small study, and seldom where there's none" {
  weighting = each(Weighting.all)
  count = each(12, 40)
  curved = Analyzers { bend: 15.0, noise: 1.0 }
  straight = each(Analyzers { noise: 3.0 }, Analyzers { relative_noise: 0.03 })
  expect times_found(curved, count, pairs => quadratic_term(pairs, identity, :ordinary)) >= 950
  expect times_found(straight, count, pairs => quadratic_term(pairs, identity, weighting)) <= 90
}
