import ./helpers { Analyzers, pairs_of }

const identity = Line { intercept: 0.0, slope: 1.0 }

// Returns in how many of 200 simulated studies a check finds something.
fn times_found(analyzers: Analyzers, count: Int, check: fn([Pair]) -> Check) -> Int {
  List.filled_by(200, seed => check(analyzers.measure(count, seed))).count(each => each.is_found())
}

test "scatter that grows is usually found, and even scatter seldom is" {
  expect times_found(
    Analyzers { relative_noise: 0.03 },
    40,
    pairs => growing_scatter(pairs, identity),
  ) >= 180
  expect times_found(Analyzers { noise: 3.0 }, 40, pairs => growing_scatter(pairs, identity)) <= 18
}

test "scatter that shrinks isn't scatter that grows" {
  pairs = pairs_of([(10.0, 14.0), (20.0, 17.0), (30.0, 32.0), (40.0, 39.0), (50.0, 50.0)])
  expect not growing_scatter(pairs, identity).is_found()
}

test "the error of floats isn't scatter" {
  pairs = Analyzers { intercept: 0.1, slope: 1.1 }.measure(40, seed: 0)
  expect growing_scatter(pairs, Line { intercept: 0.1, slope: 1.1 }).p_value is none
}

test "only readings that rise together are related" {
  expect times_found(Analyzers { noise: 30.0 }, 20, pairs => relation(pairs)) == 200
  expect times_found(Analyzers { slope: 0.0, noise: 3.0 }, 20, pairs => relation(pairs)) <= 18
  expect times_found(Analyzers { slope: -0.5, noise: 3.0 }, 20, pairs => relation(pairs)) == 0
}
