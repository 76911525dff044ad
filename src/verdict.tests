fn span(low: F64, high: F64) -> Interval { Interval { low, high } }

test "an interval that touches the limit fits, and one that crosses it doesn't" {
  expect judge([span(-2.0, 2.0)], 2.0) == :agrees
  expect judge([span(0.0, 2.01)], 2.0) == :inconclusive
  expect judge([span(-2.01, 0.0)], 2.0) == :inconclusive
  expect judge([span(-9.0, 9.0)], 2.0) == :inconclusive
}

test "the analyzers differ only if the whole interval is past the limit" {
  expect judge([span(2.01, 3.0)], 2.0) == :differs
  expect judge([span(-3.0, -2.01)], 2.0) == :differs
  expect judge([span(2.0, 3.0)], 2.0) == :inconclusive
  expect judge([span(-3.0, -2.0)], 2.0) == :inconclusive
}

test "methods that say different things settle nothing" {
  expect judge([span(0.0, 1.0), span(0.0, 3.0)], 2.0) == :inconclusive
  expect judge([span(3.0, 4.0), span(1.0, 4.0)], 2.0) == :inconclusive
  expect judge([span(3.0, 4.0), span(-4.0, -3.0)], 2.0) == :inconclusive
}

test "an interval that's missing or has no end never agrees" {
  expect judge([], 2.0) == :inconclusive
  expect judge([span(0.0, each(F64.infinity(), F64.nan()))], 2.0) == :inconclusive
}

expect conclude([:agrees, :agrees]) == :interchangeable
expect conclude([:agrees, none]) == :undecided
expect conclude([:agrees, :inconclusive]) == :undecided
expect conclude([none, :differs, :agrees]) == :not_interchangeable
expect conclude([]) == :undecided
