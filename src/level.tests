expect Level.read("70:6") == Level { value: 70.0, allowed: 6.0 }
expect Level.read("126:8%") == Level { value: 126.0, allowed: 10.08 }
expect Level.read("1.1:7%") == Level { value: 1.1, allowed: 0.077 }
expect Level.read("-5:10%") == Level { value: -5.0, allowed: 0.5 }

expect Level.read(each("70", "70:", ":6", "70:0", "70:-6", "70:-6%", "0:5%", "70:6:1", "a:b"))
  is none

expect Level.read("1e-400:6") is none

fn rounded(low: F64, high: F64, allowed: F64) -> Interval {
  Level { value: 1.0, allowed }.round(Estimate {
    value: low,
    interval: Interval { low, high },
  }).interval
}

test "an interval is rounded outward" {
  expect rounded(-1.231, 6.001, allowed: 6.0) == Interval { low: -1.24, high: 6.01 }
  expect rounded(1.239, 4.19951, allowed: 4.19958) == Interval { low: 1.239, high: 4.19951 }
  expect rounded(1234.0, 49_901.0, allowed: 50_000.0) == Interval { low: 1200.0, high: 50_000.0 }
}

test "the error of floats doesn't push an end over the limit" {
  expect rounded(3.9 - 4.2, 4.2 - 3.9, allowed: 0.3) == Interval { low: -0.3, high: 0.3 }
}

type Digits = Int where 1 <= it <= 99_999
type Exponent = Int where -20 <= it <= 20

test "rounding never moves an end across the limit" (digits: Digits, exponent: Exponent) {
  allowed = F64.from_decimal(digits, exponent)
  over = rounded(-allowed * 1.000001, allowed * 1.000001, allowed)
  expect over.low < -allowed and over.high > allowed
  under = rounded(-allowed * 0.999999, allowed, allowed)
  expect under.low >= -allowed and under.high == allowed
}

type Millionths = Int where -30_000_000 <= it <= 30_000_000

test "each end goes to the next printed digit outward" (digits: Digits, at: Millionths) {
  level = Level { value: 1.0, allowed: F64.from_decimal(digits, -4) }
  end = F64.from_decimal(at, -6)
  interval = rounded(end, end, level.allowed)

  // The same in whole numbers, where the ends are counted in trillionths.
  digit = 10.pow(12 - level.places())
  expect interval.low == F64.from_decimal((at * 1_000_000).floor_div(digit), -level.places())
  expect interval.high == F64.from_decimal((at * 1_000_000).ceil_div(digit), -level.places())
}
