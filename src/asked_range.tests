expect AskedRange.read("40:250.0") == AskedRange { low: 40.0, high: 250.0 }
expect AskedRange.read("-1e1:-0.5") == AskedRange { low: -10.0, high: -0.5 }
expect AskedRange.read(each("", ":", "40", "40:", ":250", "40-250", "1:2:3", "a:b")) is none

expect AskedRange.read(each("5:5", "0:-0", "250:40", "40:250%", "4%:250", "0:inf", "1e-400:1"))
  is none

test "both ends are inside, and what's just beyond them isn't" {
  range = AskedRange { low: -10.0, high: 0.15 }
  expect not range.excludes(each(-10.0, 0.0, 0.15, (0.1 + 0.2) / 2.0))
  expect range.excludes(each(-1e30, -10.00000001, 0.1500000001, 1e30))
}

test "a huge end doesn't blur the other one" {
  range = AskedRange { low: 0.0, high: 1e30 }
  expect range.excludes(-1e-30) and not range.excludes(0.0)
}
