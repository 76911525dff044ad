// The lines, the checks, and the verdicts that follow from them.
import random
import server/scenarios
import ../helpers { file_of }
import ./command { bias_rows, expect_report, printed_ends, run, verdict_by_intervals }

// A precise analyzer that reports whole numbers.
fn rough(edit rng: random.Rng, truth: F64) -> F64 { (truth + 0.3 * rng.normal()).round() }

// The proofs stop at the comparison, so this checks the report by nothing but its own numbers.
test "the printed verdict follows from the printed intervals" with scenarios {
  set_time_limit(120s)
  sign = each(1, -1)
  rows = List.filled_by(
    30,
    at => "{at},{100 + 10 * at},{1000 + 100 * at + sign * (30 + at * 7 % 11)}e-1\n",
  )
  hundredths = List.filled_by(80, at => 310 + at)
  levels = hundredths.map(allowed => "-l 200:{allowed}e-2").join(" ")
  result = run("in.csv {levels}", file_of(rows))
  lines = bias_rows(result.stdout)
  var seen = Set<Text>()
  for at, allowed in hundredths {
    limit = F64.from_decimal(allowed, -2)
    word = verdict_by_intervals(lines[2 * at..], limit)
    expect lines[2 * at].trim().starts_with("200 ") and lines[2 * at].contains(" {limit}  ")
    expect lines[2 * at].ends_with(word)
    seen.add(word)
  }

  expect seen.size == 3
}

test "an error ratio is used for Deming's line, and is on the report" with scenarios {
  expect_report("error_ratio", "70:6 126:8%", exit_code: 3, "--error-ratio 4")
}

test "a mean of 0 turns off Deming's weights, and the report says so" with scenarios {
  expect_report("unweighted_zero", "25:10%", exit_code: 3)
}

// hCG from 2 to 260,000. The new analyzer reads 0.4 higher, give or take 1%.
test "a wide range doesn't round the intercept away" with scenarios {
  rows = List.filled_by(18, at => {
    on_old = 2.pow(at + 1)
    "{at},{on_old},{on_old * (99 + at % 3) + 40}e-2\n"
  })

  result = run("in.csv -l 5:1", file_of(rows))
  row = result.stdout.lines().first_where(line => line.contains("Weighted Deming"))
    else panic("no line")
  (low, high) = printed_ends(row)
  expect 0.0 < low < 0.4 < high < 1.0
}

test "the report says why the verdicts were withheld" with scenarios {
  curved = List.filled_by(20, at => "{at},{10 * at},{10 * at + at * at / 10}\n")
  stuck = List.filled_by(20, at => "{at},{10 * at},100\n")
  (rows, reason) = each((curved, "The relation is curved"), (stuck, "don't clearly rise"))
  result = run("in.csv -l 100:50", file_of(rows))
  expect result.exit_code == 3 and result.stdout.contains(reason)
}

test "a stuck analyzer doesn't agree, though both intervals fit" with scenarios {
  expect_report("stuck_analyzer", "100:6", exit_code: 3)
}

test "three pairs leave Passing-Bablok's intervals unbounded" with scenarios {
  expect_report("three_pairs", "100:20", exit_code: 3)
}

// Three readings fall in rising order by chance one time in six.
test "three pairs in order aren't strong evidence that the readings rise together" with scenarios {
  result = run("in.csv -l 2:1", file_of(["a,1,1.1\n", "b,2,2.3\n", "c,3,3.1\n"]))
  row = result.stdout.lines().first_where(line => line.contains("New readings rise"))
    else panic("no check")
  expect row.contains("not found") and row.ends_with("p = 0.167")
}

// A dilution series in tenths. The new analyzer reads 10 higher, give or take an S-shaped 3.
test "a bend is found in materials that are far apart" with scenarios {
  rows = List.filled_by(80, at => {
    bias = 10.0 + 3.0 * (F64(at) * 0.0795).sin()
    "{at},{25 * (at + 1)},{(F64(25 * (at + 1)) + bias).to_fixed(1)}\n"
  })

  // The materials around 500 all read 13 higher.
  result = run("in.csv -l 500:12.5", file_of(rows))
  expect result.exit_code == 3 and result.stdout.contains("The relation is curved")
}

// Sodium in whole numbers, where the difference steps from -1 to 0 to 1 along a straight line.
test "running one material again doesn't make a straight line look curved" with scenarios {
  rows = List.filled_by(120, at => "{at},{130 + at / 6},{129 + at / 6 + (at + 75) / 90}\n")
  result = run("in.csv -l 140:3", file_of(rows) + each("", "60,140,141\n"))
  expect result.exit_code == 0
}

// The two checks together raise a false alarm in up to 10% of studies.
test "a straight line is seldom called curved, whichever materials are run again" with scenarios {
  set_time_limit(120s)
  repeated = each(0, 3, 30, 60)
  var curved = 0
  for seed in 0..100 {
    var rng = random.new(seed), rows = List<Text>()
    for at in 0..60 {
      truth = 130.0 + 20.0 * rng.float()
      for _ in 0..if at < repeated { 3 } else { 1 } {
        rows.push("{at},{rough(edit rng, truth)},{rough(edit rng, 1.04 * truth - 5.6)}\n")
      }
    }

    result = run("in.csv -l 140:3", file_of(rows))
    if result.stdout.contains("The relation is curved") { curved += 1 }
  }

  expect curved <= 10
}
