// A stray reading is named as an outlier, and blurs nothing else.
import random
import server/scenarios
import ../helpers { file_of }
import ./command { bias_rows, curved_readings, expect_report, printed_ends, run }

type StrayPower = Int where 6 <= it <= 30

// The materials are `spacing` apart, and then `growth` more each time. The new analyzer reads two
// spacings higher, less `bend` at the ends, give or take `scatter`.
table Shape | spacing: F64 | growth: Int | bend: F64 | scatter: Int {
  shifted   | 1.0          | 0           | 0.0       | 0
  sparse    | 3.0          | 2           | 0.0       | 0
  converted | 3.229        | 0           | 0.0       | 0
  scattered | 1.0          | 0           | 0.0       | 1
  wide      | 8.0          | 0           | 0.0       | 5
  curved    | 8.0          | 0           | 12.0      | 2
}

fn Shape.place(self, at: Int) -> F64 { @spacing * F64(20 + at) + F64(@growth * at * at) }

fn Shape.rows(self, seed: u16, exponent: Int) -> List<Text> {
  var rng = random.new(seed)
  List.filled_by(30, at => {
    error = F64(rng.below(2 * @scatter + 1) - @scatter) - @bend * (F64(at - 15) / 15.0).powi(2)
    readings = [@place(at), @place(at) + 2.0 * @spacing + error]
    "{at},{readings.map(reading => "{reading.round()}e{exponent}").join(",")}\n"
  })
}

// Returns what a report on one level says by sides, ranks and medians, and whether it's cautioned.
fn robust_parts(report: Str) -> (List<Text>, (F64, F64), Bool) {
  checks = report.lines().filter(line => line.contains("cusum") or line.contains("Scatter"))
  (
    checks.map(line => line.words().list().join(" ")),
    printed_ends(bias_rows(report)[0]),
    report.contains("Caution: an interval with no width"),
  )
}

test "outliers are named in the file's order, with their means" with scenarios {
  expect_report("two_outliers", "70:6 126:8% 200:8%", exit_code: 3)
}

test "a scanned barcode doesn't make a curved study agree" with scenarios {
  expect_report("barcode_curved", "126:8%", exit_code: 3)
}

test "a scanned barcode doesn't widen an interval that has width" with scenarios {
  expect_report("barcode_straight", "70:6", exit_code: 0)
}

test "a huge code on both analyzers doesn't put the other pairs on the line" with scenarios {
  file = curved_readings.utf8_lossy() + "x,CODE,CODE\n"
  large = run("in.csv -l 240:20", file.replace("CODE", "1e6"))
  huge = run("in.csv -l 240:20", file.replace("CODE", each("4006381333931", "1e30")))
  expect robust_parts(huge.stdout) == robust_parts(large.stdout)
}

test "a huge pair that's on the line keeps neither interval from being widened" with scenarios {
  zeros = "0".repeat(each(4..=10))
  rows = Shape.shifted.rows(seed: 0, exponent: -1) + ["x,1{zeros}.1,1{zeros}.3\n"]
  result = run("in.csv -l 3:1", file_of(rows))
  for row in bias_rows(result.stdout)[..2] {
    (low, high) = printed_ends(row)
    expect low <= 0.15 and high >= 0.25
  }
}

// A resample's slope may come from two close means in thirds, which magnifies their error.
test "means in thirds don't give width to an interval that has none" with scenarios {
  var rows = List<Text>()
  for at, total in [678, 2810, 466, 1059, 613, 364, 363, 1594, 383, 439] {
    for on_old in [total / 3, (total + 1) / 3, (total + 2) / 3] {
      rows.push("{at},{on_old},{2 * on_old + if at == 3 { 4 } else { 2 }}\n")
    }
  }

  result = run("in.csv -l 531:5", file_of(rows))
  expect printed_ends(bias_rows(result.stdout)[0]) == (532.5, 533.5)
}

// A million is already beyond every other reading, and floats have no trouble with it.
test "a stray reading's size changes no check by rank, no rounding and no width" (
  shape: Shape,
  seed: u16,
  power: StrayPower,
  is_negative: Bool,
  is_in_hundredths: Bool,
) with scenarios {
  (exponent, sign) = (if is_in_hundredths { -2 } else { 0 }, if is_negative { "-" } else { "" })
  usual = "{shape.place(seed % 30).round()}e{exponent}"
  file = file_of(shape.rows(seed, exponent)) + each("x,STRAY,{usual}\n", "x,{usual},STRAY\n")
  arguments = "in.csv -l {shape.place(10)}e{exponent}:7e{exponent}"
  large = run(arguments, file.replace("STRAY", "{sign}1e6"))
  huge = run(arguments, file.replace("STRAY", "{sign}1e{power}"))
  expect robust_parts(huge.stdout) == robust_parts(large.stdout)
}
