// An interval with no width is widened, since the readings' rounding can hide a bias.
import server/scenarios
import ../helpers { file_of }
import ./command { Exponent, bias_rows, expect_report, printed_ends, run }

type Thousandths = Int where -9999 <= it <= 9999
type Few = Int where 1 <= it <= 5

// What one step of the analyzers comes to in the new units, in hundredths of the last digit.
type ConvertedStep = Int where 200 <= it <= 9999
type Shift = Int where -5 <= it <= 5

test "sodium that reads 2 high in every pair doesn't agree where 2 is allowed" with scenarios {
  expect_report("always_two_high", "140:2 141:2.5 139:1.8 134:1.4", exit_code: 1)
}

test "only the interval that has no width is widened" with scenarios {
  expect_report("mostly_two_high", "140:2.2 135:4", exit_code: 3)
}

test "a spreadsheet's 5.1000000000000005 doesn't make the rounding finer" with scenarios {
  expect_report("seventeen_digits", "4:0.22 5:0.25", exit_code: 3)
}

// The materials are prepared at whole steps and don't scatter, so the readings show only the whole
// steps of the bias. The true bias and the allowed one are in thousandths of a step.
test "the intervals hold a bias that rounding hides, in any units and with any repeats" (
  bias: Thousandths,
  leeway: i8,
  step: Few,
  exponent: Exponent,
  repeats: Few,
) with scenarios {
  shown = (bias + 500).floor_div(1000)
  allowed = max(bias.abs() + 10 * Int(leeway), 1)
  rows = List.filled_by(10 * repeats, at => {
    (material, repeat) = (at / repeats, at % repeats)
    on_old = 100 + material * material + repeat
    "{material},{on_old * step}e{exponent},{(on_old + shown) * step}e{exponent}\n"
  })

  level = "{125 * step}e{exponent}:{allowed * step}e{exponent - 3}"
  result = run("in.csv -l {level}", file_of(rows))
  for row in bias_rows(result.stdout)[..2] {
    (low, high) = printed_ends(row)
    expect low <= F64.from_decimal(bias * step, exponent - 3) <= high
    expect low == F64.from_decimal((10 * shown - 5) * step, exponent - 1)
    expect high == F64.from_decimal((10 * shown + 5) * step, exponent - 1)
  }

  expect (result.exit_code == 0) == (1000 * shown.abs() + 500 <= allowed)
  expect (result.exit_code == 1) == (1000 * shown.abs() - 500 > allowed)
}

test "an interval with no width brings a caution" with scenarios {
  // The new analyzer reads 2 higher, except on every `unusual`th material.
  (unusual, is_cautioned) = each((100, true), (10, true), (2, false))
  rows = List.filled_by(20, at => "{at},{130 + at},{132 + at + Int((at + 1) % unusual == 0)}\n")
  result = run("in.csv -l 140:3", file_of(rows))
  expect result.exit_code == 0
  expect result.stdout.contains("Caution: an interval with no width") == is_cautioned
}

test "an interval with no width brings a caution between two printed digits too" with scenarios {
  // In triplicate, the new analyzer always reads 2⅓ higher.
  rows = List.filled_by(24, at => "{at / 3},{130 + at / 3},{132 + at / 3 + Int(at % 3 == 0)}\n")
  result = run("in.csv -l 135:3", file_of(rows))
  expect result.stdout.contains("Caution: an interval with no width")
}

test "the caution goes by the readings, whatever the level and the allowed bias" (
  shift: Thousandths,
  gain: i8,
  level: u8,
  exponent: Exponent,
  is_scattered: Bool,
) with scenarios {
  rows = List.filled_by(12, at => {
    scatter = if is_scattered { at * at * 37 % 101 } else { 0 }
    "{at},{30 * at},{30 * at * (1000 + Int(gain)) + shift + scatter}e-3\n"
  })

  result = run("in.csv -l {level}.5:1e{exponent}", file_of(rows))
  expect result.stdout.contains("Caution: an interval with no width") == not is_scattered
}

test "phosphate that always reads 0.2 high doesn't agree in mmol/L either" with scenarios {
  expect_report("phosphate_converted", "1.29:5.5% 1.6:8%", exit_code: 3)
}

test "after a change of units, an interval that's wider than the last digit stays" with scenarios {
  expect_report("phosphate_scattered", "1.29:5%", exit_code: 0)
}

// The new analyzer always reads `shift` steps higher, so its true bias may be half a step more or
// less. Rounding the converted readings can blur that by a digit, and the step by another.
test "converting the readings doesn't reveal a bias that their rounding hid" (
  step: ConvertedStep,
  shift: Shift,
  exponent: Exponent,
) with scenarios {
  rows = List.filled_by(40, at => {
    cells = [20 + at, 20 + at + shift].map(steps => "{(steps * step + 50) / 100}e{exponent}")
    "{at},{cells.join(",")}\n"
  })

  hidden = step / 2 - 150
  result = run("in.csv -l {40 * step}e{exponent - 2}:1e{exponent}", file_of(rows))
  expect result.stdout.contains("Caution: an interval with no width")
  for row in bias_rows(result.stdout)[..2] {
    (low, high) = printed_ends(row)
    expect low <= F64.from_decimal(shift * step - hidden, exponent - 2)
    expect high >= F64.from_decimal(shift * step + hidden, exponent - 2)
  }
}
