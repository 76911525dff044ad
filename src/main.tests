// These tests run the real main on a simulated machine.
import random
import server/scenarios { CommandResult, run_command }
import ./helpers { file_of, with_reasons }

// Runs the command on a machine whose only file is in.csv. Standard input has the same text.
fn run(arguments: Str, file: Str) -> CommandResult {
  var ended: CommandResult? = none
  scenarios.run(main, autostart: false, files: [("in.csv", file)], () => {
    ended = run_command(arguments, input: file)
  })

  ended else panic("the scene runs the command")
}

const untidy = """
  material,old,new,note
  a,10,11,
  a,12,13,
  b,490,>500,
  b,480,495,
  c,<2,<3,
  "d\u{1b}[2J",7,,clotted
  """

test "the report accounts for every material and every excluded reading" with scenarios {
  result = run(each("in.csv", "-") + " -l 11:1", untidy)
  expect result.stdout == """
    Readings
      2 pairs from 4 materials, 2 of them averaged from repeats
      3 readings excluded as beyond range: 1 old, 2 new
      Material b uses its other readings: 1 new reading beyond range
      Material c is left out: 1 old reading beyond range, 1 new reading beyond range
      Material d\u{fffd}[2J is left out: no new reading
      Columns not used: note
      Tested range: 11 to 485 on the old analyzer
      Caution: with fewer than 40 pairs, the checks can miss real faults

    Bias (new minus old)
      Level  Allowed  Method  Bias  95% interval  Verdict
         11        1                              inconclusive

    Conclusion: UNDECIDED
      The lines can't be fitted. They need at least three pairs, at different
      concentrations, with new readings that rise with the old.

    """
}

test "a file that's missing or wrong gets a message and no report" with scenarios {
  (file, message) = each(
    ("x.csv", "agreement: \"x.csv\": no such file or folder\n"),
    ("in.csv", "agreement: in.csv: line 2: the material has no name\n"),
  )
  result = run("{file} -l 1:1", "material,old,new\n,1,2\n")
  expect result == CommandResult { exit_code: 2, stderr: message }
}

// The new analyzer reads 2% high, on materials from 10 to 400.
fn two_percent_high() -> Text {
  rows = List.filled_by(40, at => "m{at},{10 * (at + 1)},{102 * (at + 1)}e-1\n")
  file_of(rows)
}

test "the exit code and the last lines give the conclusion" with scenarios {
  (levels, exit_code, conclusion, reason) = each(
    (
      "-l 50:1.1 -l 400:3%",
      0,
      "INTERCHANGEABLE",
      "At every level named, both intervals fit within the allowed bias.",
    ),
    ("-l 50:3 -l 400:3", 1, "NOT INTERCHANGEABLE", "At 400, the bias is larger than allowed."),
    (
      "-l 50:1",
      3,
      "UNDECIDED",
      "At 50, the bias could be either within or beyond what is allowed.",
    ),
    ("-l 50:3 -l 401:50", 3, "UNDECIDED", "The tested range doesn't reach 401."),
    ("--level -5:3", 3, "UNDECIDED", "The tested range doesn't reach -5."),
  )
  result = run("in.csv {levels}", two_percent_high())
  expect result.exit_code == exit_code
  expect result.stdout.ends_with("Conclusion: {conclusion}\n  {reason}\n")
}

test "repeating five materials ten times doesn't narrow the intervals" with scenarios {
  rows: List<Text> = ["a,10,11\n", "b,20,19\n", "c,30,32\n", "d,40,39\n", "e,50,50.5\n"]
  once = run("in.csv -l 30:1", file_of(rows))
  often = run("in.csv -l 30:1", file_of([rows.join("").repeat(10)]))
  expect often.stdout == once.stdout.replace("0 of them averaged", "5 of them averaged")
  expect often.exit_code == 3
}

test "a level without a proper allowed bias, or a bad ratio, is refused" with scenarios {
  options = each("", "-l 70", "-l 70:0", "-l 0:5%", "-l 70:6 --error-ratio 0")
  result = run("in.csv {options}", two_percent_high())
  expect result.exit_code == 2 and result.stdout == ""
  expect result.stderr.contains(if options.contains("ratio") { "--error-ratio" } else { "--level" })
}

const glucose_readings: [u8] = embed "../examples/glucose.csv"
const glucose_report: [u8] = embed "../examples/glucose.txt"

test "the README's example" with scenarios {
  arguments = "in.csv --level 70:6 --level 126:8% --level 200:2% --level 600:8%"
  expect run(arguments, glucose_readings.utf8_lossy())
    == CommandResult { exit_code: 3, stdout: glucose_report.utf8_lossy() }
}

test "the README's outlier is named, rerun and set aside" with scenarios {
  arguments = "in.csv --level 70:6 --level 126:8%"
  slipped = glucose_readings.utf8_lossy().replace("M19,110,113", "M19,110,1130")
  named = run(arguments, slipped)
  expect named.exit_code == 3
  expect sections_of(named.stdout)["Outliers (still in the fits)"]
    == "  Material M19: old 110, new 1130"

  rows = slipped.lines()[1..]
    .map(row => if row.ends_with("1130") { "{row},decimal slip\n" } else { "{row},\n" })
  rerun = run(arguments, with_reasons + rows.join("") + "M19,110,113,\n")
  sections = sections_of(rerun.stdout)
  expect rerun.exit_code == 0
  expect sections["Set aside"]
    == "  Line 23, material M19 (old 110, new 1130): decimal slip\n"
      + "  Materials with a reading set aside: 1, where agreement allows 2"
  expect sections["Bias with nothing set aside"].ends_with("the result is UNDECIDED")
}

test "the report says why the verdicts were withheld" with scenarios {
  curved = List.filled_by(20, at => "{at},{10 * at},{10 * at + at * at / 10}\n")
  stuck = List.filled_by(20, at => "{at},{10 * at},100\n")
  (rows, reason) = each((curved, "The relation is curved"), (stuck, "don't clearly rise"))
  result = run("in.csv -l 100:50", file_of(rows))
  expect result.exit_code == 3 and result.stdout.contains(reason)
}

test "an interval with no width brings a caution" with scenarios {
  // The new analyzer reads 2 higher, except on every `unusual`th material.
  (unusual, is_cautioned) = each((100, true), (10, true), (2, false))
  rows = List.filled_by(20, at => "{at},{130 + at},{132 + at + Int((at + 1) % unusual == 0)}\n")
  result = run("in.csv -l 140:3", file_of(rows))
  expect result.exit_code == 0
  expect result.stdout.contains("Caution: an interval with no width") == is_cautioned
}

// Returns the ends of the interval in a row of the table of biases.
fn printed_ends(row: Str) -> (F64, F64) {
  words = row.words().list()
  at = words.find("to") else panic("no interval")
  (
    words[at - 1].to_float() else panic("no low end"),
    words[at + 1].to_float() else panic("no high end"),
  )
}

// Judges the intervals in the first two rows.
fn verdict_by_intervals(rows: [Str], limit: F64) -> Text {
  ends = [printed_ends(rows[0]), printed_ends(rows[1])]
  if ends.all(((low, high)) => -limit <= low and high <= limit) {
    "agrees"
  } else if ends.all(((low, _)) => low > limit) or ends.all(((_, high)) => high < -limit) {
    "differs"
  } else {
    "inconclusive"
  }
}

// The proofs stop at the comparison, so this checks the report by nothing but its own numbers.
test "the printed verdict follows from the printed intervals" with scenarios {
  set_time_limit(120s)
  sign = each(1, -1)
  rows = List.filled_by(
    30,
    at => "{at},{100 + 10 * at},{1000 + 100 * at + sign * (30 + at * 7 % 11)}e-1\n",
  )
  hundredths = List.filled_by(80, at => 310 + at)
  levels = hundredths.map(allowed => "-l 200:{allowed}e-2").join(" ")
  result = run("in.csv {levels}", file_of(rows))
  lines = bias_rows(result.stdout)
  var seen = Set<Text>()
  for at, allowed in hundredths {
    limit = F64.from_decimal(allowed, -2)
    word = verdict_by_intervals(lines[2 * at..], limit)
    expect lines[2 * at].trim().starts_with("200 ") and lines[2 * at].contains(" {limit}  ")
    expect lines[2 * at].ends_with(word)
    seen.add(word)
  }

  expect seen.size == 3
}

// A dilution series in tenths. The new analyzer reads 10 higher, give or take an S-shaped 3.
test "a bend is found in materials that are far apart" with scenarios {
  rows = List.filled_by(80, at => {
    bias = 10.0 + 3.0 * (F64(at) * 0.0795).sin()
    "{at},{25 * (at + 1)},{(F64(25 * (at + 1)) + bias).to_fixed(1)}\n"
  })

  // The materials around 500 all read 13 higher.
  result = run("in.csv -l 500:12.5", file_of(rows))
  expect result.exit_code == 3 and result.stdout.contains("The relation is curved")
}

// Sodium in whole numbers, where the difference steps from -1 to 0 to 1 along a straight line.
test "running one material again doesn't make a straight line look curved" with scenarios {
  rows = List.filled_by(120, at => "{at},{130 + at / 6},{129 + at / 6 + (at + 75) / 90}\n")
  result = run("in.csv -l 140:3", file_of(rows) + each("", "60,140,141\n"))
  expect result.exit_code == 0
}

// A precise analyzer that reports whole numbers.
fn rough(edit rng: random.Rng, truth: F64) -> F64 { (truth + 0.3 * rng.normal()).round() }

// The two checks together raise a false alarm in up to 10% of studies.
test "a straight line is seldom called curved, whichever materials are run again" with scenarios {
  set_time_limit(120s)
  repeated = each(0, 3, 30, 60)
  var curved = 0
  for seed in 0..100 {
    var rng = random.new(seed), rows = List<Text>()
    for at in 0..60 {
      truth = 130.0 + 20.0 * rng.float()
      for _ in 0..if at < repeated { 3 } else { 1 } {
        rows.push("{at},{rough(edit rng, truth)},{rough(edit rng, 1.04 * truth - 5.6)}\n")
      }
    }

    result = run("in.csv -l 140:3", file_of(rows))
    if result.stdout.contains("The relation is curved") { curved += 1 }
  }

  expect curved <= 10
}

test "an interval with no width brings a caution between two printed digits too" with scenarios {
  // In triplicate, the new analyzer always reads 2⅓ higher.
  rows = List.filled_by(24, at => "{at / 3},{130 + at / 3},{132 + at / 3 + Int(at % 3 == 0)}\n")
  result = run("in.csv -l 135:3", file_of(rows))
  expect result.stdout.contains("Caution: an interval with no width")
}

type Thousandths = Int where -9999 <= it <= 9999
type Exponent = Int where -3 <= it <= 9

test "the caution goes by the readings, whatever the level and the allowed bias" (
  shift: Thousandths,
  gain: i8,
  level: u8,
  exponent: Exponent,
  is_scattered: Bool,
) with scenarios {
  rows = List.filled_by(12, at => {
    scatter = if is_scattered { at * at * 37 % 101 } else { 0 }
    "{at},{30 * at},{30 * at * (1000 + Int(gain)) + shift + scatter}e-3\n"
  })

  result = run("in.csv -l {level}.5:1e{exponent}", file_of(rows))
  expect result.stdout.contains("Caution: an interval with no width") == not is_scattered
}

// hCG from 2 to 260,000. The new analyzer reads 0.4 higher, give or take 1%.
test "a wide range doesn't round the intercept away" with scenarios {
  rows = List.filled_by(18, at => {
    on_old = 2.pow(at + 1)
    "{at},{on_old},{on_old * (99 + at % 3) + 40}e-2\n"
  })

  result = run("in.csv -l 5:1", file_of(rows))
  row = result.stdout.lines().first_where(line => line.contains("Weighted Deming"))
    else panic("no line")
  (low, high) = printed_ends(row)
  expect 0.0 < low < 0.4 < high < 1.0
}

// Three readings fall in rising order by chance one time in six.
test "three pairs in order aren't strong evidence that the readings rise together" with scenarios {
  result = run("in.csv -l 2:1", file_of(["a,1,1.1\n", "b,2,2.3\n", "c,3,3.1\n"]))
  row = result.stdout.lines().first_where(line => line.contains("New readings rise"))
    else panic("no check")
  expect row.contains("not found") and row.ends_with("p = 0.167")
}

const golden = embed "golden/"

fn golden_text(name: Str) -> Text {
  (_, bytes) = golden.first_where(file => file.0 == name) else panic("no such file")
  bytes.utf8_lossy()
}

// Runs the command on golden/NAME.csv, and expects the report in golden/NAME.txt.
fn expect_report(name: Str, levels: Str, exit_code: u8, range: Str? = none) {
  var options = levels.words().map(level => "--level {level}").join(" ")
  if range is some(ends) { options.add(" --range {ends}") }
  result = run("in.csv {options}", golden_text("{name}.csv"))
  expect result == CommandResult { exit_code, stdout: golden_text("{name}.txt") }
}

test "sodium that reads 2 high in every pair doesn't agree where 2 is allowed" with scenarios {
  expect_report("always_two_high", "140:2 141:2.5 139:1.8 134:1.4", exit_code: 1)
}

test "only the interval that has no width is widened" with scenarios {
  expect_report("mostly_two_high", "140:2.2 135:4", exit_code: 3)
}

// Returns the rows of the table of biases, which has two for each level, and what follows them.
fn bias_rows(report: Str) -> List<Str> {
  (_, some(printed)) = report.cut_text("Verdict\n") else panic("no table")
  printed.lines()
}

type Few = Int where 1 <= it <= 5

// The materials are prepared at whole steps and don't scatter, so the readings show only the whole
// steps of the bias. The true bias and the allowed one are in thousandths of a step.
test "the intervals hold a bias that rounding hides, in any units and with any repeats" (
  bias: Thousandths,
  leeway: i8,
  step: Few,
  exponent: Exponent,
  repeats: Few,
) with scenarios {
  shown = (bias + 500).floor_div(1000)
  allowed = max(bias.abs() + 10 * Int(leeway), 1)
  rows = List.filled_by(10 * repeats, at => {
    (material, repeat) = (at / repeats, at % repeats)
    on_old = 100 + material * material + repeat
    "{material},{on_old * step}e{exponent},{(on_old + shown) * step}e{exponent}\n"
  })

  level = "{125 * step}e{exponent}:{allowed * step}e{exponent - 3}"
  result = run("in.csv -l {level}", file_of(rows))
  for row in bias_rows(result.stdout)[..2] {
    (low, high) = printed_ends(row)
    expect low <= F64.from_decimal(bias * step, exponent - 3) <= high
    expect low == F64.from_decimal((10 * shown - 5) * step, exponent - 1)
    expect high == F64.from_decimal((10 * shown + 5) * step, exponent - 1)
  }

  expect (result.exit_code == 0) == (1000 * shown.abs() + 500 <= allowed)
  expect (result.exit_code == 1) == (1000 * shown.abs() - 500 > allowed)
}

test "phosphate that always reads 0.2 high doesn't agree in mmol/L either" with scenarios {
  expect_report("phosphate_converted", "1.29:5.5% 1.6:8%", exit_code: 3)
}

test "after a change of units, an interval that's wider than the last digit stays" with scenarios {
  expect_report("phosphate_scattered", "1.29:5%", exit_code: 0)
}

// What one step of the analyzers comes to in the new units, in hundredths of the last digit.
type ConvertedStep = Int where 200 <= it <= 9999
type Shift = Int where -5 <= it <= 5

// The new analyzer always reads `shift` steps higher, so its true bias may be half a step more or
// less. Rounding the converted readings can blur that by a digit, and the step by another.
test "converting the readings doesn't reveal a bias that their rounding hid" (
  step: ConvertedStep,
  shift: Shift,
  exponent: Exponent,
) with scenarios {
  rows = List.filled_by(40, at => {
    cells = [20 + at, 20 + at + shift].map(steps => "{(steps * step + 50) / 100}e{exponent}")
    "{at},{cells.join(",")}\n"
  })

  hidden = step / 2 - 150
  result = run("in.csv -l {40 * step}e{exponent - 2}:1e{exponent}", file_of(rows))
  expect result.stdout.contains("Caution: an interval with no width")
  for row in bias_rows(result.stdout)[..2] {
    (low, high) = printed_ends(row)
    expect low <= F64.from_decimal(shift * step - hidden, exponent - 2)
    expect high >= F64.from_decimal(shift * step + hidden, exponent - 2)
  }
}

test "a level in a wide gap between the materials doesn't agree" with scenarios {
  expect_report("wide_gap", "100:6 101:6 250:6", exit_code: 3)
}

test "a level among readings that are beyond range doesn't agree" with scenarios {
  expect_report("marked_low", "70:6 100:6 101:6 300:6", exit_code: 3)
}

test "a level whose nearest pairs read too high doesn't agree" with scenarios {
  expect_report("lowest_two_high", "600:6 45:6 46:8 50:6 60:6 428:6 290:6 200:1", exit_code: 3)
}

// A material, for a plain model of the rules about those near a level. Its means are counted in the
// readings' last digit, so that every tie and edge is exact.
data Vial { on_old: Int?, on_new: Int?, is_marked: Bool = false }

// These are in the conclusion's order.
table Reason   | words: Str {
  larger       | "the bias is larger than allowed"
  either       | "the bias could be either within or beyond what is allowed"
  distant      | "no pair is near enough to show agreement"
  marked       | "a nearby material has a reading beyond range"
  contradicted | "the nearest pairs differ by more than is allowed"
}

fn plain_reason(vials: [Vial], level: Int, allowed: Int) -> Reason? {
  pairs = vials.filter_map(vial => some((try vial.on_old, try vial.on_new))).sorted()
  width = pairs[pairs.size - 1].0 - pairs[0].0
  distances = pairs.map(((x, _)) => (x - level).abs()).sorted()
  if 10 * distances[0] > width { return :distant }

  places = vials.filter(vial => vial.is_marked).filter_map(vial => vial.on_old else vial.on_new)
  if places.any(place => (place - level).abs() <= distances[1]) { return :marked }

  nearest = pairs.filter(((x, _)) => (x - level).abs() <= distances[1])
  for side in [1, -1] {
    if 2 * nearest.count(((x, y)) => side * (y - x) > allowed) > nearest.size {
      return :contradicted
    }
  }

  none
}

// The pairs run from `start` to 40 above it, with a gap somewhere.
fn draw_vials(edit rng: random.Rng, start: Int) -> List<Vial> {
  var vials = [start, start + 40].map(end => Vial { on_old: end, on_new: end })
  gap = start + rng.below(40)
  for _ in 0..50 {
    place = start - 2 + rng.below(45)
    if (place - gap).abs() < 5 { continue }
    vials.push(Vial {
      on_old: if rng.below(10) == 0 { none } else { place },
      on_new: if rng.below(10) == 0 { none } else { place + rng.below(7) - 3 },
      is_marked: rng.below(10) == 0,
    })
  }

  vials
}

// Each mean comes from two readings, one on either side of it.
fn rows_of(vials: [Vial], exponent: Int) -> List<Text> {
  var rows = List<Text>()
  for at, vial in vials {
    for error in [-1, 1] {
      cells = [vial.on_old, vial.on_new].map(
        mean => mean.map(each => "{each + error}e{exponent}") else ""
      )
      rows.push("{at},{cells.join(",")}\n")
    }

    if vial.is_marked {
      rows.push(if at % 2 == 0 { "{at},<1,\n" } else { "{at},,>9\n" })
    }
  }

  rows
}

test "a level agrees only if the materials near it bear that out, in any units" (
  seed: u16,
  start: i16,
  exponent: Exponent,
) with scenarios {
  var rng = random.new(seed)
  vials = draw_vials(edit rng, start)
  levels = List.filled_by(41, at => Int(start) + at)
  options = levels.map(level => "-l {level}e{exponent}:2e{exponent}").join(" ")
  result = run("in.csv {options}", file_of(rows_of(vials, exponent)))
  lines = bias_rows(result.stdout)
  if result.stdout.contains("The relation is curved") {
    expect not lines.any(line => line.ends_with("agrees") or line.starts_with("  At "))
    return
  }

  var named = List.filled(Reason.all.size, List<Text>())
  for at, level in levels {
    reason: Reason? = match verdict_by_intervals(lines[2 * at..], F64.from_decimal(2, exponent)) {
      "agrees" => plain_reason(vials, level, allowed: 2)
      "differs" => :larger
      else => :either
    }

    expect lines[2 * at].ends_with("agrees") == (reason is none)
    expect lines[2 * at].ends_with("differs") == (reason == :larger)
    if reason is some(found) {
      named[Int(found)].push(F64.from_decimal(level, exponent).without_exponent())
    }
  }

  sentences = Reason.all
    .filter(each => not named[Int(each)].is_empty())
    .map(each => "At {named[Int(each)].join(" and ")}, {each.words}.")
  expect result.stdout.words().list().join(" ").ends_with(sentences.join(" "))
}

const dittoed = """
  material,old,new,note
  A,50,51,fresh
  B,100,101,"
  C,150,190,
  D,200,201,"
  E,250,252,
  F,300,301,

  """

test "ditto marks that would swallow rows stop the run" with scenarios {
  result = run("in.csv --level 100:6", dittoed)
  expect result == CommandResult {
    exit_code: 2,
    stderr: "agreement: in.csv: line 3: a cell has a line break in it. Look for a stray quote\n",
  }
}

// Two clusters, where each material's repeat is named by a ditto mark, as CSV quotes it.
test "ditto marks for names stop the run, and don't make a material" with scenarios {
  places = List.filled_by(40, at => if at < 20 { 40 + 2 * at } else { 360 + 2 * at })
  rows = places.map(place => "C{place},{place},{place}\n\"\"\"\",{place},{place}\n")
  result = run("in.csv --level 240:8%", file_of(rows))
  expect result.exit_code == 2 and result.stdout == "" and result.stderr.contains("line 3: ")
}

test "a repeat whose name has two spaces or a no-break space is the same material" with scenarios {
  expect_report("spaced_names", "100:6", exit_code: 3)
}

test "a repeat whose name has U+200E or U+2060 in it is the same material" with scenarios {
  expect_report("pasted_names", "100:6", exit_code: 3)
}

test "<NA> stops the run, and isn't counted as beyond range" with scenarios {
  result = run("in.csv --level 100:6", file_of(["A,50,51\n", "B,100,<NA>\n", "C,150,152\n"]))
  expect result.exit_code == 2 and result.stdout == ""
  expect result.stderr.contains("line 3: the new reading \"<NA>\" isn't a number")
}

test "outliers are named in the file's order, with their means" with scenarios {
  expect_report("two_outliers", "70:6 126:8% 200:8%", exit_code: 3)
}

test "a scanned barcode doesn't make a curved study agree" with scenarios {
  expect_report("barcode_curved", "126:8%", exit_code: 3)
}

test "a scanned barcode doesn't widen an interval that has width" with scenarios {
  expect_report("barcode_straight", "70:6", exit_code: 0)
}

// The materials are `spacing` apart, and then `growth` more each time. The new analyzer reads two
// spacings higher, less `bend` at the ends, give or take `scatter`.
table Shape | spacing: F64 | growth: Int | bend: F64 | scatter: Int {
  shifted   | 1.0          | 0           | 0.0       | 0
  sparse    | 3.0          | 2           | 0.0       | 0
  converted | 3.229        | 0           | 0.0       | 0
  scattered | 1.0          | 0           | 0.0       | 1
  wide      | 8.0          | 0           | 0.0       | 5
  curved    | 8.0          | 0           | 12.0      | 2
}

fn Shape.place(self, at: Int) -> F64 { @spacing * F64(20 + at) + F64(@growth * at * at) }

fn Shape.rows(self, seed: u16, exponent: Int) -> List<Text> {
  var rng = random.new(seed)
  List.filled_by(30, at => {
    error = F64(rng.below(2 * @scatter + 1) - @scatter) - @bend * (F64(at - 15) / 15.0).powi(2)
    readings = [@place(at), @place(at) + 2.0 * @spacing + error]
    "{at},{readings.map(reading => "{reading.round()}e{exponent}").join(",")}\n"
  })
}

// Returns what a report on one level says by sides, ranks and medians, and whether it's cautioned.
fn robust_parts(report: Str) -> (List<Text>, (F64, F64), Bool) {
  checks = report.lines().filter(line => line.contains("cusum") or line.contains("Scatter"))
  (
    checks.map(line => line.words().list().join(" ")),
    printed_ends(bias_rows(report)[0]),
    report.contains("Caution: an interval with no width"),
  )
}

test "a huge code on both analyzers doesn't put the other pairs on the line" with scenarios {
  file = curved_readings.utf8_lossy() + "x,CODE,CODE\n"
  large = run("in.csv -l 240:20", file.replace("CODE", "1e6"))
  huge = run("in.csv -l 240:20", file.replace("CODE", each("4006381333931", "1e30")))
  expect robust_parts(huge.stdout) == robust_parts(large.stdout)
}

test "a huge pair that's on the line keeps neither interval from being widened" with scenarios {
  zeros = "0".repeat(each(4..=10))
  rows = Shape.shifted.rows(seed: 0, exponent: -1) + ["x,1{zeros}.1,1{zeros}.3\n"]
  result = run("in.csv -l 3:1", file_of(rows))
  for row in bias_rows(result.stdout)[..2] {
    (low, high) = printed_ends(row)
    expect low <= 0.15 and high >= 0.25
  }
}

// A resample's slope may come from two close means in thirds, which magnifies their error.
test "means in thirds don't give width to an interval that has none" with scenarios {
  var rows = List<Text>()
  for at, total in [678, 2810, 466, 1059, 613, 364, 363, 1594, 383, 439] {
    for on_old in [total / 3, (total + 1) / 3, (total + 2) / 3] {
      rows.push("{at},{on_old},{2 * on_old + if at == 3 { 4 } else { 2 }}\n")
    }
  }

  result = run("in.csv -l 531:5", file_of(rows))
  expect printed_ends(bias_rows(result.stdout)[0]) == (532.5, 533.5)
}

type StrayPower = Int where 6 <= it <= 30

// A million is already beyond every other reading, and floats have no trouble with it.
test "a stray reading's size changes no check by rank, no rounding and no width" (
  shape: Shape,
  seed: u16,
  power: StrayPower,
  is_negative: Bool,
  is_in_hundredths: Bool,
) with scenarios {
  (exponent, sign) = (if is_in_hundredths { -2 } else { 0 }, if is_negative { "-" } else { "" })
  usual = "{shape.place(seed % 30).round()}e{exponent}"
  file = file_of(shape.rows(seed, exponent)) + each("x,STRAY,{usual}\n", "x,{usual},STRAY\n")
  arguments = "in.csv -l {shape.place(10)}e{exponent}:7e{exponent}"
  large = run(arguments, file.replace("STRAY", "{sign}1e6"))
  huge = run(arguments, file.replace("STRAY", "{sign}1e{power}"))
  expect robust_parts(huge.stdout) == robust_parts(large.stdout)
}

test "a placeholder for a reason, or a bad reading in a row that's set aside, stops the run"
    with scenarios {
  (rows, line) = each(
    ("A,70,72,no label\nB,100,101,\nC,140,139, No \nD,200,203,\n", "line 4"),
    ("A,70,72,\nB,100,QNS,short sample\nC,140,139,\nD,200,203,\n", "line 3"),
  )
  result = run("in.csv --level 100:6", with_reasons + rows)
  expect result.exit_code == 2 and result.stdout == "" and result.stderr.contains(line)
}

test "a placeholder for a reason stops the run, and sets no row aside" with scenarios {
  placeholder = each("#N/A", "N", "-", "0.0")
  rows = "A,70,72,\nB,120,180,Na 120 rerun\nC,100,101,{placeholder}\nD,140,141,\n"
  result = run("in.csv --level 100:6", with_reasons + rows)
  expect result.exit_code == 2 and result.stdout == "" and result.stderr.contains("line 4: ")
}

test "rows that are set aside are listed, and only their marks are counted" with scenarios {
  result = run("in.csv -l 1:1", with_reasons + "a,<1,>9,clot\u{1b}[2J\nb,,2.50,no tube\n")
  expect result.exit_code == 3
  expect result.stdout.starts_with("""
    Readings
      0 pairs from 0 materials, 0 of them averaged from repeats
      2 readings excluded as beyond range: 1 old, 1 new
      Caution: with fewer than 40 pairs, the checks can miss real faults

    Set aside
      Line 2, material a (old <1, new >9): clot\u{fffd}[2J
      Line 3, material b (old blank, new 2.50): no tube
      Materials with a reading set aside: 2, where agreement allows 1

    """)
}

test "a blank column of reasons adds no section, and an outlier may agree" with scenarios {
  expect_report("blank_reasons", "4:0.5", exit_code: 0)
}

// The analyzers match on `count` materials, and the first `aside` of them are set aside.
test "a level agrees only if at most one material, or a twentieth, is set aside" with scenarios {
  (count, allowed) = each((12, 1), (39, 1), (40, 2), (59, 2), (60, 3))
  aside = allowed + each(0, 1)
  rows = List.filled_by(count, at => "{at},{at},{at},{if at < aside { "clot" } else { "" }}\n")
  result = run("in.csv -l 9:1", with_reasons + rows.join(""))
  expect result.stdout.contains("set aside: {aside}, where agreement allows {allowed}\n")
  expect result.exit_code == if aside > allowed { 3 } else { 0 }
  expect result.stdout.ends_with("At 9, too many materials were set aside to show agreement.\n")
    == (aside > allowed)
}

test "a rerun replaces a reading that's set aside" with scenarios {
  expect_report("rerun", "70:6 126:8% 200:8%", exit_code: 0)
}

test "a mark that's set aside is counted, but isn't near any level" with scenarios {
  expect_report("short_samples", "70:6 126:8% 200:8%", exit_code: 0)
}

test "too many materials set aside is the last reason, and other verdicts stay" with scenarios {
  expect_report("swapped_tubes", "440:10% 70:8 300:10% 126:10% 200:1%", exit_code: 1)
}

test "a row that's set aside counts for neither the rounding nor the ten pairs" with scenarios {
  expect_report("hemolyzed", "4:0.5", exit_code: 0)
}

// A row for a plain model of setting aside. Names vary in case, so that first spellings matter.
fn draw_cells(edit rng: random.Rng, materials: Int) -> List<Text> {
  material = rng.below(materials)
  var cells: List<Text> = ["{if rng.below(2) == 0 { "m" } else { "M" }}{material}"]
  for _ in 0..2 {
    cells.push(match rng.below(40) {
      0 | 1 => ""
      2 => ">500"
      3 => "{100 * material}"
      4 => "{10 * material}.5"
      else => "{10 * material + rng.below(2)}"
    })
  }

  cells
}

// Returns the sections of a report by their titles, without the newline that ends each.
fn sections_of(report: Str) -> Map<Text, Text> {
  var sections = Map<Text, Text>()
  for section in report.trim_end().split_text("\n\n") {
    (title, some(body)) = section.cut('\n') else panic("an empty section")
    sections[title] = body
  }

  sections
}

test "rows that are set aside give the reports of the files without them and without reasons" (
  seed: u16,
) with scenarios {
  var rng = random.new(seed)
  materials = 1 + rng.below(25)
  rows = List.filled_by(2 * materials, _ => draw_cells(edit rng, materials))
  aside = Set.of(List.filled_by(1 + rng.below(3), _ => rng.below(rows.size)))
  var reasoned: Text = with_reasons, without: Text = with_reasons, whole: Text = with_reasons
  var listed = "", names = Set<Text>()
  for at, cells in rows {
    whole.add("{cells.join(",")},\n")
    reasoned.add("{cells.join(",")},{if aside.has(at) { "clot {at}" } else { "" }}\n")
    if not aside.has(at) {
      without.add("{cells.join(",")},\n")
      continue
    }

    shown = cells.map(cell => if cell.is_empty() { "blank" } else { copy cell })
    listed.add("  Line {at + 2}, material {shown[0]} (old {shown[1]}, new {shown[2]}): clot {at}\n")
    if cells[1..].join("") != "" { names.add(cells[0].lower_ascii()) }
  }

  arguments = "in.csv -l 20:3 -l 50:0.3 -l 100:30 --error-ratio 2"
  (actual, plain) = (run(arguments, reasoned), run(arguments, without))
  kept = sections_of(run(arguments, whole).stdout)
  var found = sections_of(actual.stdout), expected = sections_of(plain.stdout)

  // No study here has the 40 pairs that would allow a second material.
  expect found.swap_remove("Set aside")
    == "{listed}  Materials with a reading set aside: {names.size}, where agreement allows 1"
  outcome = kept.keys().last()?.trim_prefix("Conclusion: ") else panic("no conclusion")
  expect found.swap_remove("Bias with nothing set aside")
    == "{kept["Bias (new minus old)"]}\n  With nothing set aside, the result is {outcome}"
  totals = [expected, kept].map(each => copy each["Readings"].lines()[1])
  expected["Readings"] = expected["Readings"].replace(totals[0], totals[1])

  if names.size > 1 and plain.stdout.contains("agrees") {
    title = "Bias (new minus old)"
    expect found[title] == expected[title].replace("agrees", "inconclusive")
    expect actual.exit_code == if plain.exit_code == 1 { 1 } else { 3 }
    found.retain((key, _) => key != title and not key.starts_with("Conclusion"))
    expected.retain((key, _) => key != title and not key.starts_with("Conclusion"))
  } else {
    expect actual.exit_code == plain.exit_code
  }

  expect found == expected
}

const curved_readings: [u8] = embed "../examples/curved.csv"
const curved_report: [u8] = embed "../examples/curved.txt"

test "the README's curved study agrees over a narrower range" with scenarios {
  arguments = "in.csv --level 70:6 --level 126:8% --level 200:8%"
  whole = run(arguments, curved_readings.utf8_lossy())
  expect whole.exit_code == 3 and whole.stdout.contains("The relation is curved")
  expect run("{arguments} --range 40:250", curved_readings.utf8_lossy())
    == CommandResult { exit_code: 0, stdout: curved_report.utf8_lossy() }
}

test "a level beyond the pairs that remain gets no verdict, even inside the range" with scenarios {
  expect_report("curved_and_high", "70:6 126:8% 248:8% 300:8%", exit_code: 1, range: "30:250.0")
}

test "repeats are inside or outside the range together, by their mean" with scenarios {
  expect_report("mean_on_the_end", "0.07:0.03", exit_code: 0, range: "0:0.15")
}

test "a material with no pair is outside by its place, if it has one" with scenarios {
  expect_report("unpaired_places", "-2:1 3:1", exit_code: 0, range: "-10:8")
}

test "the range is on the report even with nothing outside it" with scenarios {
  expect_report("none_outside", "3:1", exit_code: 0, range: "-30:30")
}

test "a range may leave too few pairs for the lines" with scenarios {
  expect_report("two_inside", "1:1", exit_code: 3, range: "0:2")
}

test "a range that isn't a number and a higher one stops the run" with scenarios {
  ends = each("5:5", "40:", ":40", "40", "9:-9", "0:5%", "")
  result = run("in.csv --level 3:1 --range {ends}", golden_text("none_outside.csv"))
  expect result.exit_code == 2 and result.stdout == ""
  expect result.stderr.lines()[0].contains("--range")
}

test "the help lists --range" with scenarios {
  expect run("--help", "").stdout.contains("--range LOW:HIGH")
}

test "the marks of a material outside the range are still in the totals" with scenarios {
  result = run("in.csv -l 11:1 --range 100:200", untidy)
  expect result.exit_code == 3
  expect result.stdout.starts_with("""
    Readings
      Range asked for: 100 to 200, with 3 materials outside it
      0 pairs from 1 material, 0 of them averaged from repeats
      3 readings excluded as beyond range: 1 old, 2 new
      Material c is left out: 1 old reading beyond range, 1 new reading beyond range
      Columns not used: note

    """)
}

// The analyzers match on materials at 1 to 60, each named for its place.
fn sixty_matched() -> Text {
  with_reasons + List.filled_by(60, at => "{at + 1},{at + 1},{at + 1},\n").join("")
}

test "a row that's set aside outside the range stays on the record" with scenarios {
  result = run("in.csv -l 9:1 --range 1:40", sixty_matched() + "50,50,500,slip\n")
  sections = sections_of(result.stdout)
  expect result.exit_code == 0
  expect sections["Set aside"]
    == "  Line 62, material 50 (old 50, new 500): slip\n"
      + "  Materials with a reading set aside: 1, where agreement allows 2"
  expect sections["Bias with nothing set aside"]
    == sections["Bias (new minus old)"]
      + "\n  With nothing set aside, the result is INTERCHANGEABLE"
}

test "a range shrinks the allowance, and hides no material that's set aside" with scenarios {
  (high, allowed) = each((39, 1), (40, 2))
  second = each("6,6,6", "6,600,6", "50,50,50")
  result = run("in.csv -l 9:1 --range 1:{high}", sixty_matched() + "5,5,5,clot\n{second},clot\n")
  expect result.stdout.contains("set aside: 2, where agreement allows {allowed}\n")
  expect result.exit_code == if allowed == 2 { 0 } else { 3 }
}

test "with nothing set aside, materials are placed by all their rows" with scenarios {
  (row, outcome) = each(
    ("6,600,6", "INTERCHANGEABLE"),      // This row takes its material outside.
    ("extra,400,4", "INTERCHANGEABLE"),  // This gives its material a place, which is outside.
    ("41,1,400", "UNDECIDED"),           // This brings its material inside.
  )
  arguments = "in.csv -l 9:1 --range 1:40"
  whole = sections_of(run(arguments, sixty_matched() + "{row},\n").stdout)["Bias (new minus old)"]
  result = run(arguments, sixty_matched() + "{row},slip\n")
  expect result.exit_code == 0 and result.stdout.contains("with 20 materials outside it")
  expect sections_of(result.stdout)["Bias with nothing set aside"]
    == "{whole}\n  With nothing set aside, the result is {outcome}"
}

// The analyzers match from 10 to 600, and the last pair inside the range, at 610, reads 8 high.
test "a range can't hide the nearest pairs or a mark that speak against a level" with scenarios {
  (outside, reason): (Str, Reason?) = each(
    ("611,619", :contradicted),
    ("611,611", none),
    ("621,629", none),
    ("611,>618", :marked),
    ("620,>618", :marked),  // This is exactly as close as the second nearest pair, at 600.
    ("621,>618", none),
    (">500,611", :marked),
    ("615,>618\nnearer,614,614", none),
    ("611,619\nnext,,>618", :marked),
  )
  rows = List.filled_by(60, at => "{at},{10 * (at + 1)},{10 * (at + 1) + at * 7 % 9 - 4}\n")
  result = run("in.csv -l 610:6 --range 0:610", file_of(rows) + "last,610,618\nnext,{outside}\n")
  expect result.exit_code == if reason is none { 0 } else { 3 }
  if reason is some(found) { expect result.stdout.ends_with("At 610, {found.words}.\n") }
}

test "a range can't hide a mark that's as close as the file's second nearest pair" with scenarios {
  expect_report("marked_outside", "42:6 237:8%", exit_code: 3, range: "40:240")
}

test "a material outside the range is no outlier, and doesn't set the rounding" with scenarios {
  arguments = "in.csv -l 140:2 -l 141:2.5 -l 139:1.8 -l 134:1.4 --range 120:160"
  result = run(arguments, golden_text("always_two_high.csv") + "wild,170.1,999\n")
  expect result.stdout.replace("  Range asked for: 120 to 160, with 1 material outside it\n", "")
    == golden_text("always_two_high.txt")
}

// A material on either end of the range has one repeat on each side of it.
test "a range gives the report of the file without the materials outside it, in any units" (
  seed: u16,
  start: i16,
  exponent: Exponent,
) with scenarios {
  var rng = random.new(seed)
  vials = draw_vials(edit rng, start)
  low = Int(start) - 5 + rng.below(30)
  high = low + 1 + rng.below(45)
  is_outside =
    vials.map(vial => (vial.on_old else vial.on_new) is some(place) and not low <= place <= high)
  rows = rows_of(vials, exponent)
  whole = file_of(rows)
  cut = file_of(rows.filter(row => not is_outside[row.cut(',').0.to_int() else panic("no name")]))

  // The cut file has the marks inside the range, so this looks for what only the whole file shows.
  var levels = "-l 1e20:1", marked = "-l 1e20:1", contradicted = "-l 1e20:1"
  marked_outside = List.filled_by(vials.size, at => {
    Vial { ..vials[at], is_marked: vials[at].is_marked and is_outside[at] }
  })

  for level in low..=high {
    option = " -l {level}e{exponent}:2e{exponent}"
    match plain_reason(marked_outside, level, allowed: 2) {
      some(:marked) => marked.add(option)
      some(:contradicted) => contradicted.add(option)
      else => levels.add(option)
    }
  }

  ends = [low, high].map(end => F64.from_decimal(end, exponent).without_exponent())
  outside = is_outside.count(each => each).with_noun("material")
  narrowed = "in.csv --range {low}e{exponent}:{high}e{exponent}"
  (actual, plain) = (run("{narrowed} {levels}", whole), run("in.csv {levels}", cut))
  var expected = plain.stdout.lines().map(line => copy line)
  expected[2] = run("in.csv -l 1:1", whole).stdout.lines()[2]  // This has the totals of marks.
  expected.insert(1, "  Range asked for: {ends.join(" to ")}, with {outside} outside it")
  expect actual == CommandResult { ..plain, stdout: expected.join("\n") + "\n" }
  expect not run("{narrowed} {contradicted}", whole).stdout.contains("agrees")

  // A mark comes before the nearest pairs among the reasons.
  words = run("{narrowed} {marked}", whole).stdout.words().list().join(" ")
  expect not words.contains("agrees") and not words.contains(Reason.contradicted.words)
}

type Beyond = Int where 1 <= it <= 12
type Neighbor = matching | high | marked_pair | marked_old | marked_new
type Neighbors = List<(Beyond, Neighbor)> where it.size <= 4

fn Neighbor.at(self, place: Int) -> Vial {
  Vial {
    on_old: if self is :marked_old { none } else { place },
    on_new: if self is :marked_new { none } else { place + 9 * Int(self is :high) },
    is_marked: self is not :matching | :high,
  }
}

// The analyzers match inside the range, so only the materials beyond its end can object.
test "whatever speaks against a level in the whole file still does with a range" (
  neighbors: Neighbors,
  exponent: Exponent,
) with scenarios {
  side = each(1, -1)
  vials = List.filled_by(21, at => Neighbor.matching.at(10 * at - 100))
    + neighbors.map(((beyond, kind)) => kind.at(side * (100 + beyond)))
  file = file_of(rows_of(vials, exponent))
  for level in [95, 99, 100].map(each => side * each) {
    options = "-l {level}e{exponent}:2e{exponent} --range -100e{exponent}:100e{exponent}"
    result = run("in.csv {options}", file)
    reason = plain_reason(vials, level, allowed: 2)
    expect (result.exit_code == 0) == (reason is none)
    if reason is some(found) { expect result.stdout.ends_with("{found.words}.\n") }
  }
}
