// Words the report that the laboratory reads.
import printf
import unicode
import unicode/wrapping
import ./allowance { AsideCount }
import ./analysis { Analysis, Doubt }
import ./asked_range { AskedRange }
import ./assessment { Assessment }
import ./checks { Check }
import ./comparison { Comparison }
import ./deming { ErrorRatio }
import ./interval { Estimate, Interval }
import ./level { Level }
import ./material { Material, Repeats }
import ./number
import ./outliers { NamedPair }
import ./readings_file { Contents }
import ./selection
import ./study { AsideRow }
import ./verdict { Conclusion, Objection, Verdict }

const advised_pairs = 40  // CLSI EP09 asks for this many in a laboratory's own comparison.

pub fn write(contents: Contents, assessed: Assessment, ratio: ErrorRatio) -> Text uses nothing {
  // What was set aside is on the report, and so is the result without that.
  claim if assessed.aside_count is some(count) {
    result.contains(rows_set_aside(contents.study.aside, count))
  }

  claim if assessed.with_nothing_set_aside is some(whole) {
    result.contains(nothing_set_aside(whole))
  }

  compared = assessed.compared
  var sections: List<Text> = [readings(contents, assessed.asked_range, compared.tested_range)]
  if assessed.aside_count is some(count) {
    sections.push(rows_set_aside(contents.study.aside, count))
  }

  if compared.analysis is some(analysis) and compared.tested_range is some(tested_range) {
    sections.push(fitted_lines(analysis, tested_range, ratio))
    sections.push(checks_made(analysis))
  }

  if not assessed.outliers.is_empty() { sections.push(outliers_named(assessed.outliers)) }
  sections.push(section("Bias (new minus old)", bias_table(compared)))
  if assessed.with_nothing_set_aside is some(whole) { sections.push(nothing_set_aside(whole)) }
  sections.push(conclusion(compared))
  sections.join("\n")
}

fn readings(contents: Contents, asked_range: AskedRange?, tested_range: Interval?) -> Text {
  materials = selection.materials_inside(contents.study, asked_range)
  used = materials.filter(material => material.has_pair())
  repeated = used.count(each => each.on_old.values.size > 1 or each.on_new.values.size > 1)
  excluded = contents.study.excluded()

  var lines: List<Text> = [
    "{used.size.with_noun("pair")} from {materials.size.with_noun("material")}, "
      + "{repeated} of them averaged from repeats",
    "{(excluded.on_old + excluded.on_new).with_noun("reading")} excluded as beyond range: "
      + "{excluded.on_old} old, {excluded.on_new} new",
  ]
  if asked_range is some(range) {
    lines.insert(0, range_asked_for(range, outside: contents.study.materials.size - materials.size))
  }

  lines.append(materials.filter_map(material => remark_on(material)))
  if not contents.unused_columns.is_empty() {
    lines.push("Columns not used: {contents.unused_columns.join(", ")}")
  }

  if tested_range is some(ends) {
    lines.push("Tested range: {exact(ends.low)} to {exact(ends.high)} on the old analyzer")
  }

  if used.size < advised_pairs {
    lines.push("Caution: with fewer than {advised_pairs} pairs, the checks can miss real faults")
  }

  section("Readings", lines)
}

fn range_asked_for(range: AskedRange, outside: Int) -> Text {
  "Range asked for: {exact(range.low)} to {exact(range.high)}, "
    + "with {outside.with_noun("material")} outside it"
}

fn remark_on(material: Material) -> Text? {
  gaps = [gap_in(material.on_old, "old"), gap_in(material.on_new, "new")].filter_map(gap => gap)
  if gaps.is_empty() { return none }
  outcome = if material.has_pair() { "uses its other readings" } else { "is left out" }
  "Material {material.name} {outcome}: {gaps.join(", ")}"
}

fn gap_in(repeats: Repeats, analyzer: Str) -> Text? {
  if repeats.marks > 0 {
    return "{repeats.marks.with_noun("{analyzer} reading")} beyond range"
  }

  if repeats.values.is_empty() { "no {analyzer} reading" } else { none }
}

fn rows_set_aside(rows: [AsideRow], count: AsideCount) -> Text {
  lines = rows.map(row => {
    cells = "old {or_blank(row.old_cell)}, new {or_blank(row.new_cell)}"
    "Line {row.line}, material {row.name} ({cells}): {row.reason}"
  })

  total = "Materials with a reading set aside: {count.materials}, "
    + "where agreement allows {count.allowed}"
  section("Set aside", lines + [total])
}

fn or_blank(cell: Str) -> Text {
  if cell.is_empty() { "blank" } else { cell }
}

fn fitted_lines(analysis: Analysis, tested_range: Interval, ratio: ErrorRatio) -> Text {
  methods = [
    "Passing-Bablok",
    if analysis.weighting is :weighted { "Weighted Deming" } else { "Deming" },
  ]
  fits = [analysis.passing_bablok, analysis.deming]
  intercepts = fits.map(fitted => fitted.estimate(line => line.intercept))
  slopes = fits.map(fitted => fitted.estimate(line => line.slope))

  coarsest = number.places_for(max(tested_range.low.abs(), tested_range.high.abs()), 6)
  intercept_places = places_to_show(intercepts, analysis.noise_scale, at_least: coarsest)
  slope_places = places_to_show(slopes, 1.0, at_least: 4)
  var rows: List<List<Text>> = [["Method", "Intercept", "95% interval", "Slope", "95% interval"]]
  for at, method in methods {
    start: List<Text> = [method]
    rows.push(
      start + line_cells(intercepts[at], intercept_places) + line_cells(slopes[at], slope_places)
    )
  }

  lines = table_lines(rows, [:left, :right, :left, :right])
  note = "Deming takes the ratio of error variances, old to new, to be {exact(ratio)}"
  section("Lines (new = intercept + slope x old)", lines + [note])
}

// Enough decimal places for two digits of each interval's width, or of the value if it has none.
fn places_to_show(estimates: [Estimate], scale: F64, at_least: Int) -> Int {
  var places = at_least
  for each in estimates {
    size = if each.has_no_width(scale) {
      each.value
    } else {
      each.interval.high - each.interval.low
    }

    if size.is_finite() and not number.is_noise(size, scale) {
      places = max(places, number.places_for(size, 2))
    }
  }

  places
}

fn line_cells(estimate: Estimate, places: Int) -> List<Text> {
  [fixed(estimate.value, places), span(estimate.interval, end => fixed(end, places))]
}

fn checks_made(analysis: Analysis) -> Text {
  var lines = table_lines(
    [
      check_row("New readings rise with old", analysis.relation),
      check_row("Curvature, by cusum", analysis.cusum),
      check_row("Curvature, by a quadratic term", analysis.quadratic_term),
      check_row("Scatter grows with concentration", analysis.growing_scatter),
    ],
    [],
  )
  if analysis.growing_scatter.is_found() {
    lines.push(match analysis.weighting {
      :weighted => "Because scatter grows, Deming's line is weighted"
      :ordinary => "Deming's line couldn't be weighted, which needs readings well above 0"
    })
  }

  section("Checks", lines)
}

fn check_row(title: Str, check: Check) -> List<Text> {
  p = check.p_value else return [title, "can't tell"]
  [
    title,
    if check.is_found() { "yes" } else { "not found" },
    if p < 0.001 { "p < 0.001" } else { "p = {fixed(p, 3)}" },
  ]
}

fn outliers_named(named: [NamedPair]) -> Text {
  lines = named.map(each => {
    "Material {each.name}: old {brief(each.pair.on_old)}, new {brief(each.pair.on_new)}"
  })

  section("Outliers (still in the fits)", lines)
}

fn nothing_set_aside(whole: Comparison) -> Text {
  outcome = "With nothing set aside, the result is {describe_conclusion(whole.conclusion)}"
  section("Bias with nothing set aside", bias_table(whole) + [outcome])
}

fn bias_table(compared: Comparison) -> List<Text> {
  var rows: List<List<Text>> = [["Level", "Allowed", "Method", "Bias", "95% interval", "Verdict"]]
  for finding in compared.findings {
    start: List<Text> = [exact(finding.level.value), exact(finding.level.allowed)]
    words: List<Text> = [describe_verdict(finding.verdict)]
    if finding.biases is some(biases) {
      rows.push(start + bias_cells("Passing-Bablok", biases.passing_bablok, finding.level) + words)
      rows.push(List.filled(2, "") + bias_cells("Deming", biases.deming, finding.level))
    } else {
      rows.push(start + ["", "", ""] + words)
    }
  }

  var lines = table_lines(rows, [:right, :right, :left, :right])
  if compared.findings.any(finding => finding.biases is some(biases) and biases.is_widened) {
    lines.push("Caution: an interval with no width was widened, since rounding can hide a bias")
  }

  lines
}

fn bias_cells(method: Str, bias: Estimate, level: Level) -> List<Text> {
  places = level.places()
  [method, signed(bias.value, places), span(bias.interval, end => signed(end, places))]
}

table describe_verdict(verdict: Verdict?) -> Str {
  some(:agrees)       => "agrees"
  some(:differs)      => "differs"
  some(:inconclusive) => "inconclusive"
  none                => "no verdict: outside the tested range"
}

fn conclusion(compared: Comparison) -> Text {
  var reasons = List<Text>()
  if compared.conclusion is :interchangeable {
    reasons.push("At every level named, both intervals fit within the allowed bias.")
  }

  if levels_with(:differs, compared) is some(levels) {
    reasons.push("At {levels}, the bias is larger than allowed.")
  }

  if compared.doubt is some(doubt) {
    reasons.push(describe_doubt(doubt))
  } else if levels_with(:inconclusive, compared) is some(levels) {
    reasons.push("At {levels}, the bias could be either within or beyond what is allowed.")
  }

  for objection in Objection.all {
    if levels_with(:inconclusive, compared, objection) is some(levels) {
      reasons.push("At {levels}, {describe_objection(objection)}.")
    }
  }

  if levels_with(none, compared) is some(levels) {
    reasons.push("The tested range doesn't reach {levels}.")
  }

  lines = reasons.flat_map(each => wrapping.at_spaces(each, 78.0, word => F64(word.char_count())))
  section("Conclusion: {describe_conclusion(compared.conclusion)}", lines)
}

fn levels_with(wanted: Verdict?, compared: Comparison, objection: Objection? = none) -> Text? {
  matching =
    compared.findings.filter(each => each.verdict == wanted and each.objection == objection)
  if matching.is_empty() { return none }
  matching.map(finding => exact(finding.level.value)).join(" and ")
}

table describe_objection(objection: Objection) -> Str {
  :no_pair_near         => "no pair is near enough to show agreement"
  :mark_nearby          => "a nearby material has a reading beyond range"
  :nearest_pairs_differ => "the nearest pairs differ by more than is allowed"
  :too_many_set_aside   => "too many materials were set aside to show agreement"
}

table describe_conclusion(outcome: Conclusion) -> Str {
  :interchangeable     => "INTERCHANGEABLE"
  :not_interchangeable => "NOT INTERCHANGEABLE"
  :undecided           => "UNDECIDED"
}

fn describe_doubt(doubt: Doubt) -> Text {
  match doubt {
    :no_line => "The lines can't be fitted. They need at least three pairs, at different "
      + "concentrations, with new readings that rise with the old."
    :unrelated => "The new readings don't clearly rise with the old, so no line can be trusted. "
      + "Check the pairing, or test more materials over a wider range."
    :curved => "The relation is curved, so the straight lines may misstate the bias. "
      + "Check the calibration, or compare a narrower range."
  }
}

fn span(interval: Interval, show: fn(F64) -> Text) -> Text {
  if not interval.low.is_finite() or not interval.high.is_finite() { return "unbounded" }
  "{show(interval.low)} to {show(interval.high)}"
}

fn exact(value: F64) -> Text { value.without_exponent() }

fn brief(mean: F64) -> Text { exact(number.to_significant(mean, 6)) }

// Rounding first keeps a tiny negative number from showing as -0.00.
fn fixed(value: F64, places: Int) -> Text {
  number.round(value, places, scaled => scaled.round()).to_fixed(max(places, 0))
}

fn signed(value: F64, places: Int) -> Text {
  if value > 0.0 { "+{fixed(value, places)}" } else { fixed(value, places) }
}

fn table_lines(rows: [List<Text>], alignments: [unicode.Align]) -> List<Text> {
  unicode.format_table(rows, alignments).lines().map(line => copy line)
}

// Names from the file can't put control characters on the terminal, or lines in the report.
fn section(title: Str, lines: [Text]) -> Text {
  "{title}\n" + lines.map(line => "  {printf.replace_control_chars(line)}\n").join("")
}
