// Compares the analyzers: fits both lines, and judges each level.
import ./checks { Check }
import ./deming { ErrorRatio, Weighting }
import ./fit { Fit }
import ./interval { Estimate, Interval }
import ./level { Level }
import ./nearby
import ./noise
import ./number { Rounding }
import ./pair { Pair }
import ./passing_bablok
import ./summary { Summary }
import ./verdict { Conclusion, Objection, Verdict }

pub data Analysis {
  passing_bablok: Fit,
  deming: Fit,
  weighting: Weighting,
  relation: Check,
  growing_scatter: Check,
  cusum: Check,
  quadratic_term: Check,
  noise_scale: F64,  // The lines have the error that floats make in numbers this large.
}

// A reason not to trust the intervals. With any of these, no level agrees or differs.
pub type Doubt = no_line | unrelated | curved

// The estimates as they're printed and judged. `is_widened` says whether either had no width as it
// was fitted.
pub data Biases { passing_bablok: Estimate, deming: Estimate, is_widened: Bool }

// A level outside the tested range has neither biases nor a verdict.
pub data Finding { level: Level, biases: Biases?, verdict: Verdict?, objection: Objection? = none }

pub data Comparison {
  tested_range: Interval?,
  analysis: Analysis?,
  doubt: Doubt?,
  findings: List<Finding>,
  conclusion: Conclusion,
}

spec fn fits(bias: Estimate, level: Level) -> Bool {
  -level.allowed <= bias.interval.low <= bias.interval.high <= level.allowed
}

spec fn both_fit(finding: Finding) -> Bool {
  finding.biases is some(biases)
    and fits(biases.passing_bablok, finding.level)
    and fits(biases.deming, finding.level)
}

spec fn is_borne_out(level: Level, summary: Summary) -> Bool {
  tested_range_of(summary.inside.pairs) is some(tested_range)
    and nearby.has_pair_near(level, summary.inside.pairs, tested_range)
    and not nearby.has_mark_near(level, summary)
    and not nearby.is_contradicted(level, summary)
}

spec fn has_too_many_aside(summary: Summary) -> Bool {
  summary.aside_count is some(count) and count.materials > count.allowed
}

spec fn are_beyond(biases: Biases, level: Level) -> Bool {
  (first, second) = (biases.passing_bablok.interval, biases.deming.interval)
  (first.low > level.allowed and second.low > level.allowed)
    or (first.high < -level.allowed and second.high < -level.allowed)
}

spec fn is_significant(check: Check) -> Bool { check.p_value is some(p) and p < 0.05 }

spec fn fits_unrounded(bias: Estimate, level: Level) -> Bool {
  leeway = level.allowed * 1e-7
  -level.allowed <= bias.interval.low + leeway and bias.interval.high - leeway <= level.allowed
}

spec fn is_tested(level: Level, pairs: [Pair]) -> Bool {
  pairs.any(pair => pair.on_old <= level.value) and pairs.any(pair => pair.on_old >= level.value)
}

spec fn has_checks_of(pairs: [Pair], lines: Analysis) -> Bool {
  line = lines.passing_bablok.line
  identical(lines.relation, checks.relation(pairs))
    and identical(lines.growing_scatter, checks.growing_scatter(pairs, line))
    and identical(lines.cusum, checks.cusum(pairs, line))
    and identical(lines.quadratic_term, checks.quadratic_term(pairs, line, lines.weighting))
}

// The bias that a fit gives at a level, before any rounding.
fn fitted_bias(fitted: Fit, level: Level) -> Estimate {
  fitted.estimate(line => line.intercept + (line.slope - 1.0) * level.value)
}

// A fitted bias, with half of the readings' rounding added at each end if it has no width, and then
// rounded.
spec fn judged_bias(fitted: Fit, level: Level, summary: Summary, lines: Analysis) -> Estimate {
  bias = fitted_bias(fitted, level)
  scale =
    max(noise.interval_scale(summary.inside.pairs, lines.passing_bablok.line), level.value.abs())
  if not bias.has_no_width(scale, summary.rounding.false_width()) { return level.round(bias) }
  low = bias.interval.low - summary.rounding.step / 2.0
  high = bias.interval.high + summary.rounding.step / 2.0
  level.round(Estimate { value: bias.value, interval: Interval { low, high } })
}

pub fn compare(summary: Summary, levels: [Level], ratio: ErrorRatio) -> Comparison uses nothing {
  // Every level that was named gets a finding, in order.
  claim result.findings.size == levels.size
  claim every at, finding in result.findings { identical(finding.level, levels[at]) }

  // Exactly when a level agrees, and exactly when it differs.
  claim every finding in result.findings {
    (finding.verdict == :agrees)
      == (result.doubt is none
        and both_fit(finding)
        and is_borne_out(finding.level, summary)
        and not has_too_many_aside(summary))
  }

  claim every finding in result.findings {
    (finding.verdict == :differs)
      == (result.doubt is none
        and finding.biases is some(biases)
        and are_beyond(biases, finding.level))
  }

  // A level has an objection exactly when nothing else keeps it from agreeing.
  claim every finding in result.findings {
    (finding.objection is not none)
      == (result.doubt is none and both_fit(finding) and finding.verdict == :inconclusive)
  }

  // What was set aside is the reason only if the nearby materials give none.
  claim every finding in result.findings {
    (finding.objection == :too_many_set_aside)
      == (finding.objection is not none and is_borne_out(finding.level, summary))
  }

  // The lines are the ones that these pairs give, and every tested level has their biases.
  claim if result.analysis is some(lines) {
    identical(passing_bablok.fit(summary.inside.pairs), some(lines.passing_bablok))
      and identical(deming.fit(summary.inside.pairs, ratio, lines.weighting), some(lines.deming))
  }

  claim every finding in result.findings {
    (finding.biases is not none)
      == (is_tested(finding.level, summary.inside.pairs) and result.analysis is not none)
  }

  claim every finding in result.findings {
    if finding.biases is some(biases) and result.analysis is some(lines) {
      identical(
        biases.passing_bablok,
        judged_bias(lines.passing_bablok, finding.level, summary, lines),
      ) and identical(biases.deming, judged_bias(lines.deming, finding.level, summary, lines))
    }
  }

  // The harm: agreement that only rounding brought about.
  claim every finding in result.findings {
    if finding.verdict == :agrees and result.analysis is some(lines) {
      fits_unrounded(fitted_bias(lines.passing_bablok, finding.level), finding.level)
        and fits_unrounded(fitted_bias(lines.deming, finding.level), finding.level)
    }
  }

  // A level gets a verdict exactly when it was tested.
  claim every finding in result.findings {
    (finding.verdict is not none) == is_tested(finding.level, summary.inside.pairs)
  }

  claim (result.conclusion is :interchangeable)
    == (levels.size > 0 and every finding in result.findings { finding.verdict == :agrees })
  claim (result.conclusion is :not_interchangeable)
    == any finding in result.findings { finding.verdict == :differs }
  claim if result.doubt is not none { result.conclusion is :undecided }
  claim if result.analysis is some(checked) {
    if checked.cusum.is_found() or checked.quadratic_term.is_found() { result.doubt is not none }
  }

  // Verdicts are withheld only for want of a line, or for what the checks find in these pairs.
  claim if passing_bablok.fit(summary.inside.pairs) is not none
      and deming.fit(summary.inside.pairs, ratio, :ordinary) is not none {
    result.analysis is not none
  }

  claim (result.doubt is none)
    == (result.analysis is some(lines)
      and is_significant(lines.relation)
      and not is_significant(lines.cusum)
      and not is_significant(lines.quadratic_term))

  claim if result.analysis is some(lines) { has_checks_of(summary.inside.pairs, lines) }

  // Deming's line is weighted exactly when scatter grows and weights can be used.
  claim if result.analysis is some(lines) {
    (lines.weighting is :weighted)
      == (is_significant(lines.growing_scatter)
        and deming.fit(summary.inside.pairs, ratio, :weighted) is not none)
  }

  analysis = analyze(summary.inside.pairs, ratio)
  doubt = doubt_about(analysis)
  findings = levels.map(level => find(level, summary, analysis, doubt))
  conclusion = verdict.conclude(findings.map(finding => finding.verdict))
  Comparison {
    tested_range: tested_range_of(summary.inside.pairs),
    analysis,
    doubt,
    findings,
    conclusion,
  }
}

fn analyze(pairs: [Pair], ratio: ErrorRatio) -> Analysis? {
  robust = try passing_bablok.fit(pairs)
  growing_scatter = checks.growing_scatter(pairs, robust.line)
  (weighting, deming_fit) = try fit_deming(pairs, ratio, growing_scatter)
  Analysis {
    passing_bablok: robust,
    deming: deming_fit,
    weighting,
    relation: checks.relation(pairs),
    growing_scatter,
    cusum: checks.cusum(pairs, robust.line),
    quadratic_term: checks.quadratic_term(pairs, robust.line, weighting),
    noise_scale: noise.interval_scale(pairs, robust.line),
  }
}

// Where weights can't be used, the ordinary line is less precise, but its jackknife still holds.
fn fit_deming(pairs: [Pair], ratio: ErrorRatio, growing_scatter: Check) -> (Weighting, Fit)? {
  if growing_scatter.is_found() and deming.fit(pairs, ratio, :weighted) is some(weighted) {
    return (:weighted, weighted)
  }

  (:ordinary, try deming.fit(pairs, ratio, :ordinary))
}

fn doubt_about(analysis: Analysis?) -> Doubt? {
  checked = analysis else return :no_line
  if not checked.relation.is_found() { return :unrelated }
  if checked.cusum.is_found() or checked.quadratic_term.is_found() { return :curved }
  none
}

// Decision levels were set with the old analyzer, so the range is in its readings.
fn tested_range_of(pairs: [Pair]) -> Interval? {
  readings = pairs.map(pair => pair.on_old)
  Interval { low: try readings.min(), high: try readings.max() }
}

fn find(level: Level, summary: Summary, analysis: Analysis?, doubt: Doubt?) -> Finding {
  claim (result.biases is not none)
    == (is_tested(level, summary.inside.pairs) and analysis is not none)
  claim if result.verdict == :agrees and analysis is some(fitted) {
    fits_unrounded(fitted_bias(fitted.passing_bablok, level), level)
      and fits_unrounded(fitted_bias(fitted.deming, level), level)
  }

  untested = Finding { level, biases: none, verdict: none }
  tested_range = tested_range_of(summary.inside.pairs) else return untested
  if not tested_range.has(level.value) { return untested }
  lines = analysis else return Finding { level, biases: none, verdict: :inconclusive }

  (robust, least_squares) = (bias_at(level, lines.passing_bablok), bias_at(level, lines.deming))
  scale = max(lines.noise_scale, level.value.abs())
  false_width = summary.rounding.false_width()
  biases = Biases {
    passing_bablok: as_printed(robust, level, scale, summary.rounding),
    deming: as_printed(least_squares, level, scale, summary.rounding),
    is_widened: robust.has_no_width(scale, false_width)
      or least_squares.has_no_width(scale, false_width),
  }

  if doubt is not none { return Finding { level, biases, verdict: :inconclusive } }
  intervals = [biases.passing_bablok.interval, biases.deming.interval]
  judged = verdict.judge(intervals, level.allowed)
  if judged is :agrees and objection_to(level, summary, tested_range) is some(objection) {
    return Finding { level, biases, verdict: :inconclusive, objection }
  }

  Finding { level, biases, verdict: judged }
}

fn objection_to(level: Level, summary: Summary, tested_range: Interval) -> Objection? {
  if nearby.objection(level, summary, tested_range) is some(objection) { return objection }
  count = try summary.aside_count
  if count.materials > count.allowed { :too_many_set_aside } else { none }
}

fn bias_at(level: Level, fitted: Fit) -> Estimate {
  fitted.estimate(line => line.bias_at(level.value))
}

// An interval with no width gets half of the readings' rounding at each end. Repeats don't reveal a
// bias that small, since they may all be rounded the same way.
fn as_printed(bias: Estimate, level: Level, scale: F64, rounding: Rounding) -> Estimate {
  claim if fits(result, level) { fits_unrounded(bias, level) }

  if not bias.has_no_width(scale, rounding.false_width()) { return level.round(bias) }
  wider = bias.widened(rounding.step / 2.0)
  prove if fits_unrounded(wider, level) { fits_unrounded(bias, level) }
  level.round(wider)
}
