// Compares the analyzers: judges each level by its biases, and draws the conclusion.
import ./analysis { Analysis, Doubt, analyze, doubt_about }
import ./biases { Biases, biases_at, fits, fits_unrounded, fitted_bias, judged_bias }
import ./checks { Check }
import ./deming { ErrorRatio }
import ./interval { Interval }
import ./level { Level }
import ./nearby
import ./pair { Pair }
import ./passing_bablok
import ./summary { Summary }
import ./verdict { Conclusion, Objection, Verdict }

// A level outside the tested range has neither biases nor a verdict.
pub data Finding { level: Level, biases: Biases?, verdict: Verdict?, objection: Objection? = none }

pub data Comparison {
  tested_range: Interval?,
  analysis: Analysis?,
  doubt: Doubt?,
  findings: List<Finding>,
  conclusion: Conclusion,
}

spec fn is_significant(check: Check) -> Bool { check.p_value is some(p) and p < 0.05 }

spec fn has_checks_of(pairs: [Pair], lines: Analysis) -> Bool {
  line = lines.passing_bablok.line
  identical(lines.relation, checks.relation(pairs))
    and identical(lines.growing_scatter, checks.growing_scatter(pairs, line))
    and identical(lines.cusum, checks.cusum(pairs, line))
    and identical(lines.quadratic_term, checks.quadratic_term(pairs, line, lines.weighting))
}

spec fn is_tested(level: Level, pairs: [Pair]) -> Bool {
  pairs.any(pair => pair.on_old <= level.value) and pairs.any(pair => pair.on_old >= level.value)
}

spec fn both_fit(finding: Finding) -> Bool {
  finding.biases is some(biases)
    and fits(biases.passing_bablok, finding.level)
    and fits(biases.deming, finding.level)
}

spec fn are_beyond(biases: Biases, level: Level) -> Bool {
  (first, second) = (biases.passing_bablok.interval, biases.deming.interval)
  (first.low > level.allowed and second.low > level.allowed)
    or (first.high < -level.allowed and second.high < -level.allowed)
}

spec fn is_borne_out(level: Level, summary: Summary) -> Bool {
  tested_range_of(summary.inside.pairs) is some(tested_range)
    and nearby.has_pair_near(level, summary.inside.pairs, tested_range)
    and not nearby.has_mark_near(level, summary)
    and not nearby.is_contradicted(level, summary)
}

spec fn has_too_many_aside(summary: Summary) -> Bool {
  summary.aside_count is some(count) and count.materials > count.allowed
}

pub fn compare(summary: Summary, levels: [Level], ratio: ErrorRatio) -> Comparison uses nothing {
  // The lines are the ones that the pairs give, and are there whenever they can be fitted. Deming's
  // is weighted exactly when scatter grows and weights can be used.
  claim if result.analysis is some(lines) {
    identical(passing_bablok.fit(summary.inside.pairs), some(lines.passing_bablok))
      and identical(deming.fit(summary.inside.pairs, ratio, lines.weighting), some(lines.deming))
  }

  claim if passing_bablok.fit(summary.inside.pairs) is not none
      and deming.fit(summary.inside.pairs, ratio, :ordinary) is not none {
    result.analysis is not none
  }

  claim if result.analysis is some(lines) {
    (lines.weighting is :weighted)
      == (is_significant(lines.growing_scatter)
        and deming.fit(summary.inside.pairs, ratio, :weighted) is not none)
  }

  // Verdicts are withheld only for want of a line, or for what the checks find in those pairs.
  claim if result.analysis is some(lines) { has_checks_of(summary.inside.pairs, lines) }
  claim (result.doubt is none)
    == (result.analysis is some(lines)
      and is_significant(lines.relation)
      and not is_significant(lines.cusum)
      and not is_significant(lines.quadratic_term))

  // Every level that was named gets a finding, in order.
  claim result.findings.size == levels.size
  claim every at, finding in result.findings { identical(finding.level, levels[at]) }

  // Every tested level has the lines' biases.
  claim every finding in result.findings {
    (finding.biases is not none)
      == (is_tested(finding.level, summary.inside.pairs) and result.analysis is not none)
  }

  claim every finding in result.findings {
    if finding.biases is some(biases) and result.analysis is some(lines) {
      identical(
        biases.passing_bablok,
        judged_bias(lines.passing_bablok, finding.level, summary, lines),
      ) and identical(biases.deming, judged_bias(lines.deming, finding.level, summary, lines))
    }
  }

  // A level gets a verdict exactly when it was tested, and these say exactly which.
  claim every finding in result.findings {
    (finding.verdict is not none) == is_tested(finding.level, summary.inside.pairs)
  }

  claim every finding in result.findings {
    (finding.verdict == :agrees)
      == (result.doubt is none
        and both_fit(finding)
        and is_borne_out(finding.level, summary)
        and not has_too_many_aside(summary))
  }

  claim every finding in result.findings {
    (finding.verdict == :differs)
      == (result.doubt is none
        and finding.biases is some(biases)
        and are_beyond(biases, finding.level))
  }

  // The harm: agreement that only rounding brought about.
  claim every finding in result.findings {
    if finding.verdict == :agrees and result.analysis is some(lines) {
      fits_unrounded(fitted_bias(lines.passing_bablok, finding.level), finding.level)
        and fits_unrounded(fitted_bias(lines.deming, finding.level), finding.level)
    }
  }

  // A level has an objection exactly when nothing else keeps it from agreeing. What was set aside
  // is the reason only if the nearby materials give none.
  claim every finding in result.findings {
    (finding.objection is not none)
      == (result.doubt is none and both_fit(finding) and finding.verdict == :inconclusive)
  }

  claim every finding in result.findings {
    (finding.objection == :too_many_set_aside)
      == (finding.objection is not none and is_borne_out(finding.level, summary))
  }

  // The conclusion follows from the verdicts.
  claim (result.conclusion is :interchangeable)
    == (levels.size > 0 and every finding in result.findings { finding.verdict == :agrees })
  claim (result.conclusion is :not_interchangeable)
    == any finding in result.findings { finding.verdict == :differs }
  claim if result.doubt is not none { result.conclusion is :undecided }

  analysis = analyze(summary.inside.pairs, ratio)
  doubt = doubt_about(analysis)
  findings = levels.map(level => find(level, summary, analysis, doubt))
  conclusion = verdict.conclude(findings.map(finding => finding.verdict))
  tested_range = tested_range_of(summary.inside.pairs)
  Comparison { tested_range, analysis, doubt, findings, conclusion }
}

// Decision levels were set with the old analyzer, so the range is in its readings.
fn tested_range_of(pairs: [Pair]) -> Interval? {
  readings = pairs.map(pair => pair.on_old)
  Interval { low: try readings.min(), high: try readings.max() }
}

fn find(level: Level, summary: Summary, analysis: Analysis?, doubt: Doubt?) -> Finding {
  claim (result.biases is not none)
    == (is_tested(level, summary.inside.pairs) and analysis is not none)
  claim if result.verdict == :agrees and analysis is some(fitted) {
    fits_unrounded(fitted_bias(fitted.passing_bablok, level), level)
      and fits_unrounded(fitted_bias(fitted.deming, level), level)
  }

  untested = Finding { level, biases: none, verdict: none }
  tested_range = tested_range_of(summary.inside.pairs) else return untested
  if not tested_range.has(level.value) { return untested }
  lines = analysis else return Finding { level, biases: none, verdict: :inconclusive }

  biases = biases_at(level, lines, summary.rounding)
  if doubt is not none { return Finding { level, biases, verdict: :inconclusive } }
  intervals = [biases.passing_bablok.interval, biases.deming.interval]
  judged = verdict.judge(intervals, level.allowed)
  if judged is :agrees and objection_to(level, summary, tested_range) is some(objection) {
    return Finding { level, biases, verdict: :inconclusive, objection }
  }

  Finding { level, biases, verdict: judged }
}

fn objection_to(level: Level, summary: Summary, tested_range: Interval) -> Objection? {
  if nearby.objection(level, summary, tested_range) is some(objection) { return objection }
  count = try summary.aside_count
  if count.materials > count.allowed { :too_many_set_aside } else { none }
}
