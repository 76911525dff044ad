// Works out all that the report says of a study.
import ./allowance { AsideCount }
import ./asked_range { AskedRange }
import ./comparison { Comparison }
import ./deming { ErrorRatio }
import ./level { Level }
import ./outliers { NamedPair }
import ./selection
import ./study { Study }
import ./summary { summarize }

pub data Assessment {
  asked_range: AskedRange?,
  aside_count: AsideCount?,
  compared: Comparison,
  outliers: List<NamedPair>,
  with_nothing_set_aside: Comparison?,  // This is only shown, and decides nothing.
}

pub fn assess(
  study: Study,
  levels: [Level],
  ratio: ErrorRatio,
  asked_range: AskedRange?,
) -> Assessment uses nothing {
  claim identical(result.asked_range, asked_range)
  claim result.aside_count == allowance.aside_count(study, asked_range)

  // The verdicts come from the study alone, whichever outliers are named.
  claim identical(result.compared, comparison.compare(summarize(study, asked_range), levels, ratio))

  // Whenever a row is set aside, there's also the comparison that keeps it.
  claim (result.with_nothing_set_aside is none) == study.aside.is_empty()
  claim if result.with_nothing_set_aside is some(whole) {
    identical(
      whole,
      comparison.compare(summarize(study.with_nothing_set_aside(), asked_range), levels, ratio),
    )
  }

  summary = summarize(study, asked_range)
  compared = comparison.compare(summary, levels, ratio)
  named: List<NamedPair> = if compared.analysis is some(analysis) {
    materials = selection.materials_inside(study, asked_range)
    outliers.find(materials, analysis.passing_bablok.line, summary.rounding)
  } else {
    []
  }

  with_nothing_set_aside: Comparison? = if study.aside.is_empty() {
    none
  } else {
    comparison.compare(summarize(study.with_nothing_set_aside(), asked_range), levels, ratio)
  }

  Assessment {
    asked_range,
    aside_count: summary.aside_count,
    compared,
    outliers: named,
    with_nothing_set_aside,
  }
}
