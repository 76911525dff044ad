// Works out all that the report says of a study.
import ./comparison { Comparison }
import ./deming { ErrorRatio }
import ./level { Level }
import ./outliers { NamedPair }
import ./range { Range }
import ./study { Study }

pub data Assessment {
  asked: Range?,
  compared: Comparison,
  outliers: List<NamedPair>,
  with_nothing_set_aside: Comparison?,  // This is only shown, and decides nothing.
}

pub fn assess(gathered: Study, levels: [Level], ratio: ErrorRatio, asked: Range?) -> Assessment
    uses nothing {
  claim identical(result.asked, asked)

  // The verdicts come from the study alone, whichever outliers are named.
  claim identical(result.compared, comparison.compare(gathered.summary(asked), levels, ratio))

  // Whenever a row is set aside, there's also the comparison that keeps it.
  claim (result.with_nothing_set_aside is none) == gathered.aside.is_empty()
  claim if result.with_nothing_set_aside is some(whole) {
    identical(
      whole,
      comparison.compare(gathered.with_nothing_set_aside().summary(asked), levels, ratio),
    )
  }

  summary = gathered.summary(asked)
  compared = comparison.compare(summary, levels, ratio)
  named: List<NamedPair> = if compared.analysis is some(analysis) {
    outliers.find(gathered.inside(asked), analysis.passing_bablok.line, summary.rounding)
  } else {
    []
  }

  with_nothing_set_aside: Comparison? = if gathered.aside.is_empty() {
    none
  } else {
    comparison.compare(gathered.with_nothing_set_aside().summary(asked), levels, ratio)
  }

  Assessment { asked, compared, outliers: named, with_nothing_set_aside }
}
