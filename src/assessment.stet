// Works out all that the report says of a study.
import ./comparison { Comparison }
import ./deming { ErrorRatio }
import ./level { Level }
import ./outliers { NamedPair }
import ./study { Study }

pub data Assessment { compared: Comparison, outliers: List<NamedPair> }

pub fn assess(gathered: Study, levels: [Level], ratio: ErrorRatio) -> Assessment uses nothing {
  // The verdicts come from the study alone, whichever outliers are named.
  claim identical(result.compared, comparison.compare(gathered.summary(), levels, ratio))

  summary = gathered.summary()
  compared = comparison.compare(summary, levels, ratio)
  named: List<NamedPair> = if compared.analysis is some(analysis) {
    outliers.find(gathered.materials.values(), analysis.passing_bablok.line, summary.rounding)
  } else {
    []
  }

  Assessment { compared, outliers: named }
}
