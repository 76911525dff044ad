// What the tests of several modules share.
import random
import ./number { Rounding }
import ./pair { Pair }
import ./study { Study }
import ./summary { Evidence, Summary, summarize }

// Each row ends with its own line feed.
pub fn file_of(rows: [Text]) -> Text { "material,old,new\n" + rows.join("") }

// The header of a file that can set rows aside.
pub const with_reasons = "material,old,new,set aside\n"

pub fn pairs_of(points: [(F64, F64)]) -> List<Pair> {
  points.map(((on_old, on_new)) => Pair { on_old, on_new })
}

pub fn pairs_in(study: Study) -> List<Pair> { summarize(study, none).inside.pairs }

// A study of just these pairs, which have no repeats.
pub fn summary_of(pairs: [Pair]) -> Summary {
  step = pairs.first()?.step else 0.0
  evidence = Evidence { pairs, marked_places: [] }
  Summary { inside: evidence, whole_file: evidence, rounding: Rounding { step, last_digit: step } }
}

// How simulated analyzers behave. Each one's standard deviation is `noise`, plus `relative_noise`
// times the concentration. The new one reads `bend` lower at both ends than in the middle.
pub data Analyzers {
  intercept: F64 = 0.0,
  slope: F64 = 1.0,
  bend: F64 = 0.0,
  noise: F64 = 0.0,
  relative_noise: F64 = 0.0,
}

// Measures materials whose concentrations are evenly spread from 20 to 420.
pub fn Analyzers.measure(self, count: Int, seed: Int) -> List<Pair> {
  var rng = random.new(seed), pairs = List<Pair>()
  for at in 0..count {
    truth = 20.0 + 400.0 * F64(at) / F64(count - 1)
    deviation = @noise + @relative_noise * truth
    response = @intercept + @slope * truth - @bend * ((truth - 220.0) / 200.0).powi(2)
    pairs.push(Pair {
      on_old: truth + deviation * rng.normal(),
      on_new: response + deviation * rng.normal(),
    })
  }

  pairs
}

// Measures sodium from 130 to 150, on analyzers that report whole numbers. The new one reads `bias`
// higher at 140, and each one's standard deviation is `noise` before the rounding.
pub fn sodium(count: Int, seed: Int, bias: F64, noise: F64, slope: F64 = 1.0) -> List<Pair> {
  var rng = random.new(seed), pairs = List<Pair>()
  for _ in 0..count {
    truth = 130.0 + 20.0 * rng.float()
    response = 140.0 + bias + slope * (truth - 140.0)
    pairs.push(Pair {
      on_old: (truth + noise * rng.normal()).round(),
      on_new: (response + noise * rng.normal()).round(),
      step: 1.0,
    })
  }

  pairs
}
