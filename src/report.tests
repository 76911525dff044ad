import random
import ./comparison
import ./helpers { Analyzers, summary_of }
import ./pair { Pair }

type Decades = Int where 1 <= it <= 8
type Power = Int where -6 <= it <= 6

// What's printed is within a twentieth of the interval's width, so that it tells the same story.
// Ends that match to 11 digits of the scale tie (NOTES.md), and then it's a twentieth of the value.
fn expect_shown(words: [Str], estimate: Estimate, scale: F64) {
  [value, low, "to", high] = words else panic("not an estimate")
  ends = estimate.interval
  width = ends.high - ends.low
  size = if width <= 1e-11 * scale { estimate.value.abs() } else { width }
  for (word, fitted) in [(value, estimate.value), (low, ends.low), (high, ends.high)] {
    expect word.to_float() is some(shown) and (shown - fitted).abs() <= size / 20.0
  }
}

fn check_table(decades: Decades, power: Power, is_proportional: Bool, seed: u16) {
  var rng = random.new(seed), pairs = List<Pair>()
  unit = 10.0.powi(power)
  for at in 0..12 {
    truth = unit * 10.0.pow(F64(decades * at) / 11.0)
    deviation = 0.02 * if is_proportional { truth } else { unit }
    pairs.push(Pair { on_old: truth, on_new: truth + 0.2 * unit + deviation * rng.normal() })
  }

  expect_table(pairs, scale: pairs[11].magnitude())
}

fn expect_table(pairs: [Pair], scale: F64) {
  compared = comparison.compare(summary_of(pairs), [], 1.0)
  (some(analysis), some(tested_range)) =
    (compared.analysis, compared.tested_range) else panic("no lines")
  table_text = fitted_lines(analysis, tested_range, 1.0)
  for at, fitted in [analysis.passing_bablok, analysis.deming] {
    words = table_text.lines()[2 + at].words().list()
    numbers = words.last_items(8)
    expect_shown(numbers[..4], fitted.estimate(line => line.intercept), scale)
    expect_shown(numbers[4..], fitted.estimate(line => line.slope), 1.0)
  }
}

test "the table of lines shows each interval, for any range and units" (
  decades: Decades,
  power: Power,
  is_proportional: Bool,
  seed: u16,
) {
  check_table(decades, power, is_proportional, seed)
}

test "an intercept is still shown if its ends tie beside the largest reading" {
  check_table(decades: 8, power: 0, is_proportional: false, seed: 58681)
}

test "a stray reading doesn't round the intercepts away" {
  pairs = Analyzers { intercept: 0.4, noise: 0.1 }.measure(20, seed: 1)
  expect_table(pairs + [Pair { on_old: 10.0.powi(each(6..=30)), on_new: 100.0 }], scale: 420.0)
}

test "an estimate with no width shows its value, but not the error of floats" {
  (value, places) = each((0.4, 2), (3e-11, 0))
  exactly = Estimate { value, interval: Interval { low: value, high: value + 1e-11 } }
  expect places_to_show([exactly], 200_000.0, at_least: 0) == places
}
