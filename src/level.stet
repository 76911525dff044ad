// A decision level, with the bias that the laboratory allows there.
import ./interval { Estimate, Interval }
import ./number

// Both are in the old analyzer's units.
pub data Level { value: F64, allowed: F64 } where 0.0 < allowed < F64.infinity()

pub Level is Shown, FromText {
  misfit = "has to be a level and an allowed bias above 0, such as 70:6 or 126:8%"

  fn text(self) -> Text { "{@value}:{@allowed}" }

  fn read(text: Str) -> Level? {
    (before, after) = text.cut(':')
    value = try number.read(before)
    allowed = try read_allowed(try after, value)
    if 0.0 < allowed < F64.infinity() { Level { value, allowed } } else { none }
  }
}

fn read_allowed(text: Str, level: F64) -> F64? {
  percent = text.strip_suffix("%") else return number.read(text)
  allowed = level.abs() * (try number.read(percent)) / 100.0
  number.without_noise(allowed, allowed)
}

// The decimal places of a bias at this level: enough for all the digits of the allowed bias, and
// for at least three.
pub fn Level.places(self) -> Int {
  (_, exponent) = @allowed.decimal_digits() else panic("the allowed bias is finite")
  max(number.places_for(@allowed, 3), -exponent)
}

// Rounds a bias as it will be printed, so that the verdict can go by the very numbers that the
// reader sees. The interval is rounded outward, so rounding can't make it fit.
pub fn Level.round(self, bias: Estimate) -> Estimate {
  // If a rounded end fits, so did the fitted one, to within a ten-millionth of the allowed bias.
  claim if -@allowed <= result.interval.low { -@allowed <= bias.interval.low + @allowed * 1e-7 }
  claim if result.interval.high <= @allowed { bias.interval.high - @allowed * 1e-7 <= @allowed }

  // Neither end moves inward by more than that.
  claim not result.interval.low > bias.interval.low + @allowed * 1e-7
  claim not result.interval.high < bias.interval.high - @allowed * 1e-7

  // Readings in tenths often put an end exactly on the limit. This share of the last digit is
  // ignored, so that the error of floats doesn't decide those cases.
  slack = 1e-6
  places = @places()
  low = number.round(bias.interval.low, places, scaled => (scaled + slack).floor())
  high = number.round(bias.interval.high, places, scaled => (scaled - slack).ceil())

  // The slack is at most a tenth of this. So it only comes into play for an end that's so large
  // that a float has no digits to spare, or if the rounding above is wrong.
  leeway = @allowed * 1e-7
  Estimate {
    value: number.round(bias.value, places, scaled => scaled.round()),
    interval: Interval {
      low: min(low, bias.interval.low + leeway),
      high: max(high, bias.interval.high - leeway),
    },
  }
}
