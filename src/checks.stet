// Checks of what the lines take for granted.
import ./line { Line }
import ./number
import ./statistics
import ./study { Pair }

// A significance test, which finds something if its p-value is below the threshold. It has no
// p-value if the pairs give it nothing to go on.
pub data Check { p_value: F64?, threshold: F64 }

pub fn Check.is_found(self) -> Bool { @p_value is some(p) and p < @threshold }

// Do the new readings rise with the old? If not, a line can pass through a level by accident, as
// that of an analyzer that's stuck on one number does.
pub fn relation(pairs: [Pair]) -> Check {
  olds = pairs.map(pair => pair.on_old)
  news = pairs.map(pair => pair.on_new)
  Check { p_value: statistics.chance_of_rise(olds, news), threshold: 0.05 }
}

// Do the pairs lie farther from the line at higher concentrations?
pub fn growing_scatter(pairs: [Pair], line: Line) -> Check {
  distances = residuals(pairs, line).map(residual => residual.abs())
  concentrations = pairs.map(pair => concentration(pair))
  Check { p_value: statistics.chance_of_rise(concentrations, distances), threshold: 0.05 }
}

// This uses both readings, since one analyzer's reading shares its error with the residual.
fn concentration(pair: Pair) -> F64 {
  number.without_noise((pair.on_old + pair.on_new) / 2.0, pair.magnitude())
}

// Ranks and signs would make much of the error of floats, so it's rounded away.
fn residuals(pairs: [Pair], line: Line) -> List<F64> {
  scale = pairs.map(pair => pair.magnitude()).max() else return []
  places = number.places_for(scale, 11)
  pairs.map(pair => {
    number.round(
      pair.on_new - pair.on_old - line.bias_at(pair.on_old),
      places,
      each => each.round(),
    )
  })
}
