// Checks of what the lines take for granted.
import ./deming { Weighting }
import ./line { Line }
import ./number
import ./parabola
import ./statistics
import ./study { Pair }

const significance = 0.05

// A significance test. It has no p-value if the pairs give it nothing to go on.
pub data Check { p_value: F64? }

pub fn Check.is_found(self) -> Bool { @p_value is some(p) and p < significance }

// Do the new readings rise with the old? If not, a line can pass through a level by accident, as
// that of an analyzer that's stuck on one number does.
pub fn relation(pairs: [Pair]) -> Check {
  olds = pairs.map(pair => pair.on_old)
  news = pairs.map(pair => pair.on_new)
  Check { p_value: statistics.chance_of_rise(olds, news) }
}

// Do the pairs lie farther from the line at higher concentrations?
pub fn growing_scatter(pairs: [Pair], line: Line) -> Check {
  distances = residuals(pairs, line).map(residual => residual.abs())
  concentrations = pairs.map(pair => concentration(pair))
  Check { p_value: statistics.chance_of_rise(concentrations, distances) }
}

// Passing and Bablok's test of linearity. Walking along the line, do the pairs stay on one side of
// it for too long? It sees a curve of any shape, but hardly ever with fewer than 30 pairs.
pub fn cusum(pairs: [Pair], line: Line) -> Check {
  resolution = finest_gap(pairs)
  var steps = List<(F64, F64)>()
  for at, residual in residuals(pairs, line) {
    // Rounded readings fall in rows beside a straight line, which would look like long runs. So a
    // pair that's within one rounding step counts as on the line.
    if residual.abs() < 1.5 * resolution { continue }
    along = pairs[at].on_old + line.slope * pairs[at].on_new
    steps.push((number.without_noise(along, along), residual))
  }

  above = F64(steps.count(step => step.1 > 0.0))
  below = F64(steps.count(step => step.1 < 0.0))
  if above == 0.0 or below == 0.0 { return Check { p_value: 1.0 } }

  steps.sort()
  var sum = 0.0, farthest = 0.0

  // Pairs at the same place have no order, so they're taken together.
  for together in steps.chunks_by(step => step.0) {
    sum += F64(together.count(step => step.1 > 0.0)) * (below / above).sqrt()
    sum -= F64(together.count(step => step.1 < 0.0)) * (above / below).sqrt()
    farthest = max(farthest, sum.abs())
  }

  Check { p_value: statistics.kolmogorov_tail(farthest / (above + below).sqrt()) }
}

// Returns the smallest gap between different readings, which shows how they were rounded.
fn finest_gap(pairs: [Pair]) -> F64 {
  var readings = pairs.map(pair => pair.on_old) + pairs.map(pair => pair.on_new)
  readings.sort()
  readings.dedup()
  if readings.size < 2 { return 0.0 }
  List.filled_by(readings.size - 1, at => readings[at + 1] - readings[at]).min()
    else panic("there's a gap")
}

// Does a parabola fit the residuals better than a line? This sees a bend in a small study too.
pub fn quadratic_term(pairs: [Pair], line: Line, weighting: Weighting) -> Check {
  xs = pairs.map(pair => concentration(pair))
  scales = xs.map(x => if weighting is :weighted { 1.0 / x } else { 1.0 })
  Check { p_value: parabola.chance_of_bend(xs, residuals(pairs, line), scales) }
}

// This uses both readings, since one analyzer's reading shares its error with the residual.
fn concentration(pair: Pair) -> F64 {
  number.without_noise((pair.on_old + pair.on_new) / 2.0, pair.magnitude())
}

// Ranks and signs would make much of the error of floats, so it's rounded away.
fn residuals(pairs: [Pair], line: Line) -> List<F64> {
  scale = pairs.map(pair => pair.magnitude()).max() else return []
  places = number.places_for(scale, 11)
  pairs.map(pair => {
    number.round(
      pair.on_new - pair.on_old - line.bias_at(pair.on_old),
      places,
      each => each.round(),
    )
  })
}
