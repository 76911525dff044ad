// Checks of what the lines take for granted.
import ./deming { Weighting }
import ./line { Line }
import ./noise
import ./number
import ./pair { Pair }
import ./parabola
import ./statistics

const significance = 0.05

// A significance test. It has no p-value if the pairs give it nothing to go on.
pub data Check { p_value: F64? }

pub fn Check.is_found(self) -> Bool { @p_value is some(p) and p < significance }

// Do the new readings rise with the old? If not, a line can pass through a level by accident, as
// that of an analyzer that's stuck on one number does.
pub fn relation(pairs: [Pair]) -> Check {
  olds = pairs.map(pair => pair.on_old)
  news = pairs.map(pair => pair.on_new)
  Check { p_value: statistics.chance_of_rise(olds, news) }
}

// Do the pairs lie farther from the line at higher concentrations?
pub fn growing_scatter(pairs: [Pair], line: Line) -> Check {
  distances = noise.clean_residuals(pairs, line).map(residual => residual.abs())
  var scales = noise.residual_scales(pairs, line)
  for at, distance in distances {
    if distance == 0.0 { scales[at] = 0.0 }  // A pair on the line ties with none that's off it.
  }

  tied = number.with_ties(distances, scales)
  Check { p_value: statistics.chance_of_rise(concentrations(pairs), tied) }
}

// A pair that the cusum counts, by how far along the line it is and how far above it.
data Departure { position: F64, residual: F64 }

// Passing and Bablok's test of linearity. Walking along the line, do the pairs stay on one side of
// it for too long? It sees a curve of any shape, but hardly ever with fewer than 30 pairs.
pub fn cusum(pairs: [Pair], line: Line) -> Check {
  positions = number.with_ties(
    pairs.map(pair => pair.on_old + line.slope * pair.on_new),
    pairs.map(pair => max(pair.on_old.abs(), (line.slope * pair.on_new).abs())),
  )

  // Rounded readings fall in rows beside a straight line, which would look like long runs. So a
  // pair that's less than one and a half rounding steps away counts as on the line.
  scales = noise.residual_scales(pairs, line)
  var departures = List<Departure>()
  for at, residual in noise.clean_residuals(pairs, line) {
    beyond = residual.abs() - 1.5 * pairs[at].step
    if beyond > 0.0 or number.is_noise(beyond, scales[at]) {
      departures.push(Departure { position: positions[at], residual })
    }
  }

  above = F64(departures.count(each => each.residual > 0.0))
  below = F64(departures.count(each => each.residual < 0.0))
  if above == 0.0 or below == 0.0 { return Check { p_value: 1.0 } }

  departures.sort_by(each => each.position)
  var sum = 0.0, farthest = 0.0

  // Pairs at the same place have no order, so they're taken together.
  for together in departures.chunks_by(each => each.position) {
    sum += F64(together.count(each => each.residual > 0.0)) * (below / above).sqrt()
    sum -= F64(together.count(each => each.residual < 0.0)) * (above / below).sqrt()
    farthest = max(farthest, sum.abs())
  }

  Check { p_value: statistics.kolmogorov_tail(farthest / (above + below).sqrt()) }
}

// Does a parabola fit the residuals better than a line? This sees a bend in a small study too.
pub fn quadratic_term(pairs: [Pair], line: Line, weighting: Weighting) -> Check {
  xs = concentrations(pairs)
  weights = xs.map(x => if weighting is :weighted { 1.0 / x } else { 1.0 })
  Check { p_value: parabola.chance_of_bend(xs, noise.clean_residuals(pairs, line), weights) }
}

// This uses both readings, since one analyzer's reading shares its error with the residual.
fn concentrations(pairs: [Pair]) -> List<F64> {
  number.with_ties(
    pairs.map(pair => (pair.on_old + pair.on_new) / 2.0),
    pairs.map(pair => pair.magnitude()),
  )
}
