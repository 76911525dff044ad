// Names the pairs that lie far from the line. Nothing else depends on which they are.
import ./line { Line }
import ./material { Material }
import ./noise
import ./number { Rounding }
import ./pair { Pair }
import ./statistics { median }

const fewest_pairs = 10
const medians_allowed = 6.0
const steps_allowed = 3.0

pub data NamedPair { name: Text, pair: Pair }

// Returns the outliers in the materials' order.
pub fn find(materials: [Material], line: Line, rounding: Rounding) -> List<NamedPair> {
  named = materials.filter_map(material => {
    some(NamedPair { name: material.name, pair: try material.pair(rounding.step) })
  })

  if named.size < fewest_pairs { return [] }
  pairs = named.map(each => each.pair)
  usual_distance = median(pairs.map(pair => distance_from(line, pair)))
  usual_share = median(pairs.map(pair => share_of(distance_from(line, pair), pair)))
  closest_half = pairs.filter(pair => distance_from(line, pair) <= usual_distance)

  var found = List<NamedPair>()
  for at, scale in noise.outlier_scales(pairs, closest_half) {
    pair = pairs[at]
    distance = distance_from(line, pair)
    share = share_of(distance, pair)
    if number.exceeds(distance, medians_allowed * usual_distance, scale)
        and number.exceeds(share, medians_allowed * usual_share, share_of(scale, pair))
        and number.exceeds(distance, steps_allowed * rounding.step, scale) {
      found.push(named[at])
    }
  }

  found
}

fn distance_from(line: Line, pair: Pair) -> F64 { line.residual_from_bias(pair).abs() }

fn share_of(amount: F64, pair: Pair) -> F64 {
  if pair.magnitude() == 0.0 { 0.0 } else { amount / pair.magnitude() }
}
