// Names the pairs that lie far from the line. Nothing else depends on which they are.
import ./line { Line }
import ./material { Material }
import ./number { Rounding }
import ./pair { Pair, largest_magnitude }
import ./statistics { median }

const fewest_pairs = 10
const medians_allowed = 6.0
const steps_allowed = 3.0

pub data NamedPair { name: Text, pair: Pair }

// Returns the outliers in the materials' order.
pub fn find(materials: [Material], line: Line, rounding: Rounding) -> List<NamedPair> {
  named = materials.filter_map(material => {
    some(NamedPair { name: material.name, pair: try material.pair(rounding.step) })
  })

  if named.size < fewest_pairs { return [] }
  pairs = named.map(each => each.pair)
  usual_distance = median(pairs.map(pair => distance_from(line, pair)))
  usual_share = median(pairs.map(pair => share_of(distance_from(line, pair), pair)))

  // The pairs closest to the line set the error of floats in it. Going by all the pairs would let
  // one absurd reading, such as a scanned barcode, hide the other outliers.
  line_scale = largest_magnitude(pairs.filter(pair => distance_from(line, pair) <= usual_distance))
  named.filter(each => {
    distance = distance_from(line, each.pair)
    share = share_of(distance, each.pair)
    scale = max(line_scale, each.pair.magnitude())
    number.exceeds(distance, medians_allowed * usual_distance, scale)
      and number.exceeds(share, medians_allowed * usual_share, share_of(scale, each.pair))
      and number.exceeds(distance, steps_allowed * rounding.step, scale)
  })
}

fn distance_from(line: Line, pair: Pair) -> F64 { line.residual_from_bias(pair).abs() }

fn share_of(amount: F64, pair: Pair) -> F64 {
  if pair.magnitude() == 0.0 { 0.0 } else { amount / pair.magnitude() }
}
