// What the tests of several modules share.
import ./study { Pair }

pub fn pairs_of(points: [(F64, F64)]) -> List<Pair> {
  points.map(((on_old, on_new)) => Pair { on_old, on_new })
}
