// The lines draw on every material, so this asks whether those near a level bear out its agreement.
import ./interval { Interval }
import ./level { Level }
import ./number
import ./pair { Pair }
import ./summary { Evidence, Summary }
import ./verdict { Objection }

// Amounts that match to 11 digits of the numbers that they came from tie.
spec fn is_over(amount: F64, limit: F64, first: F64, second: F64) -> Bool {
  amount - 1e-11 * max(first.abs(), second.abs()) > limit
}

spec fn is_within(place: F64, level: Level, distance: F64) -> Bool {
  not is_over((place - level.value).abs(), distance, place, level.value)
}

// A place is as close as the second nearest pair unless two pairs are closer.
spec fn is_among_nearest(place: F64, level: Level, pairs: [Pair]) -> Bool {
  pairs.count(pair => not is_within(place, level, (pair.on_old - level.value).abs())) < 2
}

pub spec fn has_pair_near(level: Level, pairs: [Pair], tested_range: Interval) -> Bool {
  any pair in pairs {
    is_within(pair.on_old, level, (tested_range.high - tested_range.low) / 10.0)
  }
}

// A narrower range can't hide a mark that's near the level in the whole file.
pub spec fn has_mark_near(level: Level, summary: Summary) -> Bool {
  has_mark_among(level, summary.inside) or has_mark_among(level, summary.whole_file)
}

spec fn has_mark_among(level: Level, evidence: Evidence) -> Bool {
  any place in evidence.marked_places { is_among_nearest(place, level, evidence.pairs) }
}

// A narrower range can't hide what the file's nearest pairs show.
pub spec fn is_contradicted(level: Level, summary: Summary) -> Bool {
  is_contradicted_by(level, summary.inside.pairs)
    or is_contradicted_by(level, summary.whole_file.pairs)
}

spec fn is_contradicted_by(level: Level, pairs: [Pair]) -> Bool {
  nearest = pairs.filter(pair => is_among_nearest(pair.on_old, level, pairs))
  high = nearest.count(
    pair => is_over(pair.on_new - pair.on_old, level.allowed, pair.on_old, pair.on_new)
  )
  low = nearest.count(
    pair => is_over(pair.on_old - pair.on_new, level.allowed, pair.on_old, pair.on_new)
  )
  high > nearest.size - high or low > nearest.size - low
}

// Returns the first reason that applies.
pub fn objection(level: Level, summary: Summary, tested_range: Interval) -> Objection? {
  require summary.inside.pairs.size >= 2, summary.whole_file.pairs.size >= 2

  claim match result {
    some(:no_pair_near) => not has_pair_near(level, summary.inside.pairs, tested_range)
    some(:mark_nearby) =>
      has_pair_near(level, summary.inside.pairs, tested_range) and has_mark_near(level, summary)
    some(:too_many_set_aside) => false
    else => has_pair_near(level, summary.inside.pairs, tested_range)
      and not has_mark_near(level, summary)
      and (result is some(:nearest_pairs_differ)) == is_contradicted(level, summary)
  }

  Summary { inside, whole_file, .. } = summary
  tenth = (tested_range.high - tested_range.low) / 10.0
  if inside.pairs.all(pair => is_farther(pair.on_old, level, tenth)) { return :no_pair_near }
  if is_mark_near(level, inside) or is_mark_near(level, whole_file) { return :mark_nearby }
  if nearest_differ(level, inside.pairs) or nearest_differ(level, whole_file.pairs) {
    return :nearest_pairs_differ
  }

  none
}

fn reach_of_nearest(level: Level, pairs: [Pair]) -> F64 {
  require pairs.size >= 2

  claim every place: F64 {
    is_within(place, level, result) == is_among_nearest(place, level, pairs)
  }

  second_shortest(pairs.map(pair => (pair.on_old - level.value).abs()))
}

fn is_mark_near(level: Level, evidence: Evidence) -> Bool {
  require evidence.pairs.size >= 2

  claim result == has_mark_among(level, evidence)

  reach = reach_of_nearest(level, evidence.pairs)
  evidence.marked_places.any(place => not is_farther(place, level, reach))
}

fn nearest_differ(level: Level, pairs: [Pair]) -> Bool {
  require pairs.size >= 2

  claim result == is_contradicted_by(level, pairs)

  reach = reach_of_nearest(level, pairs)
  nearest = pairs.filter(pair => not is_farther(pair.on_old, level, reach))
  prove identical(nearest, pairs.filter(pair => is_among_nearest(pair.on_old, level, pairs)))
  high = nearest.count(
    pair => number.exceeds(pair.on_new - pair.on_old, level.allowed, pair.magnitude())
  )
  low = nearest.count(
    pair => number.exceeds(pair.on_old - pair.on_new, level.allowed, pair.magnitude())
  )
  2 * max(high, low) > nearest.size
}

fn is_farther(place: F64, level: Level, distance: F64) -> Bool {
  number.exceeds((place - level.value).abs(), distance, max(place.abs(), level.value.abs()))
}

fn second_shortest(distances: [F64]) -> F64 {
  require distances.size >= 2, distances.all(each => each >= 0.0)

  claim every limit: F64 {
    (result < limit) == (distances.count(each => each < limit) >= 2)
  }

  distances.sorted()[1]
}
