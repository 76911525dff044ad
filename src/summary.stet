// What a comparison needs from a study.
import ./allowance { AsideCount }
import ./asked_range { AskedRange }
import ./number { Rounding }
import ./pair { Pair }
import ./selection { marked_places_inside, pairs_inside, pairs_outside, rounding_inside }
import ./study { Study }

// What some materials show: their pairs, and the places of those that have a mark.
pub data Evidence { pairs: List<Pair>, marked_places: List<F64> }

pub data Summary {
  inside: Evidence,      // The lines are fitted to the pairs inside the range asked for.
  whole_file: Evidence,  // This includes what's inside, and can only keep a level from agreeing.
  rounding: Rounding,
  aside_count: AsideCount? = none,
}

pub fn summarize(study: Study, asked_range: AskedRange?) -> Summary {
  claim identical(result.inside.pairs, pairs_inside(study, asked_range, result.rounding.step))
  claim identical(result.inside.marked_places, marked_places_inside(study, asked_range))
  claim identical(result.whole_file.pairs, result.inside.pairs + pairs_outside(study, asked_range))
  claim identical(result.whole_file.marked_places, marked_places_inside(study, none))
  claim identical(result.rounding, rounding_inside(study, asked_range))
  claim result.aside_count == allowance.aside_count(study, asked_range)

  rounding = rounding_inside(study, asked_range)
  inside = Evidence {
    pairs: pairs_inside(study, asked_range, rounding.step),
    marked_places: marked_places_inside(study, asked_range),
  }

  whole_file = Evidence {
    pairs: inside.pairs + pairs_outside(study, asked_range),
    marked_places: marked_places_inside(study, none),
  }

  Summary { inside, whole_file, rounding, aside_count: allowance.aside_count(study, asked_range) }
}
