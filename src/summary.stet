import ./allowance { AsideCount }
import ./asked_range { AskedRange }
import ./number { Rounding }
import ./pair { Pair }
import ./selection { marked_places_inside, pairs_inside, pairs_outside, rounding_inside }
import ./study { Study }

// What a comparison needs from a study.
pub data Summary {
  pairs: List<Pair>,
  rounding: Rounding,
  marked_places: List<F64>,  // These are the places of the materials with a mark.
  aside_count: AsideCount? = none,
  outside_pairs: List<Pair> = [],  // These are never fitted, but may contradict a level near them.
  all_marked_places: List<F64> = [],  // These include the places outside the range.
}

pub fn summarize(study: Study, asked_range: AskedRange?) -> Summary {
  claim identical(result.rounding, rounding_inside(study, asked_range))
  claim identical(result.pairs, pairs_inside(study, asked_range, result.rounding.step))
  claim result.aside_count == allowance.aside_count(study, asked_range)
  claim identical(result.outside_pairs, pairs_outside(study, asked_range))
  claim identical(result.marked_places, marked_places_inside(study, asked_range))
  claim identical(result.all_marked_places, marked_places_inside(study, none))

  rounding = rounding_inside(study, asked_range)
  Summary {
    pairs: pairs_inside(study, asked_range, rounding.step),
    rounding,
    marked_places: marked_places_inside(study, asked_range),
    aside_count: allowance.aside_count(study, asked_range),
    outside_pairs: pairs_outside(study, asked_range),
    all_marked_places: marked_places_inside(study, none),
  }
}
