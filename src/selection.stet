// Selects a study's materials by the range asked for, and gives their pairs and places.
import ./asked_range { AskedRange, falls_outside }
import ./material { Material, lies_outside, mean_of }
import ./number { Rounding }
import ./pair { Pair }
import ./study { Row, Study, new_numbers, old_numbers }

// Returns the materials that are compared, in the file's order.
pub fn materials_inside(study: Study, asked_range: AskedRange?) -> List<Material> {
  claim identical(
    result,
    study.materials.values().filter(each => not lies_outside(each, asked_range)),
  )
  claim if asked_range is none { identical(result, study.materials.values()) }

  study.materials.values().filter(material => not material.is_outside(asked_range))
}

pub fn rounding_inside(study: Study, asked_range: AskedRange?) -> Rounding {
  used = materials_inside(study, asked_range).filter(material => material.has_pair())
  number.rounding_of(used.flat_map(material => material.on_old.values + material.on_new.values))
}

spec fn is_pair_of(pair: Pair, rows: [Row], key: Str) -> Bool {
  identical(mean_of(old_numbers(rows, key)), some(pair.on_old))
    and identical(mean_of(new_numbers(rows, key)), some(pair.on_new))
}

// The pairs are sorted, so that nothing that's worked out from them depends on the order of rows.
// Pairs with equal means may still differ in step, which only the cusum reads, and it sorts again.
pub fn pairs_inside(study: Study, asked_range: AskedRange?, rounding_step: F64) -> List<Pair> {
  // There's one pair for each material inside the range that has a number from both analyzers.
  claim result.size == materials_inside(study, asked_range).count(material => material.has_pair())

  // It's the mean of the numbers in that material's rows, with old as old and new as new.
  claim every pair in result {
    any key, material in study.materials {
      is_pair_of(pair, study.rows, key) and not lies_outside(material, asked_range)
    }
  }

  claim every key, material in study.materials {
    if not lies_outside(material, asked_range)
        and old_numbers(study.rows, key).size > 0
        and new_numbers(study.rows, key).size > 0 {
      any pair in result { is_pair_of(pair, study.rows, key) }
    }
  }

  // The harm: a pair from outside the range that was asked for.
  claim if asked_range is some(range) {
    every pair in result { not falls_outside(pair.on_old, range) }
  }

  // No material's pair stands in for another's.
  claim is_permutation(
    result,
    materials_inside(study, asked_range).filter_map(material => material.pair(rounding_step)),
  )

  claim every at in 1..result.size {
    (result[at - 1].on_old, result[at - 1].on_new) <= (result[at].on_old, result[at].on_new)
  }

  inside = materials_inside(study, asked_range)
  prove every each in inside {
    any _, material in study.materials {
      identical(each, material) and not lies_outside(material, asked_range)
    }
  }

  prove every _, material in study.materials {
    if not lies_outside(material, asked_range) {
      any each in inside { identical(each, material) }
    }
  }

  pairs = inside.filter_map(material => material.pair(rounding_step))
  prove every pair in pairs {
    any key, material in study.materials {
      is_pair_of(pair, study.rows, key) and not lies_outside(material, asked_range)
    }
  }

  in_order(pairs)
}

fn in_order(pairs: [Pair]) -> List<Pair> {
  claim is_permutation(result, pairs)
  claim every at in 1..result.size {
    (result[at - 1].on_old, result[at - 1].on_new) <= (result[at].on_old, result[at].on_new)
  }

  pairs.sorted_by(pair => (pair.on_old, pair.on_new))
}

// These have no step, since no check reads them.
pub fn pairs_outside(study: Study, asked_range: AskedRange?) -> List<Pair> {
  // The range hides no pair from the levels near it.
  claim every key, material in study.materials {
    if lies_outside(material, asked_range)
        and old_numbers(study.rows, key).size > 0
        and new_numbers(study.rows, key).size > 0 {
      any pair in result { is_pair_of(pair, study.rows, key) }
    }
  }

  claim result.size
    == study.materials.values().count(each => each.is_outside(asked_range) and each.has_pair())

  study.materials.values()
    .filter(material => material.is_outside(asked_range))
    .filter_map(material => material.pair(0.0))
}

spec fn is_marked(rows: [Row], key: Str) -> Bool {
  rows.count(row => row.key == key and row.on_old is :marked) > 0
    or rows.count(row => row.key == key and row.on_new is :marked) > 0
}

pub fn marked_places_inside(study: Study, asked_range: AskedRange?) -> List<F64> {
  // A marked material inside the range has its place listed, whether or not it makes a pair. No
  // other place is listed.
  claim identical(
    result,
    study.materials.keys()
      .filter_map(
        key => if is_marked(study.rows, key)
            and not lies_outside(study.materials[key], asked_range) {
          mean_of(old_numbers(study.rows, key)) else mean_of(new_numbers(study.rows, key))
        } else {
          none
        }
      ),
  )

  study.materials.keys().filter_map(key => study.materials[key].marked_place(asked_range))
}
