// The limit on how much may be set aside, if a level is to agree.
import ./asked_range { AskedRange }
import ./material { lies_outside }
import ./spelling { key_of }
import ./study { AsideRow, Study }

const pairs_per_material_aside = 20

// How many materials have a reading set aside, and how many may have if a level is to agree.
pub data AsideCount { materials: Int, allowed: Int }

spec fn has_reading(row: AsideRow) -> Bool {
  row.on_old is :value(_) | :marked or row.on_new is :value(_) | :marked
}

// Returns none if no row is set aside.
pub fn aside_count(study: Study, asked_range: AskedRange?) -> AsideCount? {
  claim (result is none) == study.aside.is_empty()

  // A material counts once if a number or a mark of its own is set aside, wherever its place is.
  claim if result is some(count) {
    count.materials
      == Set.of(study.aside.filter(row => has_reading(row)).map(row => key_of(row.name))).size
  }

  // What's allowed goes by the pairs that there would be with nothing set aside, in the file
  // without the materials that are outside the range.
  claim if result is some(count) {
    whole = study.with_nothing_set_aside().materials.entry_list()
    paired =
      whole.count(each => each.value.has_pair() and not is_outside(study, each.key, asked_range))
    count.allowed == max(paired / 20, 1)
  }

  if study.aside.is_empty() { return none }
  with_reading = study.aside.filter(row => row.on_old is not :blank or row.on_new is not :blank)
  pairs = study.with_nothing_set_aside().materials
    .entry_list()
    .count(each => each.value.has_pair() and not is_outside(study, each.key, asked_range))
  AsideCount {
    materials: Set.of(with_reading.map(row => key_of(row.name))).size,
    allowed: max(pairs / pairs_per_material_aside, 1),
  }
}

// A material whose rows are all set aside isn't in the study, so it isn't outside.
fn is_outside(study: Study, key: Str, asked_range: AskedRange?) -> Bool {
  claim result == (study.materials.has(key) and lies_outside(study.materials[key], asked_range))

  study.materials.get(key) is some(material) and material.is_outside(asked_range)
}
