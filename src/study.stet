// Gathers readings by material, and turns each material into at most one pair.
import ./allowance { AsideCount }
import ./asked_range { AskedRange, falls_outside }
import ./material { Material, Reading, lies_outside, mean_of }
import ./number { Rounding }
import ./pair { Pair }
import ./spelling { key_of, looks_blank }

// A row as it was added, with the key of its material.
pub data Row { key: Text, on_old: Reading, on_new: Reading }

// A row that the laboratory set aside. The cells are as they were written.
pub data AsideRow {
  line: Int,
  name: Text,
  old_cell: Text,
  new_cell: Text,
  on_old: Reading,
  on_new: Reading,
  reason: Text,
} where not looks_blank(reason)

pub type Study {
  pub readonly materials: Map<Text, Material> = Map(),
  pub readonly rows: ProofOnly<List<Row>> = proof_only([]),
  pub readonly aside: List<AsideRow> = [],  // These aren't among the rows, or in any material.
}
  // There's one material for each name in the rows.
  claim every key: Text { @materials.has(key) == @rows.any(row => row.key == key) }

  // Each holds its own rows' readings and no others, with old as old and new as new.
  claim every key, material in @materials {
    identical(material.on_old.values[..], old_numbers(@rows, key))
  }
  claim every key, material in @materials {
    identical(material.on_new.values[..], new_numbers(@rows, key))
  }
  claim every key, material in @materials {
    material.on_old.marks == @rows.count(row => row.key == key and row.on_old is :marked)
      and material.on_new.marks == @rows.count(row => row.key == key and row.on_new is :marked)
  }

  // Every marked reading is in the totals.
  claim @materials.values().sum(material => material.on_old.marks)
    == @rows.count(row => row.on_old is :marked)
  claim @materials.values().sum(material => material.on_new.marks)
    == @rows.count(row => row.on_new is :marked)

spec fn old_numbers(rows: [Row], key: Str) -> [F64] {
  rows.filter_map(row => if row.key == key and row.on_old is :value(value) {
    some(value)
  } else {
    none
  })
}

spec fn new_numbers(rows: [Row], key: Str) -> [F64] {
  rows.filter_map(row => if row.key == key and row.on_new is :value(value) {
    some(value)
  } else {
    none
  })
}

pub fn Study.new() -> Study { Study {} }

pub fn Study.add(edit self, name: Str, on_old: Reading, on_new: Reading) {
  // A repeat never adds a material.
  claim @materials.has(key_of(name))
  claim @materials.size
    == old @materials.size + if (old @materials).has(key_of(name)) { 0 } else { 1 }

  // The row is recorded as it was given, and changes no other material.
  claim identical(@rows, old @rows + [Row { key: key_of(name), on_old, on_new }])
  claim every other: Text {
    other == key_of(name) or identical(@materials.get(other), (old @materials).get(other))
  }

  claim identical(@aside, old @aside)

  key = key_of(name)
  @rows = proof_only(@rows + [Row { key, on_old, on_new }])
  edit material = @materials.get_or_insert(key, Material { name })
  material.on_old.add(on_old)
  material.on_new.add(on_new)
}

pub fn Study.set_aside(edit self, take row: AsideRow) {
  // The row is kept for the record, and changes nothing that's fitted.
  claim identical(@aside, old @aside + [old row])
  claim identical(@rows, old @rows) and identical(@materials, old @materials)

  @aside.push(row)
}

spec fn is_pair_of(pair: Pair, rows: [Row], key: Str) -> Bool {
  identical(mean_of(old_numbers(rows, key)), some(pair.on_old))
    and identical(mean_of(new_numbers(rows, key)), some(pair.on_new))
}

// Returns the materials that are compared, in the file's order.
pub fn Study.inside(self, asked_range: AskedRange?) -> List<Material> {
  claim identical(result, @materials.values().filter(each => not lies_outside(each, asked_range)))
  claim if asked_range is none { identical(result, @materials.values()) }

  @materials.values().filter(material => not material.is_outside(asked_range))
}

fn Study.rounding(self, asked_range: AskedRange?) -> Rounding {
  used = @inside(asked_range).filter(material => material.has_pair())
  number.rounding_of(used.flat_map(material => material.on_old.values + material.on_new.values))
}

fn Study.rounding_step(self, asked_range: AskedRange?) -> F64 { @rounding(asked_range).step }

// The pairs are sorted, so that nothing that's worked out from them depends on the order of rows.
// Pairs with equal means may still differ in step, which only the cusum reads, and it sorts again.
pub fn Study.pairs(self, asked_range: AskedRange? = none) -> List<Pair> {
  // There's one pair for each material inside the range that has a number from both analyzers.
  claim result.size == @inside(asked_range).count(material => material.has_pair())

  // It's the mean of the numbers in that material's rows, with old as old and new as new.
  claim every pair in result {
    any key, material in @materials {
      is_pair_of(pair, @rows, key) and not lies_outside(material, asked_range)
    }
  }

  claim every key, material in @materials {
    if not lies_outside(material, asked_range)
        and old_numbers(@rows, key).size > 0
        and new_numbers(@rows, key).size > 0 {
      any pair in result { is_pair_of(pair, @rows, key) }
    }
  }

  // The harm: a pair from beyond the range that was asked for.
  claim if asked_range is some(range) {
    every pair in result { not falls_outside(pair.on_old, range) }
  }

  // No material's pair stands in for another's.
  claim is_permutation(
    result,
    @inside(asked_range).filter_map(material => material.pair(@rounding_step(asked_range))),
  )

  claim every at in 1..result.size {
    (result[at - 1].on_old, result[at - 1].on_new) <= (result[at].on_old, result[at].on_new)
  }

  rounding_step = @rounding_step(asked_range)
  inside = @inside(asked_range)
  prove every each in inside {
    any _, material in @materials {
      identical(each, material) and not lies_outside(material, asked_range)
    }
  }

  prove every _, material in @materials {
    if not lies_outside(material, asked_range) {
      any each in inside { identical(each, material) }
    }
  }

  pairs = inside.filter_map(material => material.pair(rounding_step))
  prove every pair in pairs {
    any key, material in @materials {
      is_pair_of(pair, @rows, key) and not lies_outside(material, asked_range)
    }
  }

  in_order(pairs)
}

// These have no step, since no check reads them.
fn Study.outside_pairs(self, asked_range: AskedRange?) -> List<Pair> {
  // The range hides no pair from the levels near it.
  claim every key, material in @materials {
    if lies_outside(material, asked_range)
        and old_numbers(@rows, key).size > 0
        and new_numbers(@rows, key).size > 0 {
      any pair in result { is_pair_of(pair, @rows, key) }
    }
  }

  claim result.size
    == @materials.values().count(each => each.is_outside(asked_range) and each.has_pair())

  @materials.values()
    .filter(material => material.is_outside(asked_range))
    .filter_map(material => material.pair(0.0))
}

fn in_order(pairs: [Pair]) -> List<Pair> {
  claim is_permutation(result, pairs)
  claim every at in 1..result.size {
    (result[at - 1].on_old, result[at - 1].on_new) <= (result[at].on_old, result[at].on_new)
  }

  pairs.sorted_by(pair => (pair.on_old, pair.on_new))
}

// Returns the study that the file would give with no reasons in it. Its rows are in another order,
// which changes no number.
pub fn Study.with_nothing_set_aside(self) -> Study {
  claim result.aside.is_empty()
  claim identical(result.rows, @rows + @aside.map(row => as_added(row)))

  var whole = Study { materials: @materials, rows: @rows }
  for row in @aside { whole.add(row.name, row.on_old, row.on_new) }

  whole
}

spec fn as_added(row: AsideRow) -> Row {
  Row { key: key_of(row.name), on_old: row.on_old, on_new: row.on_new }
}

// What a comparison needs from a study.
pub data Summary {
  pairs: List<Pair>,
  rounding: Rounding,
  marked_places: List<F64>,  // These are the places of the materials with a mark.
  aside_count: AsideCount? = none,
  outside_pairs: List<Pair> = [],  // These are never fitted, but may contradict a level near them.
  all_marked_places: List<F64> = [],  // These include the places outside the range.
}

spec fn is_marked(rows: [Row], key: Str) -> Bool {
  rows.count(row => row.key == key and row.on_old is :marked) > 0
    or rows.count(row => row.key == key and row.on_new is :marked) > 0
}

fn Study.marked_places(self, asked_range: AskedRange?) -> List<F64> {
  // A marked material inside the range has its place listed, whether or not it makes a pair. No
  // other place is listed.
  claim identical(
    result,
    @materials.keys()
      .filter_map(
        key => if is_marked(@rows, key) and not lies_outside(@materials[key], asked_range) {
          mean_of(old_numbers(@rows, key)) else mean_of(new_numbers(@rows, key))
        } else {
          none
        }
      ),
  )

  @materials.keys().filter_map(key => @materials[key].marked_place(asked_range))
}

pub fn Study.summary(self, asked_range: AskedRange?) -> Summary {
  claim identical(result.pairs, @pairs(asked_range))
  claim result.aside_count == allowance.aside_count(self, asked_range)
  claim identical(result.outside_pairs, @outside_pairs(asked_range))
  claim identical(result.marked_places, @marked_places(asked_range))
  claim identical(result.all_marked_places, @marked_places(none))

  Summary {
    pairs: @pairs(asked_range),
    rounding: @rounding(asked_range),
    marked_places: @marked_places(asked_range),
    aside_count: allowance.aside_count(self, asked_range),
    outside_pairs: @outside_pairs(asked_range),
    all_marked_places: @marked_places(none),
  }
}

// How many readings of each analyzer were beyond its range.
pub data Excluded { on_old: Int, on_new: Int }

pub fn Study.excluded(self) -> Excluded {
  // Every marked reading is counted, whether or not its material makes a pair, and even if its row
  // is set aside.
  claim result.on_old
    == @rows.count(row => row.on_old is :marked) + @aside.count(row => row.on_old is :marked)
  claim result.on_new
    == @rows.count(row => row.on_new is :marked) + @aside.count(row => row.on_new is :marked)

  materials = @materials.values()
  Excluded {
    on_old: materials.sum(material => material.on_old.marks)
      + @aside.count(row => row.on_old is :marked),
    on_new: materials.sum(material => material.on_new.marks)
      + @aside.count(row => row.on_new is :marked),
  }
}
