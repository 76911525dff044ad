// Gathers the file's rows by material, and keeps a record of those that are set aside.
import ./material { Material, Reading }
import ./spelling { key_of, looks_blank }

// A row as it was added, with the key of its material.
pub data Row { key: Text, on_old: Reading, on_new: Reading }

// A row that the laboratory set aside. The cells are as they were written.
pub data AsideRow {
  line: Int,
  name: Text,
  old_cell: Text,
  new_cell: Text,
  on_old: Reading,
  on_new: Reading,
  reason: Text,
} where not looks_blank(reason)

pub type Study {
  pub readonly materials: Map<Text, Material> = Map(),
  pub readonly rows: ProofOnly<List<Row>> = proof_only([]),
  pub readonly aside: List<AsideRow> = [],  // These aren't among the rows, or in any material.
}
  // There's one material for each name in the rows.
  claim every key: Text { @materials.has(key) == @rows.any(row => row.key == key) }

  // Each holds its own rows' readings and no others, with old as old and new as new.
  claim every key, material in @materials {
    identical(material.on_old.values[..], old_numbers(@rows, key))
  }
  claim every key, material in @materials {
    identical(material.on_new.values[..], new_numbers(@rows, key))
  }
  claim every key, material in @materials {
    material.on_old.marks == @rows.count(row => row.key == key and row.on_old is :marked)
      and material.on_new.marks == @rows.count(row => row.key == key and row.on_new is :marked)
  }

  // Every marked reading is in the totals.
  claim @materials.values().sum(material => material.on_old.marks)
    == @rows.count(row => row.on_old is :marked)
  claim @materials.values().sum(material => material.on_new.marks)
    == @rows.count(row => row.on_new is :marked)

pub spec fn old_numbers(rows: [Row], key: Str) -> [F64] {
  rows.filter_map(row => if row.key == key and row.on_old is :value(value) {
    some(value)
  } else {
    none
  })
}

pub spec fn new_numbers(rows: [Row], key: Str) -> [F64] {
  rows.filter_map(row => if row.key == key and row.on_new is :value(value) {
    some(value)
  } else {
    none
  })
}

pub fn Study.new() -> Study { Study {} }

pub fn Study.add(edit self, name: Str, on_old: Reading, on_new: Reading) {
  // A repeat never adds a material.
  claim @materials.has(key_of(name))
  claim @materials.size
    == old @materials.size + if (old @materials).has(key_of(name)) { 0 } else { 1 }

  // The row is recorded as it was given, and changes no other material.
  claim identical(@rows, old @rows + [Row { key: key_of(name), on_old, on_new }])
  claim every other: Text {
    other == key_of(name) or identical(@materials.get(other), (old @materials).get(other))
  }

  claim identical(@aside, old @aside)

  key = key_of(name)
  @rows = proof_only(@rows + [Row { key, on_old, on_new }])
  edit material = @materials.get_or_insert(key, Material { name })
  material.on_old.add(on_old)
  material.on_new.add(on_new)
}

pub fn Study.set_aside(edit self, take row: AsideRow) {
  // The row is kept for the record, and changes nothing that's fitted.
  claim identical(@aside, old @aside + [old row])
  claim identical(@rows, old @rows) and identical(@materials, old @materials)

  @aside.push(row)
}

// Returns the study that the file would give with no reasons in it. Its rows are in another order,
// which changes no number.
pub fn Study.with_nothing_set_aside(self) -> Study {
  claim result.aside.is_empty()
  claim identical(result.rows, @rows + @aside.map(row => as_added(row)))

  var whole = Study { materials: @materials, rows: @rows }
  for row in @aside { whole.add(row.name, row.on_old, row.on_new) }

  whole
}

spec fn as_added(row: AsideRow) -> Row {
  Row { key: key_of(row.name), on_old: row.on_old, on_new: row.on_new }
}

// How many readings of each analyzer were beyond its range.
pub data Excluded { on_old: Int, on_new: Int }

pub fn Study.excluded(self) -> Excluded {
  // Every marked reading is counted, whether or not its material makes a pair, and even if its row
  // is set aside.
  claim result.on_old
    == @rows.count(row => row.on_old is :marked) + @aside.count(row => row.on_old is :marked)
  claim result.on_new
    == @rows.count(row => row.on_new is :marked) + @aside.count(row => row.on_new is :marked)

  materials = @materials.values()
  Excluded {
    on_old: materials.sum(material => material.on_old.marks)
      + @aside.count(row => row.on_old is :marked),
    on_new: materials.sum(material => material.on_new.marks)
      + @aside.count(row => row.on_new is :marked),
  }
}
