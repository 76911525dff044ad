import ./study { Cell, Name }

test "a material counts once if a number or a mark of its own is set aside" (
  rows: List<(Name, Cell, Cell)>,
) {
  var study = Study()
  for line, (name, on_old, on_new) in rows {
    study.set_aside(AsideRow {
      line,
      name: if line % 2 == 0 { name.name } else { name.name.upper_ascii() },
      old_cell: "",
      new_cell: "",
      on_old: on_old.reading(),
      on_new: on_new.reading(),
      reason: "clot",
    })
  }

  materials =
    Name.all.count(name => rows.any(row => row.0 == name and row != (name, :empty, :empty)))
  expect aside_count(study, none)
    == if rows.is_empty() { none } else { some(AsideCount { materials, allowed: 1 }) }
}
