// Words the report that the laboratory reads.
import printf
import ./readings_file { Contents }
import ./study { Material, Repeats }

pub fn readings(contents: Contents) -> Text {
  materials = contents.study.materials.values()
  used = materials.filter(material => material.has_pair())
  repeated = used.count(each => each.on_old.values.size > 1 or each.on_new.values.size > 1)
  old_excluded = materials.sum(material => material.on_old.beyond_range)
  new_excluded = materials.sum(material => material.on_new.beyond_range)

  var lines: List<Text> = [
    "{used.size.with_noun("pair")} from {materials.size.with_noun("material")}, "
      + "{repeated} of them averaged from repeats",
    "{(old_excluded + new_excluded).with_noun("reading")} excluded as beyond range: "
      + "{old_excluded} old, {new_excluded} new",
  ]
  lines.append(materials.filter_map(material => remark_on(material)))
  if not contents.unused_columns.is_empty() {
    lines.push("Columns not used: {contents.unused_columns.join(", ")}")
  }

  section("Readings", lines)
}

fn remark_on(material: Material) -> Text? {
  gaps = [gap_in(material.on_old, "old"), gap_in(material.on_new, "new")].filter_map(gap => gap)
  if gaps.is_empty() { return none }
  outcome = if material.has_pair() { "uses its other readings" } else { "is left out" }
  "Material {material.name} {outcome}: {gaps.join(", ")}"
}

fn gap_in(repeats: Repeats, analyzer: Str) -> Text? {
  if repeats.beyond_range > 0 {
    return "{repeats.beyond_range.with_noun("{analyzer} reading")} beyond range"
  }

  if repeats.values.is_empty() { "no {analyzer} reading" } else { none }
}

// Names from the file can't put control characters on the terminal, or lines in the report.
fn section(title: Str, lines: [Text]) -> Text {
  "{title}\n" + lines.map(line => "  {printf.replace_control_chars(line)}\n").join("")
}
