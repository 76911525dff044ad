import random
import tasks
import ./helpers { pairs_in, with_reasons }
import ./pair { Pair }

expect parse_reading("5.2") == :value(5.2)
expect parse_reading("-3") == :value(-3.0)
expect parse_reading("") == :blank
expect parse_reading(each("<0.5", "> 500", ">=500", "≤1", "≥9", "<LoQ", ">")) == :marked
expect parse_reading(each("<", "<<", ">>", "≤1>", "<1>0")) == :marked
expect parse_reading(each("5,2", "5.2 H", "500>", "n/a", "-", "NaN", "1e999", "1e-400")) is none

test "columns are found by name, whatever the separator" {
  separator = each(",", ";", "\t")
  text = "\u{feff}New,Day, Material ,OLD\r\n 2.5 ,Monday,a,2\r\n,,,\r\n".replace(",", separator)
  contents = parse(text)
  expect pairs_in(contents.study) == [Pair { on_old: 2.0, on_new: 2.5, step: 0.5 }]
  expect contents.unused_columns == ["day"]
}

fn refusal(bytes: [u8]) -> Text {
  _ = parse(bytes) catch problem { return problem.message }
  "accepted"
}

test "what can't be understood is refused, with its line" {
  expect refusal("material,old,new\na,1,2\n\nb,3,high\n")
    == "line 4: the new reading \"high\" isn't a number such as 5.2, or a mark such as <0.5 or >500"
  expect refusal("material,old,new\n ,1,2\n") == "line 2: the material has no name"
  expect refusal("material,old,new\na,1,5,2,5\n").starts_with("line 2: ")
  expect refusal("material,old,new\na,1\n").starts_with("line 2: ")
  expect refusal("material,old,new,Old\na,1,2,3\n").starts_with("line 1: ")
  expect refusal("material,old\na,1\n").ends_with("but has no \"new\"")
  expect refusal("").ends_with("but has no \"material\"")
  expect refusal([0xff, 0xfe]) == "it isn't UTF-8 text. Save it as CSV UTF-8"
}

test "nothing in angle brackets is a reading" (inside: Text) {
  expect parse_reading("<{inside}>") is none
}

test "a damaged file is read or refused, and never hangs or panics" (position: u16, new_byte: u8?) {
  var input = copy "material,old,new\n\"a\",1.5,<2\nb,,-3e2\r\nb,≥4,5\n".bytes
  index = Int(position) % input.size
  if new_byte is some(byte) { input[index] = byte } else { input.truncate(index) }
  _ = tasks.isolated(
    limits: tasks.Limits { cpu: :total(1s), memory: 1 << 28 },
    () => refusal(input),
  )
}

table Cell  | written: Str | value: F64? {
  two       | "2"          | 2.0
  quoted    | "\" 5.5 \""  | 5.5
  zero      | "0"          | 0.0
  empty     | ""           | none
  low       | "<0.5"       | none
  high      | "≥500"       | none
  suffixed  | "5.2 H"      | none
  underflow | "1e-400"     | none
  bracketed | " <NA> "     | none
}

fn Cell.is_marked(self) -> Bool { self is :low | :high }

fn Cell.is_bad(self) -> Bool { self is :suffixed | :underflow | :bracketed }

type Rows = List<(Cell, Cell)> where it.size <= 5

test "a file is refused at its first bad cell, or else every cell is accounted for" (rows: Rows) {
  is_new_first = each(false, true)
  var text: Text = if is_new_first { "new,material,old\n" } else { "old,material,new\n" }
  for at, (on_old, on_new) in rows {
    (left, right) = if is_new_first { (on_new, on_old) } else { (on_old, on_new) }
    text.add("{left.written},m{at},{right.written}\n")
  }

  if rows.find_where(((x, y)) => x.is_bad() or y.is_bad()) is some(at) {
    expect refusal(text).starts_with("line {at + 2}: ")
    return
  }

  gathered = parse(text).study
  expect gathered.materials.size == rows.size
  expect gathered.excluded().on_old == rows.count(row => row.0.is_marked())
  expect gathered.excluded().on_new == rows.count(row => row.1.is_marked())
  expect pairs_in(gathered).map(pair => (pair.on_old, pair.on_new))
    == rows.filter_map(((x, y)) => some((try x.value, try y.value))).sorted()
}

table Quoting | before: Str | after: Str {
  neither     | ""          | ""
  opening     | "\""        | ""
  closing     | ""          | "\""
  both        | "\""        | "\""
}

type Column = Int where 0 <= it <= 4

test "wherever quotes fall, each line is a row of its own or the run stops there" (
  quotings: [(Column, Quoting); 5],
) {
  separator = each(",", ";", "\t", "|")
  ending = each("\n", "\r\n")
  var cells: List<List<Text>> = [["day", "material", "old", "new", "note"]]
  for at in 1..=4 { cells.push(["", "m{at}", "1", "2", ""]) }

  for row, (column, quoting) in quotings {
    cells[row][column] = "{quoting.before}{cells[row][column]}{quoting.after}"
  }

  lines = cells.map(row => row.join(separator) + ending)
  if quotings.find_where(((_, quoting)) => quoting is :opening | :closing) is some(at) {
    expect refusal(lines.join("")).starts_with("line {at + 1}: ")
  } else {
    expect pairs_in(parse(lines.join("")).study).size == 4
  }
}

test "a line break is refused in any cell, even of a row that's otherwise empty" {
  var cells: List<List<Text>> = [
    ["material", "old", "new", "note"],
    ["a", "1", "2", "x"],
    ["", "", "", ""],
  ]
  (row, column) = (each(0..3), each(0..4))
  cells[row][column] = "\"" + cells[row][column] + each("\n", "\r\n", "\r") + "\""
  text = cells.map(line => "\n{line.join(",")}\n").join("")
  expect refusal(text).starts_with("line {2 * row + 2}: a cell has a line break")
}

test "a stray quote is reported at its row's first line, after blank lines too" {
  start = each("\n\n\n", "material,old,new\na,1,2\n\n")
  (rest, reason) = each(
    ("b,1,\"\nc,1,\"2\"\n", "a cell has a line break in it. Look for a stray quote"),
    ("b,1,\"\nc,1,2\n", "a quote isn't closed"),
    ("b,1,2\"\n", "an unquoted cell contains a quote"),
  )
  expect refusal(start + rest) == "line 4: {reason}"
}

test "a name with only invisible characters is no name" {
  name = each("\u{200b}", "\u{feff}", "\u{ad}", "\u{200b} \u{a0}\u{ad}")
  cells = each("1,2", ",")
  expect refusal("material,old,new\n{name},{cells}\n") == "line 2: the material has no name"
}

test "a row with a reason is kept apart from the study, as it was written" {
  contents = parse("material, Set Aside ,old,new\na,,1,2\n\n A , short sample , 3.0 ,<4\n")
  expect contents.unused_columns.is_empty()
  expect pairs_in(contents.study) == [Pair { on_old: 1.0, on_new: 2.0, step: 1.0 }]
  expect contents.study.aside == [
    AsideRow {
      line: 4,
      name: "A",
      old_cell: "3.0",
      new_cell: "<4",
      on_old: :value(3.0),
      on_new: :marked,
      reason: "short sample",
    },
  ]
}

test "a reason that can't be seen sets nothing aside" {
  gathered =
    parse(with_reasons + "a,1,2," + each("", " \u{a0}", "\u{200b}", "\u{ad} \u{feff}")).study
  expect gathered.aside.is_empty() and pairs_in(gathered).size == 1
}

table Glyph     | written: Str | can_name: Bool {
  quote         | "\"\""       | false
  apostrophe    | "'"          | false
  curly_quote   | "”"          | false
  ditto         | "\u{3003}"   | false
  dash          | "-"          | false
  arrow         | "↑"          | false
  space         | "\u{a0}"     | false
  accent        | "\u{301}"    | false
  zero_width    | "\u{200b}"   | false
  latin         | "a"          | true
  cyrillic      | "Ж"          | true
  han           | "甲"         | true
  digit         | "0"          | true
  arabic_digit  | "٣"          | true
  ethiopic_one  | "፩"          | true
  roman_numeral | "Ⅳ"          | true
}

test "a name needs a letter or a digit, in any script, even if its row is set aside" (
  first: Glyph,
  rest: List<Glyph>,
) {
  glyphs = [first] + rest.first_items(3)
  name = glyphs.map(glyph => glyph.written).join("")
  outcome = refusal("{with_reasons},,,\n\"{name}\",1,2,{each("", "clot")}\n")
  expect outcome.starts_with(
    if glyphs.any(glyph => glyph.can_name) { "accepted" } else { "line 3: " }
  )
}

test "every default ignorable character is ignored, in names and in reasons" {
  ranges = unicode.property_ranges("Default_Ignorable_Code_Point") else panic("no such property")
  for ends in ranges.chunks(2) {
    for code in ends[0]..=ends[1] {
      char = Char.of(u32(code)) else panic("not a character")
      gathered = parse("{with_reasons}ab,1,2,\na{char}b,3,4,{char}\n").study
      expect gathered.materials.size == 1 and gathered.aside.is_empty()
      expect refusal("{with_reasons}-{char},1,2,\n").starts_with("line 2: ")
      expect refusal("{with_reasons}a,1,2,n{char}o\n").starts_with("line 2: ")
    }
  }
}

test "a placeholder isn't a reason, though a reason may start like one" {
  placeholder = each("yes", "No", "TRUE", "fAlse", "0", "1", "n\u{200b}o")
  expect refusal("{with_reasons}a,1,2,\nb,1,2, {placeholder} \n")
    == "line 3: \"{placeholder}\" isn't a reason to set a row aside. "
      + "Say why, or leave the cell blank to keep the row"
  expect parse("{with_reasons}b,1,2,{placeholder} tube\n").study.aside.size == 1
}

test "a row that's set aside still needs a name, and readings that are understood" {
  (cells, message) = each(
    (",1,2", "the material has no name"),
    (",,", "the material has no name"),
    ("a,QNS,2", "the old reading"),
    ("a,1,<NA>", "the new reading"),
  )
  expect refusal("{with_reasons}{cells},clot\n").starts_with("line 2: {message}")
}

table Word | letters: Str | is_reason: Bool {
  yes      | "yes"        | false
  no       | "no"         | false
  truth    | "true"       | false
  untruth  | "false"      | false
  y        | "y"          | false
  n        | "n"          | false
  na       | "na"         | false
  nan      | "nan"        | false
  nothing  | "none"       | false
  null     | "null"       | false
  empty    | ""           | false
  number   | "007"        | false
  arabic   | "٣٠"         | false
  sodium   | "na120"      | true
  longer   | "nonet"      | true
  shorter  | "nul"        | true
  initial  | "x"          | true
  accented | "nó"         | true
  foreign  | "溶血"       | true
}

test "a reason is judged by its letters and digits alone, in any case" (seed: u16) {
  word = each(Word.all)
  var rng = random.new(seed), reason = ""
  marks = ["", "", ".", "/", " ", "#", "-", "_", "—", "\u{200e}"]
  for char in word.letters.chars {
    reason.add(marks[rng.below(marks.size)])
    reason.add(unicode.nfd(if rng.below(2) == 0 { "{char}" } else { unicode.upper("{char}") }))
  }

  if word is :empty or rng.below(2) == 0 { reason.add("?") }
  text = "{with_reasons}a,1,2,{reason}\n"
  if word.is_reason {
    expect parse(text).study.aside.size == 1
  } else {
    expect refusal(text).starts_with("line 2: ") and refusal(text).contains("isn't a reason")
  }
}
