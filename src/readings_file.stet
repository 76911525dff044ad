// Reads the laboratory's CSV file, which has the columns material, old and new, and may have a
// column of reasons for setting rows aside.
import csv
import unicode
import ./material { Reading }
import ./number
import ./spelling
import ./study { AsideRow, Row, Study }

const columns: List<Text> = ["material", "old", "new"]
const reason_column = "set aside"
const marks: List<Text> = ["<", ">", "≤", "≥"]

// The report names the unused columns, in case one of them holds flags that the user meant to
// count.
pub data Contents { study: Study, unused_columns: List<Text> }

pub data Invalid { message: Text }

pub fn parse(bytes: [u8]) -> Contents uses nothing {
  // The study is the one that the rows gave, so a row that's refused stops the run.
  claim if succeeds {
    last gather returned gathered and identical(result.study, gathered)
  }

  text = bytes.utf8() else fail Invalid { message: "it isn't UTF-8 text. Save it as CSV UTF-8" }
  parse_rows(text) catch csv.ParseError(problem) {
    fail Invalid { message: "line {problem.line}: {problem.kind.message()}" }
  }
}

fn parse_rows(text: Str) -> Contents {
  separator = csv.guess_separator(text)

  // A named reader takes in the header unchecked, so that's first read as a plain row.
  var header = csv.reader(text, separator)
  _ = next_row(edit header)

  var rows = csv.named_reader(text, separator)
  rows.rename_columns(name => unicode.name_key(name))
  for column in columns {
    if not rows.names.has(column) {
      fail Invalid {
        message: "the first row has to name the columns material, old and new, but has no \"{column}\"",
      }
    }
  }

  gathered = gather(edit rows)
  unused_columns = rows.names
    .filter(name => not columns.has(name) and name != reason_column)
    .map(name => if name.is_empty() { "(unnamed)" } else { copy name })
  Contents { study: gathered, unused_columns }
}

fn gather(edit rows: csv.Reader) -> Study {
  // The file is read to its end, and no row is passed over or added twice.
  claim if succeeds { last csv.Reader.next returned false }
  claim if succeeds { add_row.calls.size == csv.Reader.next.calls.size - 1 }
  claim before csv.Reader.next(_) { add_row.calls.size == csv.Reader.next.calls.size }
  claim if succeeds { add_row never failed and csv.Reader.next never failed }

  // No row hides in another's cell.
  claim before add_row(_, current) {
    every each in current.row { not each.has('\n') and not each.has('\r') }
  }

  // The study that's returned still has every row that was added or set aside.
  claim if succeeds { result.rows.size == Study.add.calls.size }
  claim if succeeds { result.aside.size == Study.set_aside.calls.size }

  var gathered = Study()
  while next_row(edit rows) { add_row(edit gathered, rows) }

  gathered
}

// Reads the next row, if there is one. CSV lets a quoted cell have line breaks, but then two ditto
// marks would swallow the rows between them.
fn next_row(edit rows: csv.Reader) -> Bool {
  has_row = rows.next() catch problem {
    // A row that goes wrong on a later line has already run past the end of its first.
    if problem.line > rows.line { fail line_break_in(rows) }
    fail problem
  }

  if has_row and rows.row.any(each => each.has('\n') or each.has('\r')) { fail line_break_in(rows) }
  has_row
}

fn line_break_in(rows: csv.Reader) -> Invalid {
  invalid_row(rows, "a cell has a line break in it. Look for a stray quote")
}

fn invalid_row(rows: csv.Reader, problem: Str) -> Invalid {
  Invalid { message: "line {rows.line}: {problem}" }
}

spec fn is_empty_row(rows: csv.Reader) -> Bool {
  every each in rows.row { unicode.trim(each).is_empty() }
}

spec fn has_reason(rows: csv.Reader) -> Bool { not spelling.looks_blank(reason_cell(rows)) }

spec fn is_record_of(row: AsideRow, rows: csv.Reader) -> Bool {
  row.line == rows.line
    and row.name == cell(rows, "material")
    and row.old_cell == cell(rows, "old")
    and row.new_cell == cell(rows, "new")
    and identical(some(row.on_old), parse_reading(cell(rows, "old")))
    and identical(some(row.on_new), parse_reading(cell(rows, "new")))
    and row.reason == reason_cell(rows)
}

// Adds the reader's current row to the study, or sets it aside there.
fn add_row(edit gathered: Study, rows: csv.Reader) {
  // A row is refused exactly when it has something in it, but no letter or digit in its name, a
  // reading that isn't understood, or a placeholder for a reason.
  claim fails
    == (not is_empty_row(rows)
      and (spelling.looks_blank(cell(rows, "material"))
        or not spelling.can_be_name(cell(rows, "material"))
        or parse_reading(cell(rows, "old")) is none
        or parse_reading(cell(rows, "new")) is none
        or (has_reason(rows) and spelling.is_placeholder(reason_cell(rows)))))

  // Otherwise, if it has no reason, it's added once, with each cell under its own analyzer.
  claim if is_empty_row(rows) or has_reason(rows) { identical(gathered.rows, old gathered.rows) }
  claim if succeeds and not is_empty_row(rows) and not has_reason(rows) {
    parse_reading(cell(rows, "old")) is some(on_old)
      and parse_reading(cell(rows, "new")) is some(on_new)
      and identical(
        gathered.rows,
        old gathered.rows + [Row { key: spelling.key_of(cell(rows, "material")), on_old, on_new }],
      )
  }

  // If it has one, it's set aside once, as it was written.
  claim if is_empty_row(rows) or not has_reason(rows) {
    identical(gathered.aside, old gathered.aside)
  }

  claim if succeeds and not is_empty_row(rows) and has_reason(rows) {
    gathered.aside.last() is some(row)
      and identical(gathered.aside, old gathered.aside + [row])
      and is_record_of(row, rows)
  }

  claim if succeeds {
    gathered.rows.size == old gathered.rows.size + Study.add.calls.size
      and gathered.aside.size == old gathered.aside.size + Study.set_aside.calls.size
  }

  // Spreadsheets write rows of empty cells below a table.
  if rows.row.all(each => unicode.trim(each).is_empty()) { return }
  name = name_in(rows)
  (on_old, on_new) = (reading_in(rows, "old"), reading_in(rows, "new"))
  reason = reason_in(rows)
  if spelling.looks_blank(reason) {
    gathered.add(name, on_old, on_new)
    return
  }

  (old_cell, new_cell) = (cell(rows, "old"), cell(rows, "new"))
  gathered.set_aside(AsideRow { line: rows.line, name, old_cell, new_cell, on_old, on_new, reason })
}

fn name_in(rows: csv.Reader) -> Str {
  from rows

  name = cell(rows, "material")
  if spelling.looks_blank(name) { fail invalid_row(rows, "the material has no name") }
  if spelling.can_be_name(name) { return name }
  fail invalid_row(
    rows,
    "the name \"{name}\" has no letter or digit. Name the material in each of its rows",
  )
}

fn reading_in(rows: csv.Reader, column: Str) -> Reading {
  text = cell(rows, column)
  parse_reading(text) else fail invalid_row(
    rows,
    "the {column} reading \"{text}\" isn't a number such as 5.2, or a mark such as <0.5 or >500",
  )
}

fn reason_in(rows: csv.Reader) -> Str {
  from rows

  reason = reason_cell(rows)
  if spelling.looks_blank(reason) or not spelling.is_placeholder(reason) { return reason }
  fail invalid_row(
    rows,
    "\"{reason}\" isn't a reason to set a row aside. "
      + "Say why, or leave the cell blank to keep the row",
  )
}

fn reason_cell(rows: csv.Reader) -> Str {
  from rows

  unicode.trim(rows.get(reason_column) else "")
}

fn cell(rows: csv.Reader, column: Str) -> Str {
  from rows

  unicode.trim(rows.get(column) else panic("the header has this column"))
}

spec fn is_bracketed(text: Str) -> Bool { text.starts_with("<") and text.ends_with(">") }

// Anything may follow a mark, since analyzers write "<LoQ" as well as "<0.5". But "<NA>" is some
// other program's placeholder.
fn parse_reading(text: Str) -> Reading? {
  claim (result is some(:blank)) == text.is_empty()
  claim (result is some(:marked))
    == ((text.starts_with("<") and not is_bracketed(text))
      or text.starts_with(">")
      or text.starts_with("≤")
      or text.starts_with("≥"))
  claim if result is some(:value(value)) { identical(number.read(text), some(value)) }
  claim if is_bracketed(text) { result is none }
  claim if result is none { is_bracketed(text) or number.read(text) is none }

  if text.is_empty() { return :blank }
  if text.starts_with("<") and text.ends_with(">") { return none }
  if marks.any(mark => text.starts_with(mark)) { return :marked }
  :value(try number.read(text))
}
