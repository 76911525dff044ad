// Reads the laboratory's CSV file, which has the columns material, old and new.
import csv
import unicode
import ./number
import ./study { Reading, Study }

const columns: List<Text> = ["material", "old", "new"]
const range_marks: List<Text> = ["<", ">", "≤", "≥"]

// The report names the unused columns, in case one of them holds flags that the user meant to
// count.
pub data Contents { study: Study, unused_columns: List<Text> }

pub data Invalid { message: Text }

pub fn parse(bytes: [u8]) -> Contents {
  text = bytes.utf8() else fail Invalid { message: "it isn't UTF-8 text. Save it as CSV UTF-8" }
  parse_rows(text) catch csv.ParseError(problem) {
    fail Invalid { message: "line {problem.line}: {problem.kind.message()}" }
  }
}

fn parse_rows(text: Str) -> Contents {
  var rows = csv.named_reader(text, csv.guess_separator(text))
  rows.rename_columns(name => unicode.name_key(name))
  for column in columns {
    if not rows.names.has(column) {
      fail Invalid {
        message: "the first row has to name the columns material, old and new, but has no \"{column}\"",
      }
    }
  }

  var gathered = Study()
  while rows.next() {
    // Spreadsheets write rows of empty cells below a table.
    if rows.row.all(each => unicode.trim(each).is_empty()) { continue }
    name = cell(rows, "material")
    if name.is_empty() {
      fail Invalid { message: "line {rows.line}: the material has no name" }
    }

    gathered.add(name, reading_in(rows, "old"), reading_in(rows, "new"))
  }

  unused_columns = rows.names
    .filter(name => not columns.has(name))
    .map(name => if name.is_empty() { "(unnamed)" } else { copy name })
  Contents { study: gathered, unused_columns }
}

fn cell(rows: csv.Reader, column: Str) -> Str {
  from rows

  unicode.trim(rows.get(column) else panic("the header has this column"))
}

fn reading_in(rows: csv.Reader, column: Str) -> Reading {
  text = cell(rows, column)
  parse_reading(text) else fail Invalid {
    message: "line {rows.line}: the {column} reading \"{text}\" isn't a number such as 5.2, "
      + "or a mark such as <0.5 or >500",
  }
}

// What follows a mark doesn't matter, since analyzers write "<LoQ" as well as "<0.5".
fn parse_reading(text: Str) -> Reading? {
  if text.is_empty() { return :blank }
  if range_marks.any(mark => text.starts_with(mark)) { return :beyond_range }
  :value(try number.read(text))
}
