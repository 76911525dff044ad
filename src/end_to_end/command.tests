// What the end-to-end tests share: running the real main, and reading its report.
import server/scenarios { CommandResult, run_command }
import ../main

// A test that's run in any units writes its readings as whole numbers times 10 to this power.
pub type Exponent = Int where -3 <= it <= 9

const golden = embed "golden/"

pub const curved_readings: [u8] = embed "../../examples/curved.csv"

// A file with repeats, marks, a blank, an unused column and a control character.
pub const untidy = """
  material,old,new,note
  a,10,11,
  a,12,13,
  b,490,>500,
  b,480,495,
  c,<2,<3,
  "d\u{1b}[2J",7,,clotted
  """

// Runs the command on a machine whose only file is in.csv. Standard input has the same text.
pub fn run(arguments: Str, file: Str) -> CommandResult {
  var ended: CommandResult? = none
  scenarios.run(main.main, autostart: false, files: [("in.csv", file)], () => {
    ended = run_command(arguments, input: file)
  })

  ended else panic("the scene runs the command")
}

pub fn golden_text(name: Str) -> Text {
  (_, bytes) = golden.first_where(file => file.0 == name) else panic("no such file")
  bytes.utf8_lossy()
}

// Runs the command on golden/NAME.csv, and expects the report in golden/NAME.txt.
pub fn expect_report(name: Str, levels: Str, exit_code: u8, other_options: Str = "") {
  options = levels.words().map(level => "--level {level}").join(" ")
  result = run("in.csv {options} {other_options}", golden_text("{name}.csv"))
  expect result == CommandResult { exit_code, stdout: golden_text("{name}.txt") }
}

// Returns the sections of a report by their titles, without the newline that ends each.
pub fn sections_of(report: Str) -> Map<Text, Text> {
  var sections = Map<Text, Text>()
  for section in report.trim_end().split_text("\n\n") {
    (title, some(body)) = section.cut('\n') else panic("an empty section")
    sections[title] = body
  }

  sections
}

// Returns the rows of the table of biases, which has two for each level, and what follows them.
pub fn bias_rows(report: Str) -> List<Str> {
  (_, some(printed)) = report.cut_text("Verdict\n") else panic("no table")
  printed.lines()
}

// Returns the ends of the interval in a row of the table of biases.
pub fn printed_ends(row: Str) -> (F64, F64) {
  words = row.words().list()
  at = words.find("to") else panic("no interval")
  (
    words[at - 1].to_float() else panic("no low end"),
    words[at + 1].to_float() else panic("no high end"),
  )
}

// Judges the intervals in the first two rows.
pub fn verdict_by_intervals(rows: [Str], limit: F64) -> Text {
  ends = [printed_ends(rows[0]), printed_ends(rows[1])]
  if ends.all(((low, high)) => -limit <= low and high <= limit) {
    "agrees"
  } else if ends.all(((low, _)) => low > limit) or ends.all(((_, high)) => high < -limit) {
    "differs"
  } else {
    "inconclusive"
  }
}
