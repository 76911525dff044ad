// The command line and the exit code. The other tests of the whole command are in end_to_end/.
import server/scenarios { CommandResult }
import ./helpers { file_of }
import ./end_to_end/command { golden_text, run }

// The new analyzer reads 2% high, on materials from 10 to 400.
fn two_percent_high() -> Text {
  rows = List.filled_by(40, at => "m{at},{10 * (at + 1)},{102 * (at + 1)}e-1\n")
  file_of(rows)
}

test "the exit code and the last lines give the conclusion" with scenarios {
  (levels, exit_code, conclusion, reason) = each(
    (
      "-l 50:1.1 -l 400:3%",
      0,
      "INTERCHANGEABLE",
      "At every level named, both intervals fit within the allowed bias.",
    ),
    ("-l 50:3 -l 400:3", 1, "NOT INTERCHANGEABLE", "At 400, the bias is larger than allowed."),
    (
      "-l 50:1",
      3,
      "UNDECIDED",
      "At 50, the bias could be either within or beyond what is allowed.",
    ),
    ("-l 50:3 -l 401:50", 3, "UNDECIDED", "The tested range doesn't reach 401."),
    ("--level -5:3", 3, "UNDECIDED", "The tested range doesn't reach -5."),
  )
  result = run("in.csv {levels}", two_percent_high())
  expect result.exit_code == exit_code
  expect result.stdout.ends_with("Conclusion: {conclusion}\n  {reason}\n")
}

test "a file that's missing or wrong gets a message and no report" with scenarios {
  (file, message) = each(
    ("x.csv", "agreement: \"x.csv\": no such file or folder\n"),
    ("in.csv", "agreement: in.csv: line 2: the material has no name\n"),
  )
  result = run("{file} -l 1:1", "material,old,new\n,1,2\n")
  expect result == CommandResult { exit_code: 2, stderr: message }
}

test "a level without a proper allowed bias, or a bad ratio, is refused" with scenarios {
  options = each("", "-l 70", "-l 70:0", "-l 0:5%", "-l 70:6 --error-ratio 0")
  result = run("in.csv {options}", two_percent_high())
  expect result.exit_code == 2 and result.stdout == ""
  expect result.stderr.contains(if options.contains("ratio") { "--error-ratio" } else { "--level" })
}

test "a range that isn't a number and a higher one stops the run" with scenarios {
  ends = each("5:5", "40:", ":40", "40", "9:-9", "0:5%", "")
  result = run("in.csv --level 3:1 --range {ends}", golden_text("none_outside.csv"))
  expect result.exit_code == 2 and result.stdout == ""
  expect result.stderr.lines()[0].contains("--range")
}

test "the help lists --range" with scenarios {
  expect run("--help", "").stdout.contains("--range LOW:HIGH")
}
