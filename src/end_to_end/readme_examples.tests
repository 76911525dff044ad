// The examples in README.md run as they're shown.
import server/scenarios { CommandResult }
import ../helpers { with_reasons }
import ./command { curved_readings, run, sections_of }

const glucose_readings: [u8] = embed "../../examples/glucose.csv"
const glucose_report: [u8] = embed "../../examples/glucose.txt"
const curved_report: [u8] = embed "../../examples/curved.txt"

test "the README's example" with scenarios {
  arguments = "in.csv --level 70:6 --level 126:8% --level 200:2% --level 600:8%"
  expect run(arguments, glucose_readings.utf8_lossy())
    == CommandResult { exit_code: 3, stdout: glucose_report.utf8_lossy() }
}

test "the README's outlier is named, rerun and set aside" with scenarios {
  arguments = "in.csv --level 70:6 --level 126:8%"
  slipped = glucose_readings.utf8_lossy().replace("M19,110,113", "M19,110,1130")
  named = run(arguments, slipped)
  expect named.exit_code == 3
  expect sections_of(named.stdout)["Outliers (still in the fits)"]
    == "  Material M19: old 110, new 1130"

  rows = slipped.lines()[1..]
    .map(row => if row.ends_with("1130") { "{row},decimal slip\n" } else { "{row},\n" })
  rerun = run(arguments, with_reasons + rows.join("") + "M19,110,113,\n")
  sections = sections_of(rerun.stdout)
  expect rerun.exit_code == 0
  expect sections["Set aside"]
    == "  Line 23, material M19 (old 110, new 1130): decimal slip\n"
      + "  Materials with a reading set aside: 1, where agreement allows 2"
  expect sections["Bias with nothing set aside"].ends_with("the result is UNDECIDED")
}

test "the README's curved study agrees over a narrower range" with scenarios {
  arguments = "in.csv --level 70:6 --level 126:8% --level 200:8%"
  whole = run(arguments, curved_readings.utf8_lossy())
  expect whole.exit_code == 3 and whole.stdout.contains("The relation is curved")
  expect run("{arguments} --range 40:250", curved_readings.utf8_lossy())
    == CommandResult { exit_code: 0, stdout: curved_report.utf8_lossy() }
}
