// How the file's rows become materials, and what stops the run.
import server/scenarios { CommandResult }
import ../helpers { file_of }
import ./command { expect_report, golden_text, run, untidy }

const dittoed = """
  material,old,new,note
  A,50,51,fresh
  B,100,101,"
  C,150,190,
  D,200,201,"
  E,250,252,
  F,300,301,

  """

test "the report accounts for every material and every excluded reading" with scenarios {
  result = run(each("in.csv", "-") + " -l 11:1", untidy)
  expect result.stdout == """
    Readings
      2 pairs from 4 materials, 2 of them averaged from repeats
      3 readings excluded as beyond range: 1 old, 2 new
      Material b uses its other readings: 1 new reading beyond range
      Material c is left out: 1 old reading beyond range, 1 new reading beyond range
      Material d\u{fffd}[2J is left out: no new reading
      Columns not used: note
      Tested range: 11 to 485 on the old analyzer
      Caution: with fewer than 40 pairs, the checks can miss real faults

    Bias (new minus old)
      Level  Allowed  Method  Bias  95% interval  Verdict
         11        1                              inconclusive

    Conclusion: UNDECIDED
      The lines can't be fitted. They need at least three pairs, at different
      concentrations, with new readings that rise with the old.

    """
}

test "a spreadsheet's export is read from standard input" with scenarios {
  expect run("- -l 4:0.3", golden_text("spreadsheet_export.csv"))
    == CommandResult { exit_code: 1, stdout: golden_text("spreadsheet_export.txt") }
}

test "repeating five materials ten times doesn't narrow the intervals" with scenarios {
  rows: List<Text> = ["a,10,11\n", "b,20,19\n", "c,30,32\n", "d,40,39\n", "e,50,50.5\n"]
  once = run("in.csv -l 30:1", file_of(rows))
  often = run("in.csv -l 30:1", file_of([rows.join("").repeat(10)]))
  expect often.stdout == once.stdout.replace("0 of them averaged", "5 of them averaged")
  expect often.exit_code == 3
}

test "a repeat whose name has two spaces or a no-break space is the same material" with scenarios {
  expect_report("spaced_names", "100:6", exit_code: 3)
}

test "a repeat whose name has U+200E or U+2060 in it is the same material" with scenarios {
  expect_report("pasted_names", "100:6", exit_code: 3)
}

test "a missing column stops the run, and is named" with scenarios {
  result = run("in.csv --level 100:6", "material,old,result\nA,70,72\nB,100,101\nC,140,139\n")
  expect result.exit_code == 2 and result.stdout == "" and result.stderr.contains("\"new\"")
}

test "ditto marks that would swallow rows stop the run" with scenarios {
  result = run("in.csv --level 100:6", dittoed)
  expect result == CommandResult {
    exit_code: 2,
    stderr: "agreement: in.csv: line 3: a cell has a line break in it. Look for a stray quote\n",
  }
}

// Two clusters, where each material's repeat is named by a ditto mark, as CSV quotes it.
test "ditto marks for names stop the run, and don't make a material" with scenarios {
  places = List.filled_by(40, at => if at < 20 { 40 + 2 * at } else { 360 + 2 * at })
  rows = places.map(place => "C{place},{place},{place}\n\"\"\"\",{place},{place}\n")
  result = run("in.csv --level 240:8%", file_of(rows))
  expect result.exit_code == 2 and result.stdout == "" and result.stderr.contains("line 3: ")
}

test "<NA> stops the run, and isn't counted as beyond range" with scenarios {
  result = run("in.csv --level 100:6", file_of(["A,50,51\n", "B,100,<NA>\n", "C,150,152\n"]))
  expect result.exit_code == 2 and result.stdout == ""
  expect result.stderr.contains("line 3: the new reading \"<NA>\" isn't a number")
}
