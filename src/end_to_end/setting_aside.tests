// Rows that the laboratory sets aside, with a reason.
import random
import server/scenarios
import ../helpers { with_reasons }
import ./command { expect_report, run, sections_of }

// A row for a plain model of setting aside. Names vary in case, so that first spellings matter.
fn draw_cells(edit rng: random.Rng, materials: Int) -> List<Text> {
  material = rng.below(materials)
  var cells: List<Text> = ["{if rng.below(2) == 0 { "m" } else { "M" }}{material}"]
  for _ in 0..2 {
    cells.push(match rng.below(40) {
      0 | 1 => ""
      2 => ">500"
      3 => "{100 * material}"
      4 => "{10 * material}.5"
      else => "{10 * material + rng.below(2)}"
    })
  }

  cells
}

test "a bare no, or a bad reading in a row that's set aside, stops the run" with scenarios {
  (rows, line) = each(
    ("A,70,72,no label\nB,100,101,\nC,140,139, No \nD,200,203,\n", "line 4"),
    ("A,70,72,\nB,100,QNS,short sample\nC,140,139,\nD,200,203,\n", "line 3"),
  )
  result = run("in.csv --level 100:6", with_reasons + rows)
  expect result.exit_code == 2 and result.stdout == "" and result.stderr.contains(line)
}

test "a placeholder for a reason stops the run, and sets no row aside" with scenarios {
  placeholder = each("#N/A", "N", "-", "0.0")
  rows = "A,70,72,\nB,120,180,Na 120 rerun\nC,100,101,{placeholder}\nD,140,141,\n"
  result = run("in.csv --level 100:6", with_reasons + rows)
  expect result.exit_code == 2 and result.stdout == "" and result.stderr.contains("line 4: ")
}

test "a blank column of reasons adds no section, and an outlier may agree" with scenarios {
  expect_report("blank_reasons", "4:0.5", exit_code: 0)
}

test "rows that are set aside are listed, and only their marks are counted" with scenarios {
  result = run("in.csv -l 1:1", with_reasons + "a,<1,>9,clot\u{1b}[2J\nb,,2.50,no tube\n")
  expect result.exit_code == 3
  expect result.stdout.starts_with("""
    Readings
      0 pairs from 0 materials, 0 of them averaged from repeats
      2 readings excluded as beyond range: 1 old, 1 new
      Caution: with fewer than 40 pairs, the checks can miss real faults

    Set aside
      Line 2, material a (old <1, new >9): clot\u{fffd}[2J
      Line 3, material b (old blank, new 2.50): no tube
      Materials with a reading set aside: 2, where agreement allows 1

    """)
}

test "a rerun replaces a reading that's set aside" with scenarios {
  expect_report("rerun", "70:6 126:8% 200:8%", exit_code: 0)
}

test "a mark that's set aside is counted, but isn't near any level" with scenarios {
  expect_report("short_samples", "70:6 126:8% 200:8%", exit_code: 0)
}

test "a row that's set aside counts for neither the rounding nor the ten pairs" with scenarios {
  expect_report("hemolyzed", "4:0.5", exit_code: 0)
}

// The analyzers match on `count` materials, and the first `aside` of them are set aside.
test "a level agrees only if at most one material, or a twentieth, is set aside" with scenarios {
  (count, allowed) = each((12, 1), (39, 1), (40, 2), (59, 2), (60, 3))
  aside = allowed + each(0, 1)
  rows = List.filled_by(count, at => "{at},{at},{at},{if at < aside { "clot" } else { "" }}\n")
  result = run("in.csv -l 9:1", with_reasons + rows.join(""))
  expect result.stdout.contains("set aside: {aside}, where agreement allows {allowed}\n")
  expect result.exit_code == if aside > allowed { 3 } else { 0 }
  expect result.stdout.ends_with("At 9, too many materials were set aside to show agreement.\n")
    == (aside > allowed)
}

test "too many materials set aside is the last reason, and other verdicts stay" with scenarios {
  expect_report("swapped_tubes", "440:10% 70:8 300:10% 126:10% 200:1%", exit_code: 1)
}

test "rows that are set aside give the reports of the files without them and without reasons" (
  seed: u16,
) with scenarios {
  var rng = random.new(seed)
  materials = 1 + rng.below(25)
  rows = List.filled_by(2 * materials, _ => draw_cells(edit rng, materials))
  aside = Set.of(List.filled_by(1 + rng.below(3), _ => rng.below(rows.size)))
  var reasoned: Text = with_reasons, without: Text = with_reasons, whole: Text = with_reasons
  var listed = "", names = Set<Text>()
  for at, cells in rows {
    whole.add("{cells.join(",")},\n")
    reasoned.add("{cells.join(",")},{if aside.has(at) { "clot {at}" } else { "" }}\n")
    if not aside.has(at) {
      without.add("{cells.join(",")},\n")
      continue
    }

    shown = cells.map(cell => if cell.is_empty() { "blank" } else { copy cell })
    listed.add("  Line {at + 2}, material {shown[0]} (old {shown[1]}, new {shown[2]}): clot {at}\n")
    if cells[1..].join("") != "" { names.add(cells[0].lower_ascii()) }
  }

  arguments = "in.csv -l 20:3 -l 50:0.3 -l 100:30 --error-ratio 2"
  (actual, plain) = (run(arguments, reasoned), run(arguments, without))
  kept = sections_of(run(arguments, whole).stdout)
  var found = sections_of(actual.stdout), expected = sections_of(plain.stdout)

  // No study here has the 40 pairs that would allow a second material.
  expect found.swap_remove("Set aside")
    == "{listed}  Materials with a reading set aside: {names.size}, where agreement allows 1"
  outcome = kept.keys().last()?.trim_prefix("Conclusion: ") else panic("no conclusion")
  expect found.swap_remove("Bias with nothing set aside")
    == "{kept["Bias (new minus old)"]}\n  With nothing set aside, the result is {outcome}"
  totals = [expected, kept].map(each => copy each["Readings"].lines()[1])
  expected["Readings"] = expected["Readings"].replace(totals[0], totals[1])

  if names.size > 1 and plain.stdout.contains("agrees") {
    title = "Bias (new minus old)"
    expect found[title] == expected[title].replace("agrees", "inconclusive")
    expect actual.exit_code == if plain.exit_code == 1 { 1 } else { 3 }
    found.retain((key, _) => key != title and not key.starts_with("Conclusion"))
    expected.retain((key, _) => key != title and not key.starts_with("Conclusion"))
  } else {
    expect actual.exit_code == plain.exit_code
  }

  expect found == expected
}
