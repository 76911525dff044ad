// Comparing only the materials inside the range that's asked for.
import random
import server/scenarios { CommandResult }
import ../helpers { file_of, with_reasons }
import ./command { Exponent, expect_report, golden_text, run, sections_of, untidy }
import ./vials { Reason, Vial, draw_vials, plain_reason, rows_of }

// The analyzers match on materials at 1 to 60, each named for its place.
fn sixty_matched() -> Text {
  with_reasons + List.filled_by(60, at => "{at + 1},{at + 1},{at + 1},\n").join("")
}

test "a level beyond the pairs that remain gets no verdict, even inside the range" with scenarios {
  expect_report("curved_and_high", "70:6 126:8% 248:8% 300:8%", exit_code: 1, "--range 30:250.0")
}

test "repeats are inside or outside the range together, by their mean" with scenarios {
  expect_report("mean_on_the_end", "0.07:0.03", exit_code: 0, "--range 0:0.15")
}

test "a material with no pair is outside by its place, if it has one" with scenarios {
  expect_report("unpaired_places", "-2:1 3:1", exit_code: 0, "--range -10:8")
}

test "the range is on the report even with nothing outside it" with scenarios {
  expect_report("none_outside", "3:1", exit_code: 0, "--range -30:30")
}

test "a range may leave too few pairs for the lines" with scenarios {
  expect_report("two_inside", "1:1", exit_code: 3, "--range 0:2")
}

test "a material outside the range is no outlier, and doesn't set the rounding" with scenarios {
  arguments = "in.csv -l 140:2 -l 141:2.5 -l 139:1.8 -l 134:1.4 --range 120:160"
  result = run(arguments, golden_text("always_two_high.csv") + "wild,170.1,999\n")
  expect result.stdout.replace("  Range asked for: 120 to 160, with 1 material outside it\n", "")
    == golden_text("always_two_high.txt")
}

// A material on either end of the range has one repeat on each side of it.
test "a range gives the report of the file without the materials outside it, in any units" (
  seed: u16,
  start: i16,
  exponent: Exponent,
) with scenarios {
  var rng = random.new(seed)
  vials = draw_vials(edit rng, start)
  low = Int(start) - 5 + rng.below(30)
  high = low + 1 + rng.below(45)
  is_outside =
    vials.map(vial => (vial.on_old else vial.on_new) is some(place) and not low <= place <= high)
  rows = rows_of(vials, exponent)
  whole = file_of(rows)
  cut = file_of(rows.filter(row => not is_outside[row.cut(',').0.to_int() else panic("no name")]))

  // The cut file has the marks inside the range, so this looks for what only the whole file shows.
  var levels = "-l 1e20:1", marked = "-l 1e20:1", contradicted = "-l 1e20:1"
  marked_outside = List.filled_by(vials.size, at => {
    Vial { ..vials[at], is_marked: vials[at].is_marked and is_outside[at] }
  })

  for level in low..=high {
    option = " -l {level}e{exponent}:2e{exponent}"
    match plain_reason(marked_outside, level, allowed: 2) {
      some(:marked) => marked.add(option)
      some(:contradicted) => contradicted.add(option)
      else => levels.add(option)
    }
  }

  ends = [low, high].map(end => F64.from_decimal(end, exponent).without_exponent())
  outside = is_outside.count(each => each).with_noun("material")
  narrowed = "in.csv --range {low}e{exponent}:{high}e{exponent}"
  (actual, plain) = (run("{narrowed} {levels}", whole), run("in.csv {levels}", cut))
  var expected = plain.stdout.lines().map(line => copy line)
  expected[2] = run("in.csv -l 1:1", whole).stdout.lines()[2]  // This has the totals of marks.
  expected.insert(1, "  Range asked for: {ends.join(" to ")}, with {outside} outside it")
  expect actual == CommandResult { ..plain, stdout: expected.join("\n") + "\n" }
  expect not run("{narrowed} {contradicted}", whole).stdout.contains("agrees")

  // A mark comes before the nearest pairs among the reasons.
  words = run("{narrowed} {marked}", whole).stdout.words().list().join(" ")
  expect not words.contains("agrees") and not words.contains(Reason.contradicted.words)
}

test "the marks of a material outside the range are still in the totals" with scenarios {
  result = run("in.csv -l 11:1 --range 100:200", untidy)
  expect result.exit_code == 3
  expect result.stdout.starts_with("""
    Readings
      Range asked for: 100 to 200, with 3 materials outside it
      0 pairs from 1 material, 0 of them averaged from repeats
      3 readings excluded as beyond range: 1 old, 2 new
      Material c is left out: 1 old reading beyond range, 1 new reading beyond range
      Columns not used: note

    """)
}

test "a row that's set aside outside the range stays on the record" with scenarios {
  result = run("in.csv -l 9:1 --range 1:40", sixty_matched() + "50,50,500,slip\n")
  sections = sections_of(result.stdout)
  expect result.exit_code == 0
  expect sections["Set aside"]
    == "  Line 62, material 50 (old 50, new 500): slip\n"
      + "  Materials with a reading set aside: 1, where agreement allows 2"
  expect sections["Bias with nothing set aside"]
    == sections["Bias (new minus old)"]
      + "\n  With nothing set aside, the result is INTERCHANGEABLE"
}

test "rows set aside outside the range can keep a level from agreeing" with scenarios {
  expect_report("aside_outside", "126:8%", exit_code: 3, "--range 40:230")
}

test "a range shrinks the allowance, and hides no material that's set aside" with scenarios {
  (high, allowed) = each((39, 1), (40, 2))
  second = each("6,6,6", "6,600,6", "50,50,50")
  result = run("in.csv -l 9:1 --range 1:{high}", sixty_matched() + "5,5,5,clot\n{second},clot\n")
  expect result.stdout.contains("set aside: 2, where agreement allows {allowed}\n")
  expect result.exit_code == if allowed == 2 { 0 } else { 3 }
}

test "with nothing set aside, materials are placed by all their rows" with scenarios {
  (row, outcome) = each(
    ("6,600,6", "INTERCHANGEABLE"),      // This row takes its material outside.
    ("extra,400,4", "INTERCHANGEABLE"),  // This gives its material a place, which is outside.
    ("41,1,400", "UNDECIDED"),           // This brings its material inside.
  )
  arguments = "in.csv -l 9:1 --range 1:40"
  whole = sections_of(run(arguments, sixty_matched() + "{row},\n").stdout)["Bias (new minus old)"]
  result = run(arguments, sixty_matched() + "{row},slip\n")
  expect result.exit_code == 0 and result.stdout.contains("with 20 materials outside it")
  expect sections_of(result.stdout)["Bias with nothing set aside"]
    == "{whole}\n  With nothing set aside, the result is {outcome}"
}
