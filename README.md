# Lab Analyzer Agreement

When a laboratory replaces an analyzer, it has to know whether the numbers will shift. This command
takes the readings of the same test materials on the old analyzer and the new one, and judges whether
the two are interchangeable.

It fits Passing-Bablok and Deming lines, which don't assume that either analyzer is right, and checks
for curvature and for scatter that grows with concentration. At each decision level that you name, it
gives the bias, which is how much higher the new analyzer reads, with a 95% interval and a verdict.

**Read the [limits](#limits) before you rely on a result.**

## Running it

From the project's folder, build the command, and run it on some made-up glucose readings:

    stet build -o tmp/agreement
    tmp/agreement examples/glucose.csv --level 70:6 --level 126:8% --level 200:2% --level 600:8%

[The report](examples/glucose.txt) ends like this:

    Bias (new minus old)
      Level  Allowed  Method           Bias  95% interval    Verdict
         70        6  Passing-Bablok  +2.04  +1.06 to +2.56  agrees
                      Deming          +2.00  +1.42 to +2.58
        126    10.08  Passing-Bablok  +3.10  +2.05 to +3.68  agrees
                      Deming          +2.84  +1.81 to +3.87
        200        4  Passing-Bablok  +4.50  +3.10 to +5.69  inconclusive
                      Deming          +3.96  +2.06 to +5.86
        600       48                                         no verdict: outside the tested range

    Conclusion: UNDECIDED
      At 200, the bias could be either within or beyond what is allowed.
      The tested range doesn't reach 600.

- `--level LEVEL:BIAS` names a decision level and the bias allowed there, in either direction. The
  bias is in the readings' units, or with `%` is a share of the level.
- `--error-ratio RATIO` is the old analyzer's error variance divided by the new one's, for Deming's
  line. It's 1 unless you give it.
- `--range LOW:HIGH` compares [only the materials in that range](#comparing-a-narrower-range).

The exit code is 0 for interchangeable, 1 for not interchangeable, 3 for undecided and 2 for an error.

## The file

The file is CSV for one analyte, in the same units on both analyzers. Give `-` in place of its name
to read standard input.

    material,old,new
    Pool A,70,72
    Pool A,71,
    Pool B,512,>500

Rows that name the same material are repeats. They're averaged into one **pair**, which is the
material's old mean and its new mean. A material's **place** is its old mean, or its new mean if it
has no old number. With no number, it has no place. The **tested range** runs from the pairs' lowest
old mean to their highest.

A cell that starts with `<`, `>`, `≤` or `≥` is a **mark**, which means that the reading is beyond the
analyzer's range. It's excluded and counted. A blank cell is no reading, and empty rows are skipped.

These stop the run, with a message that names the line where the row starts:
- A reading isn't a number, a mark or blank. One that starts with `<` and ends with `>`, such as
  `<NA>`, isn't a mark.
- A name has no letter or digit in any script, as with a ditto mark.
- A cell has a line break in it, in any column or the header. Two ditto marks (`"`) would otherwise
  swallow the rows between them.

## The verdicts

| Verdict | When |
|-|-|
| agrees | Both lines' intervals fit wholly within the allowed bias, the nearby materials bear that out, and not too many were set aside. |
| differs | Both intervals lie wholly beyond the allowed bias, on the same side. |
| inconclusive | Neither of those holds, or the verdicts are withheld. |
| no verdict | The level is outside the tested range. |

The verdicts are withheld if the lines can't be fitted, if the new readings don't clearly rise with
the old, or if the relation is curved.

A level that would otherwise agree is inconclusive for the first of these reasons that applies, and
the conclusion says which:
1. No pair is within a tenth of the tested range's width of it.
2. A material with a reading beyond range on either analyzer, paired or not, is at least as close as
   the second nearest pair.
3. In more than half of its nearest pairs, new minus old is beyond the amount allowed at the level,
   on the same side.
4. More materials have a reading [set aside](#outliers-and-setting-a-row-aside) than agreement allows.

A level's nearest pairs are the two closest to it, and any others as close as the second. Closeness
goes by place. Exactly a tenth is near enough, and exactly the amount allowed isn't beyond it.

The analyzers are interchangeable if every level agrees, and not interchangeable if any differs.
Otherwise the result is undecided.

## The methods

- **Passing-Bablok's line** (1983) gets percentile intervals from 1,999 bootstrap resamples, with a
  fixed seed.
- **Deming's line** gets jackknife intervals. It's weighted (Linnet, 1990) if scatter grows.
- **Curvature** is tested by Passing and Bablok's cusum, and by a quadratic term in the residuals.
- **Growing scatter** is tested by the rank correlation of the residuals' size with concentration.
  With up to eight pairs its p-value is exact, and so is that of the check that the readings rise.

### The readings' rounding

The readings' **rounding** is the step that single readings move by, such as 1 for sodium in whole
numbers. The command works it out from the file. It's usually the **last digit**, which is the largest
amount that divides every reading used. After a change of units it can be coarser. Phosphate that was
read to 0.1 mg/dL moves by 0.03 in mmol/L, where its last digit is 0.01.

Rounding can hide part of a bias, and leave its interval with no width. Such an interval is widened
at each end by half of the rounding, however many repeats there are, and the report says so. Sodium
that reads 2 high in every pair gets +1.50 to +2.50. Where the rounding is coarser than the last
digit, a fitted interval that's no wider than one last digit counts as having no width.

## Outliers, and setting a row aside

Say that M19's new reading in the example was typed as 1130. At `--level 70:6 --level 126:8%` the
result is then UNDECIDED, and the report names the material after the checks:

    Outliers (still in the fits)
      Material M19: old 110, new 1130

Naming it changes no number or verdict. Find out what went wrong, and run that material again. Then
add a column `set aside`, give the reason in the bad row, and add the rerun as a new row. Every other
row gets a blank cell there.

    material,old,new,set aside
    M19,110,1130,decimal slip
    M19,110,113,

The result is now INTERCHANGEABLE, and the report keeps the record:

    Set aside
      Line 23, material M19 (old 110, new 1130): decimal slip
      Materials with a reading set aside: 1, where agreement allows 2

Just before the conclusion, "Bias with nothing set aside" gives the biases that the file would give
with that column blank, and ends:

      With nothing set aside, the result is UNDECIDED

- The rest of the report, and the exit code, are those of the file without these rows, except that
  their marks are still in the totals, and no level agrees if too many materials were set aside.
- A material counts once if a number or a mark of its own is set aside, even if it was rerun.
  Agreement allows a twentieth of the pairs that there would be with nothing set aside, rounded
  down, but at least 1.
- A placeholder for a reason stops the run. That's one with no letter, or whose letters and digits
  alone spell yes, no, true, false, y, n, na, nan, none or null, in any case. So `-` and `n.a.` stop
  it, and `Na 120 rerun` is a reason. A blank cell keeps its row.
- A row that's set aside still needs a name, and readings that are understood.

A pair's distance is its new mean's vertical distance from the Passing-Bablok line, and its share is
that divided by the larger of its two means, ignoring signs. With ten or more pairs, it's an outlier
if its distance and its share are each more than six times their median, and its distance is more
than three times [the readings' rounding](#the-readings-rounding).

## Comparing a narrower range

In examples/curved.csv, the new analyzer falls behind at high concentrations. At
`--level 70:6 --level 126:8% --level 200:8%` the report ends:

    Conclusion: UNDECIDED
      The relation is curved, so the straight lines may misstate the bias. Check the
      calibration, or compare a narrower range.

Run it again on the straight part:

    tmp/agreement examples/curved.csv --level 70:6 --level 126:8% --level 200:8% --range 40:250

The result is now INTERCHANGEABLE, and [the report](examples/curved.txt) begins:

    Readings
      Range asked for: 40 to 250, with 12 materials outside it
      40 pairs from 40 materials, 0 of them averaged from repeats
      0 readings excluded as beyond range: 0 old, 0 new
      Tested range: 42 to 237 on the old analyzer

LOW has to be less than HIGH, and either may be negative. A material is outside, with all its
repeats, if its place is below LOW or above HIGH. Exactly LOW or HIGH is inside, and a material with
no place isn't outside.

The report and the exit code are those of the file without the materials that are outside. So a level
of 248 would get no verdict here, since the pairs that remain stop at 237. But a range can't hide
these:
- **Marks.** The totals still count every reading that's beyond an analyzer's range.
- **Rows set aside.** All are listed, and their materials count against what agreement allows, even
  from outside the range. The materials outside add nothing to that allowance. The result with nothing
  set aside is what the same command would give with that column blank, so there each material is
  placed by all its rows.
- **What's near a level.** The nearby marks and the nearest pairs are judged twice: inside the range,
  and in the whole file. Either can keep a level from agreeing. So a marked material outside the
  range counts if it's at least as close as the whole file's second nearest pair.

## Limits

### What a verdict shows
- **A verdict is about the average bias at a level that you named.** It isn't about the error of a
  single result.
- **A bend can be missed.** Even with 40 pairs, both checks can miss a slight bend or an S-shape. A
  level can then agree though its bias is too large, unless its nearest pairs show that. So test
  several materials near each level.
- **Unequal errors need `--error-ratio`.** Without it, a level near an end of the tested range can
  agree though its bias is too large.
- **With `--range`, setting a row aside can move its material across LOW or HIGH.** That material is
  then in your result or in the one with nothing set aside, but not in both.
- **A material whose numbers are all set aside has no place,** so it's never outside `--range`, and can
  add to how many materials agreement allows to be set aside.

### Mistakes in the readings
- **Repeats are averaged however unlike they are,** even if the name that they share is "ditto".
- **An outlier can be missed.** None is named among fewer than ten pairs. A bad reading can be diluted
  by its material's repeats, or hidden by wide scatter or by many other bad readings. And a slip on
  both analyzers can leave a pair on the line. So check the readings even if none is named.
- **One stray row can hide a bend** without being named, as 9999,9999 or a row of totals can.
- **A stray reading, such as a scanned barcode, stays in the fits.** Both lines decide, so one that
  widens only Deming's interval can leave a level inconclusive. If it's far beyond the others, the
  quadratic term says "can't tell", so only the cusum can find a bend.
- **In a very small study, a stray reading can blur the checks.** With about five pairs, it can set
  Passing-Bablok's slope, and the checks then tie values that match to 11 digits. Otherwise, however
  large it is, the cusum, the check for scatter, the rounding and whether an interval has width come
  out as in exact arithmetic, on the first 14 digits of each reading.

### Rounded readings
- **On coarsely rounded readings, Passing-Bablok's intervals can be too narrow.** The verdict then
  rests on Deming's.
- **One finer reading shrinks the widening,** since there's one rounding for all the readings. A single
  reading in tenths among whole numbers cuts it from 0.5 to 0.05, and a level can then agree on a bias
  that the rounding hides.
- **After a change of units, the original rounding may not be found** if there are few pairs. So it's
  safer to compare the readings as the analyzers gave them.

### Sizes
- **A reading counts to 14 significant digits,** and has to be 0 or from 1e-30 to 1e30 in size.
- **Time and memory grow with the square of the number of materials.** 100 take an instant, 1,000 about
  3 seconds, and 3,000 about 35 seconds and 140 MB. With a row set aside it takes twice as long, since
  the lines are fitted twice.

## What's proved, and what's only tested

The proofs cover the rules that lead from a row's cells to the verdicts. They don't cover getting
those cells from the file, the statistics, or the report's wording. They take amounts that match to
11 digits as equal.

These are proved for every input, of a run that finishes:
- **Verdicts.** A level gets a verdict exactly when it's within the range of the pairs' old means.
  Unless the verdicts are withheld, it agrees exactly when both intervals fit within the allowed bias
  and none of [the four reasons](#the-verdicts) applies. It differs exactly when both lie beyond that
  bias on the same side.
- **Withholding.** Verdicts are withheld exactly when the lines can't be fitted, the new readings
  aren't found to rise with the old, or either check finds curvature. No level then agrees or differs.
- **Intervals.** A level is judged by the two fitted lines' intervals at that level. One that's found
  to have no width is first widened by half of the readings' rounding. Widening or rounding an
  interval can't make it fit, unless it missed by at most a ten-millionth of the allowed bias.
- **The conclusion** is "interchangeable" exactly when every level agrees, and "not interchangeable"
  exactly when one differs. Once the command line is accepted, the exit code is 0 or 1 only for those.
  It comes from the study, levels, ratio and range that were read. Naming an outlier doesn't change it.
- **A narrower range.** The lines are fitted to exactly the pairs of the materials that aren't outside
  it, each made from all its repeats. No fitted pair has an old mean outside it. That holds for the
  result with nothing set aside too, where each material is placed by all its rows.
- **Setting aside.** A row that doesn't stop the run is set aside exactly when it has a reason. It's
  kept with its line, cells and reason, and enters no fit that decides the verdicts. No level agrees
  if more materials have a reading set aside than are allowed, both counted as described above.
  Whenever a row is set aside, the comparison is also made with nothing set aside, and the report has
  a section for the rows and one for that result.
- **Repeats.** There's one material for each name, and a row changes only its own. Each material
  that's compared gives exactly one pair if it has a number from both analyzers. The pair's old mean
  comes from that material's old numbers, and its new mean from its new ones.
- **Readings beyond range** are never among the numbers that are averaged. The totals count every
  one, for each analyzer, whether or not its material makes a pair or its row is set aside.
- **Rows.** From the first row that's taken to the end of the file, none is skipped or taken twice.
  Each that isn't empty goes into the study, is set aside or stops the run. A line break in a cell
  stops the run. Otherwise a row that's valid CSV and isn't empty stops it exactly when it has no
  letter or digit in its name, a placeholder for a reason, or a reading that isn't blank, marked, 0
  or a number from 1e-30 to 1e30 in size.

The compiler also checks that parsing, comparing and reporting use no clock, file or fresh random
number, so the same file always gets the same report.

These are only tested:
- Getting the cells from the file: finding the separator, checking the header, starting at the row
  just under it, and taking each cell from the right column, so that old is old and new is new.
- Trimming cells, matching names, telling that a name or a reason is blank, picking out its letters
  and digits, and naming the right line.
- That matching to 11 digits gets decimals right when they tie, or lie exactly on a limit or on an
  end of the range.
- The statistics themselves: the means, lines, intervals and checks. They're compared with plain
  versions of the formulas, in exact fractions where ties matter, and with a plain bootstrap. They
  haven't been compared with another statistics package.
- How often an interval misses, and how often a verdict is false, in simulated studies whose true
  bias is known and follows a straight line. They include sodium in whole numbers, where false
  agreement is at most 4% with 10 or 40 pairs that scatter by half a unit or more, and with 5 to 20
  whose scatter the rounding hides. It can be far more common if a bend is missed.
- Which pairs are outliers. That's compared with exact fractions, and tried exactly on each limit.
- That one stray reading of up to 1e30 doesn't blur the cusum, the check for scatter, the rounding
  or an interval's width. The checks and the rounding are compared with exact fractions.
- That a report with rows set aside matches those of the file without the rows, and without the
  reasons.
- That a report with a range matches that of the file without the materials outside it.
- Working out how the readings were rounded, telling that an interval has no width, and the caution
  that it was widened.
- Reading the levels and the other options, and that a wrong one exits with 2.
- That rounding goes no farther outward than the next printed digit.
- That the report prints what was worked out: the verdicts, reasons, intervals, ranges and totals,
  the rows set aside and the result with nothing set aside.
- That the order of the rows doesn't change the numbers. The pairs are proved to be sorted.

## Working on the code

`stet prove --thorough` proves the claims, and `stet test --thorough --scripts` runs the tests.
NOTES.md lists the rules that must always hold, and the finer ones that this page leaves out.

src/main.stet does all the input and output, and a run goes through the other modules in this order:
1. `readings_file` reads the rows into a `study`, which gathers them by `material`.
2. `summary` takes the pairs and marks from `selection`, and the count set aside from `allowance`.
3. `comparison` gets the lines and checks from `analysis`, and judges each level by its `biases` and
   what's `nearby`.
4. `assessment` adds the `outliers` and the result with nothing set aside, and `report` words it all.

Each module's tests are beside it, and those of the whole command are in src/end_to_end/, by subject.
The scripts in test/ run the built program on large files, and against the textbook formulas.
