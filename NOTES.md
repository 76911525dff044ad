# Notes

## Open question for the owner
- **Should a stray reading count beyond its 14th digit?** The ticket asks for what exact arithmetic
  gives. Here every reading is taken to 14 significant digits, which is what clears a spreadsheet's
  5.1000000000000005. So among readings in fives, a stray of 20 digits that ends in 1 leaves the last
  digit at 5, where all its digits would make that 1. And with about five pairs, the stray can set
  the slope itself, and the checks then tie values that match to 11 digits.

## Rules that must always hold
1. A level never agrees unless both printed intervals fit within the bias that I allowed, a pair
   lies near it, and the materials nearest to it don't contradict it.
2. A level outside the range that I tested gets no verdict.
3. Running a material again never counts as another material.
4. A reading that's beyond an analyzer's range never enters a fit, and is always counted.
5. I'm told that the analyzers are interchangeable only if they agree at every level that I named.
6. A cell that can't be understood stops the run. It's never skipped or guessed at.
7. The same readings give the same numbers, on every run and in any order of rows.
8. No row of my file is lost without the run stopping.
9. A row is set aside only when I give a reason, and then it enters no fit that decides my verdicts,
   and is on the report with that reason.
10. No level agrees when more materials have a reading set aside than agreement allows.
11. Whenever I set a row aside, I'm also shown the result with nothing set aside.
12. No material outside the range that I asked for enters a fit.
13. A material's repeats are inside or outside the range together.
14. One reading's size never makes the other pairs look tied or on the line.
15. A range never hides a nearby material that speaks against a level.

## Other rules
- Both lines decide, so one wild material that widens only Deming's interval can leave a level
  inconclusive.
- Curvature withholds both "agrees" and "differs", however slight it is.
- A small study may agree. Under 40 pairs, it gets a caution.
- The error ratio is 1 unless it's given. It's never worked out from the repeats.
- A material whose repeats are partly beyond range uses its other readings, and the report names it.
- Names of materials and columns ignore case and the spaces around them. Within a material's name,
  any run of white space is one space, so "PoolA" isn't "Pool A". The report uses its first spelling
  in a row that isn't set aside.
- Materials' names and reasons ignore every character that Unicode calls default ignorable, such as
  zero-width spaces, soft hyphens and U+200E. A name with nothing else is no name, and stops the run
  even if the row's other cells are empty. A reason with nothing else is blank. Columns' names don't
  ignore those characters.
- A letter is what Unicode calls one, unless it's ignorable. A digit is any of its numerals, so Ⅳ and
  ① are names.
- The file is UTF-8, separated by commas, semicolons, tabs or bars. Numbers use a decimal point, and
  are 0 or from 1e-30 to 1e30 in size.
- A line break is a line feed or a carriage return. One in a cell stops the run even if the row is
  otherwise empty.
- Columns other than `material`, `old`, `new` and `set aside` are ignored, and the report names
  them. A flag in one of them excludes nothing.
- A material without a number from both analyzers makes no pair, and the report names it.
- Every pair counts the same, however many repeats it has.
- With lines fitted to ten or more pairs, an outlier is named if its distance from the
  Passing-Bablok line is more than six times the median and three times the readings' rounding, and
  its share is more than six times the median. It stays in the fits, and is named even if the
  verdicts are withheld.
- For outliers, amounts tie if they match to 11 digits of the largest mean in that pair or in the
  half of the pairs that's closest to the line.
- Text under `set aside` sets that row aside, and the report is that of the file without it, but its
  marks stay in the totals. A reason stops the run if it has no letter, or if its letters and digits
  alone spell yes, no, true, false, y, n, na, nan, none or null, in any case.
- Agreement allows a number or a mark to be set aside in a twentieth of as many materials as would
  make pairs with nothing set aside, rounded down, but at least 1. Materials outside the range asked
  for add nothing to that allowance.
- With `--range`, the totals still count every mark, every row set aside is listed, and the result
  with nothing set aside is shown, even if those materials are outside it.
- A reading set aside outside the range counts against agreement.
- With `--range`, a level's nearest pairs and the marks near it are judged twice: inside the range,
  and in the whole file. Either can stop it from agreeing, and a mark is the earlier reason.
- The result with nothing set aside is what the same command gives with that column blank, so
  materials are placed again, by all their rows. One that setting aside moved across LOW or HIGH is
  in just one of the two results.
- If `--range` is given twice, the last one counts.
- A place that matches LOW or HIGH of `--range` to 11 digits is inside. A material whose numbers are
  all set aside has no place, so it isn't counted as outside.
- A bias is printed to the last digit of the allowed bias, or to its third if that's finer. Intervals
  are rounded outward, ignoring a millionth of that digit, and the verdict goes by the printed ends.
  An end that's on the limit fits.
- For the materials near a level, distances and differences tie if they match to 11 digits of the
  level and the means that they came from.
- An intercept or a slope is printed finely enough to show two digits of its interval's width, or
  of its value if the ends tie.
- The lines need three pairs. With only three, Passing-Bablok's interval is unbounded, so no level
  can agree or differ.
- If the new readings don't clearly rise with the old, every tested level is inconclusive.
- Each check finds something at p < 0.05. The cusum counts a pair as on the line if it's less than
  one and a half of its steps away. A check for curvature or scatter that can't tell withholds
  nothing.
- In the checks, values tie if they match to 11 digits of the pairs that they came from. For a
  distance from the line, the intercept and the usual size of a pair count too. That's the upper
  quartile of the pairs' larger means.
- An interval's ends tie if they match to 11 digits of its level or of the largest mean. That mean
  counts as at most 1,000 times the usual size, unless every pair is on the Passing-Bablok line.
- A pair's step is the readings' rounding, divided by its own number of repeats. Mere copies don't
  count: 140, 140 is as one reading, and 140, 141, 140, 141 as two. There's one rounding for both
  analyzers. It's the last digit, which is the largest amount that divides every reading used, or the
  smallest gap between readings if most neighbors are that close, as after a change of units.
- Where the rounding is coarser than the last digit, a bias interval has no width if, as fitted, it's
  at most one last digit wide, however many repeats there are. Exactly that wide counts.
- Deming's line stays unweighted if a mean is 0 or less, or if the weighted fit doesn't settle on
  concentrations above 0. The report says so.
- `--error-ratio` is from 0.000001 to 1,000,000.
