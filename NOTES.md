# Notes

## Rules that must always hold
1. A level never agrees unless both printed intervals fit within the bias that I allowed, a pair
   lies near it, and the materials nearest to it don't contradict it.
2. A level outside the range that I tested gets no verdict.
3. Running a material again never counts as another material.
4. A reading that's beyond an analyzer's range never enters a fit, and is always counted.
5. I'm told that the analyzers are interchangeable only if they agree at every level that I named.
6. A cell that can't be understood stops the run. It's never skipped or guessed at.
7. The same readings give the same numbers, on every run and in any order of rows.
8. No row of my file is lost without the run stopping.
9. A row is set aside only when I give a reason, and then it enters no fit that decides my verdicts,
   and is on the report with that reason.
10. No level agrees when more materials have a reading set aside than agreement allows.
11. Whenever I set a row aside, I'm also shown the result with nothing set aside.
12. No material outside the range that I asked for enters a fit.
13. A material's repeats are inside or outside the range together.
14. One reading's size never makes the other pairs look tied or on the line.
15. A range never hides a nearby material that speaks against a level.

## Other rules
These are the rules that neither SPEC.md nor README.md gives.

### The file and the options
- The file is UTF-8, separated by commas, semicolons, tabs or bars. Numbers use a decimal point.
- A line break is a line feed or a carriage return. One in a cell stops the run even if the row is
  otherwise empty.
- Columns other than `material`, `old`, `new` and `set aside` are ignored, and the report names
  them. A flag in one of them excludes nothing.
- Names of materials and columns ignore case and the spaces around them. Within a material's name,
  any run of white space is one space, but "PoolA" isn't "Pool A". The report uses its first spelling
  in a row that isn't set aside.
- Materials' names and reasons ignore every character that Unicode calls default ignorable, such as
  zero-width spaces, soft hyphens and U+200E. A name with nothing else is no name, and stops the run
  even if the row's other cells are empty. A reason with nothing else is blank. Columns' names don't
  ignore those characters.
- A letter is what Unicode calls one, unless it's ignorable. A digit is any of its numerals, so Ⅳ and
  ① are names.
- `--error-ratio` is from 0.000001 to 1,000,000. It's never worked out from the repeats.
- If `--range` is given twice, the last one counts.

### Pairs and their rounding
- A material whose repeats are partly beyond range uses its other readings, and one without a number
  from both analyzers makes no pair. The report names both kinds.
- Every pair counts the same, however many repeats it has.
- There's one rounding for both analyzers. It's the last digit, or the smallest gap between readings
  if most neighbors are that close, as after a change of units.
- A pair's step is the readings' rounding, divided by its own number of repeats. Mere copies don't
  count: 140, 140 is as one reading, and 140, 141, 140, 141 as two.

### The lines and the checks
- The lines need three pairs. With only three, Passing-Bablok's interval is unbounded, so no level
  can agree or differ. A larger study may agree, but under 40 pairs it gets a caution.
- Deming's line stays unweighted if a mean is 0 or less, or if the weighted fit doesn't settle on
  concentrations above 0. The report says so.
- Each check finds something at p < 0.05, however slight it is. A check for curvature or scatter that
  can't tell withholds nothing.
- The cusum counts a pair as on the line if it's less than one and a half of its steps away.

### The report
- Outliers are named whenever the lines are fitted, even if the verdicts are withheld.
- A bias is printed to the last digit of the allowed bias, or to its third if that's finer. Intervals
  are rounded outward, ignoring a millionth of that digit, and the verdict goes by the printed ends.
  An end that's on the limit fits.
- An intercept or a slope is printed finely enough to show two digits of its interval's width, or
  of its value if the ends tie.

### Ties
Two amounts tie if they match to 11 digits of the largest number that they came from. In this table,
a pair's size is its larger mean, ignoring signs, and the usual size is the upper quartile of those.

| For | The numbers that count are |
|-|-|
| a place and an end of `--range` | the place |
| the materials near a level | the means that are compared, and for a distance, the level |
| the checks | the pairs that are compared, and for a distance from the line, the intercept and the usual size |
| an outlier | that pair, and the half of the pairs that's closest to the line |
| an interval's ends | its level and the largest pair, which counts as at most 1,000 times the usual size unless every pair is on the Passing-Bablok line |
