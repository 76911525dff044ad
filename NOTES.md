# Notes

## Open questions for the owner
- **Should each analyzer have its own rounding?** Here there's one for all the readings (see below).
  So a single reading in tenths among whole numbers cuts the widening of an interval with no width
  from 0.5 to 0.05, and readings that all happen to be multiples of 10 raise it to 5.
- **Should invisible characters in a name be ignored?** A zero-width space or a soft hyphen isn't
  white space, so here a name with one in it is another material.

## Rules that must always hold
1. A level never agrees unless both printed intervals fit within the bias that I allowed, a pair
   lies near it, and the materials nearest to it don't contradict it.
2. A level outside the range that I tested gets no verdict.
3. Running a material again never counts as another material.
4. A reading that's beyond an analyzer's range never enters a fit, and is always counted.
5. I'm told that the analyzers are interchangeable only if they agree at every level that I named.
6. A cell that can't be understood stops the run. It's never skipped or guessed at.
7. The same readings give the same numbers, on every run and in any order of rows.
8. No row of my file is lost without the run stopping.

## Other rules
- Both lines decide, so one wild material that widens only Deming's interval can leave a level
  inconclusive.
- Curvature withholds both "agrees" and "differs", however slight it is.
- A small study may agree. Under 40 pairs, it gets a caution.
- The error ratio is 1 unless it's given. It's never worked out from the repeats.
- A material whose repeats are partly beyond range uses its other readings, and the report names it.
- Names of materials and columns ignore case and the spaces around them. Within a material's name,
  any run of white space is one space, so "PoolA" isn't "Pool A". The report uses its first spelling.
- The file is UTF-8, separated by commas, semicolons, tabs or bars. Numbers use a decimal point, and
  are 0 or from 1e-30 to 1e30 in size.
- A line break is a line feed or a carriage return. One in a cell stops the run even if the row is
  otherwise empty.
- Other columns are ignored, and the report names them. A flag in one of them excludes nothing.
- A material without a number from both analyzers makes no pair, and the report names it.
- Every pair counts the same, however many repeats it has. No outlier is removed.
- A bias is printed to the last digit of the allowed bias, or to its third if that's finer. Intervals
  are rounded outward, ignoring a millionth of that digit, and the verdict goes by the printed ends.
  An end that's on the limit fits.
- For the materials near a level, distances and differences tie if they match to 11 digits of the
  level and the means that they came from.
- An intercept or a slope is printed finely enough to show two digits of its interval's width, or
  of its value if the ends tie.
- The lines need three pairs. With only three, Passing-Bablok's interval is unbounded, so no level
  can agree or differ.
- If the new readings don't clearly rise with the old, every tested level is inconclusive.
- Each check finds something at p < 0.05. The cusum counts a pair as on the line if it's less than
  one and a half of its steps away. A check for curvature or scatter that can't tell withholds
  nothing. Values that match to 11 digits tie.
- A pair's step is the readings' rounding, divided by its own number of repeats. Mere copies don't
  count: 140, 140 is as one reading, and 140, 141, 140, 141 as two. The rounding is the largest
  amount that divides every reading used, or the smallest gap between readings if most neighbors are
  that close, as after a change of units.
- Deming's line stays unweighted if a mean is 0 or less, or if the weighted fit doesn't settle on
  concentrations above 0. The report says so.
- `--error-ratio` is from 0.000001 to 1,000,000.
