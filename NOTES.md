# Notes

## Open questions for the owner
The percentages are of simulated studies whose true bias is known.
- **What if only some repeats of a material are beyond range?** Here only those readings are
  excluded, as the spec says. The mean of the rest leans away from the limit, so the report names
  the material. A bias just over what's allowed, at 480 with a limit of 500, agreed in 14%, where
  2.5% is expected. Leaving out the whole material would be stricter.
- **Should the error ratio come from the repeats?** Here it's 1 unless it's given, and Passing-Bablok
  always takes the errors as alike. On sodium, with a new analyzer that scatters four times as much,
  a bias just over the limit agreed in 11% near the top of the range, and in 1% with the right ratio.
- **Which line decides?** The spec names two lines and one verdict. Here both have to agree, so one
  wild material that widens only Deming's interval leaves a level inconclusive.
- **What should curvature do?** Here it withholds both "agrees" and "differs", however slight it is,
  because the intervals assume a straight line. So an analyzer that reads double, with a slight bend,
  was only undecided in 71%. About one sound study in twenty is left undecided by a false alarm, and
  more if it's large and coarsely rounded: 76% of 120 sodium triplicates that hardly scatter.
- **Should a small study be able to agree?** The spec sets no minimum, so under 40 pairs only brings
  a caution. On a straight line, 4 to 8 pairs agreed falsely in about 1%.
- **Should a file be read more strictly?** Here "Pool A" with two spaces or a no-break space in it is
  another material, and `<NA>` is a mark of a reading beyond range. Two stray quotes that begin and
  end cells in one column make valid CSV of one cell, so the rows between them are lost unnoticed.

## Rules that must always hold
1. A level never agrees unless both printed intervals fit within the bias that I allowed, a pair
   lies near it, and the materials nearest to it don't contradict it.
2. A level outside the range that I tested gets no verdict.
3. Running a material again never counts as another material.
4. A reading that's beyond an analyzer's range never enters a fit, and is always counted.
5. I'm told that the analyzers are interchangeable only if they agree at every level that I named.
6. A cell that can't be understood stops the run. It's never skipped or guessed at.
7. The same readings give the same numbers, on every run and in any order of rows.
8. No row of my file is lost without the run stopping.

## Other rules
- Names of materials and columns ignore case and the spaces around them. Within a material's name,
  any run of white space is one space, so "PoolA" isn't "Pool A". The report uses its first spelling.
- The file is UTF-8, separated by commas, semicolons, tabs or bars. Numbers use a decimal point, and
  are 0 or from 1e-30 to 1e30 in size.
- A line break is a line feed or a carriage return. One in a cell stops the run even if the row is
  otherwise empty.
- Other columns are ignored, and the report names them. A flag in one of them excludes nothing.
- A material without a number from both analyzers makes no pair, and the report names it.
- Every pair counts the same, however many repeats it has. No outlier is removed.
- A bias is printed to the last digit of the allowed bias, or to its third if that's finer. Intervals
  are rounded outward, ignoring a millionth of that digit, and the verdict goes by the printed ends.
  An end that's on the limit fits.
- For the materials near a level, distances and differences tie if they match to 11 digits of the
  level and the means that they came from.
- An intercept or a slope is printed finely enough to show two digits of its interval's width, or
  of its value if the ends tie.
- The lines need three pairs. With only three, Passing-Bablok's interval is unbounded, so no level
  can agree or differ.
- If the new readings don't clearly rise with the old, every tested level is inconclusive.
- Each check finds something at p < 0.05. The cusum counts a pair as on the line if it's less than
  one and a half of its steps away. A check for curvature or scatter that can't tell withholds
  nothing. Values that match to 11 digits tie.
- A pair's step is the readings' rounding, divided by its own number of repeats. Mere copies don't
  count: 140, 140 is as one reading, and 140, 141, 140, 141 as two. The rounding is the largest
  amount that divides every reading used, or the smallest gap between readings if most neighbors are
  that close, as after a change of units.
- Deming's line stays unweighted if a mean is 0 or less, or if the weighted fit doesn't settle on
  concentrations above 0. The report says so.
- `--error-ratio` is from 0.000001 to 1,000,000.
