# Notes

## Open questions for the owner
- **Which line decides?** The spec names two lines and one verdict. Here both have to agree, so one
  wild material that widens only Deming's interval leaves a level inconclusive.
- **What should curvature do?** Here it withholds both "agrees" and "differs", however slight it is,
  because the intervals assume a straight line.
- **What if only some repeats of a material are beyond range?** Here only those readings are
  excluded, as the spec says. The mean of the rest leans away from the limit, so the report names
  the material. Leaving out the whole material would be stricter.

## Rules that must always hold
1. I'm never told that the analyzers agree at a level unless the whole interval fits within the
   bias that I allowed.
2. A level outside the range that I tested gets no verdict.
3. Running a material again never counts as another material.
4. A reading that's beyond an analyzer's range never enters a fit, and is always counted.
5. I'm told that the analyzers are interchangeable only if they agree at every level that I named.
6. A cell that can't be understood stops the run. It's never skipped or guessed at.
7. The same readings give the same numbers, on every run and in any order of rows.
