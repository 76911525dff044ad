Readings
  Range asked for: 0 to 2, with 14 materials outside it
  2 pairs from 2 materials, 0 of them averaged from repeats
  0 readings excluded as beyond range: 0 old, 0 new
  Tested range: 0.4 to 1.8 on the old analyzer
  Caution: with fewer than 40 pairs, the checks can miss real faults

Bias (new minus old)
  Level  Allowed  Method  Bias  95% interval  Verdict
      1        1                              inconclusive

Conclusion: UNDECIDED
  The lines can't be fitted. They need at least three pairs, at different
  concentrations, with new readings that rise with the old.
