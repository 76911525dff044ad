Readings
  2 pairs from 2 materials, 1 of them averaged from repeats
  0 readings excluded as beyond range: 0 old, 0 new
  Tested range: 71 to 140 on the old analyzer
  Caution: with fewer than 40 pairs, the checks can miss real faults

Bias (new minus old)
  Level  Allowed  Method  Bias  95% interval  Verdict
    100        6                              inconclusive

Conclusion: UNDECIDED
  The lines can't be fitted. They need at least three pairs, at different
  concentrations, with new readings that rise with the old.
