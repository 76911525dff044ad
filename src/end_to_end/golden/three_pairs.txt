Readings
  3 pairs from 3 materials, 0 of them averaged from repeats
  0 readings excluded as beyond range: 0 old, 0 new
  Tested range: 50 to 150 on the old analyzer
  Caution: with fewer than 40 pairs, the checks can miss real faults

Lines (new = intercept + slope x old)
  Method          Intercept  95% interval        Slope  95% interval
  Passing-Bablok      2.000  unbounded          0.9800  unbounded
  Deming              2.640  -58.444 to 63.724  0.9803  0.3934 to 1.5671
  Deming takes the ratio of error variances, old to new, to be 1

Checks
  New readings rise with old        not found   p = 0.167
  Curvature, by cusum               not found   p = 1.000
  Curvature, by a quadratic term    can't tell
  Scatter grows with concentration  not found   p = 0.667

Bias (new minus old)
  Level  Allowed  Method          Bias  95% interval    Verdict
    100       20  Passing-Bablok   0.0  unbounded       inconclusive
                  Deming          +0.7  -16.3 to +17.7

Conclusion: UNDECIDED
  The new readings don't clearly rise with the old, so no line can be trusted.
  Check the pairing, or test more materials over a wider range.
