Readings
  12 pairs from 12 materials, 0 of them averaged from repeats
  0 readings excluded as beyond range: 0 old, 0 new
  Tested range: 40 to 150 on the old analyzer
  Caution: with fewer than 40 pairs, the checks can miss real faults

Lines (new = intercept + slope x old)
  Method          Intercept  95% interval         Slope  95% interval
  Passing-Bablok    100.000  96.875 to 103.500   0.0000  -0.0286 to 0.0286
  Deming            100.183  97.754 to 102.612  -0.0011  -0.0240 to 0.0219
  Deming takes the ratio of error variances, old to new, to be 1

Checks
  New readings rise with old        not found  p = 0.562
  Curvature, by cusum               not found  p = 0.996
  Curvature, by a quadratic term    not found  p = 0.884
  Scatter grows with concentration  not found  p = 0.678

Bias (new minus old)
  Level  Allowed  Method           Bias  95% interval    Verdict
    100        6  Passing-Bablok   0.00  -1.00 to +1.00  inconclusive
                  Deming          +0.08  -0.78 to +0.94

Conclusion: UNDECIDED
  The new readings don't clearly rise with the old, so no line can be trusted.
  Check the pairing, or test more materials over a wider range.
