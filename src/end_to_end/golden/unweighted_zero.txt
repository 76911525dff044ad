Readings
  20 pairs from 20 materials, 0 of them averaged from repeats
  0 readings excluded as beyond range: 0 old, 0 new
  Tested range: 0 to 2343 on the old analyzer
  Caution: with fewer than 40 pairs, the checks can miss real faults

Lines (new = intercept + slope x old)
  Method          Intercept  95% interval      Slope  95% interval
  Passing-Bablok      -0.69  -2.88 to 1.61    1.0245  0.9888 to 1.0569
  Deming              18.16  -18.51 to 54.82  0.9595  0.7947 to 1.1242
  Deming takes the ratio of error variances, old to new, to be 1

Checks
  New readings rise with old        yes        p < 0.001
  Curvature, by cusum               not found  p = 0.938
  Curvature, by a quadratic term    not found  p = 0.059
  Scatter grows with concentration  yes        p < 0.001
  Deming's line couldn't be weighted, which needs readings well above 0

Bias (new minus old)
  Level  Allowed  Method            Bias  95% interval      Verdict
     25      2.5  Passing-Bablok   -0.07  -1.81 to +1.91    inconclusive
                  Deming          +17.14  -15.90 to +50.19

Conclusion: UNDECIDED
  At 25, the bias could be either within or beyond what is allowed.
