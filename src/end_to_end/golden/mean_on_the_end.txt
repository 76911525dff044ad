Readings
  Range asked for: 0 to 0.15, with 1 material outside it
  9 pairs from 9 materials, 1 of them averaged from repeats
  0 readings excluded as beyond range: 0 old, 0 new
  Tested range: 0.02 to 0.15 on the old analyzer
  Caution: with fewer than 40 pairs, the checks can miss real faults

Lines (new = intercept + slope x old)
  Method          Intercept  95% interval            Slope  95% interval
  Passing-Bablok   0.000000  -0.013750 to 0.016000  1.0000  0.8000 to 1.1429
  Deming           0.001271  -0.011977 to 0.014520  0.9911  0.8322 to 1.1499
  Deming takes the ratio of error variances, old to new, to be 1

Checks
  New readings rise with old        yes        p < 0.001
  Curvature, by cusum               not found  p = 1.000
  Curvature, by a quadratic term    not found  p = 0.799
  Scatter grows with concentration  not found  p = 0.319

Bias (new minus old)
  Level  Allowed  Method             Bias  95% interval        Verdict
   0.07     0.03  Passing-Bablok   0.0000  -0.0084 to +0.0084  agrees
                  Deming          +0.0006  -0.0058 to +0.0071

Conclusion: INTERCHANGEABLE
  At every level named, both intervals fit within the allowed bias.
