Readings
  10 pairs from 10 materials, 0 of them averaged from repeats
  0 readings excluded as beyond range: 0 old, 0 new
  Tested range: 2.8 to 6.3 on the old analyzer
  Caution: with fewer than 40 pairs, the checks can miss real faults

Lines (new = intercept + slope x old)
  Method          Intercept  95% interval          Slope  95% interval
  Passing-Bablok    0.00000  0.00000 to 0.85263   1.0000  0.7895 to 1.0000
  Deming            0.12811  -0.21860 to 0.47482  0.9691  0.8978 to 1.0404
  Deming takes the ratio of error variances, old to new, to be 1

Checks
  New readings rise with old        yes        p < 0.001
  Curvature, by cusum               not found  p = 0.699
  Curvature, by a quadratic term    not found  p = 0.636
  Scatter grows with concentration  not found  p = 0.557

Outliers (still in the fits)
  Material K7: old 5, new 4.6

Bias (new minus old)
  Level  Allowed  Method            Bias  95% interval      Verdict
      4      0.5  Passing-Bablok   0.000  -0.037 to +0.134  agrees
                  Deming          +0.005  -0.125 to +0.134

Conclusion: INTERCHANGEABLE
  At every level named, both intervals fit within the allowed bias.
