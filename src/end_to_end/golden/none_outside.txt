Readings
  Range asked for: -30 to 30, with 0 materials outside it
  16 pairs from 16 materials, 0 of them averaged from repeats
  0 readings excluded as beyond range: 0 old, 0 new
  Tested range: -18 to 12.5 on the old analyzer
  Caution: with fewer than 40 pairs, the checks can miss real faults

Lines (new = intercept + slope x old)
  Method          Intercept  95% interval        Slope  95% interval
  Passing-Bablok    -0.0146  -0.2680 to 0.2828  0.9919  0.9639 to 1.0272
  Deming            -0.0124  -0.2245 to 0.1997  0.9937  0.9691 to 1.0183
  Deming takes the ratio of error variances, old to new, to be 1

Checks
  New readings rise with old        yes        p < 0.001
  Curvature, by cusum               not found  p = 0.804
  Curvature, by a quadratic term    not found  p = 0.281
  Scatter grows with concentration  not found  p = 0.224

Bias (new minus old)
  Level  Allowed  Method           Bias  95% interval    Verdict
      3        1  Passing-Bablok  -0.04  -0.35 to +0.35  agrees
                  Deming          -0.03  -0.29 to +0.23

Conclusion: INTERCHANGEABLE
  At every level named, both intervals fit within the allowed bias.
