Readings
  Range asked for: 40 to 250, with 12 materials outside it
  40 pairs from 40 materials, 0 of them averaged from repeats
  0 readings excluded as beyond range: 0 old, 0 new
  Tested range: 42 to 237 on the old analyzer

Lines (new = intercept + slope x old)
  Method          Intercept  95% interval      Slope  95% interval
  Passing-Bablok      0.000  -1.000 to 1.816  1.0000  0.9853 to 1.0000
  Deming              0.388  -1.071 to 1.847  0.9942  0.9836 to 1.0047
  Deming takes the ratio of error variances, old to new, to be 1

Checks
  New readings rise with old        yes        p < 0.001
  Curvature, by cusum               not found  p = 0.626
  Curvature, by a quadratic term    not found  p = 0.456
  Scatter grows with concentration  not found  p = 0.524

Bias (new minus old)
  Level  Allowed  Method           Bias  95% interval    Verdict
     70        6  Passing-Bablok   0.00  -1.00 to +0.85  agrees
                  Deming          -0.02  -0.88 to +0.84
    126    10.08  Passing-Bablok   0.00  -1.00 to +0.18  agrees
                  Deming          -0.35  -0.98 to +0.28
    200       16  Passing-Bablok    0.0  -1.7 to 0.0     agrees
                  Deming           -0.8  -1.8 to +0.3

Conclusion: INTERCHANGEABLE
  At every level named, both intervals fit within the allowed bias.
