Readings
  Range asked for: 40 to 240, with 3 materials outside it
  40 pairs from 40 materials, 0 of them averaged from repeats
  2 readings excluded as beyond range: 0 old, 2 new
  Tested range: 42 to 237 on the old analyzer

Lines (new = intercept + slope x old)
  Method          Intercept  95% interval      Slope  95% interval
  Passing-Bablok      0.000  -1.000 to 1.816  1.0000  0.9853 to 1.0000
  Deming              0.388  -1.071 to 1.847  0.9942  0.9836 to 1.0047
  Deming takes the ratio of error variances, old to new, to be 1

Checks
  New readings rise with old        yes        p < 0.001
  Curvature, by cusum               not found  p = 0.626
  Curvature, by a quadratic term    not found  p = 0.456
  Scatter grows with concentration  not found  p = 0.524

Bias (new minus old)
  Level  Allowed  Method           Bias  95% interval    Verdict
     42        6  Passing-Bablok   0.00  -1.00 to +1.24  agrees
                  Deming          +0.14  -0.94 to +1.22
    237    18.96  Passing-Bablok   0.00  -2.14 to 0.00   inconclusive
                  Deming          -0.99  -2.33 to +0.34

Conclusion: UNDECIDED
  At 237, a nearby material has a reading beyond range.
