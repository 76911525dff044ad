Readings
  Range asked for: -10 to 8, with 5 materials outside it
  13 pairs from 15 materials, 0 of them averaged from repeats
  0 readings excluded as beyond range: 0 old, 0 new
  Material New only in is left out: no old reading
  Material Empty is left out: no old reading, no new reading
  Tested range: -10 to 8 on the old analyzer
  Caution: with fewer than 40 pairs, the checks can miss real faults

Lines (new = intercept + slope x old)
  Method          Intercept  95% interval        Slope  95% interval
  Passing-Bablok    -0.1370  -0.3558 to 0.3729  0.9797  0.9407 to 1.0391
  Deming            -0.0283  -0.2989 to 0.2424  0.9862  0.9317 to 1.0406
  Deming takes the ratio of error variances, old to new, to be 1

Checks
  New readings rise with old        yes        p < 0.001
  Curvature, by cusum               not found  p = 0.925
  Curvature, by a quadratic term    not found  p = 0.542
  Scatter grows with concentration  not found  p = 0.381

Bias (new minus old)
  Level  Allowed  Method           Bias  95% interval    Verdict
     -2        1  Passing-Bablok  -0.10  -0.30 to +0.31  agrees
                  Deming           0.00  -0.24 to +0.23
      3        1  Passing-Bablok  -0.20  -0.49 to +0.48  agrees
                  Deming          -0.07  -0.46 to +0.32

Conclusion: INTERCHANGEABLE
  At every level named, both intervals fit within the allowed bias.
