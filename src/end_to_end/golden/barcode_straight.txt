Readings
  42 pairs from 44 materials, 6 of them averaged from repeats
  3 readings excluded as beyond range: 1 old, 2 new
  Material M43 is left out: 1 new reading beyond range
  Material M44 is left out: 1 old reading beyond range, 1 new reading beyond range
  Tested range: 35 to 473 on the old analyzer

Lines (new = intercept + slope x old)
  Method           Intercept  95% interval       Slope  95% interval
  Passing-Bablok       0.140  -1.274 to 1.483   1.0212  1.0105 to 1.0333
  Weighted Deming     -7.452  -24.696 to 9.793  1.1471  0.8782 to 1.4161
  Deming takes the ratio of error variances, old to new, to be 1

Checks
  New readings rise with old        yes         p < 0.001
  Curvature, by cusum               not found   p = 0.860
  Curvature, by a quadratic term    can't tell
  Scatter grows with concentration  yes         p = 0.008
  Because scatter grows, Deming's line is weighted

Outliers (still in the fits)
  Material M19: old 110, new 4006380000000

Bias (new minus old)
  Level  Allowed  Method           Bias  95% interval    Verdict
     70        6  Passing-Bablok  +1.62  +0.74 to +2.55  agrees
                  Deming          +2.85  +0.17 to +5.52

Conclusion: INTERCHANGEABLE
  At every level named, both intervals fit within the allowed bias.
