Readings
  51 pairs from 51 materials, 0 of them averaged from repeats
  0 readings excluded as beyond range: 0 old, 0 new
  Tested range: 40 to 433 on the old analyzer

Lines (new = intercept + slope x old)
  Method           Intercept  95% interval        Slope  95% interval
  Passing-Bablok      11.930  9.348 to 16.824    0.8945  0.8748 to 0.9110
  Weighted Deming     -1.634  -23.690 to 20.423  1.0133  0.8026 to 1.2240
  Deming takes the ratio of error variances, old to new, to be 1

Checks
  New readings rise with old        yes         p < 0.001
  Curvature, by cusum               yes         p = 0.023
  Curvature, by a quadratic term    can't tell
  Scatter grows with concentration  yes         p < 0.001
  Because scatter grows, Deming's line is weighted

Outliers (still in the fits)
  Material X: old 100, new 4006380000000

Bias (new minus old)
  Level  Allowed  Method           Bias  95% interval    Verdict
    126    10.08  Passing-Bablok  -1.36  -2.20 to +1.30  inconclusive
                  Deming          +0.05  -5.82 to +5.92

Conclusion: UNDECIDED
  The relation is curved, so the straight lines may misstate the bias. Check the
  calibration, or compare a narrower range.
