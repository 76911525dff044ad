Readings
  41 pairs from 41 materials, 1 of them averaged from repeats
  0 readings excluded as beyond range: 0 old, 0 new
  Tested range: 40 to 448 on the old analyzer

Lines (new = intercept + slope x old)
  Method           Intercept  95% interval        Slope  95% interval
  Passing-Bablok       1.000  -1.161 to 3.545    1.0000  0.9670 to 1.0175
  Weighted Deming     -3.512  -18.234 to 11.210  1.0686  0.8528 to 1.2845
  Deming takes the ratio of error variances, old to new, to be 1

Checks
  New readings rise with old        yes        p < 0.001
  Curvature, by cusum               not found  p = 0.741
  Curvature, by a quadratic term    not found  p = 0.334
  Scatter grows with concentration  yes        p < 0.001
  Because scatter grows, Deming's line is weighted

Outliers (still in the fits)
  Material Pool H: old 301.667, new 212.667
  Material G15: old 95, new 920

Bias (new minus old)
  Level  Allowed  Method           Bias  95% interval     Verdict
     70        6  Passing-Bablok  +1.00  -0.82 to +1.98   agrees
                  Deming          +1.29  -1.13 to +3.71
    126    10.08  Passing-Bablok  +1.00  -1.49 to +1.97   inconclusive
                  Deming          +5.14  -7.75 to +18.02
    200       16  Passing-Bablok   +1.0  -3.7 to +3.0     inconclusive
                  Deming          +10.2  -18.6 to +39.0

Conclusion: UNDECIDED
  At 126 and 200, the bias could be either within or beyond what is allowed.
