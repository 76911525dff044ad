Readings
  40 pairs from 40 materials, 0 of them averaged from repeats
  0 readings excluded as beyond range: 0 old, 0 new
  Columns not used: note
  Tested range: 40 to 448 on the old analyzer

Set aside
  Line 16, material G15 (old 95, new 920): decimal slip
  Materials with a reading set aside: 1, where agreement allows 2

Lines (new = intercept + slope x old)
  Method           Intercept  95% interval      Slope  95% interval
  Passing-Bablok       1.000  -1.278 to 1.984  1.0000  0.9834 to 1.0137
  Weighted Deming      0.923  -0.554 to 2.399  0.9940  0.9743 to 1.0137
  Deming takes the ratio of error variances, old to new, to be 1

Checks
  New readings rise with old        yes        p < 0.001
  Curvature, by cusum               not found  p = 0.172
  Curvature, by a quadratic term    not found  p = 0.617
  Scatter grows with concentration  yes        p = 0.001
  Because scatter grows, Deming's line is weighted

Bias (new minus old)
  Level  Allowed  Method           Bias  95% interval    Verdict
     70        6  Passing-Bablok  +1.00  -0.95 to +1.41  agrees
                  Deming          +0.50  -0.28 to +1.28
    126    10.08  Passing-Bablok  +1.00  -1.00 to +1.79  agrees
                  Deming          +0.17  -1.27 to +1.61
    200       16  Passing-Bablok   +1.0  -2.1 to +2.5    agrees
                  Deming           -0.3  -3.1 to +2.6

Bias with nothing set aside
  Level  Allowed  Method           Bias  95% interval     Verdict
     70        6  Passing-Bablok  +1.00  -0.70 to +1.50   agrees
                  Deming          +1.30  -0.63 to +3.23
    126    10.08  Passing-Bablok  +1.00  -0.62 to +1.98   inconclusive
                  Deming          +5.53  -5.30 to +16.36
    200       16  Passing-Bablok   +1.0  -1.0 to +3.2     inconclusive
                  Deming          +11.1  -12.0 to +34.3
  With nothing set aside, the result is UNDECIDED

Conclusion: INTERCHANGEABLE
  At every level named, both intervals fit within the allowed bias.
