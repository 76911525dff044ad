Readings
  42 pairs from 44 materials, 6 of them averaged from repeats
  3 readings excluded as beyond range: 1 old, 2 new
  Material M43 is left out: 1 new reading beyond range
  Material M44 is left out: 1 old reading beyond range, 1 new reading beyond range
  Tested range: 35 to 473 on the old analyzer

Lines (new = intercept + slope x old)
  Method           Intercept  95% interval      Slope  95% interval
  Passing-Bablok       0.707  -0.677 to 1.689  1.0190  1.0081 to 1.0284
  Weighted Deming      0.943  0.004 to 1.883   1.0151  1.0022 to 1.0279
  Deming takes the ratio of error variances, old to new, to be 1

Checks
  New readings rise with old        yes        p < 0.001
  Curvature, by cusum               not found  p = 0.723
  Curvature, by a quadratic term    not found  p = 0.127
  Scatter grows with concentration  yes        p = 0.011
  Because scatter grows, Deming's line is weighted

Bias (new minus old)
  Level  Allowed  Method           Bias  95% interval    Verdict
     70        6  Passing-Bablok  +2.04  +1.06 to +2.56  agrees
                  Deming          +2.00  +1.42 to +2.58
    126    10.08  Passing-Bablok  +3.10  +2.05 to +3.68  agrees
                  Deming          +2.84  +1.81 to +3.87
    200        4  Passing-Bablok  +4.50  +3.10 to +5.69  inconclusive
                  Deming          +3.96  +2.06 to +5.86
    600       48                                         no verdict: outside the tested range

Conclusion: UNDECIDED
  At 200, the bias could be either within or beyond what is allowed.
  The tested range doesn't reach 600.
