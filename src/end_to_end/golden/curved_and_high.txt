Readings
  Range asked for: 30 to 250, with 12 materials outside it
  40 pairs from 40 materials, 0 of them averaged from repeats
  0 readings excluded as beyond range: 0 old, 0 new
  Tested range: 43 to 238 on the old analyzer

Lines (new = intercept + slope x old)
  Method          Intercept  95% interval      Slope  95% interval
  Passing-Bablok      0.164  -1.319 to 2.275  1.2480  1.2357 to 1.2600
  Deming              0.458  -1.185 to 2.101  1.2473  1.2361 to 1.2585
  Deming takes the ratio of error variances, old to new, to be 1

Checks
  New readings rise with old        yes        p < 0.001
  Curvature, by cusum               not found  p = 0.938
  Curvature, by a quadratic term    not found  p = 0.854
  Scatter grows with concentration  not found  p = 0.510

Bias (new minus old)
  Level  Allowed  Method            Bias  95% interval      Verdict
     70        6  Passing-Bablok  +17.52  +16.67 to +18.90  differs
                  Deming          +17.77  +16.82 to +18.72
    126    10.08  Passing-Bablok  +31.41  +30.86 to +32.29  differs
                  Deming          +31.62  +31.04 to +32.19
    248    19.84                                            no verdict: outside the tested range
    300       24                                            no verdict: outside the tested range

Conclusion: NOT INTERCHANGEABLE
  At 70 and 126, the bias is larger than allowed.
  The tested range doesn't reach 248 and 300.
