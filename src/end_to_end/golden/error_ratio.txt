Readings
  20 pairs from 20 materials, 0 of them averaged from repeats
  0 readings excluded as beyond range: 0 old, 0 new
  Tested range: 51 to 205 on the old analyzer
  Caution: with fewer than 40 pairs, the checks can miss real faults

Lines (new = intercept + slope x old)
  Method          Intercept  95% interval        Slope  95% interval
  Passing-Bablok      1.500  -13.887 to 8.266   1.0000  0.9397 to 1.0984
  Deming             -0.612  -11.347 to 10.122  1.0157  0.9301 to 1.1013
  Deming takes the ratio of error variances, old to new, to be 4

Checks
  New readings rise with old        yes        p < 0.001
  Curvature, by cusum               not found  p = 0.617
  Curvature, by a quadratic term    not found  p = 0.379
  Scatter grows with concentration  not found  p = 0.307

Bias (new minus old)
  Level  Allowed  Method           Bias  95% interval    Verdict
     70        6  Passing-Bablok  +1.50  -7.87 to +4.38  inconclusive
                  Deming          +0.49  -4.92 to +5.89
    126    10.08  Passing-Bablok  +1.50  -4.48 to +5.75  agrees
                  Deming          +1.37  -2.10 to +4.84

Conclusion: UNDECIDED
  At 70, the bias could be either within or beyond what is allowed.
