Readings
  12 pairs from 12 materials, 0 of them averaged from repeats
  0 readings excluded as beyond range: 0 old, 0 new
  Columns not used: day
  Tested range: 2.9 to 6.2 on the old analyzer
  Caution: with fewer than 40 pairs, the checks can miss real faults

Lines (new = intercept + slope x old)
  Method          Intercept  95% interval         Slope  95% interval
  Passing-Bablok    0.85207  0.45000 to 1.34000  0.9243  0.8182 to 1.0000
  Deming            0.86009  0.51732 to 1.20287  0.9212  0.8516 to 0.9909
  Deming takes the ratio of error variances, old to new, to be 1

Checks
  New readings rise with old        yes        p < 0.001
  Curvature, by cusum               not found  p = 0.518
  Curvature, by a quadratic term    not found  p = 0.924
  Scatter grows with concentration  not found  p = 0.737

Bias (new minus old)
  Level  Allowed  Method            Bias  95% interval      Verdict
      4      0.3  Passing-Bablok  +0.549  +0.408 to +0.700  differs
                  Deming          +0.545  +0.439 to +0.651

Conclusion: NOT INTERCHANGEABLE
  At 4, the bias is larger than allowed.
