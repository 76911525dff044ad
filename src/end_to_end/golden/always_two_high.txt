Readings
  10 pairs from 10 materials, 0 of them averaged from repeats
  0 readings excluded as beyond range: 0 old, 0 new
  Tested range: 128 to 152 on the old analyzer
  Caution: with fewer than 40 pairs, the checks can miss real faults

Lines (new = intercept + slope x old)
  Method          Intercept  95% interval     Slope  95% interval
  Passing-Bablok      2.000  2.000 to 2.000  1.0000  1.0000 to 1.0000
  Deming              2.000  2.000 to 2.000  1.0000  1.0000 to 1.0000
  Deming takes the ratio of error variances, old to new, to be 1

Checks
  New readings rise with old        yes         p < 0.001
  Curvature, by cusum               not found   p = 1.000
  Curvature, by a quadratic term    not found   p = 1.000
  Scatter grows with concentration  can't tell

Bias (new minus old)
  Level  Allowed  Method           Bias  95% interval    Verdict
    140        2  Passing-Bablok  +2.00  +1.50 to +2.50  inconclusive
                  Deming          +2.00  +1.50 to +2.50
    141      2.5  Passing-Bablok  +2.00  +1.50 to +2.50  agrees
                  Deming          +2.00  +1.50 to +2.50
    139      1.8  Passing-Bablok  +2.00  +1.50 to +2.50  inconclusive
                  Deming          +2.00  +1.50 to +2.50
    134      1.4  Passing-Bablok  +2.00  +1.50 to +2.50  differs
                  Deming          +2.00  +1.50 to +2.50
  Caution: an interval with no width was widened, since rounding can hide a bias

Conclusion: NOT INTERCHANGEABLE
  At 134, the bias is larger than allowed.
  At 140 and 139, the bias could be either within or beyond what is allowed.
