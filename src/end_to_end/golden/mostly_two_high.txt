Readings
  40 pairs from 40 materials, 0 of them averaged from repeats
  0 readings excluded as beyond range: 0 old, 0 new
  Tested range: 125 to 155 on the old analyzer

Lines (new = intercept + slope x old)
  Method          Intercept  95% interval     Slope  95% interval
  Passing-Bablok      2.000  2.000 to 2.000  1.0000  1.0000 to 1.0000
  Deming              2.040  1.884 to 2.195  0.9999  0.9989 to 1.0009
  Deming takes the ratio of error variances, old to new, to be 1

Checks
  New readings rise with old        yes        p < 0.001
  Curvature, by cusum               not found  p = 1.000
  Curvature, by a quadratic term    not found  p = 0.336
  Scatter grows with concentration  not found  p = 0.517

Bias (new minus old)
  Level  Allowed  Method           Bias  95% interval    Verdict
    140      2.2  Passing-Bablok  +2.00  +1.50 to +2.50  inconclusive
                  Deming          +2.02  +1.97 to +2.08
    135        4  Passing-Bablok  +2.00  +1.50 to +2.50  agrees
                  Deming          +2.03  +1.97 to +2.08
  Caution: an interval with no width was widened, since rounding can hide a bias

Conclusion: UNDECIDED
  At 140, the bias could be either within or beyond what is allowed.
