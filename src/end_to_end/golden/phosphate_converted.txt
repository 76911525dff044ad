Readings
  40 pairs from 40 materials, 0 of them averaged from repeats
  0 readings excluded as beyond range: 0 old, 0 new
  Tested range: 0.65 to 1.91 on the old analyzer

Lines (new = intercept + slope x old)
  Method          Intercept  95% interval         Slope  95% interval
  Passing-Bablok    0.06000  0.06000 to 0.07000  1.0000  1.0000 to 1.0000
  Deming            0.06317  0.05730 to 0.06904  1.0010  0.9966 to 1.0055
  Deming takes the ratio of error variances, old to new, to be 1

Checks
  New readings rise with old        yes        p < 0.001
  Curvature, by cusum               not found  p = 1.000
  Curvature, by a quadratic term    not found  p = 0.699
  Scatter grows with concentration  not found  p = 0.315

Bias (new minus old)
  Level  Allowed  Method              Bias  95% interval          Verdict
   1.29  0.07095  Passing-Bablok  +0.06000  +0.04500 to +0.08500  inconclusive
                  Deming          +0.06452  +0.04786 to +0.08117
    1.6    0.128  Passing-Bablok    +0.060  +0.045 to +0.085      agrees
                  Deming            +0.065  +0.047 to +0.083
  Caution: an interval with no width was widened, since rounding can hide a bias

Conclusion: UNDECIDED
  At 1.29, the bias could be either within or beyond what is allowed.
