Readings
  10 pairs from 10 materials, 0 of them averaged from repeats
  0 readings excluded as beyond range: 0 old, 0 new
  Tested range: 3.1 to 6.3 on the old analyzer
  Caution: with fewer than 40 pairs, the checks can miss real faults

Lines (new = intercept + slope x old)
  Method          Intercept  95% interval         Slope  95% interval
  Passing-Bablok    0.20000  0.20000 to 0.20000  1.0000  1.0000 to 1.0000
  Deming            0.20000  0.20000 to 0.20000  1.0000  1.0000 to 1.0000
  Deming takes the ratio of error variances, old to new, to be 1

Checks
  New readings rise with old        yes         p < 0.001
  Curvature, by cusum               not found   p = 1.000
  Curvature, by a quadratic term    not found   p = 1.000
  Scatter grows with concentration  can't tell

Bias (new minus old)
  Level  Allowed  Method            Bias  95% interval      Verdict
      4     0.22  Passing-Bablok  +0.200  +0.150 to +0.250  inconclusive
                  Deming          +0.200  +0.150 to +0.250
      5     0.25  Passing-Bablok  +0.200  +0.150 to +0.250  agrees
                  Deming          +0.200  +0.150 to +0.250
  Caution: an interval with no width was widened, since rounding can hide a bias

Conclusion: UNDECIDED
  At 4, the bias could be either within or beyond what is allowed.
