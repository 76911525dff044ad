Readings
  9 pairs from 9 materials, 0 of them averaged from repeats
  0 readings excluded as beyond range: 0 old, 0 new
  Tested range: 2.8 to 6.3 on the old analyzer
  Caution: with fewer than 40 pairs, the checks can miss real faults

Set aside
  Line 4, material K3 (old 3.5, new 4.9): hemolyzed
  Materials with a reading set aside: 1, where agreement allows 1

Lines (new = intercept + slope x old)
  Method          Intercept  95% interval          Slope  95% interval
  Passing-Bablok    0.00000  0.00000 to 0.00000   1.0000  1.0000 to 1.0000
  Deming           -0.00517  -0.19644 to 0.18611  0.9914  0.9425 to 1.0403
  Deming takes the ratio of error variances, old to new, to be 1

Checks
  New readings rise with old        yes        p < 0.001
  Curvature, by cusum               not found  p = 1.000
  Curvature, by a quadratic term    not found  p = 0.420
  Scatter grows with concentration  not found  p = 0.363

Bias (new minus old)
  Level  Allowed  Method            Bias  95% interval      Verdict
      4      0.5  Passing-Bablok   0.000  -0.150 to +0.150  agrees
                  Deming          -0.039  -0.136 to +0.057
  Caution: an interval with no width was widened, since rounding can hide a bias

Bias with nothing set aside
  Level  Allowed  Method            Bias  95% interval      Verdict
      4      0.5  Passing-Bablok   0.000  0.000 to +0.085   inconclusive
                  Deming          +0.123  -0.275 to +0.522
  With nothing set aside, the result is UNDECIDED

Conclusion: INTERCHANGEABLE
  At every level named, both intervals fit within the allowed bias.
