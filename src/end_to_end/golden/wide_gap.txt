Readings
  10 pairs from 10 materials, 0 of them averaged from repeats
  0 readings excluded as beyond range: 0 old, 0 new
  Tested range: 50 to 450 on the old analyzer
  Caution: with fewer than 40 pairs, the checks can miss real faults

Lines (new = intercept + slope x old)
  Method          Intercept  95% interval      Slope  95% interval
  Passing-Bablok     -1.352  -3.868 to 1.000  1.0010  0.9952 to 1.0087
  Deming             -0.597  -2.390 to 1.197  0.9999  0.9938 to 1.0061
  Deming takes the ratio of error variances, old to new, to be 1

Checks
  New readings rise with old        yes        p < 0.001
  Curvature, by cusum               not found  p = 1.000
  Curvature, by a quadratic term    not found  p = 0.923
  Scatter grows with concentration  not found  p = 0.135

Bias (new minus old)
  Level  Allowed  Method           Bias  95% interval    Verdict
    100        6  Passing-Bablok  -1.25  -2.96 to +0.85  agrees
                  Deming          -0.60  -2.00 to +0.80
    101        6  Passing-Bablok  -1.25  -2.95 to +0.85  inconclusive
                  Deming          -0.60  -2.00 to +0.79
    250        6  Passing-Bablok  -1.10  -2.00 to +1.00  inconclusive
                  Deming          -0.61  -1.83 to +0.61

Conclusion: UNDECIDED
  At 101 and 250, no pair is near enough to show agreement.
