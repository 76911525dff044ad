Readings
  Range asked for: 40 to 230, with 4 materials outside it
  20 pairs from 20 materials, 0 of them averaged from repeats
  1 reading excluded as beyond range: 0 old, 1 new
  Tested range: 40 to 230 on the old analyzer
  Caution: with fewer than 40 pairs, the checks can miss real faults

Set aside
  Line 26, material M23 (old 260, new 2600): decimal slip
  Line 27, material M24 (old 270, new >500): clot
  Materials with a reading set aside: 2, where agreement allows 1

Lines (new = intercept + slope x old)
  Method          Intercept  95% interval      Slope  95% interval
  Passing-Bablok      0.000  -2.500 to 2.083  1.0000  0.9857 to 1.0125
  Deming             -0.446  -2.354 to 1.462  1.0033  0.9907 to 1.0159
  Deming takes the ratio of error variances, old to new, to be 1

Checks
  New readings rise with old        yes        p < 0.001
  Curvature, by cusum               not found  p = 1.000
  Curvature, by a quadratic term    not found  p = 0.927
  Scatter grows with concentration  not found  p = 0.607

Bias (new minus old)
  Level  Allowed  Method           Bias  95% interval    Verdict
    126    10.08  Passing-Bablok   0.00  -1.00 to +1.00  inconclusive
                  Deming          -0.03  -0.77 to +0.71

Bias with nothing set aside
  Level  Allowed  Method           Bias  95% interval    Verdict
    126    10.08  Passing-Bablok   0.00  -1.00 to +1.00  agrees
                  Deming          -0.03  -0.77 to +0.71
  With nothing set aside, the result is INTERCHANGEABLE

Conclusion: UNDECIDED
  At 126, too many materials were set aside to show agreement.
