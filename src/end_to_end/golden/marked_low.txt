Readings
  35 pairs from 41 materials, 0 of them averaged from repeats
  6 readings excluded as beyond range: 1 old, 5 new
  Material M2 is left out: 1 new reading beyond range
  Material M3 is left out: 1 new reading beyond range
  Material M4 is left out: 1 new reading beyond range
  Material M5 is left out: 1 new reading beyond range
  Material M6 is left out: 1 new reading beyond range
  Material M41 is left out: 1 old reading beyond range
  Tested range: 40 to 430 on the old analyzer
  Caution: with fewer than 40 pairs, the checks can miss real faults

Lines (new = intercept + slope x old)
  Method          Intercept  95% interval      Slope  95% interval
  Passing-Bablok      1.000  -1.880 to 2.167  1.0000  0.9964 to 1.0088
  Deming             -0.088  -1.809 to 1.633  1.0025  0.9967 to 1.0082
  Deming takes the ratio of error variances, old to new, to be 1

Checks
  New readings rise with old        yes        p < 0.001
  Curvature, by cusum               not found  p = 0.828
  Curvature, by a quadratic term    not found  p = 0.638
  Scatter grows with concentration  not found  p = 0.974

Bias (new minus old)
  Level  Allowed  Method           Bias  95% interval    Verdict
     70        6  Passing-Bablok  +1.00  -1.33 to +1.95  inconclusive
                  Deming          +0.09  -1.26 to +1.43
    100        6  Passing-Bablok  +1.00  -1.08 to +1.86  inconclusive
                  Deming          +0.16  -1.03 to +1.35
    101        6  Passing-Bablok  +1.00  -1.07 to +1.86  agrees
                  Deming          +0.16  -1.02 to +1.34
    300        6  Passing-Bablok  +1.00  0.00 to +1.46   inconclusive
                  Deming          +0.65  +0.17 to +1.13

Conclusion: UNDECIDED
  At 70 and 100 and 300, a nearby material has a reading beyond range.
