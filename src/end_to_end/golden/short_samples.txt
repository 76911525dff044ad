Readings
  39 pairs from 39 materials, 1 of them averaged from repeats
  1 reading excluded as beyond range: 0 old, 1 new
  Tested range: 39 to 462 on the old analyzer
  Caution: with fewer than 40 pairs, the checks can miss real faults

Set aside
  Line 32, material G31 (old 257, new 125): clot, not rerun
  Line 43, material g10 (old 69.0, new <40): short sample
  Line 44, material G10 (old blank, new 35.5): short sample
  Line 45, material G41 (old blank, new blank): no tube
  Materials with a reading set aside: 2, where agreement allows 2

Lines (new = intercept + slope x old)
  Method           Intercept  95% interval      Slope  95% interval
  Passing-Bablok      -1.710  -3.169 to 0.808  1.0236  1.0000 to 1.0427
  Weighted Deming     -1.214  -2.658 to 0.231  1.0198  1.0025 to 1.0371
  Deming takes the ratio of error variances, old to new, to be 1

Checks
  New readings rise with old        yes        p < 0.001
  Curvature, by cusum               not found  p = 0.998
  Curvature, by a quadratic term    not found  p = 0.623
  Scatter grows with concentration  yes        p < 0.001
  Because scatter grows, Deming's line is weighted

Bias (new minus old)
  Level  Allowed  Method           Bias  95% interval    Verdict
     70        6  Passing-Bablok  -0.06  -0.95 to +1.63  agrees
                  Deming          +0.17  -0.66 to +1.01
    126    10.08  Passing-Bablok  +1.27  -0.34 to +3.34  agrees
                  Deming          +1.28  -0.02 to +2.58
    200       16  Passing-Bablok   +3.0  0.0 to +6.4     agrees
                  Deming           +2.7  +0.3 to +5.2

Bias with nothing set aside
  Level  Allowed  Method           Bias  95% interval    Verdict
     70        6  Passing-Bablok  -0.28  -1.35 to +1.06  inconclusive
                  Deming          -1.33  -3.34 to +0.67
    126    10.08  Passing-Bablok  +1.25  -0.70 to +3.13  agrees
                  Deming          -2.02  -7.48 to +3.44
    200       16  Passing-Bablok   +3.3  -0.1 to +6.3    agrees
                  Deming           -2.9  -13.7 to +7.8
  With nothing set aside, the result is UNDECIDED

Conclusion: INTERCHANGEABLE
  At every level named, both intervals fit within the allowed bias.
