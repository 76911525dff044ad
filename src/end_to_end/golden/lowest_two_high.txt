Readings
  31 pairs from 31 materials, 1 of them averaged from repeats
  1 reading excluded as beyond range: 0 old, 1 new
  Material M31 uses its other readings: 1 new reading beyond range
  Tested range: 40 to 430 on the old analyzer
  Caution: with fewer than 40 pairs, the checks can miss real faults

Lines (new = intercept + slope x old)
  Method          Intercept  95% interval      Slope  95% interval
  Passing-Bablok     -0.809  -2.353 to 1.847  1.0013  0.9929 to 1.0059
  Deming              0.934  -1.837 to 3.705  0.9967  0.9873 to 1.0061
  Deming takes the ratio of error variances, old to new, to be 1

Checks
  New readings rise with old        yes        p < 0.001
  Curvature, by cusum               not found  p = 0.813
  Curvature, by a quadratic term    not found  p = 0.090
  Scatter grows with concentration  not found  p = 0.919

Outliers (still in the fits)
  Material M1: old 40, new 48
  Material M2: old 50, new 58

Bias (new minus old)
  Level  Allowed  Method           Bias  95% interval    Verdict
    600        6                                         no verdict: outside the tested range
     45        6  Passing-Bablok  -0.75  -2.09 to +1.57  inconclusive
                  Deming          +0.79  -1.59 to +3.16
     46        8  Passing-Bablok  -0.75  -2.08 to +1.56  agrees
                  Deming          +0.78  -1.58 to +3.15
     50        6  Passing-Bablok  -0.74  -2.06 to +1.54  inconclusive
                  Deming          +0.77  -1.56 to +3.10
     60        6  Passing-Bablok  -0.73  -2.00 to +1.47  agrees
                  Deming          +0.74  -1.50 to +2.97
    428        6  Passing-Bablok  -0.25  -1.54 to +1.54  inconclusive
                  Deming          -0.47  -2.01 to +1.06
    290        6  Passing-Bablok  -0.43  -1.14 to +1.19  inconclusive
                  Deming          -0.02  -0.76 to +0.72
    200        1  Passing-Bablok  -0.55  -1.31 to +1.00  inconclusive
                  Deming          +0.28  -0.81 to +1.36

Conclusion: UNDECIDED
  At 200, the bias could be either within or beyond what is allowed.
  At 290, no pair is near enough to show agreement.
  At 428, a nearby material has a reading beyond range.
  At 45 and 50, the nearest pairs differ by more than is allowed.
  The tested range doesn't reach 600.
