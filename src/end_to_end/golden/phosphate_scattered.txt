Readings
  40 pairs from 40 materials, 0 of them averaged from repeats
  0 readings excluded as beyond range: 0 old, 0 new
  Tested range: 0.678 to 1.873 on the old analyzer

Lines (new = intercept + slope x old)
  Method          Intercept  95% interval          Slope  95% interval
  Passing-Bablok    0.03200  -0.00539 to 0.03300  1.0000  1.0000 to 1.0330
  Deming            0.01937  -0.01440 to 0.05314  1.0121  0.9872 to 1.0369
  Deming takes the ratio of error variances, old to new, to be 1

Checks
  New readings rise with old        yes        p < 0.001
  Curvature, by cusum               not found  p = 0.893
  Curvature, by a quadratic term    not found  p = 0.276
  Scatter grows with concentration  not found  p = 0.362

Bias (new minus old)
  Level  Allowed  Method             Bias  95% interval        Verdict
   1.29   0.0645  Passing-Bablok  +0.0320  +0.0315 to +0.0427  agrees
                  Deming          +0.0349  +0.0242 to +0.0457

Conclusion: INTERCHANGEABLE
  At every level named, both intervals fit within the allowed bias.
