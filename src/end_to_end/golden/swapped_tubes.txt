Readings
  37 pairs from 38 materials, 0 of them averaged from repeats
  1 reading excluded as beyond range: 0 old, 1 new
  Material G40 is left out: 1 new reading beyond range
  Tested range: 40 to 410 on the old analyzer
  Caution: with fewer than 40 pairs, the checks can miss real faults

Set aside
  Line 5, material G4 (old 49, new 488): tubes swapped
  Line 40, material G39 (old 455, new 51): tubes swapped
  Materials with a reading set aside: 2, where agreement allows 1

Lines (new = intercept + slope x old)
  Method           Intercept  95% interval      Slope  95% interval
  Passing-Bablok       0.895  -1.106 to 2.861  1.0526  1.0279 to 1.0714
  Weighted Deming      0.689  -0.836 to 2.214  1.0530  1.0355 to 1.0705
  Deming takes the ratio of error variances, old to new, to be 1

Checks
  New readings rise with old        yes        p < 0.001
  Curvature, by cusum               not found  p = 0.998
  Curvature, by a quadratic term    not found  p = 0.948
  Scatter grows with concentration  yes        p < 0.001
  Because scatter grows, Deming's line is weighted

Bias (new minus old)
  Level  Allowed  Method            Bias  95% interval     Verdict
    440       44                                           no verdict: outside the tested range
     70        8  Passing-Bablok   +4.58  +3.06 to +5.96   inconclusive
                  Deming           +4.40  +3.52 to +5.29
    300       30  Passing-Bablok   +16.7  +10.6 to +21.0   inconclusive
                  Deming           +16.6  +12.4 to +20.8
    126     12.6  Passing-Bablok    +7.5  +5.2 to +9.1     inconclusive
                  Deming            +7.4  +6.0 to +8.7
    200        2  Passing-Bablok  +11.42  +7.68 to +14.02  differs
                  Deming          +11.30  +8.87 to +13.72

Bias with nothing set aside
  Level  Allowed  Method            Bias  95% interval      Verdict
    440       44  Passing-Bablok   +24.2  +14.2 to +31.3    inconclusive
                  Deming           +22.3  -84.7 to +129.4
     70        8  Passing-Bablok   +4.58  +3.08 to +5.90    agrees
                  Deming           +4.16  +1.41 to +6.92
    300       30  Passing-Bablok   +16.8  +10.4 to +21.2    inconclusive
                  Deming           +15.5  -52.1 to +83.0
    126     12.6  Passing-Bablok    +7.5  +5.1 to +9.3      inconclusive
                  Deming            +6.9  -11.5 to +25.4
    200        2  Passing-Bablok  +11.46  +7.51 to +14.23   inconclusive
                  Deming          +10.55  -28.74 to +49.83
  With nothing set aside, the result is UNDECIDED

Conclusion: NOT INTERCHANGEABLE
  At 200, the bias is larger than allowed.
  At 300, a nearby material has a reading beyond range.
  At 70 and 126, too many materials were set aside to show agreement.
  The tested range doesn't reach 440.
