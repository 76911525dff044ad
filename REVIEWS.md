# Reviews

## 2027-01-07, after `--range`

### Bug: one scanned barcode blinds the checks, and a curved study is called interchangeable

    awk 'BEGIN { print "material,old,new"
      for (i = 0; i < 60; i++) print "M" i "," 40+5*i "," 38+5*i-int(i*i/160)+i*7%5
      print "X,100,4006381333931" }' | tmp/main - --level 126:8%

**Right answer:** UNDECIDED, exit 3. Without X, both checks find the curve (p = 0.028 and
p < 0.001). With X's reading cut to 10 or 12 digits, it's UNDECIDED too. A reading that's ten times
more wrong can't be what shows agreement. Nor should it change the cusum or the check for scatter,
which go by sides and ranks.

**What it did:** INTERCHANGEABLE, exit 0, though it does name X as an outlier. From 10 digits to 13:
- The cusum goes from p = 0.069 to p = 1.000.
- Growing scatter goes from "not found" (p = 0.395) to "yes" (p = 0.044), so Deming's line is
  weighted, and its interval fits.
- Passing-Bablok's interval goes from -3.30 to -1.23, to -3.80 to -0.73, and the report says that
  "an interval with no width was widened". It was two units wide, and README.md widens only those
  with no width.

The false widening also shows in examples/glucose.csv, with M19's new reading as 4006381333931, at
`--level 70:6`. Deming's interval should be +0.17 to +5.52 and agree, as it does with 1234567890 or
123456789012. It's printed as -0.33 to +6.02, and is inconclusive.

### For the owner to decide

These follow the rules or the gaps in README.md and NOTES.md, but could hurt a user. "The three
levels" are `--level 70:6 --level 126:8% --level 200:8%`.

Agreement that may be false:
- **One bad row can hide a curve.** Add `X,9999,9999`, a common code for a missing result, to
  examples/curved.csv. At the three levels it goes from curved to INTERCHANGEABLE, and no outlier is
  named. Typing G52's new reading as 440 for 400 does the same.
- **A wave is usually missed.** With 40 pairs from 40 to 400, errors of 3, and a bias that swings
  twice between +5 and -5, a level at a peak that allows 4 agreed in 255 of 500 studies.
- **One finer reading shrinks the widening.** Sodium from 130 to 149 that always reads 2 high is
  UNDECIDED at `--level 140:2.2`. Add the pair 140.1, 142.1, and it's INTERCHANGEABLE.
- **A range can hide a mark.** Take G1 to G40 of curved.csv, and `X,241,>500`. The mark stops
  `--level 237:8%` from agreeing, but with `--range 40:240` it agrees.
- **A range can hide what setting aside changed.** Add `M19,1100,113,slip` to glucose.csv, with
  `--range 40:250`. The report says "With nothing set aside, the result is INTERCHANGEABLE", but not
  that M19 has left that fit.
- **`N`, `NA`, `-` and `0.0` count as reasons**, so they set aside a row that was meant to stay. It
  is listed.
- **A name with U+200E or U+2060 in it** looks the same as one without, but is another material.

The allowance for setting aside:
- **A material that's wholly set aside adds to it from outside the range.** Set aside G51 and G52 of
  curved.csv (old 419 and 433), with `--range 50:250`. Either result has 38 pairs, yet agreement
  allows 2, and the three levels exit with 0. NOTES.md implies this, but README.md didn't say so.
- **Rows set aside outside the range can block agreement.** Set aside G50 to G52, with
  `--range 40:250`, and it's UNDECIDED. This is an open question in NOTES.md.

No verdict where one could be had:
- **One blank sample turns off the weights.** 40 pairs over five powers of ten, with errors of 5%,
  agreed at `--level 25:10%`. Adding the pair 0, 0 made Deming's interval -213 to +516.
- **A steady bias can be taken for the rounding.** With old readings of 41, 63, 88, 112, 139, 171,
  204, 233, 262 and 299, and new ones exactly 10 higher, `--level 112:6` gets +5 to +15, and is
  inconclusive.
- **A file whose lines end in a carriage return alone**, as in "CSV (Macintosh)", is refused.

### Tried, with nothing else found
- 3,000 drawn studies with repeats, negative readings, error ratios and ranges that end on a mean,
  against a separate model. Both biases, the count outside, the verdict from the printed intervals
  and the report of the cut file all matched. The intervals' ends weren't worked out again.
- 12,000 tiny, tied or extreme studies, each shuffled too: no panic, no NaN and no effect of order.
- 1,500 studies on a straight line, with a bias just too large: 12 agreed. With very unequal errors
  and no `--error-ratio`, 25 of 500 did.
- About 60 odd files and command lines: quotes, separators, repeated headers and columns, Unicode,
  a link, a folder and the report piped back in. A file cut inside its last number is read as it is.
- 3,000 materials took 11 s, and a million rows of 40 materials took 0.6 s.

### What's called proved
In a scratch copy, all 110 claims were still proved after two slips were put in: dropping the first
row under the header, and reading the column `old` for `new`. README.md had called both of those
things proved, so its words are corrected.
