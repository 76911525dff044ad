# Reviews

## 2027-01-07, after `--range`

### Bug: one scanned barcode blinds the checks, and a curved study is called interchangeable

    awk 'BEGIN { print "material,old,new"
      for (i = 0; i < 60; i++) print "M" i "," 40+5*i "," 38+5*i-int(i*i/160)+i*7%5
      print "X,100,4006381333931" }' | tmp/main - --level 126:8%

**Right answer:** UNDECIDED, exit 3. Without X, both checks find the curve (p = 0.028 and
p < 0.001). With X's reading cut to 10 or 12 digits, it's UNDECIDED too. A reading that's ten times
more wrong can't be what shows agreement. Nor should it change the cusum or the check for scatter,
which go by sides and ranks.

**What it did:** INTERCHANGEABLE, exit 0, though it does name X as an outlier. From 10 digits to 13:
- The cusum goes from p = 0.069 to p = 1.000.
- Growing scatter goes from "not found" (p = 0.395) to "yes" (p = 0.044), so Deming's line is
  weighted, and its interval fits.
- Passing-Bablok's interval goes from -3.30 to -1.23, to -3.80 to -0.73, and the report says that
  "an interval with no width was widened". It was two units wide, and README.md widens only those
  with no width.

The false widening also shows in examples/glucose.csv, with M19's new reading as 4006381333931, at
`--level 70:6`. Deming's interval should be +0.17 to +5.52 and agree, as it does with 1234567890 or
123456789012. It's printed as -0.33 to +6.02, and is inconclusive.

### For the owner to decide

These follow the rules or the gaps in README.md and NOTES.md, but could hurt a user. "The three
levels" are `--level 70:6 --level 126:8% --level 200:8%`.

Agreement that may be false:
- **One bad row can hide a curve.** Add `X,9999,9999`, a common code for a missing result, to
  examples/curved.csv. At the three levels it goes from curved to INTERCHANGEABLE, and no outlier is
  named. Typing G52's new reading as 440 for 400 does the same.
- **A wave is usually missed.** With 40 pairs from 40 to 400, errors of 3, and a bias that swings
  twice between +5 and -5, a level at a peak that allows 4 agreed in 255 of 500 studies.
- **One finer reading shrinks the widening.** Sodium from 130 to 149 that always reads 2 high is
  UNDECIDED at `--level 140:2.2`. Add the pair 140.1, 142.1, and it's INTERCHANGEABLE.
- **A range can hide a mark.** Take G1 to G40 of curved.csv, and `X,241,>500`. The mark stops
  `--level 237:8%` from agreeing, but with `--range 40:240` it agrees.
- **A range can hide what setting aside changed.** Add `M19,1100,113,slip` to glucose.csv, with
  `--range 40:250`. The report says "With nothing set aside, the result is INTERCHANGEABLE", but not
  that M19 has left that fit.
- **`N`, `NA`, `-` and `0.0` count as reasons**, so they set aside a row that was meant to stay. It
  is listed.
- **A name with U+200E or U+2060 in it** looks the same as one without, but is another material.

The allowance for setting aside:
- **A material that's wholly set aside adds to it from outside the range.** Set aside G51 and G52 of
  curved.csv (old 419 and 433), with `--range 50:250`. Either result has 38 pairs, yet agreement
  allows 2, and the three levels exit with 0. NOTES.md implies this, but README.md didn't say so.
- **Rows set aside outside the range can block agreement.** Set aside G50 to G52, with
  `--range 40:250`, and it's UNDECIDED. This is an open question in NOTES.md.

No verdict where one could be had:
- **One blank sample turns off the weights.** 40 pairs over five powers of ten, with errors of 5%,
  agreed at `--level 25:10%`. Adding the pair 0, 0 made Deming's interval -213 to +516.
- **A steady bias can be taken for the rounding.** With old readings of 41, 63, 88, 112, 139, 171,
  204, 233, 262 and 299, and new ones exactly 10 higher, `--level 112:6` gets +5 to +15, and is
  inconclusive.
- **A file whose lines end in a carriage return alone**, as in "CSV (Macintosh)", is refused.

### Tried, with nothing else found
- 3,000 drawn studies with repeats, negative readings, error ratios and ranges that end on a mean,
  against a separate model. Both biases, the count outside, the verdict from the printed intervals
  and the report of the cut file all matched. The intervals' ends weren't worked out again.
- 12,000 tiny, tied or extreme studies, each shuffled too: no panic, no NaN and no effect of order.
- 1,500 studies on a straight line, with a bias just too large: 12 agreed. With very unequal errors
  and no `--error-ratio`, 25 of 500 did.
- About 60 odd files and command lines: quotes, separators, repeated headers and columns, Unicode,
  a link, a folder and the report piped back in. A file cut inside its last number is read as it is.
- 3,000 materials took 11 s, and a million rows of 40 materials took 0.6 s.

### What's called proved
In a scratch copy, all 110 claims were still proved after two slips were put in: dropping the first
row under the header, and reading the column `old` for `new`. README.md had called both of those
things proved, so its words are corrected.

## 2027-01-07, a second look

The code hasn't changed since the review above, so its bug is still open.

### Bug: after a change of units, rounding hides a bias again, and the level agrees

Phosphate is read to 0.1 mg/dL, and the new analyzer reads 0.2 higher in all 40 pairs. The second
run has the same readings in mmol/L, to the usual two decimals.

    study() { awk -v k=$1 'BEGIN { print "material,old,new"
      for (i = 20; i < 60; i++) printf "P%d,%.2f,%.2f\n", i, k*i/10, k*(i+2)/10 }'; }
    study 1      | tmp/main - --level 4:5.5%
    study 0.3229 | tmp/main - --level 1.29:5.5%

**Right answer:** UNDECIDED, exit 3, both times. An analyzer that runs 0.24 high, or 6%, gives these
very readings, so they can't show that the bias is within 5.5%. The first run says so, and widens
both intervals to +0.150 to +0.250. Converting the readings adds no evidence, and NOTES.md says that
their rounding is still found "after a change of units".

**What it did:** the second run gives INTERCHANGEABLE, exit 0, with no caution. Against an allowed
0.07095, Passing-Bablok's interval is +0.06000 to +0.07000, and Deming's is +0.06286 to +0.06617.
The readings move in steps of 0.03, and the first run's interval converts to +0.048 to +0.081.
- It's INTERCHANGEABLE with three decimals too, but UNDECIDED with four or five.
- Of 135 such studies, over eight usual conversions, 35 were INTERCHANGEABLE.
- In 500 drawn studies of 10 pairs, the true bias was 5.25%, 5.1% was allowed, and the rounding hid
  the scatter. None agreed in mg/dL. In mmol/L, 7 did with two decimals, and 136 with three.

README.md promises to widen only an interval with no width, and these have a little. I count it
since the units alone turn the result into a false agreement, of the kind that the ticket "Stop
agreeing where the readings don't show it" put first. It isn't the known gap of one finer reading.

### For the owner to decide

These follow the rules, but give agreement that may be false. "Two clusters" is 40 matching
materials, at 40, 42, ... 78 and 400, 402, ... 438. At `--level 240:8%` it's rightly UNDECIDED, since
no pair is near. "An even study" is 40 matching materials at 40, 45, ... 235.

- **A name used twice makes a pair that was never tested.** In two clusters, add a row of 440, 441
  under the name of the material at 40. They're averaged to 240, and it's INTERCHANGEABLE. Nothing
  says that the repeats differ elevenfold.
- **Ditto marks for names become one more material.** In two clusters, give each material a repeat
  named `''`, `”` or `""""`, which is how CSV quotes a `"`. The report has "41 pairs from 41
  materials", with all 40 repeats averaged into one, and it's INTERCHANGEABLE.
- **A row of totals is a material.** Add a row `Total` with the sums of the columns to
  examples/curved.csv. At the three levels it goes from curved to INTERCHANGEABLE, with no outlier
  named. Only the count and the tested range, 42 to 9803, show it.
- **One pair can carry a level far from all the others.** Add 1100, 1130 to an even study, as a slip
  on both analyzers would. `--level 1000:8%` agrees, though the next pair is at 235.
- **A blank doesn't stop agreement as a mark does.** In an even study, make the new readings from 60
  to 85 `<40`, and `--level 70:6` is inconclusive. If an export leaves them blank, it agrees. The six
  materials are named.

### Tried, with nothing else found
- 4,000 drawn studies of 4 to 40 pairs, on eleven scales from pH to viral load, with repeats and
  error ratios, against a separate model. Deming's intervals, weighted or not, and the four checks'
  p-values matched. In 31 studies of under ten pairs, the quadratic check said "can't tell" where
  the model had p above 0.88. Passing-Bablok's interval wasn't too narrow in any of the 196 that were
  bootstrapped again.
- 1,500 files with rows set aside, in all four separators, against the same files without the rows
  and without the reasons. The biases, checks, line numbers, allowance and exit code all matched.
- 5,600 unconverted studies with a known bias, most of them coarsely rounded. In each kind, at most 2%
  had a false verdict, and at most 7% a false curve.
- About 20 more files and command lines: every row twice, a byte order mark with CRLF, blank lines,
  `-0.0`, `set_aside` as a column, and levels repeated or run together.
- 3,000 materials over four powers of ten, with a weighted line, took 12 s.
