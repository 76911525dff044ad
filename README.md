# Lab Analyzer Agreement

Compares an old and a new laboratory analyzer on the same test materials, and judges whether they're
interchangeable. It fits Passing-Bablok and Deming lines, checks for curvature and for scatter that
grows with concentration, and gives the bias at each decision level with a 95% interval and a verdict.

## Running it

    stet build -o tmp/agreement
    tmp/agreement examples/glucose.csv --level 70:6 --level 126:8% --level 200:2% --level 600:8%

The readings in that file are made up. [The report](examples/glucose.txt) ends like this:

    Bias (new minus old)
      Level  Allowed  Method           Bias  95% interval    Verdict
         70        6  Passing-Bablok  +2.04  +1.06 to +2.56  agrees
                      Deming          +2.00  +1.42 to +2.58
        126    10.08  Passing-Bablok  +3.10  +2.05 to +3.68  agrees
                      Deming          +2.84  +1.81 to +3.87
        200        4  Passing-Bablok  +4.50  +3.10 to +5.69  inconclusive
                      Deming          +3.96  +2.06 to +5.86
        600       48                                         no verdict: outside the tested range

    Conclusion: UNDECIDED
      At 200, the bias could be either within or beyond what is allowed.
      The tested range doesn't reach 600.

- `--level LEVEL:BIAS` names a decision level and the bias allowed there, in either direction. The
  bias is in the readings' units, or with `%` is a share of the level.
- `--error-ratio RATIO` is the old analyzer's error variance divided by the new one's, for Deming's
  line. It's 1 unless you give it.
- The exit code is 0 for interchangeable, 1 for not interchangeable, 3 for undecided and 2 for an error.

## The file

It's CSV for one analyte, in the same units on both analyzers. Give `-` to read standard input.

    material,old,new
    Pool A,70,72
    Pool A,71,
    Pool B,512,>500

Rows that name the same material are repeats, and are averaged into one pair. A cell that starts with
`<`, `>`, `≤` or `≥` is beyond the analyzer's range, and is excluded and counted. A blank cell is no
reading. Anything else has to be a number.

## The verdicts

| Verdict | When |
|-|-|
| agrees | Both lines' intervals fit wholly within the allowed bias. |
| differs | Both lie wholly beyond it, on the same side. |
| inconclusive | Neither of those, or the relation is curved, or the readings don't support a line. |
| no verdict | The level is outside the range of the old analyzer's means in the pairs. |

The analyzers are interchangeable if every level agrees, and not interchangeable if any differs.
That's about the average bias at the levels named, and not about the error of a single result.

## The methods

- **Passing-Bablok** (1983), with percentile intervals from 1,999 bootstrap resamples and a fixed seed.
- **Deming**, with jackknife intervals. It's weighted (Linnet, 1990) if scatter grows.
- **Curvature** is tested by Passing and Bablok's cusum, and by a quadratic term in the residuals.
  A small study can miss a bend, and the intervals near the ends of the range are then too hopeful.
- **Growing scatter** is tested by the rank correlation of the residuals' size with concentration.

Time and memory grow with the square of the number of materials. 100 take an instant, 1,000 about
3 seconds, and 3,000 about 35 seconds and 140 MB.

## What's proved, and what's only tested

Proved for every input:
- A level agrees only if both of its intervals fit within the allowed bias.
- A level gets a verdict exactly when it's within the range of the pairs.
- The conclusion is "interchangeable" exactly when levels were named and every one of them agrees.
  If a check finds curvature, it's "undecided".
- A repeat never adds a material, and there are as many pairs as there are materials with a number
  from both analyzers.
- Adding a reading beyond range to a material's repeats counts it, and leaves the numbers to be
  averaged as they were.

Only tested:
- The statistics themselves: the means, lines, intervals and checks. They're compared with plain
  versions of the formulas, and with simulated studies whose true bias is known. They haven't been
  compared with another statistics package.
- Reading the file and the levels, which includes recognizing the marks and refusing a bad cell.
- Rounding the intervals, printing the report with its totals, and the exit codes.
- That the order of the rows doesn't change the numbers.
