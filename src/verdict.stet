// The rules that turn intervals into verdicts, and verdicts into a conclusion.
import ./interval { Interval }

pub type Verdict = agrees | differs | inconclusive
pub type Conclusion = interchangeable | not_interchangeable | undecided

// A reason that a level doesn't agree, though both of its intervals fit.
pub type Objection = no_pair_near | mark_nearby | nearest_pairs_differ | too_many_set_aside

// Judges the intervals that the methods give for one bias. They all have to say the same.
pub fn judge(intervals: [Interval], allowed: F64) -> Verdict {
  claim (result is :agrees)
    == (intervals.size > 0
      and every each in intervals { -allowed <= each.low <= each.high <= allowed })

  // The harms: agreement while the data leaves room for a bias that's too large, and a difference
  // while it leaves room for one that's allowed.
  claim every bias: F64 {
    if result is :agrees and intervals.any(each => each.has(bias)) { bias.abs() <= allowed }
  }

  claim every bias: F64 {
    if result is :differs and intervals.any(each => each.has(bias)) { bias.abs() > allowed }
  }

  if intervals.is_empty() { return :inconclusive }
  if intervals.all(each => -allowed <= each.low <= each.high <= allowed) { return :agrees }
  reads_high = intervals.all(each => each.low > allowed)
  reads_low = intervals.all(each => each.high < -allowed)
  if reads_high or reads_low { :differs } else { :inconclusive }
}

// Takes one item for each level that was named, which is none if the level got no verdict.
pub fn conclude(verdicts: [Verdict?]) -> Conclusion {
  claim (result is :interchangeable)
    == (verdicts.size > 0 and every each in verdicts { each == :agrees })
  claim (result is :not_interchangeable) == any each in verdicts { each == :differs }

  if verdicts.has(:differs) { return :not_interchangeable }
  if verdicts.size > 0 and verdicts.all(each => each == :agrees) { return :interchangeable }
  :undecided
}
