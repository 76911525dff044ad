// The materials near a level can keep it from agreeing, even from outside the range asked for.
import random
import server/scenarios
import ../helpers { file_of }
import ./command { Exponent, bias_rows, expect_report, run, verdict_by_intervals }
import ./vials { Reason, Vial, draw_vials, plain_reason, rows_of }

type Beyond = Int where 1 <= it <= 12
type Neighbor = matching | high | marked_pair | marked_old | marked_new
type Neighbors = List<(Beyond, Neighbor)> where it.size <= 4

fn Neighbor.at(self, place: Int) -> Vial {
  Vial {
    on_old: if self is :marked_old { none } else { place },
    on_new: if self is :marked_new { none } else { place + 9 * Int(self is :high) },
    is_marked: self is not :matching | :high,
  }
}

test "a level in a wide gap between the materials doesn't agree" with scenarios {
  expect_report("wide_gap", "100:6 101:6 250:6", exit_code: 3)
}

test "a level among readings that are beyond range doesn't agree" with scenarios {
  expect_report("marked_low", "70:6 100:6 101:6 300:6", exit_code: 3)
}

test "a level whose nearest pairs read too high doesn't agree" with scenarios {
  expect_report("lowest_two_high", "600:6 45:6 46:8 50:6 60:6 428:6 290:6 200:1", exit_code: 3)
}

test "a level agrees only if the materials near it bear that out, in any units" (
  seed: u16,
  start: i16,
  exponent: Exponent,
) with scenarios {
  var rng = random.new(seed)
  vials = draw_vials(edit rng, start)
  levels = List.filled_by(41, at => Int(start) + at)
  options = levels.map(level => "-l {level}e{exponent}:2e{exponent}").join(" ")
  result = run("in.csv {options}", file_of(rows_of(vials, exponent)))
  lines = bias_rows(result.stdout)
  if result.stdout.contains("The relation is curved") {
    expect not lines.any(line => line.ends_with("agrees") or line.starts_with("  At "))
    return
  }

  var named = List.filled(Reason.all.size, List<Text>())
  for at, level in levels {
    reason: Reason? = match verdict_by_intervals(lines[2 * at..], F64.from_decimal(2, exponent)) {
      "agrees" => plain_reason(vials, level, allowed: 2)
      "differs" => :larger
      else => :either
    }

    expect lines[2 * at].ends_with("agrees") == (reason is none)
    expect lines[2 * at].ends_with("differs") == (reason == :larger)
    if reason is some(found) {
      named[Int(found)].push(F64.from_decimal(level, exponent).without_exponent())
    }
  }

  sentences = Reason.all
    .filter(each => not named[Int(each)].is_empty())
    .map(each => "At {named[Int(each)].join(" and ")}, {each.words}.")
  expect result.stdout.words().list().join(" ").ends_with(sentences.join(" "))
}

// The analyzers match from 10 to 600, and the last pair inside the range, at 610, reads 8 high.
test "a range can't hide the nearest pairs or a mark that speak against a level" with scenarios {
  (outside, reason): (Str, Reason?) = each(
    ("611,619", :contradicted),
    ("611,611", none),
    ("621,629", none),
    ("611,>618", :marked),
    ("620,>618", :marked),  // This is exactly as close as the second nearest pair, at 600.
    ("621,>618", none),
    (">500,611", :marked),
    ("615,>618\nnearer,614,614", none),
    ("611,619\nnext,,>618", :marked),
  )
  rows = List.filled_by(60, at => "{at},{10 * (at + 1)},{10 * (at + 1) + at * 7 % 9 - 4}\n")
  result = run("in.csv -l 610:6 --range 0:610", file_of(rows) + "last,610,618\nnext,{outside}\n")
  expect result.exit_code == if reason is none { 0 } else { 3 }
  if reason is some(found) { expect result.stdout.ends_with("At 610, {found.words}.\n") }
}

test "a range can't hide a mark that's as close as the file's second nearest pair" with scenarios {
  expect_report("marked_outside", "42:6 237:8%", exit_code: 3, "--range 40:240")
}

// The analyzers match inside the range, so only the materials beyond its end can object.
test "whatever speaks against a level in the whole file still does with a range" (
  neighbors: Neighbors,
  exponent: Exponent,
) with scenarios {
  side = each(1, -1)
  vials = List.filled_by(21, at => Neighbor.matching.at(10 * at - 100))
    + neighbors.map(((beyond, kind)) => kind.at(side * (100 + beyond)))
  file = file_of(rows_of(vials, exponent))
  for level in [95, 99, 100].map(each => side * each) {
    options = "-l {level}e{exponent}:2e{exponent} --range -100e{exponent}:100e{exponent}"
    result = run("in.csv {options}", file)
    reason = plain_reason(vials, level, allowed: 2)
    expect (result.exit_code == 0) == (reason is none)
    if reason is some(found) { expect result.stdout.ends_with("{found.words}.\n") }
  }
}
