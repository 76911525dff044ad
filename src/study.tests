import random
import ./helpers { pairs_in }
import ./pair { Pair }

test "repeats of a material make one pair of means, however its name is typed" {
  var study = Study {}
  study.add("Pool A", :value(0.1), :value(1.0))
  study.add("Pool B", :value(0.0), :value(-4.0))
  study.add("pool a ", :value(0.2), :blank)
  study.add("POOL A", :blank, :value(2.0))
  expect pairs_in(study) == [
    Pair { on_old: 0.0, on_new: -4.0, step: 0.1 },
    Pair { on_old: 0.15, on_new: 1.5, step: 0.05 },
  ]
}

test "a reading beyond range is counted, and the material's other readings are kept" {
  var study = Study {}
  study.add("a", :value(490.0), :marked)
  study.add("a", :value(480.0), :value(495.0))
  study.add("b", :value(600.0), :marked)
  expect pairs_in(study) == [Pair { on_old: 485.0, on_new: 495.0, step: 2.5 }]
  expect study.materials.values().map(material => material.on_new.marks) == [1, 1]
}

test "equal means tie, though one comes from larger readings" {
  var study = Study {}
  for value in [2.0, 1.0, 1.0] { study.add("a", :value(value), :value(0.0)) }
  for value in [11.0, -7.0, 0.0] { study.add("b", :value(value), :value(1.0)) }

  pairs = pairs_in(study)
  expect pairs[0].on_old == pairs[1].on_old
}

test "a pair's step is the readings' rounding, made finer only by its own repeats that differ" {
  var study = Study {}
  study.add("once", :value(130.0), :value(133.0))
  study.add("twice", :value(140.0), :value(150.0))
  study.add("twice", :value(141.0), :marked)
  for _ in 0..3 { study.add("copied", :value(145.0), :value(145.0)) }
  study.add("unpaired", :value(0.25), :blank)
  expect pairs_in(study).map(pair => pair.step) == [1.0, 0.5, 1.0]
}

pub type Name = a | b | c
pub type Cell = number(u8) | marked | empty

pub fn Cell.reading(self) -> Reading {
  match self {
    :number(n) => :value(F64(n))
    :marked => :marked
    :empty => :blank
  }
}

fn plain_mean(cells: [Cell]) -> F64? {
  numbers = cells.filter_map(cell => if cell is :number(n) { some(Int(n)) } else { none })
  if numbers.is_empty() { none } else { F64(numbers.sum()) / F64(numbers.size) }
}

test "the pairs and the counts match a plain model" (rows: List<(Name, Cell, Cell)>) {
  var study = Study {}
  for (name, on_old, on_new) in rows { study.add(name.name, on_old.reading(), on_new.reading()) }

  var expected = List<(F64, F64)>()
  for name in Name.all {
    own = rows.filter(row => row.0 == name)
    on_old = plain_mean(own.map(row => row.1)) else continue
    on_new = plain_mean(own.map(row => row.2)) else continue
    expected.push((on_old, on_new))
  }

  pairs = pairs_in(study)
  expect pairs.size == expected.size
  for at, (on_old, on_new) in expected.sorted() {
    expect pairs[at].on_old.is_near(on_old, 1e-10) and pairs[at].on_new.is_near(on_new, 1e-10)
  }

  materials = study.materials.values()
  expect materials.sum(each => each.on_old.marks) == rows.count(row => row.1 is :marked)
  expect materials.sum(each => each.on_new.marks) == rows.count(row => row.2 is :marked)
  expect study.excluded() == Excluded {
    on_old: rows.count(row => row.1 is :marked),
    on_new: rows.count(row => row.2 is :marked),
  }
}

// Sums of these depend on their order, unless they're exact.
table Awkward  | value: F64 {
  tenth        | 0.1
  seven_tenths | 0.7
  long         | 1.00000000000005
  minus        | -1.0
  minus_zero   | -0.0
  huge         | 1e30
  lowest       | -1e30
}

fn bits_of_pairs(rows: [(Name, Awkward, Awkward)]) -> List<(u64, u64)> {
  var study = Study {}
  for (name, x, y) in rows { study.add(name.name, :value(x.value), :value(y.value)) }
  pairs_in(study).map(pair => (pair.on_old.bits(), pair.on_new.bits()))
}

test "the order of the rows doesn't change a bit of the pairs" (
  rows: List<(Name, Awkward, Awkward)>,
  seed: u16,
) {
  var shuffled = copy rows, rng = random.new(seed)
  rng.shuffle(edit shuffled)
  expect bits_of_pairs(shuffled) == bits_of_pairs(rows)
}

// These are all of Unicode's White_Space characters.
const white_space = " \t\n\u{b}\u{c}\r\u{85}\u{a0}\u{1680}\u{2000}\u{2001}\u{2002}\u{2003}\u{2004}"
  + "\u{2005}\u{2006}\u{2007}\u{2008}\u{2009}\u{200a}\u{2028}\u{2029}\u{202f}\u{205f}\u{3000}"

fn spacing(edit rng: random.Rng, at_least: Int) -> Text {
  spaces = white_space.char_list()
  var run = ""
  for _ in 0..at_least + rng.below(3) { run.push_char(spaces[rng.below(spaces.size)]) }
  run
}

table Label    | words: Str {
  joined       | "PoolA1"
  after_pool   | "Pool A1"
  before_digit | "PoolA 1"
  apart        | "Pool A 1"
}

test "names are one material exactly when they have the same words" (
  labels: List<Label>,
  seed: u16,
) {
  var study = Study {}, rng = random.new(seed)
  for label in labels {
    var name = ""
    for at, word in label.words.words().list() {
      name.add(spacing(edit rng, at_least: min(at, 1)))
      name.add(if rng.below(2) == 0 { word.upper_ascii() } else { word.lower_ascii() })
    }

    study.add(name + spacing(edit rng, at_least: 0), :value(F64(Int(label))), :value(0.0))
  }

  expect pairs_in(study).map(pair => pair.on_old)
    == Label.all.filter(label => labels.has(label)).map(label => F64(Int(label)))
}
