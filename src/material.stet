// One material's readings, and the place and the pair that they give it.
import math
import ./asked_range { AskedRange, falls_outside }
import ./number
import ./pair { Pair }

// A marked reading, such as >500, is beyond its analyzer's range.
pub type Reading = value(F64) | marked | blank

// One material's readings on one analyzer.
pub type Repeats { pub readonly values: List<F64> = [], pub readonly marks: Int = 0 }

pub data Material { name: Text, on_old: Repeats = Repeats {}, on_new: Repeats = Repeats {} }

pub fn Repeats.add(edit self, reading: Reading) {
  // Only a number is ever kept for the fits, and each mark is counted.
  claim identical(
    @values,
    if reading is :value(value) { old @values + [value] } else { old @values },
  )
  claim @marks == old @marks + if reading is :marked { 1 } else { 0 }

  match reading {
    :value(value) => @values.push(value)
    :marked => @marks += 1
    :blank => {}
  }
}

// Returns the fewest readings that give the same mix of values. 140, 141, 141 have three shares, so
// their mean is in thirds, but the mean of 140, 140, 140 is as coarse as one reading.
fn Repeats.shares(self) -> Int {
  var copies = 0
  for same in @values.sorted().chunks_by(value => value) { copies = copies.gcd(same.size) }

  if copies == 0 { 0 } else { @values.size / copies }
}

pub fn mean_of(values: [F64]) -> F64? {
  claim (result is none) == values.is_empty()

  largest = try values.map(value => value.abs()).max()

  // An exact sum doesn't depend on the order of the rows.
  total = math.exact_sum(values)
  mean = number.without_noise(total, max(largest, total.abs())) / F64(values.size)

  // This goes by the mean alone, so that equal means tie whatever readings they came from.
  number.without_noise(mean, mean)
}

pub fn Material.has_pair(self) -> Bool {
  not @on_old.values.is_empty() and not @on_new.values.is_empty()
}

fn Material.place(self) -> F64? { mean_of(@on_old.values) else mean_of(@on_new.values) }

// This goes by a material's mean, so its repeats are inside or outside together.
pub spec fn lies_outside(material: Material, asked_range: AskedRange?) -> Bool {
  asked_range is some(range)
    and (mean_of(material.on_old.values) else mean_of(material.on_new.values)) is some(place)
    and falls_outside(place, range)
}

// Nothing is outside if no range was asked for, and nor is a material with no place.
pub fn Material.is_outside(self, asked_range: AskedRange?) -> Bool {
  claim result == lies_outside(self, asked_range)

  asked_range is some(range) and @place() is some(place) and range.excludes(place)
}

// Returns none unless the material has both a mark and a place that's compared.
pub fn Material.marked_place(self, asked_range: AskedRange?) -> F64? {
  if @on_old.marks == 0 and @on_new.marks == 0 { return none }
  if @is_outside(asked_range) { none } else { @place() }
}

pub fn Material.pair(self, rounding_step: F64) -> Pair? {
  claim (result is not none) == @has_pair()

  Pair {
    on_old: try mean_of(@on_old.values),
    on_new: try mean_of(@on_new.values),
    step: rounding_step / F64(max(@on_old.shares(), @on_new.shares())),
  }
}
