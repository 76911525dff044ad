import ./assessment
import ./study { Study }

// Returns the outliers' positions. The readings are counted in units of 10 to the `exponent`.
fn outliers_among(points: [(Int, Int)], exponent: Int = 0) -> List<Int> {
  var gathered = Study()
  for at, (on_old, on_new) in points {
    (x, y) = (F64.from_decimal(on_old, exponent), F64.from_decimal(on_new, exponent))
    gathered.add("{at}", :value(x), :value(y))
  }

  assessment.assess(gathered, [], 1.0, none).outliers
    .map(each => each.name.to_int() else panic("named"))
}

fn on_the_line(count: Int) -> List<(Int, Int)> {
  List.filled_by(count, at => (100 + at * at, 100 + at * at))
}

test "an outlier is only named among ten or more pairs" {
  expect outliers_among(on_the_line(8) + [(120, 1200)]).is_empty()
  expect outliers_among(on_the_line(9) + [(120, 1200)]) == [9]
}

test "exactly three times the rounding isn't more, in any units" {
  (side, exponent) = (each(1, -1), each(-6..=3))
  points = on_the_line(12) + [(130, 130 + 3 * side), (140, 140 + 4 * side)]
  expect outliers_among(points, exponent) == [13]
}

// At each of these places, one pair is on the line, and two are `gap(place)` above and below it.
fn around_the_line(gap: fn(Int) -> Int) -> List<(Int, Int)> {
  [1100, 1300, 1700, 2300, 2900, 3100].flat_map(place => {
    [-1, 0, 1].map(side => (place, place + side * gap(place)))
  })
}

test "exactly six times the median distance isn't more, in any units" {
  exponent = each(-6..=3)
  points = around_the_line(_ => 7) + [(101, 101 + 42), (103, 103 - 42), (107, 107 + 43)]
  expect outliers_among(points, exponent) == [20]
}

// The fitted line is new = old, and the median share is 1/101, which the pairs above it have.
test "exactly six times the median share isn't more, in any units" {
  exponent = each(-6..=3)
  far: List<(Int, Int)> = [(9500, 10_100), (10_100, 9500), (10_100, 9499)]
  points = around_the_line(place => place / 100) + far
  expect outliers_among(points, exponent) == [20]
}

test "a pair of zeros has no share, but one of negative means does" {
  shifted = on_the_line(12).map(((x, y)) => (x, y + 50))
  expect outliers_among(shifted + [(0, 0), (-40, -40), (0, 1)]) == [13, 14]
}

test "a scanned barcode doesn't hide another outlier" {
  expect outliers_among(on_the_line(12) + [(130, 4_006_381_333_931), (140, 150)]) == [12, 13]
}
