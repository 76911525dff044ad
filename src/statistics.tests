expect median([7.0]) == 7.0
expect median([9.0, 1.0, 2.0]) == 2.0
expect median([9.0, 1.0, 3.0, 2.0]) == 2.5

test "Student's t matches the printed tables" {
  (freedom, t) =
    each((1, 12.7062), (2, 4.3027), (3, 3.1824), (10, 2.2281), (39, 2.0227), (1000, 1.9623))
  expect student_quantile(0.025, freedom).is_near(t, 1e-4)
  expect student_tail(-t, freedom).is_near(0.975, 1e-5)
}

expect student_tail(0.0, each(1, 2, 7)) == 0.5
expect student_tail(F64.infinity(), each(1, 2, 7)).is_near(0.0, 1e-15)

expect centered_ranks([5.0, 1.0, 5.0, 9.0]) == [0.0, -1.5, 0.0, 1.5]

test "the chance of a rise goes by ranks" {
  xs = [1.0, 2.0, 3.0, 4.0, 5.0]

  // The correlation is 0.8, which 8 of the 120 orders reach.
  expect (chance_of_rise(xs, [2.0, 1.0, 4.0, 3.0, 500.0]) else panic("none")).is_near(
    8.0 / 120.0,
    1e-12,
  )
  expect (chance_of_rise(xs, xs) else panic("none")).is_near(1.0 / 120.0, 1e-12)
  expect (chance_of_rise(xs, xs.reversed()) else panic("none")).is_near(1.0, 1e-12)
  expect chance_of_rise(xs, [7.0; 5]) is none
}

test "the chance of a rise is counted for eight values, and goes by Student's t for nine" {
  xs = List.filled_by(9, at => F64(at))

  // The printed tables give 0.048 for a correlation of 0.643.
  eight = [5.0, 0.0, 1.0, 2.0, 3.0, 4.0, 6.0, 7.0]
  expect chance_of_rise(xs[..8], eight) is some(p) and p.is_near(0.048, 1e-3)

  // The correlation is 0.8, so t is 3.528 with 7 degrees of freedom.
  nine = [2.0, 1.0, 0.0, 5.0, 4.0, 3.0, 8.0, 7.0, 6.0]
  expect chance_of_rise(xs, nine) is some(p) and p.is_near(0.0048, 1e-4)
}

test "Kolmogorov's distribution matches the printed tables" {
  (x, chance) = each((0.0, 1.0), (0.2, 1.0), (0.5, 0.9639), (1.3581, 0.05), (1.6276, 0.01))
  expect kolmogorov_tail(x).is_near(chance, 1e-4)
}

// Few values make ties.
type Value = Int where 0 <= it <= 6
type Sample = List<(Value, Value)> where 3 <= it.size <= 5

// The nth of the orders that the values can be put in.
fn reordered(values: [F64], nth: Int) -> List<F64> {
  var left = copy values, order = List<F64>(), rest = nth
  for count in reverse 1..=values.size {
    order.push(left.remove(rest % count))
    rest /= count
  }

  order
}

// This is what a p-value means, however it's worked out.
test "chance gives a small sample's p-value just as often as it says" (sample: Sample) {
  set_time_limit(120s)
  (xs, ys) = (sample.map(each => F64(each.0)), sample.map(each => F64(each.1)))
  p = chance_of_rise(xs, ys) else return
  var orders = 1
  for count in 1..=ys.size { orders *= count }

  as_small = List
    .filled_by(orders, nth => chance_of_rise(xs, reordered(ys, nth)))
    .count(each => each is some(other) and other <= p)
  expect (F64(as_small) / F64(orders)).is_near(p, 1e-9)
}
