test "Student's t matches the printed tables" {
  (freedom, t) =
    each((1, 12.7062), (2, 4.3027), (3, 3.1824), (10, 2.2281), (39, 2.0227), (1000, 1.9623))
  expect student_quantile(0.025, freedom).is_near(t, 1e-4)
  expect student_tail(-t, freedom).is_near(0.975, 1e-5)
}

expect student_tail(0.0, each(1, 2, 7)) == 0.5
expect student_tail(F64.infinity(), each(1, 2, 7)).is_near(0.0, 1e-15)
