expect Line { intercept: 2.0, slope: 1.5 }.bias_at(10.0) == 7.0

fn each_form(line: Line, on_old: F64, on_new: F64) -> List<F64> {
  pair = Pair { on_old, on_new }
  [line.residual(pair), line.residual_intercept_first(pair), line.residual_from_bias(pair)]
}

test "the forms of a residual are equal where floats are exact" (
  intercept: i8,
  slope: i8,
  on_old: i8,
  on_new: i8,
) {
  line = Line { intercept: F64(intercept), slope: F64(slope) }
  exact = Int(on_new) - (Int(intercept) + Int(slope) * Int(on_old))
  expect each_form(line, F64(on_old), F64(on_new)).all(residual => residual == F64(exact))
}

test "a stray reading sets the forms of a residual apart" {
  expect each_form(Line { intercept: 1.0, slope: 1.0 }, 1e20, 1e20) == [-1.0, 0.0, -1.0]
  expect each_form(Line { intercept: 0.0, slope: 0.0 }, 1e20, 5.0) == [5.0, 5.0, 0.0]
}
