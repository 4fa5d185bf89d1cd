fn integrate(kernel: fn(F64) -> F64, low: F64, high: F64) -> Piece {
  var splits = 10_000
  rule = each(Rule.all)
  refine(kernel, rule.measure(kernel, low, high), 1e-14, edit splits, rule)
}

test "a first estimate is exact for a polynomial" {
  degree = each(0..=8)
  piece = each(Rule.all).measure(age => age.powi(degree), 0.0, 2.0)
  expect (piece.mass * F64(degree + 1) / 2.0.powi(degree + 1)).is_near(1.0, 1e-15)
  expect (piece.moment * F64(degree + 2) / 2.0.powi(degree + 1)).is_near(1.0, 1e-15)
}

test "a jump is found wherever it is" {
  jump = each(1e-9, 0.01, 0.25, 0.3, 0.5, 0.999_999)
  piece = integrate(age => if age < jump { 0.0 } else { -1.0 }, 0.0, 1.0)
  expect piece.mass.is_near(jump - 1.0, 1e-13) and piece.magnitude.is_near(1.0 - jump, 1e-13)
  expect piece.moment.is_near((jump * jump - 1.0) / 2.0, 1e-13)
}

test "an oscillation is followed" {
  expect integrate(age => age.cos(), 1.0, 100.0).mass.is_near(100.0.sin() - 1.0.sin(), 1e-12)
}

test "the error shows that the splits ran out" {
  var splits = 3
  piece = refine(age => age.cos(), measure(age => age.cos(), 1.0, 100.0), 1e-14, edit splits)
  expect splits == 0 and piece.error > 1.0
}

expect measure(age => 1.0 / (age - 1.5), 1.0, 2.0) fails NotFinite { .. }
expect measure_closely(age => (1.5 - age).sqrt(), 1.0, 2.0) fails NotFinite { .. }
