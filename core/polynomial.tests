fn fit(function: fn(F64) -> F64) -> Terms { combine(values_to_series, sample(function, nodes)) }

test "a smooth function is fitted to rounding" {
  series = fit(x => x.exp())
  x = each(-1.0, -0.3, 0.0, 0.77, 1.0)
  expect evaluate(combine(series_to_powers, series), x).is_near(x.exp(), 1e-14)
  expect tail(series) < 1e-14
}

test "the tail gives away a function that doesn't fit, even or odd" {
  expect tail(fit(x => x.abs())) > 1e-5 and tail(fit(x => (20.0 * x).sin())) > 1e-5
}

test "the mean of a power is exact" {
  degree = each(0..size)
  mean = math.dot(mean_weights, sample(x => x.powi(degree), nodes_between(0.0, 1.0)))
  expect mean.is_near(1.0 / F64(degree + 1), 1e-15)
}

test "a function of two variables is fitted" {
  values = matrix_by((row, column) => (nodes[row] - 0.5 * nodes[column]).exp())
  powers = combine_both(series_to_powers, combine_both(values_to_series, values))
  inner = filled_by(row => evaluate(powers[row], 0.4))
  expect evaluate(inner, -0.9).is_near((-1.1).exp(), 1e-14)
}
