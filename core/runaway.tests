test "only a power of the age above 1 lets y run away, at any step" {
  (step, steep, gentle) = (each(1e-12, 1e-5, 10.0), each(1.02, 2.0, 8.0), each(-0.99, 0.0, 1.0))
  expect is_possible(age => -age.pow(steep), step, 10.0)
  expect not is_possible(age => age.pow(gentle), step, 10.0)
}

test "a kernel that's only rounding over the step is judged where it shows" {
  expect is_possible(age => 1.0 - (-age).exp() * (1.0 + age + age * age / 2.0), 1e-9, 10.0)
  expect not is_possible(age => age.exp() - 1.0, 1e-17, 10.0)
}

test "a rise that's over early in the step doesn't count" {
  expect is_possible(age => age * age * (-age).exp(), 1.0, 10.0)
  expect not is_possible(age => age * age * (-age).exp(), 3.0, 10.0)
}
