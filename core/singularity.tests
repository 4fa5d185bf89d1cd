// The integral from 0 to 1.
fn integrate(kernel: fn(F64) -> F64) -> F64 {
  descent = descend(kernel, 1.0, 0.0, 1e-10)
  goal = 1e-13 * descent.shells.sum(shell => shell.magnitude)
  var splits = 10_000
  masses = descent.shells.map(shell => quadrature.refine(kernel, shell, goal, edit splits).mass)
  masses.sum() + descent.tail_factor * masses[masses.size - 1]
}

test "a power above -1 is integrated, however close it comes" {
  power = each(3.0, 0.0, -0.1, -0.5, -0.9, -0.99, -0.9999, -0.999_999)
  expect (integrate(age => -age.pow(power)) * (1.0 + power)).is_near(-1.0, 1e-9)
}

test "logarithms and sums of powers are integrated" {
  expect integrate(age => age.ln()).is_near(-1.0, 1e-10)
  expect integrate(age => age.ln() * age.pow(-0.9)).is_near(-100.0, 1e-7)
  expect integrate(age => age.pow(-0.95) + age.pow(-0.9)).is_near(30.0, 1e-8)
  expect integrate(age => age.ln().cos() / age.sqrt()).is_near(0.4, 1e-10)
}

test "a very short memory isn't missed" {
  expect integrate(age => 1.0 + 1e20 * (-1e20 * age).exp()).is_near(2.0, 1e-10)
  expect integrate(age => 1.0 / (age + 1e-60)).is_near(1e60.ln(), 1e-8)
}

test "a formula may break down at ages that don't matter" {
  expect integrate(age => age / (age.exp() - 1.0)).is_near(0.777_504_634_112_248, 1e-9)
  expect integrate(age => age.powi(-12) * (-1.0 / age).exp()).is_near(3_628_799.963_538_666, 1e-4)
}

test "a singular formula may lose its digits before it breaks down" {
  exact = 2.0 * (1.0 - (-1.0).exp()).sqrt().atanh()
  expect integrate(age => 1.0 / (1.0 - (-age).exp()).sqrt()).is_near(exact, 1e-9)
}

test "a power of -1 or below is refused, at any scale and beside any tame part" {
  power = each(-1.0, -1.000_001, -1.5, -2.0, -30.0)
  scale = each(1.0, -1.0, 1e-30, 1e30)
  tame = each(0.0, 1.0)
  step = each(1.0, 0.003, 1e5)
  accuracy = each(1e-10, 1e-4)
  expect descend(age => tame + scale * age.pow(power), step, 0.0, accuracy) fails :too_singular
}

test "other kernels with no integral are refused" {
  accuracy = each(1e-10, 1e-4)
  expect descend(age => 1.0 / (age * age.ln()), 0.5, 0.0, accuracy) fails :too_singular
  expect descend(age => age.ln().cos() / age, 0.5, 0.0, accuracy) fails :too_singular
  expect descend(age => 1.0 / (age.exp() - 1.0), 0.5, 0.0, accuracy) fails :too_singular
  expect descend(age => (1.0 / age).exp(), 0.5, 0.0, accuracy) fails :too_singular
}

// It does have an integral, but a thousandth of that lies below the smallest float.
expect descend(age => 1.0 / (age * age.ln().powi(2)), 0.5, 0.0, 1e-10) fails :too_singular

expect descend(age => (age - 0.01).sqrt(), 1.0, 0.0, 1e-10) fails :kernel_not_finite(_)
