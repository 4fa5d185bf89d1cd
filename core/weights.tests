test "a constant kernel gives the trapezoid rule" {
  weights = weigh(_ => 1.0, 8.0, 4, 1e-10)
  for age, expected in [1.0, 2.0, 2.0, 2.0] {
    expect weights.by_age[age].is_near(expected, 1e-14) and weights.first[age].is_near(1.0, 1e-14)
  }
}

test "a power gives the weights of the fractional trapezoid rule" {
  order = each(0.001, 0.3, 0.5, 1.0, 1.7)
  steps = each(1, 2, 20)
  weights = weigh(age => order * (order + 1.0) * age.pow(order - 1.0), F64(steps), steps, 1e-10)

  expect weights.by_age[0].is_near(1.0, 1e-11)
  for age in 0..steps {
    n = F64(age)
    expect weights.first[age].is_near(
      n.pow(order + 1.0) - (n - order) * (n + 1.0).pow(order),
      1e-11,
    )
    if age == 0 { continue }

    expected = (n + 1.0).pow(order + 1.0) - 2.0 * n.pow(order + 1.0) + (n - 1.0).pow(order + 1.0)
    expect weights.by_age[age].is_near(expected, 1e-11)
  }
}

fn total(weights: Weights) -> F64 { weights.by_age.sum() + weights.first[weights.first.size - 1] }

test "the weights of a probability density add up to 1" {
  steps = each(1, 7, 100, 3000)
  window = weigh(age => if 0.3 <= age <= 1.3 { 1.0 } else { 0.0 }, 2.0, steps, 1e-10)
  spike = weigh(age => 1e9 * (-1e9 * age).exp(), 2.0, steps, 1e-10)
  weibull = weigh(age => 0.5 * (-age.sqrt()).exp() / age.sqrt(), 2000.0, steps, 1e-10)
  for weights in [window, spike, weibull] { expect total(weights).is_near(1.0, 1e-10) }
}

test "a kernel of zero has no weight" {
  expect weigh(_ => 0.0, 1.0, 3, 1e-10).by_age == [0.0, 0.0, 0.0]
}

test "the kernel is only asked about ages above zero, up to the end" {
  until = each(0.1, 0.7, 1.0, 3.3, 1e7 / 3.0)
  steps = each(1, 3, 49, 100)
  expect weigh(
    age => if 0.0 < age <= until { age.ln() } else { F64.nan() },
    until,
    steps,
    1e-10,
  ) succeeds
}

test "a pole at a later age is refused, and found" {
  pole = each(0.001, 0.3, 0.5, 0.1 + 0.2, 0.777, 1.0)
  power = each(1, 2)
  _ = weigh(age => 1.0 / (age - pole).powi(power), 1.0, 100, 1e-10) catch e {
    expect e is :kernel_too_rough(age) | :kernel_not_finite(age) and age.is_near(pole, 0.01)
    return
  }

  expect false
}

test "a noisy kernel needs a looser accuracy" {
  expect weigh(age => F64(F32((-age).exp())), 1.0, 100, 1e-10) fails :kernel_too_rough(_)
  weights = weigh(age => F64(F32((-age).exp())), 1.0, 100, 1e-6)
  expect total(weights).is_near(1.0 - (-1.0).exp(), 1e-7)
}

test "the youngest weights are the same as a whole pass's, from one halving to the next" {
  power = each(-0.999, -0.5, 0.3)
  var kept = KeptShells.new()
  for steps in [100, 200, 400] {
    whole = weigh(age => age.pow(power) * (-age).exp(), 3.0, steps, 1e-10)
    youngest =
      weigh_youngest(age => age.pow(power) * (-age).exp(), 3.0, steps, 64, 0.0, 1e-10, edit kept)
    expect kept.measured.size >= 128
    for age in 0..64 {
      expect (youngest.by_age[age] / whole.by_age[age]).is_near(1.0, 1e-12)
      expect (youngest.first[age] / whole.first[age]).is_near(1.0, 1e-12)
    }
  }
}
