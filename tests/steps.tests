// Tests of single passes, as a user sees them.

import math { pi }
import volterra { solve_with_steps }

// The fractional trapezoid rule, from its textbook formula. It sums the whole past at each step,
// and finds each value by iteration.
fn plain_pass(
  order: F64,
  forcing: fn(F64) -> F64,
  response: fn(F64, F64) -> F64,
  steps: Int,
) -> List<F64> {
  step = 1.0 / F64(steps)
  scale = step.pow(order) / (order * (order + 1.0))
  powers = List.filled_by(steps + 1, n => F64(n).pow(order + 1.0))
  var values: List<F64> = [forcing(0.0)]
  for n in 1..=steps {
    var past = (powers[n - 1] - (F64(n - 1) - order) * F64(n).pow(order)) * response(0.0, values[0])
    for j in 1..n {
      weight = powers[n - j + 1] - 2.0 * powers[n - j] + powers[n - j - 1]
      past += weight * response(F64(j) * step, values[j])
    }

    time = F64(n) * step
    var value = values[n - 1]
    for _ in 0..100 {
      value = forcing(time) + scale * (past + response(time, value))
    }

    values.push(value)
  }

  values
}

test "a pass agrees with the textbook rule" {
  order = each(0.4, 0.75, 1.0, 1.6)
  steps = each(33, 200, 513)
  expected = plain_pass(order, t => t.cos(), (t, y) => t - y.sin(), steps)
  values =
    solve_with_steps(t => t.cos(), age => age.pow(order - 1.0), (t, y) => t - y.sin(), 1.0, steps)
  expect values.size == steps + 1
  for at, value in values { expect value.is_near(expected[at], 1e-10) }
}

test "a straight line is solved exactly, however few the steps" {
  steps = each(1, 2, 5, 100)
  forcing_scale = 4.0 / 3.0
  values = solve_with_steps(
    t => t + forcing_scale * t.pow(1.5),
    age => age.pow(-0.5),
    (_, y) => -y,
    2.0,
    steps,
  )
  for at, value in values { expect value.is_near(2.0 * F64(at) / F64(steps), 1e-12) }
}

// The solution is cos t.
fn smooth_error(steps: Int) -> F64 {
  solve_with_steps(_ => 1.0, age => age, (_, y) => -y, 1.0, steps)[steps] - 1.0.cos()
}

// The solution is exp(πt) erfc(√(πt)), whose slope is infinite at first.
fn singular_error(steps: Int) -> F64 {
  values = solve_with_steps(_ => 1.0, age => age.pow(-0.5), (_, y) => -y, 1.0, steps)
  values[steps] - pi.exp() * pi.sqrt().erfc()
}

test "halving the step cuts the error as the theory says" {
  expect (smooth_error(500) / smooth_error(1000)).is_near(4.0, 0.001)
  expect (singular_error(500) / singular_error(1000)).is_near(2.0.pow(1.5), 0.05)
}

test "later forcing doesn't change a bit of an earlier value" (last_same: u8, jolt: i32) {
  cutoff = F64(last_same) + 0.5
  calm = solve_with_steps(t => t.sin(), age => age.pow(-0.7), (_, y) => -y, 300.0, 300)
  jolted = solve_with_steps(
    t => if t < cutoff { t.sin() } else { F64(jolt) * 1e50 },
    age => age.pow(-0.7),
    (_, y) => -y,
    300.0,
    300,
  )

  expect jolted[..=last_same] == calm[..=last_same]
}

test "a pass says where it stopped" {
  expect solve_with_steps(_ => 1.0, age => 1.0 / age, (_, y) => y, 1.0, 4) fails :too_singular
  expect solve_with_steps(t => t.ln(), _ => 1.0, (_, y) => y, 1.0, 4) fails :forcing_not_finite(_)
  expect solve_with_steps(_ => 0.0, _ => 1.0, (_, y) => y.ln(), 1.0, 4) fails :no_solution(_)

  said = "{solve_with_steps(t => 1.0 / (t - 0.5), _ => 1.0, (_, y) => y, 1.0, 4)}" catch e { "{e}" }
  expect said == "the forcing isn't finite at time 0.5"
}

test "arguments that make no sense are refused" {
  until = each(0.0, -1.0, F64.nan(), F64.infinity())
  expect solve_with_steps(_ => 1.0, _ => 1.0, (_, y) => y, until, 4) fails :out_of_range("until")
  steps = each(0, -1, Int.max_value())
  expect solve_with_steps(_ => 1.0, _ => 1.0, (_, y) => y, 1.0, steps) fails :out_of_range("steps")
  accuracy = each(0.0, 1.0, F64.nan())
  expect solve_with_steps(_ => 1.0, _ => 1.0, (_, y) => y, 1.0, 4, accuracy) fails :out_of_range(
    "kernel_accuracy"
  )
}

test "nor does it with a nonlinear response, whose steps are solved in rounds" (
  last_same: u16,
  jolt: i8,
) {
  kept = last_same % 1000
  calm = solve_with_steps(t => t.sin(), age => age.pow(-0.3), (_, y) => -y * y * y, 1.0, 1000)
  jolted = solve_with_steps(
    t => t.sin() + if t < (F64(kept) + 0.5) / 1000.0 { 0.0 } else { F64(jolt) / 20.0 },
    age => age.pow(-0.3),
    (_, y) => -y * y * y,
    1.0,
    1000,
  )

  expect jolted[..=kept] == calm[..=kept]
}

test "no function is called beyond the end" {
  until = each(0.7, 3.3, 1e7 / 3.0)
  steps = each(5, 161, 256, 1000)
  expect solve_with_steps(
    t => if 0.0 <= t <= until { 1.0 } else { panic("forcing") },
    age => if 0.0 < age <= until { 1.0 / (until + age) } else { panic("kernel") },
    (t, y) => if 0.0 <= t <= until { -y } else { panic("response") },
    until,
    steps,
  ) succeeds
}
