// Memories that are far briefer than a step, and make y sway.

import random
import volterra { Options, solve }
import ./equations { expect_right_or_failure, is_right, on }

const options = Options { intervals: 10, min_steps: 40, absolute_tolerance: 1e-3, max_steps: 6000 }

// y for the forcing 1, the kernel exp(-damping · age) cos(speed · age) and the response slope · y.
// It's by Laplace's transform.
fn rung(damping: F64, speed: F64, slope: F64, t: F64) -> F64 {
  (fading, shifted) = (damping - slope / 2.0, (speed * speed - slope * slope / 4.0).sqrt())
  rest = (damping * damping + speed * speed) / (fading * fading + shifted * shifted)
  rest + (-fading * t).exp() * (
    (1.0 - rest) * (shifted * t).cos()
      + (fading * (1.0 - rest) + slope) / shifted * (shifted * t).sin()
  )
}

// A slope of twice the damping would keep it up for ever.
test "a brief ring is right or fails, however long the feedback keeps it up" (seed: u32) {
  var rng = random.new(seed)
  damping = 10.0.pow(1.0 + 3.0 * rng.float())
  speed = damping * (2.0 + 20.0 * rng.float())
  slope = 2.0 * each(damping - 2.0 * rng.float(), damping * (2.0 * rng.float() - 1.0))
  asked = Options { ..options, readings: [3.0 * rng.float() / damping][..rng.below(2)] }
  expect_right_or_failure(
    () => solve(
      _ => 1.0,
      age => (-damping * age).exp() * (speed * age).cos(),
      (_, y) => slope * y,
      10.0,
      asked,
    ),
    t => rung(damping, speed, slope, t),
    asked,
  )
}

// Each delay turns y over, and blurs it only a little. The single pass follows that throughout.
test "a brief delay is followed for as long as it makes y sway" {
  loose = Options { ..options, absolute_tolerance: 1e-2, max_steps: 100_000 }
  solution = solve(_ => 1.0, age => 5.0 * on(age, 0.9, 1.1), (_, y) => -y, 1005.0, loose)
  close =
    volterra.solve_with_steps(_ => 1.0, age => 5.0 * on(age, 0.9, 1.1), (_, y) => -y, 100.5, 10_000)
  expect close[10_000] > 0.6 and solution.values[1].is_near(close[10_000], 0.03)
}

test "a brief loop that's unstable isn't reported as calm" {
  expect solve(
    t => 0.01 * t,
    age => 5e11 * age * age * (-1e4 * age).exp(),
    (_, y) => -10.0 * y,
    10.0,
    options,
  ) fails :out_of_budget(_)
}

test "it runs out of budget even if nothing disturbs it" {
  expect solve(
    _ => 0.0,
    age => 5e11 * age * age * (-1e4 * age).exp(),
    (_, y) => -10.0 * y,
    10.0,
  ) fails :out_of_budget(_)
}

test "a sway that has died away by the first value needs no steps" {
  solution =
    solve(_ => 1.0, age => 1e7 * (-1e6 * age).exp() * (1e7 * age).sin(), (_, y) => -y, 10.0)
  expect is_right(solution.values[1], 101.0 / 201.0) and solution.steps <= 1600
}

test "nor does one whose feedback is strong, but lets go of it" {
  solution = solve(_ => 1.0, age => 2e6 * on(1e6 * age, 0.5, 1.0), (_, y) => 0.8 * y, 10.0)
  expect is_right(solution.values[100], 5.0)
}

test "nor does a stiff response's, even if it's too fast to be followed" {
  stiffness = each(1e2, 1e4, 1e9)
  solution = solve(_ => 1.0, age => 1e12 * age * (-1e6 * age).exp(), (_, y) => -stiffness * y, 10.0)
  expect is_right(solution.values[100], 1.0 / (1.0 + stiffness))
}
