// Smooth cycles that are at a peak or a trough at the returned times. Two passes can then draw the
// very same zigzag through them.

import math { pi, tau }
import volterra { Options, solve, solve_fractional }
import ./equations { expect_right }

fn haversine(t: F64) -> F64 { (1.0 - (tau * t).cos()) / 2.0 }

fn within(tolerance: F64) -> Options {
  Options { absolute_tolerance: tolerance, relative_tolerance: tolerance }
}

// The integral of age^(order - 1) · cos(2π age) up to a whole time, by its asymptotic series.
fn power_cosine(order: F64, t: F64) -> F64 {
  if t == 0.0 { return 0.0 }

  var total = order.gamma() * tau.pow(-order) * (pi * order / 2.0).cos()
  var term = (order - 1.0) * t.pow(order - 2.0) / (tau * tau)
  for next in 2..10 by 2 {
    total += term
    term *= -(order - F64(next)) * (order - F64(next + 1)) / (tau * t).powi(2)
  }

  total
}

test "a repeated-load creep test leaves the right strain" {
  (until, last) =
    each((1000.0, 1.247_091_9), (200.0, 0.740_090_7), (400.0, 0.928_907_6), (600.0, 1.058_991_3))
  solution = solve(haversine, age => 0.1 * age.pow(-0.7), (t, _) => haversine(t), until)
  expect_right(solution, t => 0.05 * (t.pow(0.3) / 0.3 - power_cosine(0.3, t)), Options {})
  expect solution.values[100].is_near(last, 3e-6)
  if until == 1000.0 { expect solution.values[1].is_near(0.255_772_9, 3e-6) }
}

test "400 cycles of a cosine aren't taken for a triangle wave" {
  solution = solve_fractional(0.5, [0.0], (t, _) => (tau * t).cos(), 400.0)
  expect_right(solution, t => power_cosine(0.5, t) / pi.sqrt(), Options {})
  expect solution.values[1].is_near(0.281_206_8, 3e-6)
  expect solution.values[100].is_near(0.282_093_9, 3e-6)
}

fn fading(age: F64) -> F64 { (-5.0 * age).exp() }

// What the fading kernel has kept of a haversine, after several whole cycles.
const kept = 0.1 - 2.5 / (25.0 + tau * tau)

test "a memory that's briefer than a step keeps the right share of the cycle" {
  (until, intervals) = each((1000.0, 100), (800.0, 10))
  options = Options { ..within(1e-5), intervals }
  solution = solve(_ => 0.0, fading, (t, _) => haversine(t), until, options)
  expect_right(solution, t => if t == 0.0 { 0.0 } else { kept }, options)
}

test "if the budget can't follow a haversine, the errors show it" {
  options = Options { max_steps: 3200 }
  _ = solve(_ => 0.0, fading, (t, _) => haversine(t), 1000.0, options) catch e {
    expect e is :out_of_budget(best)
      and any at, error in best.errors { error > options.tolerance_at(best.values[at]) }
    return
  }

  expect false
}

test "a haversine that starts late is followed, and leaves the earlier values at zero" {
  options = each(within(1e-5), Options {})
  solution = solve(_ => 0.0, fading, (t, _) => haversine(max(t - 50.0, 0.0)), 1000.0, options)
  expect solution.values[..=5] == [0.0; 6]
  expect_right(solution, t => if t <= 50.0 { 0.0 } else { kept }, options)
}

test "a cosine with a third harmonic is followed" {
  options = within(1e-4)
  solution = solve(
    _ => 0.0,
    fading,
    (t, _) => (tau * t).cos() + 0.3 * (3.0 * tau * t).cos(),
    1000.0,
    options,
  )
  expect_right(solution, t => if t == 0.0 { 0.0 } else { 0.081_489_5 }, options)
}

// No pass within the budget could follow the larger counts.
test "whole cycles are still added up, however many there are" {
  until = each(200.0, 1000.0, 2600.0, 100_200.0, 1e6)
  solution = solve(_ => 0.0, _ => 1.0, (t, _) => haversine(t), until)
  expect_right(solution, t => t / 2.0, Options {})
}
