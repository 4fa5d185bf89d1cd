// Cyclic loads, whose cycles the first passes may step right over.

import math { tau }
import volterra { Options, Solution, solve, solve_fractional }

const loose = Options { absolute_tolerance: 1e-4, relative_tolerance: 1e-4 }

// A difference between passes only estimates an error, so this allows three tolerances.
fn expect_right(solution: Solution, exact: fn(F64) -> F64, options: Options) {
  for at, time in solution.times {
    expect solution.values[at].is_near(exact(time), 3.0 * options.tolerance_at(exact(time)))
  }
}

test "400 cycles of a response aren't taken for nothing" {
  solution = solve_fractional(0.5, [0.0], (t, _) => (tau * t).sin(), 400.0)
  expect solution.values[1].is_near(-0.237_250_6, 3e-6)
  expect solution.values[100].is_near(-0.277_605_1, 3e-6)
}

// The solution for a forcing of sin(rate · t), a kernel of 1 and a response of -y.
fn damped(rate: F64, t: F64) -> F64 {
  rate * (rate * (rate * t).sin() + (rate * t).cos() - (-t).exp()) / (1.0 + rate * rate)
}

test "nor are thousands of cycles of a forcing" {
  solution = solve(t => (tau * t).sin(), _ => 1.0, (_, y) => -y, each(3200.0, 3600.0), loose)
  expect_right(solution, t => damped(tau, t), loose)
}

test "if the budget can't follow the cycles, the errors show it" {
  options = Options { ..loose, max_steps: 800 }
  until = each(3200.0, 3600.0)
  _ = solve(t => (tau * t).sin(), _ => 1.0, (_, y) => -y, until, options) catch e {
    expect e is :out_of_budget(best)
      and every at in 1..=100 { best.errors[at] > options.tolerance_at(best.values[at]) }
    return
  }

  expect false
}

test "a cosine isn't taken for a constant" {
  solution = solve(_ => 0.0, _ => 1.0, (t, _) => (50.0 * tau * t).cos(), 16.0)
  expect_right(solution, _ => 0.0, Options {})
}

test "801 cycles aren't taken for one" {
  solution = solve(_ => 0.0, _ => 1.0, (t, _) => (tau * t).sin(), 801.0, loose)
  expect_right(solution, t => (1.0 - (tau * t).cos()) / tau, loose)
}
