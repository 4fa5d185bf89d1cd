// Solutions that come to the edge of the response's domain, beyond which it's NaN.

import volterra { Options, Problem, Solution, solve, solve_fractional }
import ./equations { expect_right }

test "a solution that decays toward the edge is followed for as long as it's asked" {
  solution = solve_fractional(1.0, [1.0], (_, y) => -y - y.pow(1.5), 100.0)
  expect_right(solution, t => 1.0 / (2.0 * (t / 2.0).exp() - 1.0).powi(2), Options {})
}

test "a tank drains, rests, and fills again" {
  solution = solve_fractional(1.0, [1.0], (t, y) => 3.0 * max(t - 3.0, 0.0) - y.sqrt(), 5.0)
  expect_right(
    solution,
    t => max(1.0 - t / 2.0, 0.0).powi(2) + max(t - 3.0, 0.0).powi(2),
    Options {},
  )
}

test "a reaction runs to completion, and stays there" {
  solution = solve_fractional(1.0, [0.0], (_, y) => (1.0 - y).pow(2.0 / 3.0), 5.0)
  expect_right(solution, t => 1.0 - max(1.0 - t / 3.0, 0.0).powi(3), Options {})
}

fn expect_to_leave(solving: fn() -> Solution fails Problem, time: F64) {
  _ = solving() catch reason {
    expect reason is :no_solution(blamed) and blamed.is_near(time, 0.01)
    return
  }

  expect false
}

test "a tank that's pumped beyond empty has no solution from then on" {
  expect_to_leave(() => solve_fractional(1.0, [1.0], (_, y) => -0.001 - y.sqrt(), 3.0), 1.986)
}
