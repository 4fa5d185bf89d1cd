// Tests of fractional equations whose solutions are known.

import volterra { Options, Solution, solve_fractional }

// The Mittag-Leffler function, by its series. It's accurate for small x.
fn mittag_leffler(a: F64, b: F64, x: F64) -> F64 {
  var sum = 0.0
  for n in 0..300 { sum += x.powi(n) / (a * F64(n) + b).gamma() }
  sum
}

fn expect_solution(solution: Solution, exact: fn(F64) -> F64) {
  for at, time in solution.times {
    expect solution.values[at].is_near(exact(time), 1e-6 + 1e-6 * exact(time).abs())
  }
}

test "relaxation follows the Mittag-Leffler function" {
  order = each(0.1, 0.3, 0.5, 0.9, 1.0)
  solution = solve_fractional(order, [2.0], (_, y) => -y, 1.0, Options { intervals: 4 })
  expect_solution(solution, t => 2.0 * mittag_leffler(order, 1.0, -t.pow(order)))
}

test "each initial derivative has its effect" {
  order = each(2.2, 3.0)
  solution = solve_fractional(order, [1.0, -2.0, 3.0], (_, y) => -y, 2.0)
  expect_solution(solution, t => {
    x = -t.pow(order)
    mittag_leffler(order, 1.0, x)
      - 2.0 * t * mittag_leffler(order, 2.0, x)
      + 3.0 * t * t * mittag_leffler(order, 3.0, x)
  })
}

test "order 2 is an ordinary oscillator" {
  expect_solution(solve_fractional(2.0, [0.0, 1.0], (_, y) => -y, 10.0), t => t.sin())
}

// This is the nonlinear example of Diethelm, Ford and Freed (2004).
test "a nonlinear equation has its known solution" {
  a = each(0.25, 0.75)
  solution = solve_fractional(a, [0.0], (t, y) => {
    40_320.0 / (9.0 - a).gamma() * t.pow(8.0 - a)
      - 3.0 * (5.0 + a / 2.0).gamma() / (5.0 - a / 2.0).gamma() * t.pow(4.0 - a / 2.0)
      + 2.25 * (a + 1.0).gamma()
      + (1.5 * t.pow(a / 2.0) - t.powi(4)).powi(3)
      - y.abs().pow(1.5)
  }, 1.0)

  expect_solution(solution, t => t.powi(8) - 3.0 * t.pow(4.0 + a / 2.0) + 2.25 * t.pow(a))
}

test "a stiff equation follows its slow solution" {
  solution =
    solve_fractional(0.5, [0.0], (t, y) => t.pow(1.5) * 2.0 / 2.5.gamma() - 1e9 * (y - t * t), 1.0)
  expect_solution(solution, t => t * t)
}

test "a very low or very high order is solved" {
  low = solve_fractional(1e-5, [0.0], (_, _) => 1.0, 1.0)
  expect_solution(low, t => t.pow(1e-5) / (1.0 + 1e-5).gamma())

  high = solve_fractional(200.0, List.filled(200, 0.0), (_, _) => 1.0, 80.0)
  expect_solution(high, t => (200.0 * t.ln() - 201.0.ln_gamma()).exp())
}

test "an order or initial values that make no sense are refused" {
  expect solve_fractional(each(0.0, -0.5), [], (_, y) => y, 1.0) fails :too_singular
  expect solve_fractional(
    each(F64.nan(), F64.infinity()),
    [1.0],
    (_, y) => y,
    1.0,
  ) fails :out_of_range("order")
  expect solve_fractional(1.5, [1.0], (_, y) => y, 1.0) fails :wrong_initial_count
  expect solve_fractional(1.0, [1.0, 0.0], (_, y) => y, 1.0) fails :wrong_initial_count
  expect solve_fractional(0.5, [F64.nan()], (_, y) => y, 1.0) fails :out_of_range("initial")
}
