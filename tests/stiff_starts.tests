// A step that's far too long for a stiff start can throw y to where no value solves the next. That
// says nothing about the equation.

import volterra { Options, Problem, Solution, solve_fractional }
import ./equations { is_right }

fn expect_last_or_no_budget(solving: fn() -> Solution fails Problem, exact: F64) {
  solution = solving() catch reason {
    expect reason is :out_of_budget(_)
    return
  }

  expect is_right(solution.values[100], exact)
}

test "a very stiff start isn't said to have no solution" {
  (order, start, rate, exact) = each((0.3, 3.0, 10.0, 1.018_638_5), (0.5, 4.0, 100.0, 1.001_335_4))
  expect_last_or_no_budget(
    () => solve_fractional(order, [start], (_, y) => rate * (1.0 - y.powi(4)), 10.0),
    exact,
  )
}

test "a real blow-up still has none" {
  _ = solve_fractional(1.0, [1.0], (_, y) => y * y, 10.0) catch reason {
    expect reason is :no_solution(time) and time.is_near(1.0, 0.001)
    return
  }

  expect false
}
