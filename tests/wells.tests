// Equations with several resting states. The solution of one whose order is at most 1 can't pass a
// state where its response is zero, so it stays between its start and the first that it comes to.

import volterra { Options, solve, solve_fractional }

const options = Options {
  intervals: 10,
  absolute_tolerance: 1e-4,
  relative_tolerance: 0.0,
  max_steps: 6000,
}

// It rests at -1 and at 1.
fn cubic(x: F64) -> F64 { x - x * x * x }

test "a stiff equation comes back to its own state after a knock, wherever that state lies" {
  middle = each(0.0, 300.0)
  solution = solve(
    t => middle + if t < 33.31 { 1.0 } else { 3.0 },
    _ => 1.0,
    (_, y) => 1e9 * cubic(y - middle),
    100.0,
    options,
  )

  for value in solution.values { expect value.is_near(middle + 1.0, 1e-4) }
}

test "a fast start isn't carried past the state that it comes to" {
  solution = solve_fractional(1.0, [2.0], (_, y) => 100.0 * cubic(y), 100.0)
  for value in solution.values[1..] { expect value.is_near(1.0, 2e-6) }
}
