// Listed pulses that the kernel brings back after a delay.

import volterra { Options, Problem, Solution, solve }
import ./equations { is_right, on }

// test/largest_delay.stet gives the later two the whole default budget.
test "a batch of parts with nearly fixed lives has its later renewals" {
  (time, exact, tolerance) =
    each((1.0055, 100.0, 1e-6), (2.0105, 97.5, 1e-3), (3.0155, 74.916_667, 1e-3))
  options = Options { switches: [0.0, 0.001], readings: [time], relative_tolerance: tolerance }
  solution = solve(
    t => 1000.0 * on(t, 0.0, 0.001),
    age => 100.0 * on(age, 1.0, 1.01),
    (_, y) => y,
    10.0,
    options,
  )

  expect solution.readings[0].value.is_near(exact, 3.0 * options.tolerance_at(exact))
}

test "a dose's echo has its own width" {
  solution = solve(
    _ => 0.0,
    age => 1.0 + on(age, 3.0, 3.03),
    (t, y) => 1e6 * on(t, 0.513, 0.513_001) - y / 2.0,
    5.0,
    Options { switches: [0.513, 0.513_001] },
  )

  expect is_right(solution.values[72], 0.185_213_3)
}
