// Dry friction holds y at a level, so each step has to find a jump in the response.

import volterra { solve_with_steps }

// Friction resists with a strength of 1, against a drive that swings.
fn calls_per_step(level: F64, order: F64, drive: F64, steps: Int) -> Int {
  var calls = 0
  _ = solve_with_steps(
    _ => level,
    age => age.pow(order - 1.0),
    (t, y) => {
      calls += 1
      drive * t.sin() - if y > level { 1.0 } else { -1.0 }
    },
    10.0,
    steps,
  )

  calls / steps
}

test "friction that holds y at zero takes no more work than at any other level" {
  expect calls_per_step(each(1.0, 0.0), 0.5, 0.5, 1000) <= 50
}
