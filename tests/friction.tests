// Dry friction holds y at a level, so each step has to find a jump in the response.

import volterra { solve_with_steps }

// Friction resists with a strength of 1, against a drive that swings.
fn calls_per_step(level: F64, order: F64, drive: F64, steps: Int) -> Int {
  var calls = 0
  _ = solve_with_steps(
    _ => level,
    age => age.pow(order - 1.0),
    (t, y) => {
      calls += 1
      drive * t.sin() - if y > level { 1.0 } else { -1.0 }
    },
    10.0,
    steps,
  )

  calls / steps
}

test "friction that holds y at zero takes no more work than at any other level" {
  expect calls_per_step(each(1.0, 0.0), 0.5, 0.5, 1000) <= 50
}

type Smallness = Int where 0 <= it <= 330

// The levels go down to zero itself. A drive beyond 1 makes y stick and slip by turns.
test "a pass with friction takes few calls for each step, at any level and drive" (
  smallness: Smallness,
  is_negative: Bool,
  order: u8,
  drive: u8,
) {
  level = each(0.0, 0.1.powi(smallness) * if is_negative { -1.0 } else { 1.0 })
  expect calls_per_step(level, (F64(order) + 1.0) / 256.0, F64(drive) / 100.0, 1000) <= 50
}
