// Kernels that swing many times in a step.

import math
import volterra { Options, Problem, Solution, solve }
import ./equations { expect_right, is_right }

// The kernel is exp(-damping · age) sin(speed · age), the forcing 1 and the response -stiffness ·
// y.
data Ring { damping: F64, speed: F64, stiffness: F64 }

fn Ring.solve(self, options: Options) -> Solution fails Problem {
  solve(
    _ => 1.0,
    age => (-@damping * age).exp() * (@speed * age).sin(),
    (_, y) => -@stiffness * y,
    10.0,
    options,
  )
}

// This is by Laplace's transform.
fn Ring.exact(self, t: F64) -> F64 {
  pull = @stiffness * @speed
  shifted = (@speed * @speed + pull).sqrt()
  left = (-@damping * t).exp() * ((shifted * t).cos() + @damping / shifted * (shifted * t).sin())
  1.0 - pull / (@damping * @damping + shifted * shifted) * (1.0 - left)
}

test "a kernel that rings in time with the steps, or nearly, isn't taken for a slow one" {
  (cycles, exact) = each((80.0, 0.773_428_8), (79.0, 0.807_087_5), (160.0, 0.878_080_3))
  ring = Ring { damping: 5.0, speed: math.tau * cycles, stiffness: 100.0 }
  solution = ring.solve(Options {}) catch :out_of_budget(_) {
    expect cycles == 160.0
    return
  }

  expect is_right(solution.values[2], exact)
  expect_right(solution, t => ring.exact(t), Options {})
}
