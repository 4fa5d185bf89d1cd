// Kernels that swing many times in a step.

import math
import random
import volterra { Options, Problem, Solution, solve }
import ./equations { expect_right, is_right }

// The kernel is exp(-damping · age) sin(speed · age), the forcing 1 and the response -stiffness ·
// y.
data Ring { damping: F64, speed: F64, stiffness: F64 }

fn Ring.solve(self, options: Options) -> Solution fails Problem {
  solve(
    _ => 1.0,
    age => (-@damping * age).exp() * (@speed * age).sin(),
    (_, y) => -@stiffness * y,
    10.0,
    options,
  )
}

// This is by Laplace's transform.
fn Ring.exact(self, t: F64) -> F64 {
  pull = @stiffness * @speed
  shifted = (@speed * @speed + pull).sqrt()
  left = (-@damping * t).exp() * ((shifted * t).cos() + @damping / shifted * (shifted * t).sin())
  1.0 - pull / (@damping * @damping + shifted * shifted) * (1.0 - left)
}

test "a kernel that rings in time with the steps, or nearly, isn't taken for a slow one" {
  (cycles, exact) = each((80.0, 0.773_428_8), (79.0, 0.807_087_5), (160.0, 0.878_080_3))
  ring = Ring { damping: 5.0, speed: math.tau * cycles, stiffness: 100.0 }
  solution = ring.solve(Options {}) catch :out_of_budget(_) {
    expect cycles == 160.0
    return
  }

  expect is_right(solution.values[2], exact)
  expect_right(solution, t => ring.exact(t), Options {})
}

// Half of the rings are drawn near a whole number of cycles in a step of the second pass.
test "any ring gives the right answer, or runs out of budget" (seed: u32) {
  var rng = random.new(seed)
  cycles = if rng.below(2) == 0 {
    8.0 * F64(1 + rng.below(4)) + rng.float() - 0.5
  } else {
    2.0 + 30.0 * rng.float()
  }

  ring = Ring {
    damping: 0.5 + 2.0 * rng.float(),
    speed: math.tau * cycles,
    stiffness: 10.0.pow(1.5 * rng.float()),
  }

  options = Options { intervals: 10, min_steps: 40, absolute_tolerance: 3e-3, max_steps: 6000 }
  solution = ring.solve(options) catch :out_of_budget(_) { return }
  expect_right(solution, t => ring.exact(t), options)
}
