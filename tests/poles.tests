// Kernels with a pole at some age above zero, which later growth mustn't hide.

import volterra { Options, Problem, solve, solve_with_steps }

fn expect_refused_near(pole: F64, reach: F64, solving: fn() fails Problem) {
  solving() catch reason {
    expect reason is :kernel_too_rough(age) | :kernel_not_finite(age) and age.is_near(pole, reach)
    return
  }

  expect false
}

test "a pole is refused in a long run as in a short one" {
  until = each(30.0, 38.0, 40.0, 50.0)
  expect_refused_near(0.3123, 0.01, () => {
    _ = solve(_ => 1.0, age => age.exp() / (age - 0.3123).abs(), (_, _) => 1.0, until)
  })
}

test "a tall but finite peak in its place is accepted" {
  solution = solve(_ => 1.0, age => age.exp() / (0.001 + (age - 0.3123).abs()), (_, _) => 1.0, 38.0)
  expect solution.values[1].is_near(14.334_389, 4e-5)
}
