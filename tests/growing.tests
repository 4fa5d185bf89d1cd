// Kernels that grow a great deal with age, and have some detail while they're still small. With a
// response of 1, the solution is the kernel's integral.

import volterra { Options, solve }

test "a short burst of memory isn't lost beside a kernel's later size" {
  solution = solve(
    _ => 0.0,
    age => if age < 1e-4 { 1e4 } else if age < 29.0 { age.exp() } else { 0.0 },
    (_, _) => 1.0,
    30.0,
  )

  expect solution.values[1].is_near(1.0 + 0.3.exp() - 1e-4.exp(), 1e-6)
}

// Too much of its integral lies below the smallest float.
test "a kernel that's too singular over a short time is too singular over a long one" {
  expect solve(
    _ => 0.0,
    age => 0.01 * age.pow(-0.99) + 0.02 * age.pow(-0.98) + age.exp(),
    (_, _) => 1.0,
    each(5.0, 20.0),
  ) fails :too_singular
}
