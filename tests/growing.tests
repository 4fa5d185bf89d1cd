// Kernels that grow a great deal with age, and have some detail while they're still small. With a
// response of 1, the solution is the kernel's integral.

import volterra { Options, solve }

test "a short burst of memory isn't lost beside a kernel's later size" {
  solution = solve(
    _ => 0.0,
    age => if age < 1e-4 { 1e4 } else if age < 29.0 { age.exp() } else { 0.0 },
    (_, _) => 1.0,
    30.0,
  )

  expect solution.values[1].is_near(1.0 + 0.3.exp() - 1e-4.exp(), 1e-6)
}

// Too much of its integral lies below the smallest float.
test "a kernel that's too singular over a short time is too singular over a long one" {
  expect solve(
    _ => 0.0,
    age => 0.01 * age.pow(-0.99) + 0.02 * age.pow(-0.98) + age.exp(),
    (_, _) => 1.0,
    each(5.0, 20.0),
  ) fails :too_singular
}

type Detail = burst | onset | spike | powers

// Each has a parameter from 0 to 1.
fn Detail.at(self, parameter: F64, age: F64) -> F64 {
  (span, order) = (1e-6.pow(parameter), 0.05 + 0.2 * parameter)
  match self {
    :burst => if age < span { 1.0 / span } else { 0.0 }
    :onset => if age < parameter { 0.0 } else { 1.0 }
    :spike => (-age / span).exp() / span
    :powers => order * age.pow(order - 1.0) + 2.0 * order * age.pow(2.0 * order - 1.0)
  }
}

fn Detail.integral(self, parameter: F64, age: F64) -> F64 {
  (span, order) = (1e-6.pow(parameter), 0.05 + 0.2 * parameter)
  match self {
    :burst => min(age / span, 1.0)
    :onset => max(age - parameter, 0.0)
    :spike => -(-age / span).expm1()
    :powers => age.pow(order) + age.pow(2.0 * order)
  }
}

type Steps = Int where 10 <= it <= 1000

// A kernel that's cut off is summed by transforms, and any other may be fitted.
test "a kernel's integral up to an early time is accurate, however large it is later" (
  detail: Detail,
  place: u8,
  length: u8,
  steps: Steps,
  is_cut_off: Bool,
) {
  (parameter, until) = (F64(place) / 255.0, 10.0 + F64(length) / 8.0)
  values = volterra.solve_with_steps(
    _ => 0.0,
    age => detail.at(parameter, age)
      + if is_cut_off and age > 0.9 * until { 0.0 } else { age.exp() },
    (_, _) => 1.0,
    until,
    steps,
  )

  for at in 1..=steps / 10 {
    time = until * F64(at) / F64(steps)
    exact = detail.integral(parameter, time) + time.expm1()
    expect values[at].is_near(exact, 1e-7 * exact)
  }
}

test "a kernel that's mostly noise while it's small is still solved, and without much more work" {
  var calls = 0
  solution = solve(
    _ => 0.0,
    age => {
      calls += 1
      1.0 + (50.0 * (age - 0.5)).tanh()
    },
    (_, _) => 1.0,
    1.0,
  )

  // About a fifth of the calls go to telling its noise from a pole.
  expect solution.values[100].is_near(1.0, 1e-9) and calls < 190_000
}
