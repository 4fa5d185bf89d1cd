// Tests of kernels that aren't smooth, or that count nothing at first.

import volterra { Options, solve }

test "a life that's uniform on 0..1 gives the known count of renewals" {
  solution = solve(t => min(t, 1.0), age => if age < 1.0 { 1.0 } else { 0.0 }, (_, y) => y, 1.9)
  for at, t in solution.times {
    exact = t.exp() - 1.0 - max(t - 1.0, 0.0) * (t - 1.0).exp()
    expect solution.values[at].is_near(exact, 1e-6)
  }
}

test "a life that's nearly fixed gives a staircase" {
  solution = solve(
    t => ((t - 0.99) / 0.02).clamp(0.0, 1.0),
    age => if 0.99 <= age <= 1.01 { 50.0 } else { 0.0 },
    (_, y) => y,
    4.4,
    Options { intervals: 4 },
  )

  for count, value in solution.values { expect value.is_near(F64(count), 1e-6) }
}

// The kernel is the density of the time that a diffusing particle takes to first reach a wall. The
// nth arrival is then the first at a wall that's n times as far.
test "a kernel that's flat at zero and has a long tail is solved" {
  solution = solve(
    t => (1.0 / t.sqrt()).erfc(),
    age => (-1.0 / age).exp() / (0.5.gamma() * age.pow(1.5)),
    (_, y) => y,
    20.0,
  )

  for at, t in solution.times {
    exact = List.filled_by(100, n => (F64(n + 1) / t.sqrt()).erfc()).sum()
    expect solution.values[at].is_near(exact, 1e-6 + 1e-6 * exact)
  }
}
