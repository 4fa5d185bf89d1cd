// Tests of kernels that aren't smooth, or that count nothing at first.

import volterra { Options, solve }
import ./equations { is_right, on }

test "a life that's uniform on 0..1 gives the known count of renewals" {
  solution = solve(t => min(t, 1.0), age => if age < 1.0 { 1.0 } else { 0.0 }, (_, y) => y, 1.9)
  for at, t in solution.times {
    exact = t.exp() - 1.0 - max(t - 1.0, 0.0) * (t - 1.0).exp()
    expect solution.values[at].is_near(exact, 1e-6)
  }
}

test "a life that's nearly fixed gives a staircase" {
  solution = solve(
    t => ((t - 0.99) / 0.02).clamp(0.0, 1.0),
    age => if 0.99 <= age <= 1.01 { 50.0 } else { 0.0 },
    (_, y) => y,
    4.4,
    Options { intervals: 4 },
  )

  for count, value in solution.values { expect value.is_near(F64(count), 1e-6) }
}

// The kernel is the density of the time that a diffusing particle takes to first reach a wall. The
// nth arrival is then the first at a wall that's n times as far.
test "a kernel that's flat at zero and has a long tail is solved" {
  solution = solve(
    t => (1.0 / t.sqrt()).erfc(),
    age => (-1.0 / age).exp() / (0.5.gamma() * age.pow(1.5)),
    (_, y) => y,
    20.0,
  )

  for at, t in solution.times {
    exact = List.filled_by(100, n => (F64(n + 1) / t.sqrt()).erfc()).sum()
    expect solution.values[at].is_near(exact, 1e-6 + 1e-6 * exact)
  }
}

test "a count over a thousand lives keeps what the first few added" {
  uniform = solve(t => min(t, 1.0), age => on(age, 0.0, 1.0), (_, y) => y, 1000.0)
  expect is_right(uniform.values[1], 19.666_667) and is_right(uniform.values[100], 1999.666_667)

  weibull = solve(
    t => 1.0 - (-t.powi(3)).exp(),
    age => 3.0 * age * age * (-age.powi(3)).exp(),
    (_, y) => y,
    2000.0,
  )

  expect is_right(weibull.values[1], 21.962_977)
}

test "so does one that starts at a listed switch" {
  solution = solve(
    t => if t > 503.0 { 1.0 } else { 0.0 },
    age => on(age, 0.0, 1.0),
    (_, y) => y,
    10_000.0,
    Options { switches: [503.0] },
  )

  expect is_right(solution.values[6], 194.666_667)
}

test "a memory that's far briefer than a step isn't stepped through, if the answer is right without" {
  until = each(1e4, 1e7)
  faded = solve(_ => 1.0, age => 1e5 * (-1e5 * age).exp(), (_, y) => -y, until / 1000.0)
  expect is_right(faded.values[100], 0.5) and faded.steps <= 1600

  steady = solve(t => 1.0 - (-t).exp(), age => (-age).exp(), (_, y) => y, until)
  expect is_right(steady.values[100], until) and steady.steps <= 1600
}

test "lives in two stages give their count too" {
  solution =
    solve(t => 1.0 - (-t).exp() * (1.0 + t), age => age * (-age).exp(), (_, y) => y, 10_000.0)
  expect is_right(solution.values[100], 4999.75)
}
