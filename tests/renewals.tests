// Tests of kernels that aren't smooth, or that count nothing at first.

import random
import volterra { Options, solve }
import ./equations { expect_right, is_right, on }

test "a life that's uniform on 0..1 gives the known count of renewals" {
  solution = solve(t => min(t, 1.0), age => if age < 1.0 { 1.0 } else { 0.0 }, (_, y) => y, 1.9)
  for at, t in solution.times {
    exact = t.exp() - 1.0 - max(t - 1.0, 0.0) * (t - 1.0).exp()
    expect solution.values[at].is_near(exact, 1e-6)
  }
}

test "a life that's nearly fixed gives a staircase" {
  solution = solve(
    t => ((t - 0.99) / 0.02).clamp(0.0, 1.0),
    age => if 0.99 <= age <= 1.01 { 50.0 } else { 0.0 },
    (_, y) => y,
    4.4,
    Options { intervals: 4 },
  )

  for count, value in solution.values { expect value.is_near(F64(count), 1e-6) }
}

// The kernel is the density of the time that a diffusing particle takes to first reach a wall. The
// nth arrival is then the first at a wall that's n times as far.
test "a kernel that's flat at zero and has a long tail is solved" {
  solution = solve(
    t => (1.0 / t.sqrt()).erfc(),
    age => (-1.0 / age).exp() / (0.5.gamma() * age.pow(1.5)),
    (_, y) => y,
    20.0,
  )

  for at, t in solution.times {
    exact = List.filled_by(100, n => (F64(n + 1) / t.sqrt()).erfc()).sum()
    expect solution.values[at].is_near(exact, 1e-6 + 1e-6 * exact)
  }
}

test "a count over a thousand lives keeps what the first few added" {
  uniform = solve(t => min(t, 1.0), age => on(age, 0.0, 1.0), (_, y) => y, 1000.0)
  expect is_right(uniform.values[1], 19.666_667) and is_right(uniform.values[100], 1999.666_667)

  weibull = solve(
    t => 1.0 - (-t.powi(3)).exp(),
    age => 3.0 * age * age * (-age.powi(3)).exp(),
    (_, y) => y,
    2000.0,
  )

  expect is_right(weibull.values[1], 21.962_977)
}

test "so does one that starts at a listed switch" {
  solution = solve(
    t => if t > 503.0 { 1.0 } else { 0.0 },
    age => on(age, 0.0, 1.0),
    (_, y) => y,
    10_000.0,
    Options { switches: [503.0] },
  )

  expect is_right(solution.values[6], 194.666_667)
}

test "a memory that's far briefer than a step isn't stepped through, if the answer is right without" {
  until = each(1e4, 1e7)
  faded = solve(_ => 1.0, age => 1e5 * (-1e5 * age).exp(), (_, y) => -y, until / 1000.0)
  expect is_right(faded.values[100], 0.5) and faded.steps <= 1600

  steady = solve(t => 1.0 - (-t).exp(), age => (-age).exp(), (_, y) => y, until)
  expect is_right(steady.values[100], until) and steady.steps <= 1600
}

test "lives in two stages give their count too" {
  solution =
    solve(t => 1.0 - (-t).exp() * (1.0 + t), age => age * (-age).exp(), (_, y) => y, 10_000.0)
  expect is_right(solution.values[100], 4999.75)
}

// Each kind has a parameter from 0 to 1.
type Life = uniform | weibull

fn Life.ended_by(self, parameter: F64, age: F64) -> F64 {
  match self {
    :uniform => ((age - parameter / 2.0) / (1.0 - parameter / 2.0)).clamp(0.0, 1.0)
    :weibull => -(-max(age, 0.0).pow(1.5 + 2.0 * parameter)).expm1()
  }
}

fn Life.density(self, parameter: F64, age: F64) -> F64 {
  shape = 1.5 + 2.0 * parameter
  match self {
    :uniform => on(age, parameter / 2.0, 1.0) / (1.0 - parameter / 2.0)
    :weibull => shape * age.pow(shape - 1.0) * (-age.pow(shape)).exp()
  }
}

// The mean of this power of a life.
fn Life.moment(self, parameter: F64, power: F64) -> F64 {
  match self {
    :uniform => (1.0 - (parameter / 2.0).pow(power + 1.0)) / (power + 1.0) / (1.0 - parameter / 2.0)
    :weibull => (1.0 + power / (1.5 + 2.0 * parameter)).gamma()
  }
}

type Start = at_zero | listed | unlisted

// After many lives, the renewal theorem gives the count. Only a start that isn't listed may need
// more steps than there are lives.
test "any long count is right, wherever it starts" (seed: u32) {
  var rng = random.new(seed)
  (parameter, until) = (rng.float(), 10.0.pow(2.5 + 3.0 * rng.float()))
  (life, kind) = (each(Life.all), each(Start.all))
  start = if kind is :at_zero { 0.0 } else { until * rng.float() / 2.0 }
  options = Options {
    intervals: 5,
    min_steps: 20,
    absolute_tolerance: 1e-2,
    relative_tolerance: 1e-8,
    max_steps: if kind is :unlisted { 1300 } else { 11_000 },
    switches: if kind is :listed { [start] } else { [] },
  }

  solution = solve(
    t => life.ended_by(parameter, t - start),
    age => life.density(parameter, age),
    (_, y) => y,
    until,
    options,
  ) catch :out_of_budget(_) {
    expect kind is :unlisted
    return
  }

  (mean, square) = (life.moment(parameter, 1.0), life.moment(parameter, 2.0))
  for at, time in solution.times {
    exact = (time - start) / mean + square / (2.0 * mean * mean) - 1.0
    expect time < start + 30.0
      or solution.values[at].is_near(exact, 3.0 * options.tolerance_at(exact))
  }
}

type Intervals = Int where 1 <= it <= 40

// The count is a straight line, which any steps get right. So a value from another step would show.
test "each value of a count whose start has extra steps is from its own time" (
  intervals: Intervals,
  brevity: u8,
) {
  rate = 100.0 * 1.02.powi(Int(brevity))
  asked = Options { intervals, min_steps: 40 }
  solution = solve(_ => 1.0, age => rate * (-rate * age).exp(), (_, y) => y, 10.0, asked)
  expect_right(solution, t => 1.0 + rate * t, asked)
}
