// All the passes share one fit of a smooth kernel. These are equations for which that fit's error
// matters, and whose solutions are known.

import volterra { Options, Problem, Solution, solve }

// A difference between passes only estimates an error, so this allows three tolerances.
fn expect_right(value: F64, exact: F64, options: Options) {
  expect value.is_near(exact, 3.0 * options.tolerance_at(exact))
}

// Every value that's given as agreed has to be right, even in the best that the budget allowed.
fn expect_honest(solving: fn() -> Solution fails Problem, exact: fn(F64) -> F64, options: Options) {
  solution = solving() catch :out_of_budget(best) { best }
  for at, value in solution.values {
    if solution.errors[at] <= options.tolerance_at(value) {
      expect_right(value, exact(solution.times[at]), options)
    }
  }
}

const relative = Options { absolute_tolerance: 0.0, relative_tolerance: 1e-4, max_steps: 13_000 }

// The memory of a response that dies away faster than the kernel does.
fn fading(rate: F64, until: F64, options: Options) -> Solution fails Problem {
  solve(_ => 0.0, age => (-age).exp(), (t, _) => (-rate * t).exp(), until, options)
}

fn faded(rate: F64, time: F64) -> F64 { ((-time).exp() - (-rate * time).exp()) / (rate - 1.0) }

test "a value that's as small as the fit's error isn't returned as agreed" {
  expect fading(5.0, 40.0, relative) fails :out_of_budget(_)
  expect_honest(() => fading(5.0, 40.0, relative), t => faded(5.0, t), relative)
}

test "a value that's too small for the fit is still found, if rounding allows" {
  solution = fading(5.0, 24.0, relative)
  for at, time in solution.times {
    expect_right(solution.values[at], faded(5.0, time), relative)
  }
}

// At first it swings too fast for any step. Then comes a far larger pulse of straight lines, whose
// memory every pass finds exactly, apart from the fit's error.
fn swing_then_pulse(t: F64) -> F64 {
  if t < 0.4 { 1e-12 * (1000.0 * t).sin() } else { max(0.4 - (t - 0.8).abs(), 0.0) }
}

test "a doubtful value doesn't look agreed when an earlier one used up the budget" {
  options = Options { ..relative, max_steps: 1600 }
  _ = solve(
    _ => 0.0,
    age => (-age).exp(),
    (t, _) => swing_then_pulse(t),
    40.0,
    options,
  ) catch :out_of_budget(best) {
    looks_agreed = [1, 10, 100].map(at => best.errors[at] <= options.tolerance_at(best.values[at]))
    expect looks_agreed == [false, true, false]
    return
  }

  expect false
}

test "a bump in the kernel that's too low to spoil the fit still counts" {
  // The value at time 40 is the bump's area, times a response of nearly 1.
  solution = solve(
    _ => 0.0,
    age => (-age * age).exp() + if 39.7 < age < 39.8 { 1e-13 } else { 0.0 },
    (t, _) => 1.0 - (t / 0.4 - 1.0).clamp(0.0, 1.0),
    40.0,
    Options { intervals: 2, min_steps: 1600, absolute_tolerance: 1e-15, relative_tolerance: 0.0 },
  )

  expect solution.values[2].is_near(1e-14, 1e-15)
}

// Generated tests found these, in which two passes' rounding agreed by chance.
test "a value that's as small as a transform's rounding isn't returned as agreed either" {
  expect_honest(() => fading(3.0, 45.5, relative), t => faded(3.0, t), relative)

  // The value at time 2.7 is 1.378e-18, and two passes both came within 1% of 1.337e-18.
  options = Options { ..relative, intervals: 10, relative_tolerance: 1e-2, max_steps: 1300 }
  _ = solve(
    _ => 0.0,
    age => (-(73.0 / 255.0) / age).exp() / (1.0 + age) * (-14.0 * age).exp(),
    (t, _) => (-21.0 * t).exp(),
    3.0,
    options,
  ) catch :out_of_budget(best) {
    expect best.errors[9] > options.tolerance_at(best.values[9])
    return
  }

  expect false
}

type Rate = Int where 2 <= it <= 8
type Intervals = Int where 1 <= it <= 100
type Digits = Int where 2 <= it <= 4

test "a fading solution is right wherever it's agreed" (
  rate: Rate,
  length: u8,
  intervals: Intervals,
  digits: Digits,
) {
  options = Options { ..relative, intervals, relative_tolerance: 0.1.powi(digits) }
  expect_honest(
    () => fading(F64(rate), 10.0 + F64(length) / 6.0, options),
    t => faded(F64(rate), t),
    options,
  )
}

type Kernel = decay | abel | swing | lorentz

fn Kernel.at(self, age: F64) -> F64 {
  match self {
    :decay => 2.0 * (-age).exp()
    :abel => 1.0 / age.sqrt()
    :swing => 1.5 * (2.0 * age).cos()
    :lorentz => 1.2 / (1.0 + age * age)
  }
}

fn Kernel.integral(self, age: F64) -> F64 {
  match self {
    :decay => 2.0 - 2.0 * (-age).exp()
    :abel => 2.0 * age.sqrt()
    :swing => 0.75 * (2.0 * age).sin()
    :lorentz => 1.2 * age.atan()
  }
}

// The forcing holds y at 1, which any step solves exactly. But the least slip from there grows
// exponentially.
fn Kernel.balanced(self, until: F64, options: Options) -> Solution fails Problem {
  solve(t => 1.0 - @integral(t), age => @at(age), (_, y) => y, until, options)
}

// Magnified rounding can still agree by chance, with or without a fit, so core/doubt.tests tries
// other lengths on the fit alone.
test "an unstable equation doesn't magnify the fit's error into an agreed value" {
  (kernel, until) = each((Kernel.decay, 28.0), (Kernel.abel, 7.5), (Kernel.lorentz, 50.0))
  options = Options { max_steps: 13_000 }
  solution = kernel.balanced(until, options) catch :out_of_budget(_) | :missed_detail(_) { return }
  for value in solution.values { expect_right(value, 1.0, options) }
}

test "an unstable equation is still solved, if rounding allows" {
  (kernel, until) =
    each((Kernel.decay, 20.0), (Kernel.abel, 6.5), (Kernel.swing, 28.0), (Kernel.lorentz, 36.0))
  for value in kernel.balanced(until, Options {}).values { expect_right(value, 1.0, Options {}) }
}

test "a stable equation keeps the fit, though its passes agree exactly until a load is lifted" {
  var kernel_calls = 0
  solution = solve(
    _ => 0.0,
    age => {
      kernel_calls += 1
      0.1 * age.pow(-0.7)
    },
    (t, _) => if t <= 5.0 { 1.0 } else { 0.0 },
    10.0,
    Options { intervals: 5, absolute_tolerance: 1e-6 },
  )

  // Without the fit, the last two passes alone would call it over ten times for each step.
  expect solution.steps >= 100_000 and kernel_calls < 7 * solution.steps
}
