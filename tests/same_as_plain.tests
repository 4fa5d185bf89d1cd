// Compares the solver with its plain version, on equations of many kinds.

import random
import volterra { Options, Problem, Solution }
import ../core/layer { Layer }
import ../core/options { first_steps }
import ./equations { Equation, Forcing, Kernel, Response, Steps, odd_end, on }
import ./plain

type Outcome = passed(List<F64>) | solved(Solution) | failed(Problem)

// Each value may differ by the rounding in itself or the largest of `sizes` so far, and its
// effects.
fn is_close(values: [F64], expected: [F64], sizes: [F64]) -> Bool {
  if values.size != expected.size { return false }

  var largest = 1.0
  for at, value in values {
    largest = max(largest, sizes[at].abs())
    size = if expected[at].is_finite() { max(largest, expected[at].abs()) } else { largest }
    if not (value == expected[at] or value.is_near(expected[at], 1e-10 * size)) { return false }
  }

  true
}

fn is_same(outcome: Outcome, expected: Outcome) -> Bool {
  match (outcome, expected) {
    (:passed(a), :passed(b)) => is_close(a, b, b)
    (:solved(a), :solved(b)) | (:failed(:out_of_budget(a)), :failed(:out_of_budget(b))) => a.steps
        == b.steps
      and a.times == b.times
      and is_close(a.values, b.values, b.values)
      and is_close(a.errors, b.errors, b.values)
    else => outcome == expected
  }
}

// `plainly` multiplies the forcing by its argument. Friction that holds y against a kernel that
// starts from zero magnifies rounding without limit, so the plain version has no one answer there.
fn Response.expect_same(self, outcome: Outcome, plainly: fn(F64) -> Outcome) {
  expected = plainly(1.0)
  expect is_same(outcome, expected)
    or (self is :friction and not is_same(plainly(1.0 + 1e-13), expected))
}

fn Equation.expect_same_pass(self, until: F64, steps: Size) {
  outcome: Outcome = :passed(
    volterra.solve_with_steps(
      time => @forcing.at(time),
      age => @kernel.at(@parameter, age),
      (time, y) => @response.at(time, y),
      until,
      steps,
    )
  ) catch reason {
    :failed(reason)
  }

  @response.expect_same(outcome, scale => {
    pass = plain.pass(
      time => scale * @forcing.at(time),
      age => @kernel.at(@parameter, age),
      (time, y) => @response.at(time, y),
      until,
      steps,
    )

    if pass.stopped_by is some(reason) { :failed(reason) } else { :passed(pass.values) }
  })
}

fn outcome_of(solve: fn() -> Solution fails Problem) -> Outcome {
  :solved(solve() catch reason { return :failed(reason) })
}

fn Equation.expect_same_halving(self, until: F64, options: Options) {
  expect_same_halving(@forcing, age => @kernel.at(@parameter, age), @response, until, options)
}

fn expect_same_halving(
  forcing: Forcing,
  kernel: fn(F64) -> F64,
  response: Response,
  until: F64,
  options: Options,
) {
  outcome = outcome_of(
    () => volterra.solve(
      time => forcing.at(time),
      kernel,
      (time, y) => response.at(time, y),
      until,
      options,
    )
  )

  response.expect_same(
    outcome,
    scale => outcome_of(
      () => plain.solve(
        time => scale * forcing.at(time),
        kernel,
        (time, y) => response.at(time, y),
        until,
        options,
      )
    ),
  )
}

test "a pass is the plain one for each kind of kernel" {
  Equation {
    forcing: :wave,
    kernel: each(Kernel.all),
    parameter: each(0.1, 0.95),
    response: :cubic,
  }.expect_same_pass(5.0, each(100, 1500))
}

test "a pass is the plain one for each kind of forcing and response" {
  Equation {
    forcing: each(Forcing.all),
    kernel: :power,
    parameter: 0.2,
    response: each(Response.all),
  }.expect_same_pass(2.0, 700)
}

test "a pass is the plain one for any number of steps" {
  steps = each(1, 2, 31, 32, 33, 63, 64, 65, 96, 97, 128, 129, 160, 161, 255, 256, 257, 513, 4097)
  Equation { forcing: :steady, kernel: :power, parameter: 0.1, response: :driven }.expect_same_pass(
    3.0,
    steps,
  )
}

type Intervals = Int where 1 <= it <= 40
type Digits = Int where 2 <= it <= 6

test "a generated pass is the plain one" (
  forcing: Forcing,
  kernel: Kernel,
  parameter: u8,
  response: Response,
  steps: Steps,
) {
  Equation { forcing, kernel, parameter: F64(parameter) / 255.0, response }.expect_same_pass(
    odd_end, steps,
  )
}

test "a generated halving is the plain one" (
  forcing: Forcing,
  kernel: Kernel,
  parameter: u8,
  response: Response,
  intervals: Intervals,
  digits: Digits,
) {
  // The plain version doesn't look for a sway, so a memory that could start one has to outlast a
  // step. The next two tests have those that don't.
  var min_steps = 20
  while Layer.find(
    age => kernel.at(F64(parameter) / 255.0, age),
    odd_end,
    odd_end / F64(min_steps),
    1e-10,
  ) is some(layer) and not layer.is_convex {
    min_steps *= 2
  }

  Equation { forcing, kernel, parameter: F64(parameter) / 255.0, response }.expect_same_halving(
    odd_end,
    Options { intervals, absolute_tolerance: 0.1.powi(digits), min_steps, max_steps: 1300 },
  )
}

// None of these falls away as an exponential does.
type Brief = window | ramp | delay | hump | weibull | ring

// Its size is about 1, and so is the age by which it's mostly over.
fn Brief.at(self, age: F64) -> F64 {
  match self {
    :window => on(age, 0.0, 1.0)
    :ramp => 2.0 * age * on(age, 0.0, 1.0)
    :delay => 2.0 * on(age, 0.5, 1.0)
    :hump => 4.0 * age * (-2.0 * age).exp()
    :weibull => 3.0 * age * age * (-age.powi(3)).exp()
    :ring => 3.0 * (-2.0 * age).exp() * (6.0 * age).sin()
  }
}

// A kernel's size at which the feedback is weak. `share` is from 0 to 1. A jump that held y would
// make it chatter at any size, so those push it away.
fn Response.weak_size(self, share: F64) -> F64 {
  match self {
    :stiff | :root => 0.002 * (share - 0.5)
    :friction => -0.025 * share
    :relay => 0.025 * share
    :linear | :driven => 0.6 * (share - 0.5)
    :cubic | :logistic | :sine | :square => 0.05 * (share - 0.5)
  }
}

// The feedback is too weak to keep a sway up, and the memory is long over by the first value.
test "a halving with a brief memory is the plain one, if y doesn't sway" (
  forcing: Forcing,
  brief: Brief,
  response: Response,
  intervals: Intervals,
  digits: Digits,
  seed: u32,
) {
  var rng = random.new(seed)
  options = Options {
    intervals,
    absolute_tolerance: 0.1.powi(digits),
    min_steps: 20 << rng.below(4),
    max_steps: 1300,
  }

  longest = odd_end / F64(max(2 * first_steps(options), 100 * intervals))
  length = longest * 10.0.pow(-6.0 * rng.float().powi(2))
  size = response.weak_size(rng.float())
  expect_same_halving(
    forcing,
    age => size * brief.at(age / length) / length,
    response,
    odd_end,
    options,
  )
}

// It may take more halvings than the plain version would.
test "if y may sway, each value is still that of a plain pass" (
  brief: Brief,
  intervals: Intervals,
  digits: Digits,
  seed: u32,
) {
  var rng = random.new(seed)
  options = Options {
    intervals,
    absolute_tolerance: 0.1.powi(digits),
    min_steps: 20,
    max_steps: 1300,
  }

  var steps = first_steps(options)
  (length, gain) = (odd_end / F64(steps) * 10.0.pow(-rng.float()), 1.5 * rng.float())
  solution = volterra.solve(
    time => time.cos(),
    age => brief.at(age / length) / length,
    (_, y) => -gain * y.sin(),
    odd_end,
    options,
  ) catch :out_of_budget(best) {
    best
  }

  var passes = List<List<F64>>()
  while steps < solution.steps {
    steps *= 2
    values = plain.pass(
      time => time.cos(),
      age => brief.at(age / length) / length,
      (_, y) => -gain * y.sin(),
      odd_end,
      steps,
    ).values

    passes.push(List.filled_by(intervals + 1, at => values[at * steps / intervals]))
  }

  for at, value in solution.values { expect passes.any(pass => value.is_near(pass[at], 1e-10)) }
}

type Rate = Int where 0 <= it <= 12

// The other comparisons allow any difference below 1e-10, which these values fall far below. The
// plain sums have no terms of opposite signs here, so they're accurate however small they are.
test "a tiny value that's agreed is the plain one, to its own relative tolerance" (
  parameter: u8,
  kernel_rate: Rate,
  response_rate: Rate,
  intervals: Intervals,
) {
  kernel = each(Kernel.power, Kernel.weibull, Kernel.delay)
  (shape, fading, easing) =
    (F64(parameter) / 255.0, 2.0 * F64(kernel_rate), 3.0 * F64(response_rate))
  options = Options {
    intervals,
    absolute_tolerance: 0.0,
    relative_tolerance: 1e-2,
    max_steps: 1300,
  }

  solution = volterra.solve(
    _ => 0.0,
    age => kernel.at(shape, age) * (-fading * age).exp(),
    (time, _) => (-easing * time).exp(),
    3.0,
    options,
  ) catch :out_of_budget(best) {
    best
  }

  expected = plain.pass(
    _ => 0.0,
    age => kernel.at(shape, age) * (-fading * age).exp(),
    (time, _) => (-easing * time).exp(),
    3.0,
    Size(solution.steps),
  ).values

  for at, value in solution.values {
    if not (solution.errors[at] <= options.tolerance_at(value)) { break }
    expect value.is_near(
      expected[at * (solution.steps / intervals)],
      3.0 * options.tolerance_at(value),
    )
  }
}

test "the benchmark's models get the plain answers" {
  options = Options { absolute_tolerance: 1e-4, max_steps: 3200 }
  Equation {
    forcing: :steady,
    kernel: :power,
    parameter: each(0.1, 0.4),
    response: :cubic,
  }.expect_same_halving(100.0, options)

  Equation {
    forcing: :root,
    kernel: :weibull,
    parameter: each(0.0, 1.0),
    response: :linear,
  }.expect_same_halving(20.0, options)
}

test "a caller's functions may have effects of their own" {
  var forcings = 0, kernels = 0, responses = 0
  _ = volterra.solve(
    _ => {
      forcings += 1
      1.0
    },
    _ => {
      kernels += 1
      1.0
    },
    (_, y) => {
      responses += 1
      -y
    },
    1.0,
  )

  expect forcings > 0 and kernels > 0 and responses > 0
}

test "a fractional equation gets the plain answer" (parameter: u8, response: Response) {
  order = 0.01 + F64(parameter) / 90.0
  initial = [0.9, -0.2, 0.1][..order.ceil().to_int_clamped(1, 3)]
  options = Options { intervals: 10, absolute_tolerance: 1e-4, max_steps: 1300 }
  outcome = outcome_of(
    () => volterra.solve_fractional(
      order,
      initial,
      (time, y) => response.at(time, y),
      odd_end,
      options,
    )
  )

  response.expect_same(
    outcome,
    scale => outcome_of(
      () => plain.solve(
        time => scale * [0.9, -0.2 * time, 0.05 * time * time][..initial.size].sum(),
        age => age.pow(order - 1.0) / order.gamma(),
        (time, y) => response.at(time, y),
        odd_end,
        options,
      )
    ),
  )
}
