// Equations of many kinds, for tests to generate.

import volterra { Options, Problem, Solution }

pub type Kernel =
  | power
  | weibull
  | decay
  | growth
  | swing
  | logarithm
  | window
  | kink
  | bump
  | delay

// Each kind has a parameter from 0 to 1.
pub fn Kernel.at(self, parameter: F64, age: F64) -> F64 {
  match self {
    :power => 0.3 * age.pow(1.9 * parameter - 0.9)
    :weibull => {
      shape = 0.5 + 3.0 * parameter
      shape * age.pow(shape - 1.0) * (-age.pow(shape)).exp()
    }

    :decay => (-200.0 * parameter * age).exp()
    :growth => 0.1 * (parameter * age).exp()
    :swing => (40.0 * parameter * age).cos()
    :logarithm => -parameter * age.ln()
    :window => if age < 2.0 * parameter { 0.5 } else { 0.0 }
    :kink => 0.2 * (age - 2.0 * parameter).abs()
    :bump => 0.3 / age.sqrt() + (-((age - 2.0 * parameter) / 0.02).powi(2)).exp()
    :delay => (-parameter / age).exp() / (1.0 + age)
  }
}

pub type Forcing = steady | wave | root | jump | cut_off

pub fn Forcing.at(self, time: F64) -> F64 {
  match self {
    :steady => 1.0
    :wave => (5.0 * time).sin()
    :root => time.sqrt()
    :jump => if time <= 0.7 { 0.5 } else { -2.0 }
    :cut_off => (1.83 - time).sqrt()
  }
}

pub type Response =
  | linear
  | driven
  | cubic
  | logistic
  | sine
  | stiff
  | root
  | friction
  | relay
  | square

pub fn Response.at(self, time: F64, y: F64) -> F64 {
  match self {
    :linear => y
    :driven => time.sin() - 0.3 * y
    :cubic => 1.0 + 0.5 * time.sin() - y - y * y * y
    :logistic => y * (1.0 - y)
    :sine => -3.0 * (2.0 * y).sin()
    :stiff => -300.0 * (y - time.cos())
    :root => -y.sqrt()
    :friction => if y < 0.31 { 1.0 } else { -1.0 }
    :relay => if y < 1.17 { 0.5 } else { 2.0 }
    :square => y * y
  }
}

pub data Equation { forcing: Forcing, kernel: Kernel, parameter: F64, response: Response }

// y' = -√y comes down to zero at time 2. If a step ended just there, the sign of the rounding would
// decide whether it has a solution.
pub const odd_end = 2.012_345_678

pub fn on(x: F64, from: F64, to: F64) -> F64 {
  if from < x < to { 1.0 } else { 0.0 }
}

pub type Steps = Int where 1 <= it <= 1200

// A difference between passes only estimates an error, so this allows three tolerances.
pub fn expect_right(solution: Solution, exact: fn(F64) -> F64, options: Options) {
  for (time, value) in values_in(solution) {
    expect value.is_near(exact(time), 3.0 * options.tolerance_at(exact(time)))
  }
}

// The same for one value, at the default tolerances.
pub fn is_right(value: F64, exact: F64) -> Bool {
  value.is_near(exact, 3.0 * Options {}.tolerance_at(exact))
}

// Each returned time and each reading, with its value.
fn values_in(solution: Solution) -> List<(F64, F64)> {
  List.filled_by(solution.times.size, at => (solution.times[at], solution.values[at]))
    + solution.readings.map(one => (one.time, one.value))
}

// `exact` is also told whether it's asked for the side after a switch.
pub fn expect_right_on_both_sides(
  solution: Solution,
  exact: fn(F64, Bool) -> F64,
  options: Options,
  tolerances: F64 = 3.0,
) {
  var found = values_in(solution).map(((time, value)) => (time, false, value))
  for one in solution.switches {
    found.extend([(one.time, false, one.before), (one.time, true, one.after)])
  }

  for (time, is_after, value) in found {
    right = exact(time, is_after)
    expect value.is_near(right, tolerances * options.tolerance_at(right))
  }
}

// A call may fail for want of steps. One that succeeds may keep an early value that the last pass
// puts up to ten tolerances off, as README.md says.
pub fn expect_right_or_failure(
  solving: fn() -> Solution fails Problem,
  exact: fn(F64) -> F64,
  options: Options,
) {
  solution = solving() catch :out_of_budget(_) | :missed_detail(_) { return }
  for (time, value) in values_in(solution) + solution.switches.map(one => (one.time, one.before)) {
    expect value.is_near(exact(time), 10.0 * options.tolerance_at(value))
  }
}
