// A step that's far too long for a stiff start can throw y to where no value solves the next. That
// says nothing about the equation.

import random
import volterra { Options, Problem, Solution, solve, solve_fractional }
import ./equations { is_right }

fn expect_last_or_no_budget(solving: fn() -> Solution fails Problem, exact: F64) {
  solution = solving() catch reason {
    expect reason is :out_of_budget(_)
    return
  }

  expect is_right(solution.values[100], exact)
}

test "a very stiff start isn't said to have no solution" {
  (order, start, rate, exact) = each((0.3, 3.0, 10.0, 1.018_638_5), (0.5, 4.0, 100.0, 1.001_335_4))
  expect_last_or_no_budget(
    () => solve_fractional(order, [start], (_, y) => rate * (1.0 - y.powi(4)), 10.0),
    exact,
  )
}

test "nor is a knock at a switch" {
  _ = solve(
    t => if t <= 5.0 { 1.0 } else { 3.0 },
    age => age.pow(-0.7) / 0.3.gamma(),
    (_, y) => 10.0 * (1.0 - y.powi(4)),
    10.0,
    Options { switches: [5.0] },
  ) catch reason {
    expect reason is :out_of_budget(_)
    return
  }
}

test "a real blow-up still has none" {
  _ = solve_fractional(1.0, [1.0], (_, y) => y * y, 10.0) catch reason {
    expect reason is :no_solution(time) and time.is_near(1.0, 0.001)
    return
  }

  expect false
}

const options = Options { intervals: 10, absolute_tolerance: 1e-3, max_steps: 3000 }

// Each pushes y back to rest at 1. Below that, it runs away or is NaN.
type Restoring = logistic | quartic | gompertz | root | edge

fn Restoring.at(self, y: F64) -> F64 {
  match self {
    :logistic => y * (1.0 - y)
    :quartic => 1.0 - y.powi(4)
    :gompertz => -y * y.ln()
    :root => 1.0 - y.pow(1.5)
    :edge => -(y - 1.0).pow(1.5)
  }
}

// It begins above its resting state, or is knocked there at a switch.
test "a response that pushes y back to rest is solved, or the budget is blamed" (seed: u32) {
  var rng = random.new(seed)
  (power, rate) = (min(0.1 - rng.float(), 0.0), 10.0.pow(6.0 * rng.float()))
  start = 1.0 + 10.0.pow(3.0 * rng.float() - 1.0)
  (restoring, is_knocked) = (each(Restoring.all), each(false, true))
  solution = solve(
    t => if is_knocked and t < 3.33 { 1.0 } else { start },
    age => age.pow(power),
    (_, y) => rate * restoring.at(y),
    10.0,
    Options { ..options, switches: if is_knocked { [3.33] } else { [] } },
  ) catch reason {
    expect reason is :out_of_budget(best)
      and best.values.size == 11
      and best.values.all(value => value.is_finite())
    return
  }

  for value in solution.values { expect 0.99 <= value <= start }
}

// Each of these rises steeply at some age. But it's the youngest that a stiff response feels.
type Misleading = spike_then_square | growing | fast_ring

fn Misleading.at(self, age: F64) -> F64 {
  match self {
    :spike_then_square => 1e12 * (-1e12 * age).exp() + age * age * (-age).exp()
    :growing => (3.0 * age).exp()
    :fast_ring => (-100.0 * age).exp() * (2000.0 * age).cos()
  }
}

test "so it is after a knock that isn't listed, whatever the kernel does later" (
  kernel: Misleading,
  seed: u32,
) {
  var rng = random.new(seed)
  (rate, size) = (10.0.pow(4.0 + 4.0 * rng.float()), 2.0 + 10.0 * rng.float())
  knock = 9.0 * rng.float()
  _ = solve(
    t => if t < knock { 1.0 } else { size },
    age => kernel.at(age),
    (_, y) => rate * (1.0 - y.powi(4)),
    10.0,
    options,
  ) catch reason {
    expect reason is :out_of_budget(_)
    return
  }
}

// Steps that are too long make it swing ever wider, but the real swings never grow.
test "a spring of order 2 or less never blows up, however stiff it is" (seed: u32) {
  var rng = random.new(seed)
  (order, rate) = (min(1.01 + 1.2 * rng.float(), 2.0), 10.0.pow(14.0 * rng.float()))
  power = each(1, 3)
  _ = solve_fractional(
    order,
    [3.0, 0.0],
    (_, y) => -rate * y.powi(power),
    10.0,
    options,
  ) catch reason {
    expect reason is :out_of_budget(_)
    return
  }
}

// None of these comes to rest, though the push may ease on the way.
type Runaway = square | uneven | pumped | stiffly_pumped

fn Runaway.at(self, y: F64) -> F64 {
  match self {
    :square => y * y
    :uneven => y * y * (1.1 + y.sin())
    :pumped => -1.0 - y.sqrt()
    :stiffly_pumped => -1.0 - 1000.0 * y.pow(1.5)
  }
}

test "one that blows up or leaves its domain has no solution, however fast it is" (seed: u32) {
  var rng = random.new(seed)
  (order, rate) = (min(0.2 + rng.float(), 1.0), 10.0.pow(1.0 + 6.0 * rng.float()))
  runaway = each(Runaway.all)
  expect solve_fractional(
    order,
    [1.0 + 4.0 * rng.float()],
    (_, y) => rate * runaway.at(y),
    10.0,
    options,
  ) fails :no_solution(_)
}

test "nor has one whose forcing drives it over the edge where it would rest" {
  power = each(-0.9, -0.5)
  expect solve(
    t => 1.0 - t * t,
    age => age.pow(power),
    (_, y) => -y.sqrt(),
    2.0,
    options,
  ) fails :no_solution(_)
}
