// Equations with several resting states. The solution of one whose order is at most 1 can't pass a
// state where its response is zero, so it stays between its start and the first that it comes to.

import math
import random
import volterra { Options, Problem, Solution, solve, solve_fractional }
import ./equations { is_right }

const options = Options {
  intervals: 10,
  absolute_tolerance: 1e-4,
  relative_tolerance: 0.0,
  max_steps: 6000,
}

// It rests at -1 and at 1.
fn cubic(x: F64) -> F64 { x - x * x * x }

test "a stiff equation comes back to its own state after a knock, wherever that state lies" {
  middle = each(0.0, 300.0)
  solution = solve(
    t => middle + if t < 33.31 { 1.0 } else { 3.0 },
    _ => 1.0,
    (_, y) => 1e9 * cubic(y - middle),
    100.0,
    options,
  )

  for value in solution.values { expect value.is_near(middle + 1.0, 1e-4) }
}

test "a fast start isn't carried past the state that it comes to" {
  solution = solve_fractional(1.0, [2.0], (_, y) => 100.0 * cubic(y), 100.0)
  for value in solution.values[1..] { expect value.is_near(1.0, 2e-6) }
}

test "if no step is short enough for the start, no later value looks agreed" {
  _ = solve_fractional(0.95, [1.5], (_, y) => 1e6 * cubic(y), 100.0, Options {
    ..options,
    max_steps: 60_000,
  }) catch :out_of_budget(best) {
    expect best.errors[0] == 0.0 and best.errors[1..].all(error => error > 0.1)
    return
  }

  expect false
}

test "a stiff equation still runs away from a barrier, and to a state that it doesn't overshoot" {
  solution =
    solve_fractional(0.5, [each(0.01, 0.9, 1.05)], (_, y) => 1e6 * cubic(y), 100.0, options)
  for value in solution.values[1..] { expect value.is_near(1.0, 1e-4) }
}

// It rests at 1 and at 5.
fn two_wells(y: F64) -> F64 { -(y - 1.0) * (y - 2.0) * (y - 5.0) }

test "a start isn't carried over a barrier to where the push is as strong again" {
  rate = 1000.0 * F64(each(2..=6))
  expect is_right(
    solve_fractional(1.0, [0.5], (_, y) => rate * two_wells(y), 10.0).values[100],
    1.0,
  )
}

test "nor is it at a fractional order" {
  solution =
    solve_fractional(0.5, [0.0], (_, y) => -1000.0 * (y - 0.2) * (y - 0.3) * (y - 1.1), 10.0)
  expect is_right(solution.values[100], 0.199_605)
}

test "nor with a brief memory" {
  solution = solve(_ => 0.0, age => 200.0 * (-200.0 * age).exp(), (_, y) => y + two_wells(y), 10.0)
  expect is_right(solution.values[100], 1.0)
}

test "a slip in the middle of a run stops in the next well" {
  solution = solve(t => 4.0 * t, age => 1e5 * (-1e5 * age).exp(), (_, y) => -20.0 * y.sin(), 10.0)
  expect is_right(solution.values[54], 7.094_614)
}

// Each rests at 1, and has a barrier at 0 with another state beyond it.
type Wells = cubic | saturating | lopsided | periodic

fn Wells.at(self, x: F64) -> F64 {
  match self {
    :cubic => cubic(x)
    :saturating => (3.0 * x).tanh() / 3.0.tanh() - x
    :lopsided => x * (1.0 - x) * (x + 0.2)
    :periodic => (math.pi * x).sin()
  }
}

type Order = Int where 1 <= it <= 10
type Rate = Int where 0 <= it <= 18

// It begins at `start`, or is knocked there from rest. Running out of budget is honest, as long as
// no value that's wrong looks agreed.
test "no value that's agreed has passed a resting state" (
  wells: Wells,
  order: Order,
  rate: Rate,
  distance: u8,
  middle: i16,
  is_knocked: Bool,
) {
  start = if wells is :periodic {
    (F64(distance) + 1.0) / 129.0
  } else {
    10.0.pow(F64(distance) / 85.0 - 1.0)
  }

  power = each(F64(order) / 10.0, 0.95, 1.0) - 1.0
  speed = 10.0.pow(F64(rate) / 3.0)
  loose = Options { ..options, absolute_tolerance: 3e-3 }
  solution = solve(
    t => F64(middle) + if is_knocked and t < 33.31 { 1.0 } else { start },
    age => age.pow(power),
    (_, y) => speed * wells.at(y - F64(middle)),
    100.0,
    loose,
  ) catch :out_of_budget(best) {
    best
  }

  for at, value in solution.values {
    if not (solution.errors[at] <= loose.tolerance_at(value)) { break }
    expect min(start, 1.0) - 0.05 <= value - F64(middle) <= max(start, 1.0) + 0.05
  }
}

// The values up to the first that doesn't look agreed, even if the budget runs out.
fn agreed_values(solving: fn() -> Solution fails Problem, asked: Options) -> List<F64> {
  solution = solving() catch :out_of_budget(best) { best }
  for at, value in solution.values {
    if not (solution.errors[at] <= asked.tolerance_at(value)) { return solution.values[..at] }
  }

  solution.values
}

test "a barrier that's far narrower than the move is found, if the push dips smoothly to it" {
  values = agreed_values(
    () => solve(
      _ => 0.0,
      age => 1e6 * (-1e6 * age).exp(),
      (_, y) => y - (y - 0.86) * (y - 0.87) * (y - 2.3),
      10.0,
      options,
    ),
    options,
  )

  for value in values { expect value <= 0.861 }
}

// The step that passes the state is as long as the one before it.
test "a push that sets in between two steps doesn't carry y on at an even pace" {
  values = agreed_values(
    () => solve(
      _ => -0.73,
      _ => 1.0,
      (t, y) => if t < 3.33 { 0.0 } else { -32_757.0 * (y - 0.18) * (y - 0.57) * (y - 0.75) },
      10.0,
      Options { max_steps: 13_000 },
    ),
    Options {},
  )

  for value in values { expect value <= 0.181 }
}

type Memory = lasting | fractional | brief

// From zero, y is pushed to the first of three states. Between that and the second it's pushed
// back.
test "y stops at the first of any three resting states, with any memory" (seed: u32) {
  var rng = random.new(seed)
  side = if rng.below(2) == 0 { 1.0 } else { -1.0 }
  first = 0.1 + rng.float()
  second = first + 0.1 + rng.float()
  third = second + 0.1 + 3.0 * rng.float()
  (power, rate) = (-0.7 * rng.float(), 10.0.pow(1.0 + 4.0 * rng.float()))
  (memory, is_level) = (each(Memory.all), each(false, true))
  loose = Options { ..options, absolute_tolerance: 1e-2, max_steps: 3000 }
  values = agreed_values(
    () => solve(
      _ => 0.0,
      age => match memory {
        :lasting => rate
        :fractional => rate / 10.0 * age.pow(power)
        :brief => rate * (-rate * age).exp()
      },
      (_, y) => {
        cubic = side * (first - side * y) * (second - side * y) * (third - side * y)
        (if memory is :brief { y } else { 0.0 }) + if is_level { cubic.tanh() } else { cubic }
      },
      10.0,
      loose,
    ),
    loose,
  )

  for value in values { expect side * value <= first + 0.03 }
}

// The load rises steadily, and y is held wherever y + grip · sin y is more than the load.
test "y never slips past a well that would hold it" (seed: u32) {
  var rng = random.new(seed)
  (grip, speed) = (3.0 + 40.0 * rng.float(), 2.0 + 4.0 * rng.float())
  rate = 10.0.pow(4.0 + 5.0 * rng.float())
  loose = Options { intervals: 100, absolute_tolerance: 1e-2, max_steps: 3000 }
  values = agreed_values(
    () => solve(
      t => speed * t,
      age => rate * (-rate * age).exp(),
      (_, y) => -grip * y.sin(),
      10.0,
      loose,
    ),
    loose,
  )

  for at, value in values {
    wells = (value / math.tau).round()
    last_peak = math.tau * (wells - 1.0) + (-1.0 / grip).acos()
    expect wells < 1.0 or last_peak + grip * last_peak.sin() <= speed * F64(at) / 10.0 + 0.01
  }
}
