// A loop with too much gain makes y swing ever wider and faster, until it's infinite. Its last
// steps each throw y past its resting state, as those of a stiff start can (stiff_starts.tests).

import random
import volterra { Options, Problem, Solution, solve, solve_fractional }
import ./equations { is_right }

fn time_blamed(solving: fn() -> Solution fails Problem) -> F64? {
  _ = solving() catch reason {
    return if reason is :no_solution(time) { time } else { none }
  }

  none
}

fn loop_with(
  gain: F64,
  forcing: fn(F64) -> F64,
  until: F64,
  options: Options = Options {},
) -> Solution fails Problem {
  solve(forcing, age => age * age * (-age).exp(), (_, y) => -gain * (y + y * y * y), until, options)
}

test "a loop with too much gain blows up" {
  options = Options { readings: [3.33][..each(0, 1)] }
  expect time_blamed(() => loop_with(5.0, _ => 1.0, 10.0, options)) is some(time)
    and time.is_near(5.258, 0.01)
}

test "so does one that's set off at a switch" {
  options = Options { switches: [2.0] }
  expect time_blamed(() => loop_with(5.0, t => if t <= 2.0 { 0.0 } else { 1.0 }, 10.0, options))
      is some(time)
    and time.is_near(7.258, 0.01)
}

test "so does a cubic spring, if the order is above 2" {
  (order, exact) = each((3.0, 6.125), (2.5, 7.915))
  expect time_blamed(() => solve_fractional(order, [1.0, 0.0, 0.0], (_, y) => -y * y * y, 10.0))
      is some(time)
    and time.is_near(exact, 0.01)
}

test "the loop is solved if the run ends first, or if its swings die away" {
  expect is_right(loop_with(5.0, _ => 1.0, 4.0).values[100], -2.308_135)
  expect is_right(loop_with(1.0, _ => 1.0, 10.0).values[100], 0.330_307)
}

test "a drive over the edge of the domain has no solution from when it gets there" {
  expect time_blamed(() => solve_fractional(1.0, [1.0], (_, y) => -y.sqrt() - 0.1, 10.0))
      is some(time)
    and time.is_near(1.5204, 0.001)
}

// A loop through three lags or more. Each has the rate 1, or else they have the rates 1, 2 and so
// on.
data Lags { count: Int, are_equal: Bool, gain: F64, power: Int, forcing: F64 }

fn Lags.rate(self, at: Int) -> F64 {
  if @are_equal { 1.0 } else { F64(at + 1) }
}

fn Lags.response(self, y: F64) -> F64 { -@gain * (y + y.powi(@power)) }

// Unequal lags give a sum of exponentials, which is only rounding at the youngest ages.
fn Lags.kernel(self, age: F64) -> F64 {
  if @are_equal {
    return age.powi(@count - 1) * (-age).exp() / F64(@count).gamma()
  }

  var sum = 0.0, factor = F64(@count)
  for at in 0..@count {
    sum += factor * (-@rate(at) * age).exp()
    factor *= -F64(@count - 1 - at) / F64(at + 1)
  }

  sum
}

// Each lag follows the one before, and the first follows the response.
fn Lags.slopes(self, levels: [F64]) -> List<F64> {
  List.filled_by(levels.size, at => {
    input = if at == 0 { @response(@forcing + levels[@count - 1]) } else { levels[at - 1] }
    @rate(at) * (input - levels[at])
  })
}

// It's by the midpoint rule on the lags' own equations, in steps that shrink as y speeds up.
fn Lags.blow_up_time(self) -> F64 {
  var levels = List.filled(@count, 0.0), time = 0.0, widest = @forcing
  while widest < 1e6 {
    step = 0.01 / (@gain * F64(@power) * widest.powi(@power - 1)).pow(1.0 / F64(@count))
    first = @slopes(levels)
    middle = @slopes(List.filled_by(@count, at => levels[at] + step / 2.0 * first[at]))
    for at, edit level in levels { level += step * middle[at] }
    time += step
    widest = max(widest, (@forcing + levels[@count - 1]).abs())
  }

  time
}

// The last pass has this many steps. README.md says how many of them a report may be late by.
const steps = 5120
const rough = Options { intervals: 10, absolute_tolerance: 1e-3, max_steps: steps }

fn is_about(blamed: F64?, exact: F64, until: F64) -> Bool {
  blamed is some(time) and -10.0 <= (time - exact) / until * F64(steps) <= 600.0
}

// It starts at time zero, or at a later time that may be listed.
test "a drawn loop blows up when its lags' own equations do, in any unit of time" (seed: u32) {
  var rng = random.new(seed)
  lags = Lags {
    count: 3 + rng.below(4),
    are_equal: rng.below(2) == 0,
    gain: 12.0 * 10.0.pow(2.0 * rng.float()),
    power: 3 + 2 * rng.below(2),
    forcing: 1.0 + 2.0 * rng.float(),
  }

  unit = 10.0.pow(12.0 * rng.float() - 6.0)
  lasts = unit * lags.blow_up_time()
  start = F64(rng.below(2)) * lasts * rng.float()
  until = (start + lasts) * (1.2 + 4.0 * rng.float())
  asked = Options {
    ..rough,
    switches: [start][..rng.below(2)],
    readings: [until * rng.float()][..rng.below(2)],
  }

  blamed = time_blamed(
    () => solve(
      t => if t < start { 0.0 } else { lags.forcing },
      age => lags.kernel(age / unit) / unit,
      (_, y) => lags.response(y),
      until,
      asked,
    )
  )

  expect is_about(blamed, start + lasts, until)
}

// The times are the ticket's. A cubic spring is the same at every size and stiffness, but faster.
test "a cubic spring of any size blows up, however few steps that takes" (seed: u32) {
  var rng = random.new(seed)
  (order, lasts) = each((3.0, 6.125), (2.5, 7.915))
  (start, speed) = (10.0.pow(6.0 * rng.float() - 2.0), 10.0.pow(5.0 * rng.float().powi(2)))
  rate = speed.pow(order) / (start * start)
  blamed = time_blamed(
    () => solve_fractional(order, [start, 0.0, 0.0], (_, y) => -rate * y * y * y, 10.0, rough)
  )

  expect is_about(blamed, lasts / speed, 10.0)
}
