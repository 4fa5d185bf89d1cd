// The owner's examples of loads that switch at known times.

import math { pi }
import volterra { Options, Problem, Solution, solve, solve_fractional }
import ./equations { expect_right_on_both_sides }

// The examples are given to seven places.
fn expect_near(value: F64, stated: F64) {
  expect value.is_near(stated, 3.0 * Options {}.tolerance_at(stated) + 5e-8)
}

fn creep(load: pure fn(F64) -> F64, until: F64, options: Options) -> Solution fails Problem {
  solve(load, age => 0.1 * age.pow(-0.7), (t, _) => load(t), until, options)
}

// The creep from a load of 1 that began at time `start`.
fn crept(t: F64, start: F64) -> F64 { max(t - start, 0.0).pow(0.3) / 3.0 }

fn one_if(is_on: Bool) -> F64 { F64(Int(is_on)) }

test "a bar creeps and recovers, whichever side the load takes at the very moment" {
  is_inclusive = each(false, true)
  options = Options { max_steps: 3200, switches: [5.0] }
  solution = creep(t => one_if(t < 5.0 or (is_inclusive and t == 5.0)), 10.0, options)
  [release] = solution.switches else panic("there's one switch")
  expect release.time == 5.0 and solution.values[50] == release.before
  expect_near(release.before, 1.540_218_9)
  expect_near(release.after, 0.540_218_9)
  expect_near(solution.values[100], 0.124_868_6)
  expect_right_on_both_sides(
    solution,
    (t, is_after) => one_if(t < 5.0 or (t == 5.0 and not is_after)) + crept(t, 0.0) - crept(t, 5.0),
    options,
  )
}

test "switches may be repeated, out of order, beyond the end or for nothing" {
  [alone, among] = [[5.0][..], [7.0, 5.0, 12.0, 5.0][..]].map(switches => {
    creep(t => one_if(t < 5.0), 10.0, Options { max_steps: 3200, switches })
  }) else panic("there are two")

  expect among.switches.map(one => one.time) == [5.0, 7.0]
  expect among.switches[0] == alone.switches[0]
  expect among.switches[1].before == among.switches[1].after
  for at, value in among.values { expect value.is_near(alone.values[at], 1e-10) }
}

test "a switch that's negative or isn't finite is refused" {
  options = Options { switches: [5.0, each(-1.0, F64.nan(), F64.infinity())] }
  expect creep(_ => 1.0, 10.0, options) fails :out_of_range("switches")
  expect solve_fractional(1.0, [0.0], (_, y) => y, 10.0, options) fails :out_of_range("switches")
}

test "a short dose and an injection are both given in full" {
  (rate, end, at_four) = each((1.0, 3.61, 0.076_633_1), (1e6, 3.530_001, 0.954_087_4))
  options = Options { intervals: 5, switches: [3.53, end] }
  solution =
    solve_fractional(1.0, [0.0], (t, y) => rate * one_if(3.53 <= t < end) - 0.1 * y, 10.0, options)
  expect_near(solution.values[2], at_four)
  expect solution.switches[1].before == solution.switches[1].after
  if rate == 1.0 { expect_near(solution.switches[1].after, 0.079_680_9) }
  expect_right_on_both_sides(
    solution,
    (t, _) => -10.0 * rate * (-0.1 * (t.clamp(3.53, end) - 3.53)).expm1()
      * (-0.1 * max(t - end, 0.0)).exp(),
    options,
  )
}

// What's left of a step of 1 in the forcing, if the order is a half and the response is -y.
fn relaxed(since: F64) -> F64 {
  if since > 0.0 { since.exp() * since.sqrt().erfc() } else { 1.0 }
}

test "a dose of order one half is followed, and a second changes no earlier value" {
  options = Options { switches: [1.234, 2.345] }
  one = solve_fractional(0.5, [0.0], (t, y) => one_if(1.234 <= t < 2.345) - y, 10.0, options)
  expect_near(one.values[13], 0.234_757_3)
  expect_near(one.switches[1].before, 0.586_742_1)
  expect_near(one.values[24], 0.375_270_5)
  expect_near(one.values[100], 0.011_446_9)
  expect_right_on_both_sides(one, (t, _) => relaxed(t - 2.345) - relaxed(t - 1.234), options)

  two = solve_fractional(
    0.5,
    [0.0],
    (t, y) => one_if(1.234 <= t < 2.345 or 6.05 <= t < 7.0) - y,
    10.0,
    Options { switches: [1.234, 2.345, 6.05, 7.0] },
  )

  expect two.values[..=60] == one.values[..=60]
  expect two.switches[..2].map(each => each.after) == one.switches.map(each => each.after)
}

test "so is an injection, which leaves y with the kernel's own singularity" {
  (end, intervals) = each((3.531, 100), (3.530_001, 100), (3.530_001, 10_000))
  (rate, options) = (1.0 / (end - 3.53), Options { intervals, switches: [3.53, end] })
  solution =
    solve_fractional(0.5, [0.0], (t, y) => rate * one_if(3.53 <= t < end) - y, 10.0, options)
  expect_right_on_both_sides(
    solution,
    (t, _) => rate * (relaxed(t - end) - relaxed(t - 3.53)),
    options,
  )
}

test "a jump in the forcing relaxes, even just before a returned time" {
  drop = each(pi, 2.9999)
  options = Options { switches: [drop] }
  solution = solve(
    t => if t <= drop { 1.0 } else { 0.25 },
    age => 1.0 / (pi * age).sqrt(),
    (_, y) => -y,
    10.0,
    options,
  )

  expect_right_on_both_sides(
    solution,
    (t, is_after) => relaxed(t) - 0.75 * relaxed(t - drop) * one_if(t > drop or is_after),
    options,
  )

  if drop == pi {
    expect_near(solution.switches[0].before, 0.282_059_2)
    expect_near(solution.switches[0].after, -0.467_940_8)
    expect_near(solution.values[32], -0.302_464_1)
    expect_near(solution.values[100], 0.018_845_9)
  } else {
    expect_near(solution.values[30], -0.454_270_3)
  }
}

test "a thousand pulses are each counted" {
  switches = List.filled_by(2000, at => F64(at / 2) + 0.1 * F64(at % 2))
  solution = creep(t => one_if(t < 1000.0 and t - t.floor() < 0.1), 1000.0, Options { switches })
  expect solution.switches.map(one => one.time) == switches
  expect solution.values[0] == 1.0 and solution.switches[0].before == 1.0
  expect_near(solution.switches[20].before, 0.040_360_1)
  expect_near(solution.switches[20].after, 1.040_360_1)
  expect_near(solution.switches[1999].before, 1.403_323_7)
  expect_near(solution.switches[1999].after, 0.403_323_7)
  expect_near(solution.values[100], 0.237_773_8)
}

test "a switch lifts an empty tank off the edge" {
  solution = solve_fractional(1.0, [1.0], (t, y) => one_if(t > 3.37) - y.sqrt(), 10.0, Options {
    switches: [3.37],
  })

  expect_near(solution.switches[0].before, 0.0)
  expect solution.switches[0].after == solution.switches[0].before
  expect_near(solution.values[40], 0.358_966_3)
  expect_near(solution.values[100], 0.973_085_8)
}

test "one that throws y beyond the edge leaves no solution" {
  _ = solve(t => if t <= 0.777 { 1.0 } else { -1.0 }, _ => 1.0, (_, y) => -y.sqrt(), 10.0, Options {
    switches: [0.777],
  }) catch reason {
    expect reason == :no_solution(0.777)
    return
  }

  expect false
}
