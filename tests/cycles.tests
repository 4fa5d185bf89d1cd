// Cyclic loads, whose cycles the first passes may step right over.

import math { tau }
import volterra { Options, solve, solve_fractional }
import ./equations { expect_right, expect_right_or_failure }

const loose = Options { absolute_tolerance: 1e-4, relative_tolerance: 1e-4 }

test "400 cycles of a response aren't taken for nothing" {
  solution = solve_fractional(0.5, [0.0], (t, _) => (tau * t).sin(), 400.0)
  expect solution.values[1].is_near(-0.237_250_6, 3e-6)
  expect solution.values[100].is_near(-0.277_605_1, 3e-6)
}

// The solution for a forcing of sin(rate · t), a kernel of 1 and a response of -y.
fn damped(rate: F64, t: F64) -> F64 {
  rate * (rate * (rate * t).sin() + (rate * t).cos() - (-t).exp()) / (1.0 + rate * rate)
}

test "nor are thousands of cycles of a forcing" {
  solution = solve(t => (tau * t).sin(), _ => 1.0, (_, y) => -y, each(3200.0, 3600.0), loose)
  expect_right(solution, t => damped(tau, t), loose)
}

test "if the budget can't follow the cycles, the errors show it" {
  options = Options { ..loose, max_steps: 800 }
  until = each(3200.0, 3600.0)
  _ = solve(t => (tau * t).sin(), _ => 1.0, (_, y) => -y, until, options) catch e {
    expect e is :out_of_budget(best)
      and every at in 1..=100 { best.errors[at] > options.tolerance_at(best.values[at]) }
    return
  }

  expect false
}

test "a cosine isn't taken for a constant" {
  solution = solve(_ => 0.0, _ => 1.0, (t, _) => (50.0 * tau * t).cos(), 16.0)
  expect_right(solution, _ => 0.0, Options {})
}

test "801 cycles aren't taken for one" {
  solution = solve(_ => 0.0, _ => 1.0, (t, _) => (tau * t).sin(), 801.0, loose)
  expect_right(solution, t => (1.0 - (tau * t).cos()) / tau, loose)
}

// Each has a cycle of 1, and a parameter from 0 to 1.
type Wave = sine | rectified | sawtooth | pulses

fn Wave.at(self, parameter: F64, t: F64) -> F64 {
  phase = t - t.floor()
  match self {
    :sine => (tau * (phase + parameter)).sin()
    :rectified => (tau * phase).sin().abs()
    :sawtooth => (phase + parameter).floor_mod(1.0)
    :pulses => if 0.1 <= phase < 0.35 + parameter / 2.0 { 1.0 } else { 0.0 }
  }
}

fn Wave.integral(self, parameter: F64, t: F64) -> F64 {
  phase = t - t.floor()
  match self {
    :sine => ((tau * parameter).cos() - (tau * (phase + parameter)).cos()) / tau
    :rectified => (2.0 * (2.0 * t).floor() + 1.0 - (tau * phase.floor_mod(0.5)).cos()) / tau
    :sawtooth => {
      end = t + parameter
      (end.floor() + end.floor_mod(1.0).powi(2) - parameter * parameter) / 2.0
    }

    :pulses => {
      width = 0.25 + parameter / 2.0
      t.floor() * width + (phase - 0.1).clamp(0.0, width)
    }
  }
}

type Twentieths = Int where 0 <= it <= 19
type Hundreds = Int where 1 <= it <= 40
type Doublings = Int where 0 <= it <= 8
type Extra = Int where -2 <= it <= 2
type Digits = Int where 2 <= it <= 5
type Tenths = Int where 0 <= it <= 9

// The load begins after some tenths of the run. As a forcing, it's integrated by a response of y,
// against a kernel so faint that y is only the load and its integral.
test "a steady cycle is integrated rightly or not at all, however round its numbers" (
  wave: Wave,
  place: u8,
  hundreds: Hundreds,
  doublings: Doublings,
  extra: Extra,
  delay: Tenths,
  digits: Digits,
  is_forcing: Bool,
) {
  (parameter, cycles) = (F64(place) / 256.0, F64(100 * (hundreds << doublings) + extra))
  (start, gain) = (F64(delay) / 10.0, 1e-7)
  options = Options {
    intervals: [10, 100, 1000][place % 3],
    absolute_tolerance: gain * 0.1.powi(digits),
    relative_tolerance: 0.0,
    max_steps: 13_000,
  }

  expect_right_or_failure(
    () => solve(
      t => if is_forcing and t > start { wave.at(parameter, cycles * (t - start)) } else { 0.0 },
      _ => gain,
      (t, y) => if is_forcing or t <= start { y } else { wave.at(parameter, cycles * (t - start)) },
      1.0,
      options,
    ),
    t => if t <= start {
      0.0
    } else {
      gain * wave.integral(parameter, cycles * (t - start)) / cycles
        + if is_forcing { wave.at(parameter, cycles * (t - start)) } else { 0.0 }
    },
    options,
  )
}

type Multiple = Int where 1 <= it <= 6

test "a sine that the budget can follow is solved" (
  multiple: Multiple,
  extra: Extra,
  phase: Tenths,
) {
  (parameter, until) = (F64(phase) / 10.0, F64(400 * multiple + extra))
  options = Options { intervals: if phase % 3 == 0 { 1 } else { 100 }, absolute_tolerance: 3e-2 }
  solution = solve(_ => 0.0, _ => 1.0, (t, _) => Wave.sine.at(parameter, t), until, options)
  expect_right(solution, t => Wave.sine.integral(parameter, t), options)
}

// The steps of two passes can fall in the same share of each pulse, however short they are.
test "a train of pulses isn't given the wrong width" (width: Twentieths) {
  (cycles, parameter) = (each(20.0, 50.0, 100.0, 400.0), F64(width) / 19.0)
  options = Options { intervals: 10, absolute_tolerance: 1e-3, max_steps: 21_000 }
  expect_right_or_failure(
    () => solve(_ => 0.0, _ => 1.0, (t, _) => Wave.pulses.at(parameter, cycles * t), 1.0, options),
    t => Wave.pulses.integral(parameter, cycles * t) / cycles,
    options,
  )
}

// Every pass up to 25,600 steps lands on the same five places in the cycle.
test "nor is a triangle wave given the wrong mean" {
  options = Options { absolute_tolerance: 1e-5 }
  solution =
    solve(_ => 0.0, _ => 1.0, (t, _) => ((5120.0 * t).floor_mod(1.0) - 0.5).abs(), 1.0, options)
  expect solution.values[100].is_near(0.25, 3e-5)
}

test "a faint cycle counts if the equation magnifies it" {
  rate = 80.0 * tau
  expect_right_or_failure(
    () => solve_fractional(1.0, [0.0], (t, y) => y + 1e-8 * (rate * t).cos(), 10.0),
    t => 1e-8 * (t.exp() + rate * (rate * t).sin() - (rate * t).cos()) / (1.0 + rate * rate),
    Options {},
  )
}

test "a cycle that begins later is followed, and changes no bit of an earlier value" (
  delay: Tenths,
) {
  (start, options) = (80.0 * F64(delay), Options { absolute_tolerance: 1e-2 })
  [calm, shaken] = [0.0, 1.0].map(
    size => solve(
      _ => 0.0,
      _ => 1.0,
      (t, _) => t / 1e4 + size * (tau * max(t - start, 0.0)).sin().powi(2),
      800.0,
      options,
    )
  ) else panic("there are two")

  expect shaken.values[..=10 * delay] == calm.values[..=10 * delay]
  expect_right(shaken, t => t * t / 2e4 + max(t - start, 0.0) / 2.0, options)
}

test "a cycle that's too faint to matter changes nothing" {
  size = each(1e-14, 1e-9)
  solution = solve(t => 1.0 + size * (800.0 * tau * t).sin(), _ => 1.0, (_, y) => -y, 1.0)
  expect solution.steps == 800
}
