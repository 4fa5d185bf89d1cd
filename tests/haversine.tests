// Smooth cycles that are at a peak or a trough at the returned times. Two passes can then draw the
// very same zigzag through them.

import math { pi, tau }
import random
import volterra { Options, Problem, Solution, solve, solve_fractional }
import ./equations { expect_right, expect_right_on_both_sides, expect_right_or_failure }

fn haversine(t: F64) -> F64 { (1.0 - (tau * t).cos()) / 2.0 }

fn within(tolerance: F64) -> Options {
  Options { absolute_tolerance: tolerance, relative_tolerance: tolerance }
}

// The integral of age^(order - 1) · cos(2π age) up to a whole time, by its asymptotic series.
fn power_cosine(order: F64, t: F64) -> F64 {
  if t == 0.0 { return 0.0 }

  var total = order.gamma() * tau.pow(-order) * (pi * order / 2.0).cos()
  var term = (order - 1.0) * t.pow(order - 2.0) / (tau * tau)
  for next in 2..10 by 2 {
    total += term
    term *= -(order - F64(next)) * (order - F64(next + 1)) / (tau * t).powi(2)
  }

  total
}

test "a repeated-load creep test leaves the right strain" {
  (until, last) =
    each((1000.0, 1.247_091_9), (200.0, 0.740_090_7), (400.0, 0.928_907_6), (600.0, 1.058_991_3))
  solution = solve(haversine, age => 0.1 * age.pow(-0.7), (t, _) => haversine(t), until)
  expect_right(solution, t => 0.05 * (t.pow(0.3) / 0.3 - power_cosine(0.3, t)), Options {})
  expect solution.values[100].is_near(last, 3e-6)
  if until == 1000.0 { expect solution.values[1].is_near(0.255_772_9, 3e-6) }
}

test "400 cycles of a cosine aren't taken for a triangle wave" {
  solution = solve_fractional(0.5, [0.0], (t, _) => (tau * t).cos(), 400.0)
  expect_right(solution, t => power_cosine(0.5, t) / pi.sqrt(), Options {})
  expect solution.values[1].is_near(0.281_206_8, 3e-6)
  expect solution.values[100].is_near(0.282_093_9, 3e-6)
}

fn fading(age: F64) -> F64 { (-5.0 * age).exp() }

// What the fading kernel has kept of a haversine, after several whole cycles.
const kept = 0.1 - 2.5 / (25.0 + tau * tau)

test "a memory that's briefer than a step keeps the right share of the cycle" {
  (until, intervals) = each((1000.0, 100), (800.0, 10))
  options = Options { ..within(1e-5), intervals }
  solution = solve(_ => 0.0, fading, (t, _) => haversine(t), until, options)
  expect_right(solution, t => if t == 0.0 { 0.0 } else { kept }, options)
}

test "so it does up to a switch that turns the cycle off" {
  options = Options { ..within(1e-5), switches: [500.25] }
  solution =
    solve(_ => 0.0, fading, (t, _) => if t <= 500.25 { haversine(t) } else { 0.0 }, 1000.0, options)
  expect_right(solution, t => if 0.0 < t <= 500.0 { 0.061_227_3 } else { 0.0 }, options)
  [off] = solution.switches else panic("there's one switch")
  expect off.before.is_near(0.051_276_8, 3e-5) and off.after == off.before
}

test "if the budget can't follow a haversine, the errors show it" {
  options = Options { max_steps: 3200 }
  _ = solve(_ => 0.0, fading, (t, _) => haversine(t), 1000.0, options) catch e {
    expect e is :out_of_budget(best)
      and any at, error in best.errors { error > options.tolerance_at(best.values[at]) }
    return
  }

  expect false
}

test "a haversine that starts late is followed, and leaves the earlier values at zero" {
  options = each(within(1e-5), Options {})
  solution = solve(_ => 0.0, fading, (t, _) => haversine(max(t - 50.0, 0.0)), 1000.0, options)
  expect solution.values[..=5] == [0.0; 6]
  expect_right(solution, t => if t <= 50.0 { 0.0 } else { kept }, options)
}

test "a cosine with a third harmonic is followed" {
  options = within(1e-4)
  solution = solve(
    _ => 0.0,
    fading,
    (t, _) => (tau * t).cos() + 0.3 * (3.0 * tau * t).cos(),
    1000.0,
    options,
  )
  expect_right(solution, t => if t == 0.0 { 0.0 } else { 0.081_489_5 }, options)
}

// No pass within the budget could follow the larger counts.
test "whole cycles are still added up, however many there are" {
  until = each(200.0, 1000.0, 2600.0, 100_200.0, 1e6)
  solution = solve(_ => 0.0, _ => 1.0, (t, _) => haversine(t), until)
  expect_right(solution, t => t / 2.0, Options {})
}

// The load is a slow ramp and a cycle with one harmonic, which drive y' = load - (rate + pull) · y.
// The kernel forgets at that rate, and the response pulls y back. The load is scaled so that the
// cycle moves y by about as much whatever those two are.
data Rig { rate: F64, pull: F64, phase: F64, harmonic: F64, share: F64, ramp: F64 }

fn Rig.solve(self, until: F64, options: Options) -> Solution fails Problem {
  solve(
    _ => 0.0,
    age => (-@rate * age).exp(),
    (t, y) => {
      cycle = (tau * t + @phase).cos() + @share * (@harmonic * tau * t).cos()
      @scale() * (cycle + @ramp * t) - @pull * y
    },
    until,
    options,
  )
}

fn Rig.scale(self) -> F64 { tau + @rate + @pull }

fn Rig.exact(self, t: F64) -> F64 {
  decay = @rate + @pull
  ramp = @ramp * (t + (-decay * t).expm1() / decay) / decay
  @scale()
    * (driven(decay, tau, @phase, t) + @share * driven(decay, @harmonic * tau, 0.0, t) + ramp)
}

// The solution of y' = cos(speed · t + phase) - decay · y that starts from zero.
fn driven(decay: F64, speed: F64, phase: F64, t: F64) -> F64 {
  now = decay * (speed * t + phase).cos() + speed * (speed * t + phase).sin()
  start = decay * phase.cos() + speed * phase.sin()
  (now - start * (-decay * t).exp()) / (decay * decay + speed * speed)
}

table Recall | rate: F64 | pull: F64 {
  lasting    | 0.001     | 0.0
  slow       | 0.3       | 0.0
  brief      | 5.0       | 0.0
  fleeting   | 1000.0    | 0.0
  damped     | 0.0       | 1.0
  stiff      | 5.0       | 1000.0
}

type Quarters = Int where 1 <= it <= 40
type Doublings = Int where 0 <= it <= 12
type Harmonic = Int where 2 <= it <= 5
type Digits = Int where 2 <= it <= 6

// The first pass steps by a whole number of quarter cycles, or nearly. A value may be up to ten
// tolerances off where the cycle's effect is near the tolerance, as README.md says.
test "a smooth cycle gives the right answer or a failure, whatever its count, phase and memory" (
  recall: Recall,
  quarters: Quarters,
  doublings: Doublings,
  harmonic: Harmonic,
  digits: Digits,
  seed: u32,
) {
  var rng = random.new(seed)
  (intervals, first_steps) = [(1, 256), (10, 320), (100, 400), (1000, 1000)][rng.below(4)]
  cycles = (first_steps / 4 * quarters) << [0, doublings][rng.below(2)]
  until = F64(cycles) + [0.0, 0.0, 1.0, rng.float()][rng.below(4)]
  rig = Rig {
    rate: recall.rate,
    pull: recall.pull,
    phase: [0.0, pi, tau * rng.float()][rng.below(3)],
    harmonic: F64(harmonic),
    share: [0.0, 0.3, 0.003][rng.below(3)],
    ramp: F64(rng.below(2)) / until,
  }

  options = Options { ..within(0.1.powi(digits)), intervals, max_steps: 13_000 }
  expect_right_or_failure(() => rig.solve(until, options), t => rig.exact(t), options)
}

// The cycle runs for whole steps of the first pass or from anywhere to anywhere, and a few more
// switches are listed for nothing. It has the same allowance of ten tolerances.
test "so does one that runs between switches" (
  recall: Recall,
  quarters: Quarters,
  doublings: Doublings,
  digits: Digits,
  seed: u32,
) {
  var rng = random.new(seed)
  (intervals, first_steps) = [(1, 256), (10, 320), (100, 400), (1000, 1000)][rng.below(4)]
  until = F64((first_steps / 4 * quarters) << [0, doublings][rng.below(2)])
  switches = List.filled_by(2 + rng.below(4), _ => {
    until * [F64(rng.below(first_steps)) / F64(first_steps), rng.float()][rng.below(2)]
  })

  (on, off) = (min(switches[0], switches[1]), max(switches[0], switches[1]))
  (decay, phase) = (recall.rate + recall.pull, [0.0, tau * rng.float()][rng.below(2)])
  options = Options { ..within(0.1.powi(digits)), intervals, max_steps: 13_000, switches }
  solution = solve(
    _ => 0.0,
    age => (-recall.rate * age).exp(),
    (t, y) => (if on < t < off { (tau + decay) * (tau * t + phase).cos() } else { 0.0 })
      - recall.pull * y,
    until,
    options,
  ) catch :out_of_budget(_) | :missed_detail(_) {
    return
  }

  expect_right_on_both_sides(
    solution,
    (t, _) => (tau + decay) * driven(decay, tau, phase + tau * on, t.clamp(on, off) - on)
      * (-decay * max(t - off, 0.0)).exp(),
    options,
    tolerances: 10.0,
  )
}

// The steps just after the switch are short enough to follow the cycle, and the next ones aren't.
test "a cycle that begins shortly before a value isn't missed in the steps between" {
  (on, off, until, intervals) = each((645.961, 656.0, 2048.0, 1), (173.798, 365.7, 400.0, 100))
  options = Options { ..within(1e-3), intervals, switches: [on, off] }
  solution = solve(
    _ => 0.0,
    fading,
    (t, _) => if on < t < off { 11.0 * (tau * t).cos() } else { 0.0 },
    until,
    options,
  )
  expect_right_on_both_sides(
    solution,
    (t, _) => 11.0 * driven(5.0, tau, tau * on, t.clamp(on, off) - on) * fading(max(t - off, 0.0)),
    options,
  )
}

test "nor is one that fills a single step, and looks like a corner there" {
  (on, off) = (60_480.0, 61_440.0)
  options = Options { intervals: 1, switches: [on, off] }
  expect_right(
    solve(
      _ => 0.0,
      _ => 1.0,
      (t, _) => if on < t < off { (tau * t).cos() } else { 0.0 },
      245_760.0,
      options,
    ),
    _ => 0.0,
    options,
  )
}

// The returned times are at peaks. Each reading is anywhere, at the end of a step or beside one.
test "a smooth cycle gives the right readings or a failure" (
  recall: Recall,
  digits: Digits,
  seed: u32,
) {
  var rng = random.new(seed)
  until = F64(10 + 10 * rng.below(10.pow(1 + rng.below(5))))
  readings = List.filled_by(1 + rng.below(3), _ => {
    step = until * F64(1 + rng.below(319)) / 320.0
    [until * rng.float(), step, step + (rng.float() - 0.3) * 0.1.powi(2 + rng.below(6))][rng.below(
      3
    )]
  })

  rig = Rig {
    rate: recall.rate,
    pull: recall.pull,
    phase: 0.0,
    harmonic: 2.0,
    share: 0.0,
    ramp: 0.0,
  }

  options = Options { ..within(0.1.powi(digits)), intervals: 10, max_steps: 6000, readings }
  expect_right_or_failure(() => rig.solve(until, options), t => rig.exact(t), options)
}

// The cycle is at a peak at the returned times, where even the first passes get it right. It's at
// another phase at the end of the step that comes just before this time.
test "what one step misses of a cycle isn't passed on to a value just after it" {
  (rate, pull, until, intervals, time) = each(
    (5.0, 1000.0, 523_623.0, 1, 110_451.726_562_547_45),
    (1000.0, 0.0, 944_879.0, 1, 797_241.656_251_131_6),
    (1e4, 0.0, 392_500.0, 100, 295_356.250_000_487_1),
  )

  rig = Rig { rate, pull, phase: 0.0, harmonic: 2.0, share: 0.0, ramp: 0.0 }
  plain = Options { ..within(1e-5), intervals, max_steps: 13_000 }
  options = each(Options { ..plain, readings: [time] }, Options { ..plain, switches: [time] })
  expect_right_or_failure(() => rig.solve(until, options), t => rig.exact(t), options)
}

test "a burst of whole cycles is followed, however brief it is" {
  (cycles, width) = (each(1.0, 2.0, 4.0, 16.0), each(0.01, 1e-7))
  options = Options { ..within(1e-4), switches: [3.53, 3.53 + width] }
  solution = solve(
    _ => 0.0,
    _ => 2.0 / width,
    (t, _) => haversine(cycles * ((t - 3.53) / width).clamp(0.0, 1.0)),
    10.0,
    options,
  )

  expect_right_on_both_sides(solution, (t, _) => if t > 3.53 { 1.0 } else { 0.0 }, options)
}

test "a smooth cycle that the budget can follow is solved" {
  (recall, phase) = (each(Recall.slow, Recall.brief, Recall.damped), each(0.0, 1.0))
  (until, intervals) = each((200.0, 100), (600.0, 100), (800.0, 100), (160.0, 10), (320.0, 10))
  rig = Rig { rate: recall.rate, pull: recall.pull, phase, harmonic: 3.0, share: 0.3, ramp: 1e-3 }
  options = Options { ..within(1e-2), intervals }
  expect_right(rig.solve(until, options), t => rig.exact(t), options)
}

test "a cycle that y keeps up with is solved, though no pass could follow it" {
  (rate, pull) = each((1e5, 0.0), (5.0, 1e6))
  rig = Rig { rate, pull, phase: 0.0, harmonic: 3.0, share: 0.0, ramp: 0.0 }
  options = within(1e-4)
  expect_right(rig.solve(each(1e6, 5e6), options), t => rig.exact(t), options)
}

// The square of a sine is a haversine, and the kernel is so faint that y is nearly the forcing.
test "a cycle that the response makes from the forcing is followed" {
  solution = solve(t => (pi * t).sin(), age => 1e-4 * fading(age), (_, y) => y * y, 1000.0)
  expect_right(solution, t => if t == 0.0 { 0.0 } else { 1e-4 * kept }, Options {})
}

type Tenths = Int where 1 <= it <= 9

test "a haversine that starts later changes no bit of an earlier value" (delay: Tenths) {
  (start, options) = (100.0 * F64(delay), within(1e-2))
  [calm, shaken] = [0.0, 1.0].map(
    size => solve(
      _ => 0.0,
      fading,
      (t, _) => (t / 300.0).sin() + size * haversine(max(t - start, 0.0)),
      1000.0,
      options,
    )
  ) else panic("there are two")

  expect shaken.values[..=10 * delay] == calm.values[..=10 * delay]
  expect shaken.values[100].is_near(calm.values[100] + kept, 3e-2)
}
