// What has to hold for any list of switches.

import random
import volterra { Options, Problem, Solution, solve, solve_fractional }
import ./equations { Forcing, Kernel, Response, expect_right_on_both_sides, odd_end }

// A load of `size / width` that's on for a while.
data Pulse { on: F64, off: F64, size: F64 }

fn Pulse.at(self, t: F64) -> F64 {
  if @on < t < @off { @size / (@off - @on) } else { 0.0 }
}

// Each lasts from 1 down to 1e-12. It begins anywhere, or it begins or ends at a returned time, or
// from 0.1 down to 1e-12 away from one.
fn pulses_of(seed: u32) -> List<Pulse> {
  var rng = random.new(seed)
  List.filled_by(1 + rng.below(4), _ => {
    width = 0.1.pow(12.0 * rng.float())
    near = F64(2 + rng.below(8)) + F64(rng.below(3) - 1) * 0.1.powi(1 + rng.below(12))
    on = [8.0 * rng.float(), near, near - width][rng.below(3)]
    Pulse { on, off: on + width, size: 2.0 * rng.float() - 0.5 }
  })
}

fn options_for(pulses: [Pulse]) -> Options {
  Options {
    intervals: 10,
    absolute_tolerance: 1e-4,
    relative_tolerance: 1e-4,
    max_steps: 50_000,
    switches: pulses.flat_map(pulse => [pulse.off, pulse.on]),
  }
}

// Linear equations, whose response is the load less `pull` times y.
table Linear | pull: F64 {
  creep      | 0.0
  window     | 0.0
  clearance  | 0.8
  diffusion  | 1.0
}

fn Linear.kernel(self, age: F64) -> F64 {
  match self {
    :creep => 0.3 * age.pow(-0.7)
    :window => if age < 1.5 { 1.0 } else { 0.25 }
    :clearance => 1.0
    :diffusion => 1.0 / (0.5.gamma() * age.sqrt())
  }
}

// What's left at time t of a pulse's first `width`, for a load of 1, if that part is `age` old.
// It's written so that a brief pulse loses no digits.
fn Linear.left(self, age: F64, width: F64) -> F64 {
  match self {
    :creep => -(age + width).pow(0.3) * (0.3 * (-width / (age + width)).log1p()).expm1()
    :window => 0.25 * width + 0.75 * (1.5 - age).clamp(0.0, width)
    :clearance => -(-0.8 * age).exp() * (-0.8 * width).expm1() / 0.8
    :diffusion => {
      (young, older) = (age.sqrt(), (age + width).sqrt())
      if width > 1e-6 { return relaxed(young) - relaxed(older) }

      middle = (young + older) / 2.0
      (2.0 / 0.5.gamma() - 2.0 * middle * relaxed(middle)) * width / (young + older)
    }
  }
}

fn relaxed(root: F64) -> F64 { (root * root).exp() * root.erfc() }

fn Linear.exact(self, pulses: [Pulse], t: F64) -> F64 {
  pulses.sum(pulse => if t <= pulse.on {
    0.0
  } else {
    pulse.size / (pulse.off - pulse.on)
      * @left(max(t - pulse.off, 0.0), min(t, pulse.off) - pulse.on)
  })
}

test "listed pulses give the right answer, however brief and however close to a returned time" (
  linear: Linear,
  seed: u32,
) {
  pulses = pulses_of(seed)
  options = options_for(pulses)
  solution = solve(
    _ => 0.0,
    age => linear.kernel(age),
    (t, y) => pulses.sum(pulse => pulse.at(t)) - linear.pull * y,
    10.0,
    options,
  )

  expect_right_on_both_sides(solution, (t, _) => linear.exact(pulses, t), options)
}

test "so do readings inside them and just after them" (linear: Linear, seed: u32) {
  var rng = random.new(seed)
  pulses = pulses_of(seed)
  readings = pulses.flat_map(
    pulse => [0.1 + 0.8 * rng.float(), 1.1 + rng.float(), 5.0].map(widths => {
      min(pulse.on + widths * (pulse.off - pulse.on), 10.0)
    })
  )

  options = Options { ..options_for(pulses), readings }
  solution = solve(
    _ => 0.0,
    age => linear.kernel(age),
    (t, y) => pulses.sum(pulse => pulse.at(t)) - linear.pull * y,
    10.0,
    options,
  )

  expect_right_on_both_sides(solution, (t, _) => linear.exact(pulses, t), options)
}

// y' = rate · (1 - y) while it lasts, so no pass may take it in one step.
test "a brief pulse that acts on y itself is followed through" (seed: u32) {
  pulse = pulses_of(seed)[0]
  options = options_for([pulse])
  solution = solve_fractional(1.0, [0.0], (t, y) => 3.0 * pulse.at(t) * (1.0 - y), 10.0, options)
  expect_right_on_both_sides(
    solution,
    (t, _) => -(
      -3.0 * pulse.size * ((t - pulse.on) / (pulse.off - pulse.on)).clamp(0.0, 1.0)
    ).expm1(),
    options,
  )
}

// The widths are less than a step of the first pass, exactly one, and two.
test "a ramp that's S-shaped isn't taken for a straight one" {
  (start, width) = (each(0.0, 3.5, 3.53), each(1e-3, 0.025, 0.05))
  solution = solve(
    _ => 0.0,
    age => 1.0 / age.sqrt(),
    (t, _) => {
      share = ((t - start) / width).clamp(0.0, 1.0)
      share * share * (3.0 - 2.0 * share)
    },
    10.0,
    Options { switches: [start, start + width] },
  )

  expect solution.switches[1].before.is_near(48.0 / 35.0 * width.sqrt(), 3e-6)
}

test "a huge pulse in the forcing leaves none of its rounding in the value after it" {
  pulse = Pulse { on: 3.53, off: 3.53 + 1e-12, size: 1.0 }
  solution = solve(t => pulse.at(t), _ => 0.3, (t, _) => pulse.at(t), 10.0, Options {
    switches: [pulse.on, pulse.off],
  })

  expect solution.switches[1].after.is_near(0.3, 1e-9)
}

// The values that are settled, in order of time, up to `end`. Other failures return no values.
fn settled_before(
  end: F64,
  solving: fn() -> Solution fails Problem,
  options: Options,
) -> List<F64> {
  solution = solving() catch reason {
    :out_of_budget(best) = reason else return []
    best
  }

  var found = List.filled_by(
    solution.times.size,
    at => (solution.times[at], solution.values[at], solution.errors[at]),
  )
  for one in solution.switches {
    found.extend([(one.time, one.before, one.error), (one.time, one.after, one.error)])
  }

  var values = List<F64>()
  for (time, value, error) in found.sorted_by(one => one.0) {
    if not (time < end and error <= options.tolerance_at(value)) { break }
    values.push(value)
  }

  values
}

test "adding, moving or removing a later switch changes no bit of an earlier value" (
  forcing: Forcing,
  kernel: Kernel,
  response: Response,
  seed: u32,
) {
  var rng = random.new(seed)
  (parameter, cycles, early) = (rng.float(), [0.0, 300.0][rng.below(2)], odd_end * rng.float())
  returned = odd_end * F64(1 + rng.below(9)) / 10.0
  late = [
    odd_end * rng.float(),
    returned * (1.0 + 0.1.powi(1 + rng.below(12))),
    early + 1e-9,
  ][rng.below(3)]
  known = [0.7, early].first_items(rng.below(3))
  [without, sooner, later] = [100.0, late, late + 0.03 * rng.float()].map(added => {
    options = Options {
      intervals: 10,
      absolute_tolerance: 1e-3,
      min_steps: 40,
      max_steps: 700,
      switches: known + [added],
    }

    settled_before(
      late,
      () => solve(
        time => forcing.at(time)
          + 0.01 * (cycles * time).sin()
          + if time > added { 0.3 } else { 0.0 },
        age => kernel.at(parameter, age),
        (time, y) => response.at(time, y),
        odd_end,
        options,
      ),
      options,
    )
  }) else panic("there are three")

  for other in [sooner, later] {
    count = min(without.size, other.size)
    expect other[..count] == without[..count]
  }
}

test "listing times at which nothing happens is harmless" (kernel: Kernel, seed: u32) {
  var rng = random.new(seed)
  parameter = rng.float()
  switches = List.filled_by(1 + rng.below(5), _ => {
    odd_end * [rng.float(), F64(rng.below(11)) / 10.0, 0.5.powi(rng.below(1100))][rng.below(3)]
  })

  options = Options { intervals: 10, absolute_tolerance: 1e-3, min_steps: 40 }
  [plain, listed] = [options, Options { ..options, switches }].map(asked => {
    solve(t => t.cos(), age => kernel.at(parameter, age), (t, y) => t.sin() - y, odd_end, asked)
  }) else panic("there are two")

  for at, value in listed.values {
    expect value.is_near(plain.values[at], 3.0 * options.tolerance_at(value))
  }

  for one in listed.switches { expect one.before == one.after }
}

test "a jump may be a moment away from its switch, and is never asked about that moment" {
  (listed, shift) = (each(0.3, 0.345, 1.0), each(-1e-14, 0.0, 1e-14))
  solution = solve(
    t => {
      expect t <= 1.0 and not t.is_near(listed, 1e-14 * listed)
      if t < listed * (1.0 + shift) { 1.0 } else { 3.0 }
    },
    _ => 1.0,
    (t, _) => if t.is_near(listed, 1e-14 * listed) { F64.nan() } else { 0.0 },
    1.0,
    Options { switches: [listed] },
  )

  expect solution.steps == 800 and solution.switches.size == 1
  expect_right_on_both_sides(
    solution,
    (t, is_after) => if t > listed or (is_after and listed < 1.0) { 3.0 } else { 1.0 },
    Options {},
  )
}

test "a switch at time zero or at the end has only its inner side" {
  solution = solve(t => F64(Int(0.0 < t < 2.0)), _ => 1.0, (_, y) => -y, 2.0, Options {
    switches: [0.0, 2.0],
  })

  [first, last] = solution.switches else panic("there are two")
  expect [first.before, first.after, solution.values[0]] == [1.0; 3]
  expect [last.before, last.after] == [solution.values[100]; 2]
  expect last.after.is_near((-2.0).exp(), 1e-6)
}

test "the stretch after a jump takes about the steps that a start from zero does" {
  (order, start) = (each(0.5, 0.8), 1.2 + F64(each(0..16)) / 151.0)
  [from_zero, switched] = [0.0, start].map(on => {
    options = Options { absolute_tolerance: 1e-5, switches: [on] }
    solve_fractional(order, [0.0], (t, y) => F64(Int(t > on)) - y, 10.0, options).steps
  }) else panic("there are two")

  expect switched <= 4 * from_zero
}

test "if the budget runs out, the shortfall may show at a switch alone" {
  pulse = Pulse { on: 9.95, off: 9.951, size: 1.0 }
  options = Options { max_steps: 3200, switches: [pulse.on, pulse.off] }

  // The memory is over before the next returned time.
  _ = solve(
    _ => 0.0,
    age => (-1000.0 * age).exp(),
    (t, y) => pulse.at(t) * (1.0 - y),
    10.0,
    options,
  ) catch :out_of_budget(best) {
    expect best.steps == 3200 and best.errors.all(error => error <= 1e-6)
    expect best.switches[1].after.is_near(0.5 - 0.5 * (-2.0).exp(), best.switches[1].error)
    expect 1e-5 < best.switches[1].error < 0.1
    return
  }

  expect false
}

// The tank is empty from time 2, and then the forcing jumps at time 3.37.
fn jolted_tank(jump: F64) -> Solution fails Problem {
  solve(t => if t < 3.37 { 1.0 } else { 1.0 + jump }, _ => 1.0, (_, y) => -y.sqrt(), 4.0, Options {
    absolute_tolerance: 1e-4,
    max_steps: 13_000,
    switches: [3.37],
  })
}

test "a jump in the forcing lifts y off the edge, or may leave it there within the tolerance" {
  lifted = jolted_tank(1.0)
  expect lifted.switches[0].before == 0.0 and lifted.switches[0].after.is_near(1.0, 1e-4)
  expect lifted.values[100].is_near(0.685 * 0.685, 3e-4)
  expect jolted_tank(-0.5e-4).switches[0].after == 0.0
  expect jolted_tank(-1.5e-4) fails :no_solution(_)
}

test "a drive beyond the edge adds up across switches, and is blamed on when it began" {
  switches = List.filled_by(100, at => 2.5 + F64(at) / 47.0)
  options = Options { absolute_tolerance: 1e-4, max_steps: 4000, switches }
  _ = solve_fractional(
    1.0,
    [1.0],
    (t, y) => (if t > 2.5 { -1e-4 } else { 0.0 }) - y.sqrt(),
    5.0,
    options,
  ) catch :no_solution(time) {
    expect time.is_near(2.5, 0.01)
    return
  }

  expect false
}

test "an overshoot after a switch isn't taken for agreement" {
  solution = solve(
    t => if t < 33.31 { 1.0 } else { 2.0 },
    _ => 1.0,
    (_, y) => 100.0 * (y - y * y * y),
    100.0,
    Options { switches: [33.31] },
  )

  for value in solution.values { expect value.is_near(1.0, 6e-6) }
}

test "a forcing that isn't finite after a switch is reported" {
  expect solve(t => if t < 0.5 { 1.0 } else { F64.nan() }, _ => 1.0, (_, y) => y, 1.0, Options {
    switches: [each(0.25, 0.4999, 0.5)],
  }) fails :forcing_not_finite(_)
}
