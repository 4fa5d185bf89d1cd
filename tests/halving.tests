// Tests of when the halving stops, and of what it promises.

import volterra { Options, Problem, Solution, solve }

fn decay(options: Options) -> Solution fails Problem {
  solve(forcing: _ => 1.0, kernel: _ => 1.0, response: (_, y) => -y, until: 2.0, options: options)
}

fn worst(errors: [F64]) -> F64 { errors.max() else panic("a solution has values") }

test "the halving stops as soon as two solutions agree" {
  tolerance = each(1e-3, 1e-5, 1e-8)
  options = Options {
    intervals: 4,
    min_steps: 4,
    absolute_tolerance: tolerance,
    relative_tolerance: 0.0,
  }

  solution = decay(options)
  expect solution.times == [0.0, 0.5, 1.0, 1.5, 2.0]
  expect worst(solution.errors) <= tolerance
  for at, time in solution.times {
    expect solution.values[at].is_near((-time).exp(), solution.errors[at])
  }

  expect decay(Options { ..options, max_steps: solution.steps }) == solution
  expect decay(Options { ..options, max_steps: solution.steps - 1 }) fails :out_of_budget(_)
}

test "a relative tolerance follows the solution's size" {
  size = each(1e-100, 1e100)
  solution = solve(_ => size, _ => 1.0, (_, y) => y, 2.0, Options { absolute_tolerance: 0.0 })
  for at, time in solution.times {
    expect (solution.values[at] / size / time.exp()).is_near(1.0, 1e-6)
  }
}

test "when the budget runs out, the failure holds the best solution so far" {
  _ = decay(Options {
    absolute_tolerance: 1e-12,
    relative_tolerance: 0.0,
    max_steps: 3000,
  }) catch :out_of_budget(best) {
    expect best.steps == 1600 and best.values.size == 101
    expect 1e-12 < worst(best.errors) < 1e-6
    for at, time in best.times {
      expect best.values[at].is_near((-time).exp(), best.errors[at])
    }

    return
  }

  expect false
}

test "later forcing doesn't change an earlier value, even if it takes more halvings" {
  options = Options { absolute_tolerance: 1e-4 }
  calm = solve(t => t, age => age.pow(-0.5), (_, y) => -y, 1.0, options)
  shaken = solve(
    t => if t <= 0.5 { t } else { t + (200.0 * (t - 0.5)).sin() },
    age => age.pow(-0.5),
    (_, y) => -y,
    1.0,
    options,
  )
  expect shaken.steps > calm.steps
  expect shaken.values[..=50] == calm.values[..=50]
}

fn jolt(t: F64) -> F64 { t + 1000.0 * max(t - 0.995, 0.0) }

// Above 5, this is so steep that a long step has no solution.
fn runaway(_time: F64, y: F64) -> F64 { y + 2000.0 * max(y - 5.0, 0.0) }

test "later forcing doesn't change an earlier value, even if it stops the first passes" {
  expect volterra.solve_with_steps(jolt, _ => 1.0, runaway, 1.0, each(400, 800)) fails :no_solution(
    _
  )

  options = Options { absolute_tolerance: 1e-2, relative_tolerance: 0.1 }
  calm = solve(t => t, _ => 1.0, runaway, 1.0, options)
  expect solve(jolt, _ => 1.0, runaway, 1.0, options).values[..100] == calm.values[..100]
}

test "what no shorter step can mend is reported at once" {
  expect solve(t => 1.0 / (t - 0.5), _ => 1.0, (_, y) => y, 1.0) fails :forcing_not_finite(_)
  expect solve(_ => 0.0, _ => 1.0, (_, y) => 1.0 / y, 1.0) fails :no_solution(_)
  expect solve(_ => 1.0, age => (0.5 - age).sqrt(), (_, y) => y, 1.0) fails :kernel_not_finite(_)
}

test "a step that's too long for the equation or the kernel is halved" {
  growth = solve(_ => 1.0, _ => 1.0, (_, y) => y, 10.0, Options {
    intervals: 1,
    min_steps: 1,
    relative_tolerance: 1e-3,
  })

  expect (growth.values[1] / 10.0.exp()).is_near(1.0, 1e-3)

  expect volterra.solve_with_steps(
    _ => 0.0,
    age => age.cos(),
    (_, _) => 1.0,
    12_000.0,
    4096,
  ) fails :kernel_too_rough(_)
  swings = solve(_ => 0.0, age => age.cos(), (_, _) => 1.0, 12_000.0, Options {
    intervals: 1,
    min_steps: 4096,
  })

  expect swings.values[1].is_near(12_000.0.sin(), 1e-8)
}

test "a value that only one pass found isn't agreed, even if the tolerance overflows" {
  // One step has no solution, and two have.
  solution = solve(_ => 1.0, _ => 1.0, (_, y) => y, 3.0, Options {
    intervals: 1,
    min_steps: 1,
    relative_tolerance: 1e308,
  })

  expect solution.steps == 4 and solution.errors[1].is_finite()
}

test "a blow-up is reported with its time" {
  _ = solve(_ => 1.0, _ => 1.0, (_, y) => y * y * y, 2.0, Options {
    max_steps: 4000,
  }) catch :no_solution(time) {
    expect time.is_near(0.5, 0.005)
    return
  }

  expect false
}

test "a stiff zigzag isn't taken for agreement" {
  expect solve(_ => 1.0, _ => 1.0, (_, y) => -1e16 * y, 1.0, Options {
    max_steps: 4000,
  }) fails :out_of_budget(_)
}

// It has a pulse that falls between the steps of the first two passes, and later it swings so fast
// that shorter steps are needed.
fn hidden_pulse(t: F64) -> F64 {
  (-((t - 0.100_625) / 1e-4).powi(2)).exp() + (300.0 * max(t - 0.9, 0.0)).sin()
}

test "an agreement that a later pass disproves isn't returned" {
  expect solve(hidden_pulse, _ => 1.0, (_, y) => -y, 1.0) fails :missed_detail(_)
  solution = solve(hidden_pulse, _ => 1.0, (_, y) => -y, 1.0, Options { min_steps: 10_000 })
  expect solution.values[50].is_near(-1.772_453_85e-4 * (0.100_625 - 0.5).exp(), 1e-8)
}

test "a kernel that's too singular is refused before the equation is touched" {
  power = each(-1.0, -1.5, -3.0)
  expect solve(
    _ => panic("forcing"),
    age => age.pow(power),
    (_, _) => panic("response"),
    1.0,
  ) fails :too_singular
}

test "a pass goes no further than it's needed" {
  var late_calls = 0
  solution = solve(
    t => {
      late_calls += Int(t > 5.0)
      1.0
    },
    age => age.pow(-0.5),
    (_, y) => -y,
    10.0,
    Options { absolute_tolerance: 1e-5 },
  )

  // Only the first pass and the last two get past the slow start. Looking for cycles takes 8 calls
  // in each of the 50 late sections.
  expect solution.steps >= 6400 and late_calls <= solution.steps * 3 / 4 + 400 + 8 * 50
}

test "a bad forcing is reported where the first pass to have that time would meet it" {
  // The second pass's first bad time is 9.0125, and later passes have earlier ones.
  _ = solve(
    t => if 9.001 < t < 9.02 { F64.nan() } else { 1.0 },
    age => age.pow(-0.5),
    (_, y) => -y,
    10.0,
  ) catch e {
    expect e is :forcing_not_finite(time) and time == 9.0125
    return
  }

  expect false
}
