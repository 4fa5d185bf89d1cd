// What has to hold for any list of readings.

import random
import volterra { Options, Problem, Reading, Solution, solve, solve_fractional }
import ./equations { Forcing, Kernel, Response, expect_right, odd_end }

// Each is anywhere, very early, at or beside a returned time or a step, or a repeat.
fn readings_of(seed: u32, until: F64) -> List<F64> {
  var rng = random.new(seed), readings = List<F64>()
  for _ in 0..=rng.below(8) {
    beside = 1.0 + F64(rng.below(3) - 1) * 0.1.powi(1 + rng.below(16))
    time = [
      until * rng.float(),
      until * 0.5.powi(rng.below(60)),
      until * F64(rng.below(11)) / 10.0 * beside,
      until * F64(rng.below(321)) / 320.0 * beside,
      (readings.first() else 0.0) * beside,
    ][rng.below(5)]
    readings.push(min(time, until))
  }

  readings
}

test "the entries line up with the list, and each is right" (seed: u32) {
  readings = readings_of(seed, 10.0)
  options = Options { intervals: 10, absolute_tolerance: 1e-4, readings }
  solution = solve_fractional(0.5, [1.0], (_, y) => -y, 10.0, options)
  expect solution.readings.map(one => one.time) == readings
  expect_right(solution, t => t.exp() * t.sqrt().erfc(), options)
  for one in solution.readings {
    expect solution.readings.all(other => other.time != one.time or other == one)
  }

  reversed = Options { ..options, readings: readings.reversed() }
  expect solve_fractional(0.5, [1.0], (_, y) => -y, 10.0, reversed)
    == Solution { ..solution, readings: solution.readings.reversed() }
}

test "a time keeps its very bits, even at the bottom of the floats" {
  readings = [-0.0, 5e-324, 0.0, 1e-300]
  solution = solve_fractional(0.5, [1.0], (_, y) => -y, 1.0, Options { readings })
  expect solution.readings.map(one => one.time.bits()) == readings.map(time => time.bits())
  expect_right(solution, t => t.exp() * t.sqrt().erfc(), Options {})
}

// The forcing jumps at time zero, at a returned time, between two and at the end.
fn staircase(options: Options) -> Solution fails Problem {
  solve(
    t => F64([0.0, 3.0, 4.56, 10.0].count(jump => t >= jump and t > 0.0)),
    age => 0.3 / age.sqrt(),
    (_, y) => -y,
    10.0,
    Options { ..options, absolute_tolerance: 1e-3, switches: [0.0, 3.0, 4.56, 10.0] },
  )
}

test "readings at returned times and switches change nothing else" {
  near = 1.0 + each(-1e-14, 0.0, 1e-14)
  plain = staircase(Options {})
  read = staircase(Options { readings: [0.0, 3.0, 7.7, 10.0, 4.56].map(time => time * near) })
  expect Solution { ..read, readings: [] } == plain
  for number, at in [0, 30, 77, 100] {
    expect read.readings[number].value == plain.values[at]
    expect read.readings[number].error == plain.errors[at]
  }

  expect read.readings[0].value == 1.0 and read.readings[1].value == plain.switches[1].before
  expect read.readings[4].value == plain.switches[2].before
  expect 0.0 < read.readings[4].error <= plain.switches[2].error
}

test "a reading that's just clear of a switch has the value on its own side" {
  read = staircase(Options { readings: [4.56 * (1.0 + 2e-14), 4.56 * (1.0 - 2e-14)] })
  expect read.switches.map(one => one.time) == [0.0, 3.0, 4.56, 10.0]
  expect read.readings[0].value.is_near(read.switches[2].after, 1e-3)
  expect read.readings[1].value.is_near(read.switches[2].before, 1e-3)
}

// The values that are settled before `end`. Other failures return no values.
fn settled_before(
  end: F64,
  solving: fn() -> Solution fails Problem,
  options: Options,
) -> List<F64> {
  solution = solving() catch reason {
    :out_of_budget(best) = reason else return []
    best
  }

  found = solution.readings + List.filled_by(solution.times.size, at => Reading {
    time: solution.times[at],
    value: solution.values[at],
    error: solution.errors[at],
  })

  var values = List<F64>()
  for one in found.sorted_by(one => one.time) {
    if not (one.time < end * (1.0 - 2e-14) and one.error <= options.tolerance_at(one.value)) {
      break
    }

    values.push(one.value)
  }

  values
}

test "a later reading, switch or jump changes no bit of an earlier reading or value" (
  forcing: Forcing,
  kernel: Kernel,
  response: Response,
  seed: u32,
) {
  var rng = random.new(seed)
  (parameter, cycles) = (rng.float(), [0.0, 300.0][rng.below(2)])
  readings = readings_of(seed, odd_end)
  late = min(readings[0] * (1.0 + 0.1.powi(rng.below(13))) + 1e-9, odd_end)
  plain = Options {
    intervals: 10,
    absolute_tolerance: 1e-3,
    min_steps: 40,
    max_steps: 700,
    readings,
  }

  [without, read, switched] = [
    plain,
    Options { ..plain, readings: readings + [late] },
    Options { ..plain, switches: [late] },
  ].map(
    options => settled_before(
      late,
      () => solve(
        time => forcing.at(time)
          + 0.01 * (cycles * time).sin()
          + F64(options.switches.count(jump => time > jump)),
        age => kernel.at(parameter, age),
        (time, y) => response.at(time, y),
        odd_end,
        options,
      ),
      options,
    )
  ) else panic("there are three")

  for other in [read, switched] {
    count = min(without.size, other.size)
    expect other[..count] == without[..count]
  }
}

test "a tank is read as it empties and stays at the edge" (seed: u32) {
  options = Options { intervals: 10, absolute_tolerance: 1e-4, readings: readings_of(seed, 5.0) }
  solution = solve_fractional(1.0, [1.0], (_, y) => -y.sqrt(), 5.0, options)
  expect_right(solution, t => max(1.0 - t / 2.0, 0.0).powi(2), options)
}

test "if the budget runs out, the shortfall may show at a reading alone" {
  options = Options { max_steps: 6400, readings: [0.002] }

  // The start is over before the first returned time.
  _ = solve_fractional(
    1.0,
    [1.0],
    (_, y) => -1000.0 * y,
    10.0,
    options,
  ) catch :out_of_budget(best) {
    expect best.errors.all(error => error <= 1e-6)
    expect best.readings[0].value.is_near((-2.0).exp(), best.readings[0].error)
    expect 1e-5 < best.readings[0].error < 0.01
    return
  }

  expect false
}
