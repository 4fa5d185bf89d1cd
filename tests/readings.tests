// The owner's examples of values at the times of readings.

import math { pi }
import volterra { Options, Problem, Reading, Solution, solve, solve_fractional }

// The examples are given to seven places.
fn expect_gives(solution: Solution, times: [F64], stated: [F64]) {
  expect solution.readings.map(one => one.time) == times
  for at, one in solution.readings {
    expect one.value.is_near(stated[at], 3.0 * Options {}.tolerance_at(stated[at]) + 5e-8)
  }
}

fn decay(order: F64, options: Options) -> Solution fails Problem {
  solve_fractional(order, [1.0], (_, y) => -y, 10.0, options)
}

fn creep(load: pure fn(F64) -> F64, options: Options) -> Solution fails Problem {
  solve(load, age => 0.1 * age.pow(-0.7), (t, _) => load(t), 10.0, options)
}

test "readings come back in the order that they were listed, repeats and all" {
  readings = [2.537, 0.77, 6.123, 0.77]
  solution = decay(1.0, Options { readings })
  expect_gives(solution, readings, [0.079_103_4, 0.463_013_1, 0.002_191_9, 0.463_013_1])
  expect solution.readings[1] == solution.readings[3]
  expect solution.times.size == 101 and solution.switches.is_empty()
  expect decay(1.0, Options {}).readings.is_empty()
}

test "they need no returned time nearby" {
  readings = [1.234, pi, 7.77]
  solution = creep(_ => 1.0, Options { intervals: 1, readings })
  expect_gives(solution, readings, [1.355_036_7, 1.469_919_8, 1.616_602_2])
  expect solution.times == [0.0, 10.0]
}

test "one at a returned time has exactly its value and error" {
  readings = [10.0, 0.0, 5.0, 3.33]
  solution = decay(0.5, Options { readings })
  expect_gives(solution, readings, [0.170_577_7, 1.0, 0.232_326_3, 0.275_474_6])
  expect solution.readings[..3] == [100, 0, 50].map(at => Reading {
    time: solution.times[at],
    value: solution.values[at],
    error: solution.errors[at],
  })
}

test "one at a switch has the value before it" {
  (readings, is_inclusive) = ([7.77, 5.0, 2.22], each(false, true))
  solution = creep(t => F64(Int(t < 5.0 or (is_inclusive and t == 5.0))), Options {
    switches: [5.0],
    readings,
  })

  expect_gives(solution, readings, [0.164_097_9, 1.540_218_9, 1.423_432_9])
  expect solution.switches.size == 1
}

test "one outside the run is refused" {
  outside = each(-1.0, 10.5, F64.nan(), F64.infinity(), -5e-324, 10.0 + 2e-13)
  options = Options { readings: [5.0, outside] }
  expect decay(1.0, options) fails :out_of_range("readings")
  expect creep(_ => 1.0, options) fails :out_of_range("readings")
}

test "one at the same moment as the end keeps its time" {
  time = each(10.0.nextafter(11.0), 10.0.nextafter(9.0), 10.0 + 1e-13)
  solution = decay(1.0, Options { readings: [time] })
  expect solution.readings
    == [Reading { time, value: solution.values[100], error: solution.errors[100] }]
}

test "the best solution has its readings too" {
  _ = decay(0.5, Options {
    absolute_tolerance: 1e-9,
    relative_tolerance: 1e-9,
    max_steps: 800,
    readings: [3.33],
  }) catch :out_of_budget(best) {
    expect best.readings is [one] and one.time == 3.33 and one.value.is_near(0.275_474_6, 1e-3)
    return
  }

  expect false
}

test "a renewal equation gives 2,000 readings" {
  readings = List.filled_by(2000, at => 1.0 + 0.004_321 * F64(at))
  solution = solve(
    t => 1.0 - (-t).exp() * (1.0 + t),
    age => age * (-age).exp(),
    (_, y) => y,
    10.0,
    Options { readings },
  )

  exact = readings.map(t => t / 2.0 - 0.25 + (-2.0 * t).exp() / 4.0)
  expect exact[0].is_near(0.283_833_8, 5e-8) and exact[1999].is_near(4.568_839_5, 5e-8)
  expect_gives(solution, readings, exact)
}
