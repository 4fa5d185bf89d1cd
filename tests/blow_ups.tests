// A loop with too much gain makes y swing ever wider and faster, until it's infinite. Its last
// steps each throw y past its resting state, as those of a stiff start can (stiff_starts.tests).

import volterra { Options, Problem, Solution, solve, solve_fractional }
import ./equations { is_right }

fn time_blamed(solving: fn() -> Solution fails Problem) -> F64? {
  _ = solving() catch reason {
    return if reason is :no_solution(time) { time } else { none }
  }

  none
}

fn loop_with(
  gain: F64,
  forcing: fn(F64) -> F64,
  until: F64,
  options: Options = Options {},
) -> Solution fails Problem {
  solve(forcing, age => age * age * (-age).exp(), (_, y) => -gain * (y + y * y * y), until, options)
}

test "a loop with too much gain blows up" {
  options = Options { readings: [3.33][..each(0, 1)] }
  expect time_blamed(() => loop_with(5.0, _ => 1.0, 10.0, options)) is some(time)
    and time.is_near(5.258, 0.01)
}

test "so does one that's set off at a switch" {
  options = Options { switches: [2.0] }
  expect time_blamed(() => loop_with(5.0, t => if t <= 2.0 { 0.0 } else { 1.0 }, 10.0, options))
      is some(time)
    and time.is_near(7.258, 0.01)
}

test "so does a cubic spring, if the order is above 2" {
  (order, exact) = each((3.0, 6.125), (2.5, 7.915))
  expect time_blamed(() => solve_fractional(order, [1.0, 0.0, 0.0], (_, y) => -y * y * y, 10.0))
      is some(time)
    and time.is_near(exact, 0.01)
}

test "the loop is solved if the run ends first, or if its swings die away" {
  expect is_right(loop_with(5.0, _ => 1.0, 4.0).values[100], -2.308_135)
  expect is_right(loop_with(1.0, _ => 1.0, 10.0).values[100], 0.330_307)
}

test "a drive over the edge of the domain has no solution from when it gets there" {
  expect time_blamed(() => solve_fractional(1.0, [1.0], (_, y) => -y.sqrt() - 0.1, 10.0))
      is some(time)
    and time.is_near(1.5204, 0.001)
}
