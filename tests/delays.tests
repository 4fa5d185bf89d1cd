// Listed pulses that the kernel brings back after a delay.

import random
import volterra { Options, solve }
import ./equations { expect_right, is_right, on }

// test/largest_delay.stet gives the later two the whole default budget.
test "a batch of parts with nearly fixed lives has its later renewals" {
  (time, exact, tolerance) =
    each((1.0055, 100.0, 1e-6), (2.0105, 97.5, 1e-3), (3.0155, 74.916_667, 1e-3))
  options = Options { switches: [0.0, 0.001], readings: [time], relative_tolerance: tolerance }
  solution = solve(
    t => 1000.0 * on(t, 0.0, 0.001),
    age => 100.0 * on(age, 1.0, 1.01),
    (_, y) => y,
    10.0,
    options,
  )

  expect solution.readings[0].value.is_near(exact, 3.0 * options.tolerance_at(exact))
}

test "a dose's echo has its own width" {
  solution = solve(
    _ => 0.0,
    age => 1.0 + on(age, 3.0, 3.03),
    (t, y) => 1e6 * on(t, 0.513, 0.513_001) - y / 2.0,
    5.0,
    Options { switches: [0.513, 0.513_001] },
  )

  expect is_right(solution.values[72], 0.185_213_3)
}

// What the kernel has on top of 1, from some age and for some width.
type Echo = window | triangle

fn Echo.at(self, age: F64, width: F64) -> F64 {
  match self {
    :window => on(age, 0.0, width)
    :triangle => max(width - (2.0 * age - width).abs(), 0.0) / width
  }
}

// With the response -y / 2, this is what a unit step in the load gets back through the echo, this
// long after it first returns. It's by Laplace's transform, and holds until the second echo.
fn Echo.returned(self, since: F64, width: F64) -> F64 {
  match self {
    :window => through_jump(since) - through_jump(since - width)
    :triangle => 2.0 / width * (
      through_corner(since) - 2.0 * through_corner(since - width / 2.0)
        + through_corner(since - width)
    )
  }
}

fn through_jump(since: F64) -> F64 { max(since, 0.0) * (-since / 2.0).exp() }

fn through_corner(since: F64) -> F64 {
  if since <= 0.0 { 0.0 } else { 4.0 - (4.0 + 2.0 * since) * (-since / 2.0).exp() }
}

fn through_flat(since: F64) -> F64 { -2.0 * (-max(since, 0.0) / 2.0).expm1() }

test "any listed dose has the right echo, however brief it is" (seed: u32) {
  var rng = random.new(seed)
  (start, length) = (rng.float(), 10.0.pow(-6.0 * rng.float()))
  (delay, width) = (2.6 + rng.float(), 0.03 + 0.2 * rng.float())
  (echo, height) = (each(Echo.all), 10.0.pow(rng.float()))
  options = Options {
    intervals: 20,
    min_steps: 80,
    absolute_tolerance: 1e-4,
    switches: [start, start + length],
  }

  solution = solve(
    _ => 0.0,
    age => 1.0 + height * echo.at(age - delay, width),
    (t, y) => on(t, start, start + length) / length - y / 2.0,
    5.0,
    options,
  )

  expect_right(solution, t => {
    [opened, closed] = [t - start, t - start - length].map(
      since => through_flat(since) + height * echo.returned(since - delay, width)
    ) else panic("there are two")

    (opened - closed) / length
  }, options)
}
