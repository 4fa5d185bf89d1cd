// Solutions that come to the edge of the response's domain, beyond which it's NaN.

import math
import volterra { Options, Problem, Solution, solve, solve_fractional }
import ./equations { expect_right }

test "a solution that decays toward the edge is followed for as long as it's asked" {
  solution = solve_fractional(1.0, [1.0], (_, y) => -y - y.pow(1.5), 100.0)
  expect_right(solution, t => 1.0 / (2.0 * (t / 2.0).exp() - 1.0).powi(2), Options {})
}

test "a tank drains, rests, and fills again" {
  solution = solve_fractional(1.0, [1.0], (t, y) => 3.0 * max(t - 3.0, 0.0) - y.sqrt(), 5.0)
  expect_right(
    solution,
    t => max(1.0 - t / 2.0, 0.0).powi(2) + max(t - 3.0, 0.0).powi(2),
    Options {},
  )
}

test "a reaction runs to completion, and stays there" {
  solution = solve_fractional(1.0, [0.0], (_, y) => (1.0 - y).pow(2.0 / 3.0), 5.0)
  expect_right(solution, t => 1.0 - max(1.0 - t / 3.0, 0.0).powi(3), Options {})
}

fn expect_to_leave(solving: fn() -> Solution fails Problem, time: F64) {
  _ = solving() catch reason {
    expect reason is :no_solution(blamed) and blamed.is_near(time, 0.01)
    return
  }

  expect false
}

test "a tank that's pumped beyond empty has no solution from then on" {
  expect_to_leave(() => solve_fractional(1.0, [1.0], (_, y) => -0.001 - y.sqrt(), 3.0), 1.986)
}

type Power = Int where 1 <= it <= 9
type Decades = Int where 0 <= it <= 2

const options = Options {
  intervals: 20,
  absolute_tolerance: 1e-4,
  relative_tolerance: 0.0,
  max_steps: 11_000,
}

// A tank whose depth is y's distance from the edge. The edge may itself be moving.
data Tank { edge: F64, speed: F64, side: F64 }

fn tank_of(edge: i16, speed: i8, is_below: Bool) -> Tank {
  Tank {
    edge: F64(edge) / 7.0,
    speed: if speed % 3 == 0 { F64(speed) / 100.0 } else { 0.0 },
    side: if is_below { -1.0 } else { 1.0 },
  }
}

fn Tank.y_at(self, t: F64, depth: F64) -> F64 { @edge + @speed * t + @side * depth }

// It starts with a depth of 1, and `flow` is the depth's rate of change.
fn Tank.solve(self, flow: fn(F64, F64) -> F64, until: F64) -> Solution fails Problem {
  solve_fractional(
    1.0,
    [@y_at(0.0, 1.0)],
    (t, y) => @speed + @side * flow(t, @side * (y - @y_at(t, 0.0))),
    until,
    options,
  )
}

test "any tank comes to rest at its edge, wherever that is and however long the run" (
  edge: i16,
  speed: i8,
  is_below: Bool,
  tenths: Power,
  length: Decades,
) {
  (tank, power) = (tank_of(edge, speed, is_below), F64(tenths) / 10.0)
  until = 3.1 * 10.0.powi(if tank.speed == 0.0 { length } else { 0 })
  expect_right(
    tank.solve((_, depth) => -depth.pow(power), until),
    t => tank.y_at(t, max(1.0 - (1.0 - power) * t, 0.0).pow(1.0 / (1.0 - power))),
    options,
  )
}

// A long first step would carry it beyond the edge, in both passes alike.
test "one that only creeps toward the edge isn't put there early" (tenths: Power, rate: u8) {
  (excess, speed) = (F64(tenths) / 5.0, 10.0.pow(F64(rate) / 70.0))
  solution = solve_fractional(1.0, [1.0], (_, y) => -speed * y.pow(1.0 + excess), 1.0, Options {
    ..options,
    absolute_tolerance: 1e-3,
    max_steps: 100_000,
  })

  for at, time in solution.times {
    expect solution.values[at].is_near((1.0 + excess * speed * time).pow(-1.0 / excess), 3e-3)
  }
}

test "a tank leaves the edge when it's filled" (edge: i16, speed: i8, is_below: Bool, delay: u8) {
  (tank, start) = (tank_of(edge, speed, is_below), 2.0 + F64(delay) / 128.0)
  expect_right(
    tank.solve((t, depth) => 3.0 * max(t - start, 0.0) - depth.sqrt(), 5.0),
    t => tank.y_at(t, max(1.0 - t / 2.0, 0.0).powi(2) + max(t - start, 0.0).powi(2)),
    options,
  )
}

// A pump draws on the empty tank for half a second, and then puts it all back. No returned time
// falls while it's at work.
test "a drive beyond the edge fails if it exceeds the tolerance, even if it's undone" (
  edge: i16,
  is_below: Bool,
  delay: u8,
  strength: Decades,
) {
  (tank, start) = (tank_of(edge, 1, is_below), 2.6 + F64(delay) / 256.0)
  [slight, excessive] =
    [0.5, 1.5 * 10.0.powi(strength)].map(share => share * 1e-4) else panic("there are two")
  expect_right(
    tank.solve((t, depth) => pump(slight, t - start) - depth.sqrt(), 50.0),
    t => tank.y_at(t, max(1.0 - t / 2.0, 0.0).powi(2)),
    options,
  )

  expect tank.solve(
    (t, depth) => pump(excessive, t - start) - depth.sqrt(),
    50.0,
  ) fails :no_solution(_)
}

// The flow that takes `volume` out and returns it, within a second.
fn pump(volume: F64, t: F64) -> F64 {
  if 0.0 < t < 1.0 { -volume * math.pi * (math.tau * t).sin() } else { 0.0 }
}

test "the time that's blamed is when it left, however slowly and however long it had rested" (
  edge: i16,
  is_below: Bool,
  delay: u8,
  strength: Decades,
) {
  (start, rate) = (2.1 + F64(delay) / 256.0, 1e-4 * 10.0.powi(2 * strength))
  tank = tank_of(edge, 1, is_below)
  expect_to_leave(
    () => tank.solve((t, depth) => (if t > start { -rate } else { 0.0 }) - depth.sqrt(), 5.0),
    start,
  )
}

test "a forcing that steps beyond the edge isn't hidden by a tank that's still draining" (
  place: u8,
) {
  start = 1.0 + F64(place) / 200.0
  depth = max(1.0 - start / 2.0, 0.0).powi(2)
  expect_to_leave(
    () => solve(
      t => if t <= start { 1.0 } else { 1.0 - depth - 1e-3 },
      _ => 1.0,
      (_, y) => -y.sqrt(),
      3.0,
      options,
    ),
    start,
  )
}

// The response is made so that y is (1 - t)² until time 1, and 0 from then on.
test "a fractional equation rests at the edge too" (tenths: Power) {
  order = F64(tenths) / 10.0
  solution = solve_fractional(order, [1.0], (t, y) => {
    falling = 2.0 * t.pow(2.0 - order) / (3.0 - order).gamma()
      - 2.0 * t.pow(1.0 - order) / (2.0 - order).gamma()
    resting = 2.0 * max(t - 1.0, 0.0).pow(2.0 - order) / (3.0 - order).gamma()
    falling - resting + max(1.0 - t, 0.0) - y.sqrt()
  }, 2.0, options)

  expect_right(solution, t => max(1.0 - t, 0.0).powi(2), options)
}
