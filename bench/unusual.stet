// Times equations that are tiny, or that miss the fast paths. The answers go to standard output,
// and the times to standard error.

import volterra { Options, Problem, solve, solve_fractional, solve_with_steps }

fn time(name: Str, calls: Int, last_value: fn() -> F64 fails Problem) {
  start = Clock.monotonic()
  var answer = ""
  for _ in 0..calls {
    answer = last_value().to_fixed(12) catch e { "{e}" }
  }

  Console.print("{name}: {answer}")
  Log.line("{name}: {(Clock.monotonic() - start) / calls}")
}

fn abel(age: F64) -> F64 { 1.0 / age.sqrt() }

// A response that takes many operations, and can't be worked out side by side.
fn costly(y: F64) -> F64 { -y.erf() * (2.0 + y * y).ln_gamma() }

fn main() {
  for steps in [4, 100, 300] {
    time(
      "{steps} steps",
      200,
      () => solve_with_steps(_ => 1.0, abel, (_, y) => -y, 1.0, steps)[steps],
    )
  }

  time("two passes", 200, () => solve(_ => 1.0, _ => 1.0, (_, y) => -y, 1.0).values[100])
  time("many intervals", 3, () => {
    solve(t => t * t, abel, (_, y) => -y, 1.0, Options { intervals: 100_000 }).values[100_000]
  })

  time("kernel with a jump", 3, () => {
    solve_with_steps(
      t => min(t, 1.0),
      age => F64(Int(age < 1.0)),
      (_, y) => y,
      1.9,
      500_000,
    )[500_000]
  })

  time("kernel with a late spike", 3, () => {
    solve_with_steps(
      _ => 1.0,
      age => abel(age) + F64(Int(0.999 < age < 0.999_001)),
      (_, y) => -y,
      1.0,
      500_000,
    )[500_000]
  })

  time(
    "swinging kernel",
    3,
    () => solve(_ => 1.0, age => (300.0 * age).cos(), (_, y) => -y, 10.0).values[100],
  )
  time(
    "noisy kernel",
    3,
    () => solve(_ => 1.0, age => abel(1.0 - (-age).exp()), (_, y) => -y, 10.0).values[100],
  )
  time("friction", 3, () => {
    solve_with_steps(t => t.sin(), abel, (_, y) => -y.sign(), 20.0, 100_000)[100_000]
  })

  time("stiff", 3, () => {
    solve_with_steps(_ => 1.0, abel, (t, y) => -1e9 * (y - t.cos()), 20.0, 100_000)[100_000]
  })

  time("costly response", 3, () => solve(_ => 2.0, abel, (_, y) => costly(y), 10.0).values[100])
  time(
    "order 1.8",
    3,
    () => solve_fractional(1.8, [1.0, 0.0], (_, y) => -y.sin(), 50.0).values[100],
  )
  time(
    "order 200",
    3,
    () => solve_fractional(200.0, List.filled(200, 0.0), (_, _) => 1.0, 80.0).values[100],
  )
  time("blow-up", 1, () => solve(_ => 1.0, _ => 1.0, (_, y) => y * y * y, 2.0).values[100])
  time("bad forcing", 3, () => solve(t => (9.01 - t).sqrt(), abel, (_, y) => -y, 10.0).values[100])
  time("too singular", 20, () => solve(_ => 1.0, age => 1.0 / age, (_, y) => -y, 1.0).values[100])
}
