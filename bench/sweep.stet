// Times a sweep of three models' parameters, as a fit to measurements makes, and then five long
// passes. The answers go to standard output, and the times to standard error.

import math { pi }
import volterra { Solution }

const calls = 100

fn relaxation(order: F64) -> Solution {
  volterra.solve_fractional(order, [1.0], (_, y) => -y, 10.0)
}

fn renewals(shape: F64) -> Solution {
  volterra.solve(
    forcing: time => 1.0 - (-time.pow(shape)).exp(),
    kernel: age => shape * age.pow(shape - 1.0) * (-age.pow(shape)).exp(),
    response: (_, count) => count,
    until: 20.0,
  )
}

fn creep(power: F64) -> Solution {
  volterra.solve(
    forcing: time => 1.0 + 0.5 * time.sin(),
    kernel: age => 0.1 * age.pow(power),
    response: (time, y) => 1.0 + 0.5 * time.sin() - y - y * y * y,
    until: 100.0,
  )
}

fn long_pass() -> List<F64> {
  volterra.solve_with_steps(
    forcing: _ => 1.0,
    kernel: age => 1.0 / (pi * age).sqrt(),
    response: (time, y) => time.sin() - y,
    until: 1000.0,
    steps: 2_000_000,
  )
}

fn sweep(name: Str, low: F64, high: F64, model: fn(F64) -> Solution fails volterra.Problem) {
  start = Clock.monotonic()
  var steps = 0, total = 0.0
  for call in 0..calls {
    solution = model(low + (high - low) * F64(call) / F64(calls - 1))
    steps += solution.steps
    total += solution.values.sum()
  }

  Console.print("{name}: {steps} steps, mean {(total / F64(101 * calls)).to_fixed(11)}")
  Log.line("{name}: {(Clock.monotonic() - start).ms()} ms")
}

fn main() {
  sweep("relaxation", 0.2, 0.95, relaxation)
  sweep("renewals", 0.5, 3.5, renewals)
  sweep("creep", -0.8, -0.3, creep)

  start = Clock.monotonic()
  for _ in 0..5 {
    Console.print("long pass: {long_pass()[2_000_000].to_fixed(11)}")
  }

  Log.line("long passes: {(Clock.monotonic() - start).ms()} ms")
}
