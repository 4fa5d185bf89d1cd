// Solves a fractional equation through 2,000 switches, at the default tolerances.

import volterra { Options }

const doses = 1000
const length = 0.1

// What's left of a step of 1 in the forcing. The series takes over before exp would overflow.
fn relaxed(since: F64) -> F64 {
  if since <= 0.0 { return 1.0 }
  if since < 500.0 { return since.exp() * since.sqrt().erfc() }
  (1.0 - 0.5 / since + 0.75 / since.powi(2) - 1.875 / since.powi(3)) / (0.5.gamma() * since.sqrt())
}

fn exact(time: F64) -> F64 {
  var sum = 0.0
  for dose in 0..doses {
    sum += relaxed(time - (F64(dose) + length)) - relaxed(time - F64(dose))
  }

  sum
}

fn main() -> u8 {
  options = Options {
    switches: List.filled_by(2 * doses, at => F64(at / 2) + length * F64(at % 2)),
  }

  solution = volterra.solve_fractional(
    0.5,
    [0.0],
    (t, y) => F64(Int(t < F64(doses) and t - t.floor() < length)) - y,
    F64(doses),
    options,
  )

  var found = solution.switches.map(one => (one.time, one.after))
  for at, time in solution.times { found.push((time, solution.values[at])) }
  for (time, value) in found {
    if not value.is_near(exact(time), 3.0 * options.tolerance_at(value)) {
      Log.line("at time {time}, {value} is too far from {exact(time)}")
      return 1
    }
  }

  Console.print("{solution.steps} steps, {solution.switches.size} switches")
  0
}
