// Solves a fractional equation at 5,000 readings in no order, at the default tolerances.

import random
import volterra { Options }

fn main() -> u8 {
  var rng = random.new(1)
  options = Options { readings: List.filled_by(5000, _ => 10.0 * rng.float()) }
  solution = volterra.solve_fractional(0.5, [1.0], (_, y) => -y, 10.0, options)
  for at, time in options.readings {
    (found, exact) = (solution.readings[at], time.exp() * time.sqrt().erfc())
    if found.time != time or not found.value.is_near(exact, 3.0 * options.tolerance_at(exact)) {
      Log.line("at time {time}, {found} is too far from {exact}")
      return 1
    }
  }

  Console.print("{solution.steps} steps, {solution.readings.size} readings")
  0
}
