// Solves an equation with as many steps as the default budget allows. Plain history sums would take
// many minutes over it.

import volterra { Options }

fn main() -> u8 {
  options = Options {
    intervals: 10,
    min_steps: 600_000,
    absolute_tolerance: 1e-8,
    relative_tolerance: 0.0,
  }

  solution = volterra.solve_fractional(0.5, [1.0], (_, y) => -y, 1.0, options)

  for at, time in solution.times {
    exact = time.exp() * time.sqrt().erfc()
    if not solution.values[at].is_near(exact, solution.errors[at]) {
      Log.line("at time {time}, {solution.values[at]} is more than its error from {exact}")
      return 1
    }
  }

  Console.print("{solution.steps} steps")
  0
}
