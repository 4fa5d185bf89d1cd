// Follows a batch of parts that last from 1 to 1.01 through its renewals, at the default
// tolerances. Each reading has to be right, unless the budget runs out.

import volterra { Options }

fn main() -> u8 {
  for (time, exact) in [(2.0105, 97.5), (3.0155, 74.916_667)] {
    options = Options { switches: [0.0, 0.001], readings: [time] }
    solution = volterra.solve(
      t => if 0.0 < t < 0.001 { 1000.0 } else { 0.0 },
      age => if 1.0 < age < 1.01 { 100.0 } else { 0.0 },
      (_, y) => y,
      10.0,
      options,
    ) catch :out_of_budget(_) {
      Console.print("out of budget at time {time}")
      continue
    }

    found = solution.readings[0]
    if not found.value.is_near(exact, 3.0 * options.tolerance_at(exact)) {
      Log.line("{found} is too far from {exact}")
      return 1
    }

    Console.print("{solution.steps} steps at time {time}")
  }

  0
}
