// Three things that remember their past: a plastic, a pump and a gel.

import volterra { Options, Solution }

// A plastic bar carries a load for 5 hours, and is then let go. Its strain is the instant part,
// plus creep from all the load that it has ever carried.
fn creep() -> Solution {
  volterra.solve(
    forcing: hours => load(hours),
    kernel: age => 0.1 * age.pow(-0.7),
    response: (hours, _strain) => load(hours),
    until: 10.0,
    options: Options { intervals: 5, switches: [5.0] },
  )
}

fn load(hours: F64) -> F64 {
  if hours <= 5.0 { 1.0 } else { 0.0 }
}

// A pump is replaced whenever it fails. Its life has a Weibull distribution with many early
// failures, so the density is infinite at age zero. The solution is the expected number of
// replacements.
fn renewals() -> Solution {
  volterra.solve(
    forcing: years => 1.0 - (-years.sqrt()).exp(),
    kernel: age => (-age.sqrt()).exp() / (2.0 * age.sqrt()),
    response: (_years, replacements) => replacements,
    until: 10.0,
    options: Options { intervals: 5 },
  )
}

// Dye leaves a gel by subdiffusion, far more slowly than an exponential would.
fn diffusion() -> Solution {
  volterra.solve_fractional(
    order: 0.5,
    initial: [1.0],
    response: (_days, dye) => -dye,
    until: 100.0,
    options: Options { intervals: 5 },
  )
}

fn print_solution(title: Str, solution: Solution) {
  Console.print("{title} ({solution.steps} steps)")
  for at, time in solution.times {
    value = solution.values[at].to_fixed(6)
    Console.print("{time.to_fixed(0).pad_start(5)}  {value} ± {solution.errors[at].to_fixed(6)}")
  }

  for one in solution.switches {
    (before, after) = (one.before.to_fixed(6), one.after.to_fixed(6))
    Console.print("  At {one.time}, it goes from {before} to {after} ± {one.error.to_fixed(6)}")
  }
}

fn main() {
  print_solution("Strain of a plastic bar, by hour", creep())
  print_solution("Replacements of a pump, by year", renewals())
  print_solution("Dye left in a gel, by day", diffusion())
}
