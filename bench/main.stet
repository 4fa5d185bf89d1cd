// Times single passes of a fractional relaxation, whose exact solution is known. The arguments are
// the numbers of steps.

import volterra

fn main() -> u8 {
  for argument in Env.args() {
    steps = argument.to_int() else {
      Log.line("each argument must be a number of steps")
      return 2
    }

    factor = 1.0 / 0.5.gamma()
    start = Clock.monotonic()
    values =
      volterra.solve_with_steps(_ => 1.0, age => factor / age.sqrt(), (_, y) => -y, 1.0, steps)
    elapsed = Clock.monotonic() - start

    error = (values[steps] - 1.0.exp() * 1.0.erfc()).abs()
    Console.print("{steps} steps, error {error.to_fixed(15)}, {elapsed.ms()} ms")
  }

  0
}
