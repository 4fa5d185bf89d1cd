// Makes a pass of over a million steps with a kernel that jumps, so that it's summed by transforms.

import volterra

const steps = 1_200_000

fn main() -> u8 {
  // These are the renewals of a life that's uniform on 0..1.
  counts = volterra.solve_with_steps(
    t => min(t, 1.0),
    age => if age < 1.0 { 1.0 } else { 0.0 },
    (_, y) => y,
    1.5,
    steps,
  )

  for at, count in counts {
    time = 1.5 * F64(at) / F64(steps)
    exact = time.exp() - 1.0 - max(time - 1.0, 0.0) * (time - 1.0).exp()
    if not count.is_near(exact, 1e-11) {
      Log.line("at time {time}, {count} is too far from {exact}")
      return 1
    }
  }

  Console.print("{steps} steps")
  0
}
