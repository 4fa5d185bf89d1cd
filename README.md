# volterra
A Stet package that solves equations in which the present depends on the whole past, such as those
for creep, renewals and slow diffusion:

    y(t) = forcing(t) + ∫₀ᵗ kernel(t - s) · response(s, y(s)) ds

The kernel says how much the past counts at each age, and may be infinite at age zero. You don't have
to say how singular it is. The package uses product integration and sums the history in doubling
blocks. It halves the step until two solutions agree.

A million steps take about 12 ms if the kernel is smooth beyond age zero, plus the time for six
million calls of it. One that jumps, has a kink or is noisy takes about a tenth of a second.

Add it to your project with `stet add DIR local/volterra`, where DIR is this folder.

```stet
import local/volterra { Options }

fn main() {
  // y(t) = 1 - ∫₀ᵗ y(s) / √(t - s) ds
  abel = volterra.solve(
    forcing: _ => 1.0,
    kernel: age => 1.0 / age.sqrt(),
    response: (_, y) => -y,
    until: 2.0,
    options: Options { intervals: 4 },
  )

  for at, time in abel.times { Console.print("{time}: {abel.values[at]} ± {abel.errors[at]}") }

  // The derivative of order 0.8 is y (1 - y), and y(0) = 0.1.
  growth = volterra.solve_fractional(0.8, [0.1], (_, y) => y * (1.0 - y), 10.0)
  Console.print("{growth.values[100]}")
}
```

demo/main.stet models a plastic, a pump and a gel. In bench/, main.stet times single passes,
sweep.stet times a fit's 300 calls, and unusual.stet times equations that miss the fast paths.

| Call | What it returns |
|-|-|
| `solve(forcing, kernel, response, until, options)` | A `Solution`, with `times`, `values`, `errors` and the `steps` of its last pass |
| `solve_fractional(order, initial, response, until, options)` | The same, where Caputo's derivative of y equals `response(t, y)`. `initial` is y(0), y'(0) and so on, as many as the order rounded up |
| `solve_with_steps(forcing, kernel, response, until, steps)` | The value at each step of a single pass, with no error estimate |

| Option | Default | What it sets |
|-|-|-|
| `intervals` | 100 | The solution is returned at time 0 and at the end of each of this many equal intervals |
| `absolute_tolerance`, `relative_tolerance` | 1e-6 | Two solutions agree if they differ by at most absolute + relative · \|y\|. Lower the first if your values are far below 1 |
| `min_steps` | 256 | The fewest steps in the first pass |
| `max_steps` | 2,000,000 | The budget, which is the most steps in any pass. A step takes 12 bytes with a smooth kernel, and otherwise about 100 |
| `kernel_accuracy` | 1e-10 | The relative error allowed in the kernel's integrals. Raise it for a noisy kernel |

A call that can't give a solution fails with a `Problem` that says why (core/problem.stet), such as
`:too_singular`, or `:no_solution(time)` for a blow-up. If the budget runs out, it fails with
`:out_of_budget(best)`, which holds the best solution so far and its errors.

## What to watch for
- An error is an estimate, and not a bound. A pulse or a spike that's much narrower than the first
  step can be missed altogether, so raise `min_steps` if you have one.
- A jump in the forcing or the response converges slowly, and may need a looser tolerance. If it's
  at one of the returned times, let that time keep the old value: write `t <= 5.0`, and not `t < 5.0`.
- Rounding in a block is relative to its largest terms. So the budget can run out on a kernel that
  grows exponentially, or on a purely relative tolerance for a solution that decays to nearly zero.

## What's proved
- The schedule of blocks puts every earlier step in each history sum exactly once, before that sum
  is used, and puts in no later step. A smooth kernel has a schedule of its own, in batches of 32
  steps, and the same is proved of that. The arithmetic that follows either schedule is only tested,
  and so are the sums within a batch.
- A value is settled only if its distance from the pass before is within tolerance, and settling
  more values never changes those that are already settled.
- `solve` ends if your functions do, and no pass takes more steps than the budget. It fails with
  `:out_of_budget` only when another halving would exceed the budget.
- A solution that's returned has one finite value for each time that was asked for.

The last two are proved for the functions that this package's own code passes, and not for every
function that you could pass.

**Checked on every call:** no value that's returned is more than ten tolerances from the last pass.
Your kernel is only treated as smooth if it matches its polynomials in at least five places in each
step.

**Only tested:** that equations do get solved, and how accurately, against closed forms and a plain
version of the method; that later forcing doesn't change a bit of an earlier value; that a pass is
taken far enough to settle all that it could; and which kernels are refused.
