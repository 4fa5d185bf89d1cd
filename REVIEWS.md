# Reviews

## 2027-01-09, at c988072
I called the library from throwaway programs, and compared it with closed forms:
- 100,000 calls with readings that were random, logarithmic, rounded to F32 or just after a step.
  They had stiff, cyclic, oscillating and draining equations, at several orders and tolerances.
  Only bug 4 came of them, and five values within the stated limit for a cycle's first values.
- 62,000 calls with switches and readings a few floats from each other, a step, zero or the end,
  with `until` from 1e-200 to 1e200. All were right, and none panicked.
- Kernels that ring, delay, jump, are noisy or come from a table, with up to 3,000 readings.
  Responses that are periodic in y. The gaps that README.md names.

Below, `until` is 10 and the options are the defaults, unless they're given. `on(x, a, b)` is 1 for
a < x < b, and otherwise 0.

### Bugs, worst first
1. **A listed pulse comes back wrong through a kernel with a delay.** Rule 9 promises the right
   answer or a failure, and every jump of the forcing and the response is listed.
   - Forcing `1000 on(t, 0, 0.001)`, kernel `100 on(age, 1, 1.01)`, response y, switches 0 and 0.001,
     and one reading, at 2.0105. This is a batch of parts that last from 1 to 1.01. Its second
     renewals are a triangle of height 100, averaged over the pulse, so the reading is **97.5**. The
     call succeeds with **0 ± 0**. A lone reading at 3.0155 is 0 ± 0 too, for 74.9167. The kernel
     isn't too narrow to be seen, since a lone reading at 1.0055 rightly gives 100.
   - Forcing 0, kernel `1 + on(age, 3, 3.03)`, response `1e6 on(t, 0.513, 0.513001) - y / 2`, those
     two switches, to time 5. With u = t - 0.5130005 and g(x) = exp(-x / 2) (1 - x / 2), Laplace's
     transform gives y(3.6) = exp(-u / 2) + g(u - 3) - g(u - 3.03) = **0.1852133**. It returns
     **0.1851754 ± 7e-7**, which is 32 tolerances off. 38 of 80 such doses, with windows from 0.05
     to 0.09 wide and 50 intervals, were more than three off.
2. **A kernel that rings at a round frequency gives a wrong answer with a tiny error.** Forcing 1,
   kernel `exp(-5 age) sin(w age)` with w = 2π · 80, response -100 y. With r² = w² + 100 w,
   y = 1 - 100 w / (25 + r²) · (1 - exp(-5t) (cos rt + 5 / r · sin rt)), so y(0.2) = **0.7734288**.
   It returns **0.8951173 ± 2e-9**, and is right with `min_steps` of 50,000. It's wrong at 160 cycles
   a unit too, with a damping of 20, and with the response -10 y. NOTES.md says that the step is
   halved if the kernel swings too fast, and README.md warns only of cycles in the load.
3. **So does a response that's periodic in y, as for a rotor or a phase-locked loop.** Order 1,
   y(0) = 0, response `w + 50 (1 - cos y)` with w = 2π · 80. This is Adler's equation, in which y
   gains √(w² + 100 w) a unit on average, and y(10) = **5503.900**. It returns **5026.548 ± 1e-11**,
   which is 10 w, as if the second term weren't there. It's right at 79 and 81 turns a unit, or with
   `min_steps` of 50,000, and wrong at 400. The response is smooth, and swings steadily along the
   solution, so it's within the limits that README.md gives for rule 7.
4. **A reading just after a step, in a stiff start, is wrong or spoils the call.**
   - Order 1, y(0) = 1.001, response `-1e7 (y - 1)`, readings 0.025000001 and 0.025001. Since
     y = 1 + 0.001 exp(-1e7 t), both are **1**. The first is **1.000989 ± 3e-6**, which is 495
     tolerances off. Without readings the call is right. The worst that I saw was 5,000 off.
   - With the single reading 0.02500000037252903, which is 0.025 as an F32, that call fails with
     `:missed_detail`, though it's solved with 0.025 or 0.03. So does order 0.5, with y(0) = 1.01,
     the response `-100 (y - 1)` and a reading at 0.050000001. README.md says only that a reading
     can cost more halvings.
   - A switch at which nothing happens, which README.md calls harmless, does the same. Try
     0.025000000001, with the response `-1e8 (y - 1)`.
5. **A few readings turn a tenth of a second into minutes, if the kernel comes from a table.**
   Forcing √t, response -10 y, and a kernel that joins the values of exp(-age) at every 0.01 by
   straight lines. With no readings it takes **0.09 s**. With one at 3.33 it takes **82 s**, and
   with 20, at 0.137 + 0.5 k, **184 s**. All three take 204,800 steps, and agree. The ticket accepts
   README.md's "ten times as long or more" for many kinks, but this is 2,000 times, for a measured
   kernel and a short data file.

### Named gaps, for the owner to decide
Each of these calls succeeds, with an error that gives no warning.
- **An unstable loop can be reported as calm.** Forcing 0.01 t, kernel `5e11 age² exp(-1e4 age)`,
  response -10 y. The solution swings and grows like exp(772 t), and overflows before time 1. It
  returns a straight line, with y(10) = 0.00909 ± 1e-17. NOTES.md promises nothing where rounding is
  magnified, but README.md's "can agree by chance" doesn't suggest that a blow-up is hidden.
- **An unlisted pulse gets the wrong width.** Order 1, y(0) = 0, response `on(t, 3.02, 3.065)` gives
  y(10) = 0.04375 ± 7e-18, for 0.045. With `100 on(t, 3.001, 3.011)` it gives 0 ± 0, for 1.
- **A narrow barrier in y is stepped over,** and no switch can list it. Order 1, y(0) = 0, response
  `1 - 2 exp(-((y - 3.306) / 0.001)²)` gives y(10) = 10 ± 2e-15, though y stops at 3.305.
- **A narrow spike in the kernel is missed.** Bug 1's first call, with the kernel
  `500 on(age, 1, 1.002)` and the pulse at 0.53, gives 0 ± 0 at the reading 1.5315, for 500.
