# Reviews

## 2027-01-09, at c988072
I called the library from throwaway programs, and compared it with closed forms:
- 100,000 calls with readings that were random, logarithmic, rounded to F32 or just after a step.
  They had stiff, cyclic, oscillating and draining equations, at several orders and tolerances.
  Only bug 4 came of them, and five values within the stated limit for a cycle's first values.
- 62,000 calls with switches and readings a few floats from each other, a step, zero or the end,
  with `until` from 1e-200 to 1e200. All were right, and none panicked.
- Kernels that ring, delay, jump, are noisy or come from a table, with up to 3,000 readings.
  Responses that are periodic in y. The gaps that README.md names.

Below, `until` is 10 and the options are the defaults, unless they're given. `on(x, a, b)` is 1 for
a < x < b, and otherwise 0.

### Bugs, worst first
1. **A listed pulse comes back wrong through a kernel with a delay.** Rule 9 promises the right
   answer or a failure, and every jump of the forcing and the response is listed.
   - Forcing `1000 on(t, 0, 0.001)`, kernel `100 on(age, 1, 1.01)`, response y, switches 0 and 0.001,
     and one reading, at 2.0105. This is a batch of parts that last from 1 to 1.01. Its second
     renewals are a triangle of height 100, averaged over the pulse, so the reading is **97.5**. The
     call succeeds with **0 ± 0**. A lone reading at 3.0155 is 0 ± 0 too, for 74.9167. The kernel
     isn't too narrow to be seen, since a lone reading at 1.0055 rightly gives 100.
   - Forcing 0, kernel `1 + on(age, 3, 3.03)`, response `1e6 on(t, 0.513, 0.513001) - y / 2`, those
     two switches, to time 5. With u = t - 0.5130005 and g(x) = exp(-x / 2) (1 - x / 2), Laplace's
     transform gives y(3.6) = exp(-u / 2) + g(u - 3) - g(u - 3.03) = **0.1852133**. It returns
     **0.1851754 ± 7e-7**, which is 32 tolerances off. 38 of 80 such doses, with windows from 0.05
     to 0.09 wide and 50 intervals, were more than three off.
2. **A kernel that rings at a round frequency gives a wrong answer with a tiny error.** Forcing 1,
   kernel `exp(-5 age) sin(w age)` with w = 2π · 80, response -100 y. With r² = w² + 100 w,
   y = 1 - 100 w / (25 + r²) · (1 - exp(-5t) (cos rt + 5 / r · sin rt)), so y(0.2) = **0.7734288**.
   It returns **0.8951173 ± 2e-9**, and is right with `min_steps` of 50,000. It's wrong at 160 cycles
   a unit too, with a damping of 20, and with the response -10 y. NOTES.md says that the step is
   halved if the kernel swings too fast, and README.md warns only of cycles in the load.
3. **So does a response that's periodic in y, as for a rotor or a phase-locked loop.** Order 1,
   y(0) = 0, response `w + 50 (1 - cos y)` with w = 2π · 80. This is Adler's equation, in which y
   gains √(w² + 100 w) a unit on average, and y(10) = **5503.900**. It returns **5026.548 ± 1e-11**,
   which is 10 w, as if the second term weren't there. It's right at 79 and 81 turns a unit, or with
   `min_steps` of 50,000, and wrong at 400. The response is smooth, and swings steadily along the
   solution, so it's within the limits that README.md gives for rule 7.
4. **A reading just after a step, in a stiff start, is wrong or spoils the call.**
   - Order 1, y(0) = 1.001, response `-1e7 (y - 1)`, readings 0.025000001 and 0.025001. Since
     y = 1 + 0.001 exp(-1e7 t), both are **1**. The first is **1.000989 ± 3e-6**, which is 495
     tolerances off. Without readings the call is right. The worst that I saw was 5,000 off.
   - With the single reading 0.02500000037252903, which is 0.025 as an F32, that call fails with
     `:missed_detail`, though it's solved with 0.025 or 0.03. So does order 0.5, with y(0) = 1.01,
     the response `-100 (y - 1)` and a reading at 0.050000001. README.md says only that a reading
     can cost more halvings.
   - A switch at which nothing happens, which README.md calls harmless, does the same. Try
     0.025000000001, with the response `-1e8 (y - 1)`.
5. **A few readings turn a tenth of a second into minutes, if the kernel comes from a table.**
   Forcing √t, response -10 y, and a kernel that joins the values of exp(-age) at every 0.01 by
   straight lines. With no readings it takes **0.09 s**. With one at 3.33 it takes **82 s**, and
   with 20, at 0.137 + 0.5 k, **184 s**. All three take 204,800 steps, and agree. The ticket accepts
   README.md's "ten times as long or more" for many kinks, but this is 2,000 times, for a measured
   kernel and a short data file.

### Named gaps, for the owner to decide
Each of these calls succeeds, with an error that gives no warning.
- **An unstable loop can be reported as calm.** Forcing 0.01 t, kernel `5e11 age² exp(-1e4 age)`,
  response -10 y. The solution swings and grows like exp(772 t), and overflows before time 1. It
  returns a straight line, with y(10) = 0.00909 ± 1e-17. NOTES.md promises nothing where rounding is
  magnified, but README.md's "can agree by chance" doesn't suggest that a blow-up is hidden.
- **An unlisted pulse gets the wrong width.** Order 1, y(0) = 0, response `on(t, 3.02, 3.065)` gives
  y(10) = 0.04375 ± 7e-18, for 0.045. With `100 on(t, 3.001, 3.011)` it gives 0 ± 0, for 1.
- **A narrow barrier in y is stepped over,** and no switch can list it. Order 1, y(0) = 0, response
  `1 - 2 exp(-((y - 3.306) / 0.001)²)` gives y(10) = 10 ± 2e-15, though y stops at 3.305.
- **A narrow spike in the kernel is missed.** Bug 1's first call, with the kernel
  `500 on(age, 1, 1.002)` and the pulse at 0.53, gives 0 ± 0 at the reading 1.5315, for 500.

## 2027-01-09, again, at 6aeacef
I looked mostly at calls without readings, from throwaway programs:
- 2,300 equations with several resting states, and renewals over many lives. Bugs 1, 2 and 6 came of
  them.
- 3,000 generated equations, with edges, friction, pulses and brief memories, and 2,400 cycles through
  a nonlinear response. I compared most of the solutions with a far finer start. Bugs 3 and 5 came
  of them. In the first set, a later switch, reading or load never changed a bit of an earlier value.
- Forcings that set off steeply after a switch, which gave bug 4.
- 20,000 calls with extreme options, orders and scales. None panicked, returned a value that wasn't
  finite, or asked a function about a time outside the run.
- 28 kernels with known integrals, orders up to 25, and `solve_with_steps` at 305 counts of steps.
  Each was right, or was refused as README.md or NOTES.md says.

The first review's bugs aren't repeated here, and no code has changed since. As above, `until` is 10
and the options are the defaults, unless they're given. No wrong answer below gives any warning.

### Bugs, worst first
1. **A stiff equation comes to rest in the wrong state,** which rule 4 rules out by name. README.md
   says that the step is halved for this, or the budget runs out.
   - Order 1, y(0) = 0.5, response `-5000 (y - 1) (y - 2) (y - 5)`. y rises to 1 and can't pass it,
     so every value after time zero is **1**. It returns **5 ± 9e-16** for all of them. So it does
     with 3,000 or 6,000 in place of 5,000, but it's right with 2,000 or 4,000, or with `min_steps`
     of 500,000.
   - Order 0.5, y(0) = 0, response `-1000 (y - 0.2) (y - 0.3) (y - 1.1)`. y stays **below 0.2**, for
     the same reason. It returns y(10) = **1.0997 ± 2e-10**.
   - Forcing 0, kernel `200 exp(-200 age)`, response `y - (y - 1) (y - 2) (y - 5)`. That's
     y' = -200 (y - 1) (y - 2) (y - 5), so y(10) = **1**. It returns **5 ± 3e-15**. Of 215 such
     cubics that were solved, with random roots and rates of 1,000 or 10,000, 22 were in the wrong
     state.
   - It happens in the middle of a run too, as in stick and slip. Forcing 4t, kernel
     `1e5 exp(-1e5 age)`, response -20 sin y. At its first slip y falls into the next well, and
     Runge-Kutta on the equivalent ODE gives y(5.4) = **7.094614**. It returns **13.010295 ± 1e-10**,
     which is a well too far.
2. **A count of renewals over a thousand lives or so is wrong at every time after zero.** The forcing
   is a life's distribution, the kernel is its density, and the response is y. The count soon settles
   on t / μ + (σ² - μ²) / 2μ², and the call returns just t / μ.
   - Lives uniform from 0 to 1: forcing `min(t, 1)`, kernel `on(age, 0, 1)`, to time 1,000. y(10) is
     **19.666667**, and it returns **20 ± 7e-14**, which is 16,000 tolerances off. It's right in a
     run to time 500, or with `min_steps` of 5,000.
   - Weibull lives, with nothing that jumps: forcing `1 - exp(-t³)`, kernel `3 age² exp(-age³)`, to
     time 2,000. y(20) is **21.962977**, and it returns **22.396930 ± 4e-7**. Shapes 1.5, 2 and 3.5
     do the same by time 10,000.
   - So does a listed jump, against rule 9. Forcing 1 after time 503 and 0 before, the uniform kernel,
     that switch, to time 10,000. y(600) is **194.666667**, and it returns **195 ± 4e-9**.

   README.md warns that a pulse or a spike that's much narrower than a step can be missed. But the
   forcing has no pulse, and the kernel isn't missed, since the slope is right. Renewals are one of
   the three uses that SPEC.md names.
3. **A quick start that leaves the response's domain is returned as solved.** Forcing 1, kernel
   `1e6 age exp(-1000 age)`, response -6 √y, to time 20. y reaches zero at 0.00083 and is driven on
   to about -0.29, by Runge-Kutta with the response held at zero there. README.md promises
   **`:no_solution`**, and the same call to time 10 gives that, at 0.00083. To time 20, 100 or 1,000
   it returns **0.026334**, with an error below 1e-9, at each time after zero.
4. **The value after a switch is wrong if the forcing sets off steeply,** as creep laws with a low
   power do. NOTES.md says that each side has the forcing's limit. In both calls the forcing is 0 up
   to the jump, the kernel is exp(-age) and the response is -0.1 y, so `after` is exactly **1**.
   - Forcing `1 + ln(1 + (t - 5)^0.1)` after time 5, with that switch, gives **0.998765 ± 0**, which
     is 600 tolerances off. `2 - exp(-(t - 5)^0.1)` gives 0.998678.
   - Forcing `1 + (t - 0.3)^0.125` after time 0.3, with the switch listed as `3.0 * 0.1`, gives
     **1.001111 ± 0**. That's one float from 0.3, so it's the same moment. Listed as 0.3, it's right.
5. **A smooth, steady cycle against an elastic stop is 30 tolerances off,** against rule 7. Forcing
   0.2 cos 200πt, kernel age, response `0.2 - 3 max(y - 0.5, 0)`. Runge-Kutta gives
   y(8.4) = **0.5140693**, and it returns **0.5141190 ± 2e-7**. With the forcing 0.2 sin 40πt and the
   response `0.2 - 2 max(y - 0.8, 0)`, y(9.8) is 0.2408892, and it returns 0.2409112 ± 5e-7. These
   aren't the cycle's first values, and their errors don't show it. It's rare: 3 of 1,200 such calls
   were more than ten tolerances off.
6. **A `kernel_accuracy` below the tolerance can still spoil the answer.** README.md says only to keep
   it below, and rule 4 rules out agreement through a shared error of the kernel. Forcing
   `min(1000 t, 1)`, kernel `1000 on(age, 0, 0.001)`, response y, to time 1,000, with
   `kernel_accuracy` of 1e-7. By bug 2's formula y(1000) = **1,999,999.67**. It returns
   **1,999,947.93 ± 0.07**, which is 26 tolerances off. At the default accuracy that value is within
   the tolerance. It took millions of lives to show this.

### Named gaps, for the owner to decide
- **The rate of renewals can come back as zero.** Take bug 2's Weibull kernel for the forcing too, to
  time 3,650. The rate settles on 1 / μ = 1.119847, and it returns 2e-39 ± 2e-39 at times 36.5 and
  3,650. This is README.md's pulse that's narrower than the first step. But it's the textbook
  equation, for parts that last about a day over ten years, and it has no jump to list.
