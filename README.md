# volterra
A Stet package that solves equations in which the present depends on the whole past, such as those
for creep, renewals and slow diffusion:

    y(t) = forcing(t) + ∫₀ᵗ kernel(t - s) · response(s, y(s)) ds

The kernel says how much the past counts at each age, and may be infinite at age zero. You don't have
to say how singular it is. The package uses product integration and sums the history in doubling
blocks. It halves the step until two solutions agree. There's one unknown, so it doesn't solve
systems, or equations of the first kind, in which y is only inside the integral.

A million steps take about 12 ms if the kernel is smooth beyond age zero, plus the time for six
million calls of it. One that jumps, has a kink or is noisy takes about a tenth of a second.

Add it to your project with `stet add DIR local/volterra`, where DIR is this folder.

```stet
import local/volterra { Options }

fn main() {
  // y(t) = 1 - ∫₀ᵗ y(s) / √(t - s) ds
  abel = volterra.solve(
    forcing: _ => 1.0,
    kernel: age => 1.0 / age.sqrt(),
    response: (_, y) => -y,
    until: 2.0,
    options: Options { intervals: 4 },
  )

  for at, time in abel.times { Console.print("{time}: {abel.values[at]} ± {abel.errors[at]}") }

  // The derivative of order 0.8 is y (1 - y), and y(0) = 0.1.
  growth = volterra.solve_fractional(0.8, [0.1], (_, y) => y * (1.0 - y), 10.0)
  Console.print("{growth.values[100]}")
}
```

If your load switches at times that you know, list them. Here a plastic bar creeps under a load for
5 hours, and then recovers:

```stet
import local/volterra { Options }

fn load(hours: F64) -> F64 {
  if hours < 5.0 { 1.0 } else { 0.0 }
}

fn main() {
  strain = volterra.solve(
    forcing: hours => load(hours),
    kernel: age => 0.1 * age.pow(-0.7),
    response: (hours, _) => load(hours),
    until: 10.0,
    options: Options { switches: [5.0] },
  )

  release = strain.switches[0]
  Console.print("The peak is {release.before}, and it drops at once to {release.after}")
  Console.print("After 10 hours, {strain.values[100]} is left")  // 1.540219, 0.540219 and 0.124869
}
```

To compare a model with data, list the times of your readings. Here three orders are tried against
the dye that was found in a gel:

```stet
import local/volterra { Options }

const days = [0.3, 1.1, 2.75, 6.4, 9.9]
const measured = [0.594, 0.412, 0.299, 0.207, 0.172]

fn main() {
  for order in [0.4, 0.5, 0.6] {
    dye = volterra.solve_fractional(order, [1.0], (_, y) => -y, 10.0, Options { readings: days })
    var worst = 0.0
    for at, reading in dye.readings { worst = max(worst, (reading.value - measured[at]).abs()) }
    Console.print("Order {order} is off by up to {worst.to_fixed(3)}")  // 0.057, 0.003 and 0.051
  }
}
```

demo/main.stet models a plastic, a pump and a gel. In bench/, main.stet times single passes,
sweep.stet times a fit's 300 calls, and unusual.stet times equations that miss the fast paths.

| Call | What it returns |
|-|-|
| `solve(forcing, kernel, response, until, options)` | A `Solution`, with `times`, `values`, `errors`, the equal `steps` of its last pass, `switches` and `readings` |
| `solve_fractional(order, initial, response, until, options)` | The same, where Caputo's derivative of y equals `response(t, y)`. `initial` is y(0), y'(0) and so on, as many as the order rounded up |
| `solve_with_steps(forcing, kernel, response, until, steps)` | The value at each step of a single pass, with no error estimate |

| Option | Default | What it sets |
|-|-|-|
| `intervals` | 100 | The solution is returned at time 0 and at the end of each of this many equal intervals |
| `absolute_tolerance`, `relative_tolerance` | 1e-6 | Two solutions agree if they differ by at most absolute + relative · \|y\|. Lower the first if your values are far below 1 |
| `min_steps` | 256 | The fewest steps in the first pass |
| `max_steps` | 2,000,000 | The budget, which is the most equal steps in any pass. A step takes 12 to 20 bytes with a smooth kernel, and otherwise about 100 |
| `kernel_accuracy` | 1e-10 | The relative error allowed in the kernel's integrals. Raise it for a noisy kernel, and keep it below your tolerance, since all the passes share that error |
| `switches` | None | The times at which the forcing or the response may jump or turn a corner |
| `readings` | None | Other times at which you want the value |

A call that can't give a solution fails with a `Problem` that says why (core/problem.stet), such as
`:too_singular`, or `:no_solution(time)` for a blow-up. If the budget runs out, it fails with
`:out_of_budget(best)`, which holds the best solution so far and its errors.

## Switches
List them in any order. They needn't fit the steps or the returned times, and a time at which nothing
happens is harmless. Those beyond `until` are ignored, and one that's negative or isn't finite is
refused. Times within 1e-14 of each other, relatively, are the same moment, and what your functions
return at that moment doesn't matter.

The solution has a `Switch` for each distinct one, in order, with its `time`, the values `before` and
`after` it, and an `error` that covers both. The two differ only if the forcing jumps. A returned time
that's a switch has the value before it. At time zero and at the end, the side that's inside the run
stands for both. The values at switches have to be agreed like any other, so in the `best` of a call
that runs out of budget, it may be only their errors that are too large.

The stretch after a switch takes about as many steps as a start from time zero. A step of the first
pass that has switches in it is cut at each, and the parts are halved along with the equal steps. So
a pulse gets steps of its own, however brief it is. The budget doesn't count those:
- Each switch adds about as much as three steps of the first pass, and several times that after a
  brief pulse under a singular kernel. With 2,000 switches, a creep test takes about a tenth of a
  second. A call that needs the whole default budget takes about 8 seconds and 900 MB.
- A jump in the kernel brings each switch back that much later. That *echo* gets steps of its own
  too, and costs as much as a switch. After a pulse that's briefer than the first step, so do the
  kernel's corners and steep edges, and the second echoes of its four largest jumps. Only the 16
  sharpest jumps, corners and edges count. If a kernel has more, raise `min_steps` until a step is
  far shorter than your briefest pulse.
- So if you have many switches, don't lower `min_steps`, which would allow more halvings.
- After the first switch, a step takes two or three times as long. It takes ten times as long or more
  if the kernel jumps, swings or has many kinks.

## Readings
List any times from zero to `until`, in any order. One that's negative, isn't finite or is later than
the same moment as `until` is refused. `solve_with_steps` takes none.

The solution has a `Reading` for each one that you listed, in your order, with that very `time`, its
`value` and its `error`. So does the `best` of a call that runs out of budget. A reading at the same
moment as a returned time has that time's value and error. One at a switch has the value before it,
or at time zero the side that's inside the run. Neither costs anything.

Any other reading is stepped to, and not interpolated, so it costs as much as a switch:
- With 5,000 readings, order 0.5 takes under a second. A call that needs the whole default budget
  takes about 15 seconds and 1.4 GB. The budget doesn't count their steps, so don't lower `min_steps`.
- It has to be agreed like any other value. So one in a fast start or partway through a cycle can take
  more halvings than the returned times do, and may be the only value that the budget falls short of.
- Later values can move a little, since the steps aren't the same.
- It isn't a switch, so a jump at that time still has to be listed.

## Kernels that are brief, ring or have a delay
After a start, a jump or a pulse, y takes on the kernel's shape, and the steps have to follow what
that feeds back. You get the right answer or a failure, with this limit: **a feature of the kernel
can be missed if it's narrower than a quarter of the first step, or of its own age if that's less.**
The first step is `until` / 400 by default. If your kernel may have such a feature, raise
`min_steps`.
- No value is agreed until the step is shorter than each of the kernel's peaks and troughs. That's
  about four steps for each cycle of a ring, and with strong feedback it takes far more.
- That leaves out what's over within the first step. If that's the bulk of the kernel, the memory is
  *brief*, and usually needs no shorter steps. If a lasting part outweighs it, it isn't looked at.
- If the response feeds y back about whole through a brief memory, as in a count of renewals, then
  time zero and each switch get extra steps on the memory's own scale. Each costs about as much as
  five switches. So list the time at which a count starts or changes pace. If you don't, the equal
  steps have to follow a single life, and a change of less than half the pace can be missed.
- Feedback can keep a brief ring or delay going for far longer than the memory lasts, or make it
  grow. A trial pass, which the budget doesn't count, finds how long y *sways* from the response's
  slope at the returned values. The steps then have to follow that. A sway with more than 256 cycles
  in one length of the memory is too fast to be found, and a brief blow-up can be missed too (below).
- So an unstable loop with a brief memory may fail even if nothing disturbs it, as when the forcing is
  zero and y would stay there.

## Blow-ups and stiff starts
A blow-up fails with `:no_solution`, whether y runs off in one direction or swings ever wider. The
time is that of the step at which the last pass stopped.

A step that's far too long for a stiff start can stop a pass too, by throwing y past its resting
state, to where it blows up or leaves the domain. That fails with `:out_of_budget`, and from there
on `best` just repeats a value, with infinite errors. The last steps of a blow-up that swings look
the same, so one rule decides: **once a step has thrown y past a resting state, the budget is blamed,
unless the kernel rises from zero faster than the age does.** That means a power of the age above
1.01, as in `age² exp(-age)`, or an order above 2.01. Through such a kernel, a stiff response really
does swing y ever wider. The rule has these limits:
- The rise is judged over the shortest equal step, which is `until` / 1,638,400 by default, or over a
  longer span if the kernel is only rounding there. A memory that peaks early in that step doesn't
  count as rising, so its blow-up may run out of budget.
- With any other kernel, a real blow-up runs out of budget if it comes after a start that's too stiff
  for the shortest step, or if it runs through resting states faster than that step can follow.
- A blow-up that swings is reported up to about 600 of those steps late. If the run ends before
  then, the budget runs out. Values that only outgrow the largest float can count as a blow-up too.
- With a brief memory, a loop that's stable at rest may still blow up from a large start. The first
  passes can both step over that, and return the state of rest. If yours could, raise `min_steps`
  until the first step is no longer than the memory.

## What to watch for
- An error is an estimate, and not a bound. Passes are only compared at the returned times, the
  switches and the readings, and a value is kept from the first halving that agreed on it. A pulse or
  a spike that's much narrower than the first step can be missed altogether, unless you list its ends
  as switches. If you don't know them, raise `min_steps`.
- A lone pulse with sharp edges that aren't listed can get the wrong width in both passes, if it lies
  wholly between two returned times, even if it spans several steps. List its ends, or else raise
  `intervals` until a returned time falls in it.
- Two passes can step over whole cycles of your forcing or response, or give every pulse of a train
  the same wrong width. So in each hundredth of the run, the load is looked at in eight places
  inside a step. If it keeps swinging or jumping there, each value also has to match a third pass,
  whose step is an irrational multiple of theirs. Where the steps are too long to follow the load,
  it also has to match a *witness*, which is a finer pass with a prime number of steps in each
  interval. Beyond these limits, or with `solve_with_steps`, take several times as many steps as
  there are cycles:
  - A cycle has to last for a few hundredths of the run. Its first values can be settled before
    it's noticed, mostly if it starts late or its effect is near the tolerance. They're then up to
    ten tolerances off, which their errors show, or the call fails with `:missed_detail`.
  - Pulses that aren't listed can be missed if they fill less than a quarter of their cycle, or if
    there are fewer than about twenty. A load that has only corners, such as a triangle wave, needs a
    few hundred cycles. A train of listed pulses has no such limits, and a cycle that runs between
    switches is looked for afresh after each.
  - A cycle is ignored if a thousand times its size would be within the tolerance. In a response,
    its size is first multiplied by the integral of the kernel's absolute value.
- Looking for cycles takes about 800 calls of the forcing and of the response for a pair of passes,
  which only shows in the shortest calls. Noise, or many unlisted jumps or corners, can bring on the
  third pass too. If the budget allows, it has at least 6,000 steps, and 0.62 of the finer pass's.
  If their effect is near the tolerance, they can bring on a witness, with twice the finer pass's
  steps or more. The budget has to leave room for that, or a value that's right can go unconfirmed.
- If an equation has several resting states, a step that's too long can overshoot into the wrong
  one. The step is then halved, so a very stiff start far from rest can run out of budget.
  `solve_with_steps` doesn't look for this. A barrier is a stretch of y over which the response
  pushes back. One can be missed if it's narrower than the distance that y moves in a step, or than
  1/64 of that where the move is sudden. If yours may be so narrow, raise `min_steps`.
- A response may be NaN beyond some edge, as `y.sqrt()` is below zero. The solution can come to rest
  there, and leave again. If it's driven beyond by more than your tolerance, the call fails with
  `:no_solution` and the time that it left, which may be that of a switch. That can also happen if
  the tolerance is purely relative and the edge is at zero. `solve_with_steps` has no tolerance, so
  it may fail at any edge.
- A jump in the forcing or the response that isn't listed converges slowly, and may need a looser
  tolerance. If it's at one of the returned times, let that time keep the old value: write `t <= 5.0`,
  and not `t < 5.0`. `solve_with_steps` takes no switches.
- A listed jump is as hard as a start from there would be. So one that throws a very stiff equation
  far from rest can run out of budget, and so can an injection if the order is below about 0.3.
- Rounding in a block is relative to its largest terms. So the budget can run out on a kernel that
  grows exponentially, or on a purely relative tolerance for a solution that decays to nearly zero.
- All the passes share one fit of a smooth kernel, which is good to about 11 digits of the history
  as a whole. If that could put a value off by more than your tolerance, the call goes on without
  the fit, at the speed of a kernel that jumps.
- If an unstable equation magnifies rounding itself to the size of your tolerance, two passes can
  agree by chance on a wrong value.
- Nothing is promised for a tolerance below `kernel_accuracy`, since a block may be summed with that
  much error in every pass.
- A singularity at age zero may be accepted if it's too faint to show at `kernel_accuracy`, as in
  `age^-0.9 + 1e-12 / age`. A pole at a later age is refused however the kernel grows afterward,
  unless it's that faint beside the integral up to there, or is lost in the kernel's own noise.

## What's proved
The proofs follow which numbers go where, and stop at the arithmetic. None says that a value is
accurate, that any equation gets solved, or that a call can't panic. Two passes can agree and both be
wrong, and REVIEWS.md has cases in which they do.

**Of a call,** for any functions that you could pass (proved.stet):
- It ends if your functions do. `solve_with_steps` returns a finite value for time zero and each
  step, and the rest of this list is about the other two calls.
- No pass takes more equal steps than the budget. That leaves out the extra steps for switches,
  readings, echoes and a brief memory, and the trial pass for a sway, which has at most 131,072.
- A solution has one finite value for each time, and the times are the ends of equal intervals. The
  values on both sides of each of its switches are finite too, and so are its readings.
- It has one reading for each time that you listed, in your order and with that very time. So does
  `best`.
- Each value in a solution comes from a pass that agreed with one of half as many steps, within one
  tolerance, at that step and the three coarse steps before. Its error is at least their difference
  at that step. Just after a switch, or where a reading cuts a step, those four steps may span almost
  no time.
- Without switches or readings, each value comes from the step at its own time, even with a brief
  memory. That leaves out only a call whose start gets extra steps, because its brief memory was
  found to feed y back about whole. For that call, and with switches or readings, it's only tested.
- Each value's *doubt* is within the tolerance too. That's the package's own figure for errors that
  comparing the passes may not show: the kernel's fit, rounding in the sums, and any overshoot,
  misread cycle or unfollowed kernel that it has found.
- The step is only halved if two passes disagree, one of them stops early, or a doubt is too large.
  A value that's been agreed is never replaced.
- It fails with `:out_of_budget` only when another halving would exceed the budget, and then some
  error in `best` is beyond the tolerance, at a returned time, a switch or a reading.

**Of a pass,** which goes in batches of 32 steps. It's split into *legs* if it has a switch, a
reading that isn't at a returned time, or extra steps for a brief memory:
- It isn't started until the kernel has passed the test for being too singular at age zero. That
  this refuses the right kernels is only tested.
- Once started, it stops early only for a forcing that wasn't finite or a step for which no solution
  was found. In legs, that it gives the true one of those reasons is only tested.
- Later forcing never affects earlier values, but only parts of that are proved. A pass never changes
  a value that it has found, and whether two passes agree on a value doesn't depend on later ones.
  Without legs, a pass asks for no forcing beyond the batch that it's been told to reach.
- A step that stays at the edge of the response's domain is allowed if and only if it would be no
  more than the tolerance beyond. The step that first gets there may be excused more. A switch never
  moves y to the edge from farther than the tolerance.

**Of the history,** every earlier batch enters each sum exactly once, and no later one does:
- With a smooth kernel, that's proved of the code that adds the blocks.
- With any other, it's proved of the order in which blocks fall due, and that the code adds each one
  to just the sums that it's for.
- If a pass goes in legs, that holds within each. No step belongs to two legs, and the history gets
  one new leg as the next begins. Summing the earlier legs is only tested.

**Checked on every call:** no value in a solution, even at a switch or a reading, is more than ten
tolerances from the last pass. That doesn't cover `best`. Your kernel is only treated as smooth if it
matches its polynomials in at least five places in each equal step.

**Only tested,** against closed forms and a plain version of the method, mostly on generated
equations:
- That equations do get solved, and how accurately.
- The arithmetic of the weights, the blocks, and a batch's times and its own sums, and that each
  block gets the weights for its width.
- That each step of an earlier leg enters each sum once, and that a pass through switches matches the
  plain version.
- That listed pulses give the right answer, from 1e-12 wide and that close to a returned time. So do
  their echoes, through a kernel with a delay.
- That each distinct switch gets an entry, which times are the same moment, which side each value is
  from, and what a switch does at an edge.
- That a reading at a returned time or a switch has the value that's there, that a repeated one gets
  equal entries, and that one beyond the end is refused.
- That a doubt covers the real error, and how far an unstable equation magnifies it.
- That a misread cycle is found, on generated waves with round numbers of cycles, at any phase, and
  with lasting, brief or stiff memories. So is what a witness makes of a value.
- That an edge is found and its rule applied, that a drive beyond it adds up, that the step that
  arrives is only excused its own error, and which time is blamed for leaving.
- That a step takes the nearest root, and that an overshoot into another resting state is found.
- That a stiff start isn't said to have no solution, and that a real blow-up is, even one that swings.
- That a kernel that's brief, rings or has a delay gives the right answer or a failure.
- That a brief memory is halved just as in the plain version, if y doesn't sway. If it may, each value
  is that of some plain pass.
- That a failure such as `:no_solution` is only reported once no shorter step is within the budget.
- That later forcing changes no bit of an earlier value, in the same batch or over a whole call, and
  nor does a later switch or reading.
- Which kernels are refused: powers of -1 or below at many scales and beside other terms, and poles
  at other ages, before many kinds of growth. Finite peaks are tested to be accepted. So are powers
  above -1, and to have their integrals.
