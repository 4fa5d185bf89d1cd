# Notes

## Open questions
- Should the start of a brief memory be followed with the real response, at some cost to calls that
  are solved now? It isn't, since those have to keep their values and speed, so README.md lists this
  as a limit. Forcing 10, kernel `1e12 age² exp(-1e4 age)` and response y (1 - y) / 2 blow up at time
  0.0005, but a run to time 10 returns √10.

## Rules that must always hold
1. Every earlier step enters each history sum exactly once, and so does every stretch on either side
   of a switch.
2. Later forcing never affects earlier values beyond rounding, and nor does a cycle that starts
   later. Nor does adding, moving or removing a later switch.
3. A kernel that's too singular at some age is refused, whatever it does at later ages.
4. I only get a solution if two step sizes agreed on it, within my tolerance, and not through an
   error of the kernel's fit that they share, or by both overshooting to the wrong resting state.
5. The step keeps halving until then, and never past my budget, which counts equal steps. If the
   budget runs out, I'm told.
6. I never get an infinity or a NaN as a value, at a returned time, a switch or a reading.
7. A steady cyclic load gives me the right answer or a failure, within the limits that README.md
   states. A smooth one does so at any phase and for any number of cycles.
8. Holding y at an edge never hides that the equation has driven it beyond by more than my
   tolerance.
9. With every jump listed, I get the right answer or a failure, however brief a pulse is and however
   close to a returned time or a reading.
10. The solution's readings line up with my list, one for one, even if the budget runs out.
11. I never get a solution that has passed a resting state which the equation can't pass, within the
    limit that README.md states.
12. A kernel that's brief, rings or has a delay gives me the right answer or a failure, within the
    limit that README.md states.
13. A real blow-up is reported as having no solution, within the limits that README.md states.
14. A stiff start that only falls toward rest is never reported that way, within the same limits.

## Other rules
- There's one unknown, in an equation of the second kind, and derivatives are Caputo's.
- Passes are compared at the returned times, at the readings and on both sides of each switch, and a
  value is kept from the first halving at which it and all the earlier ones agreed. A lone pulse
  between those times may still be misjudged, unless it's listed.
- A block may be summed approximately, within `kernel_accuracy`. Agreement isn't enough where the
  shared fit, a transform's rounding or an overshoot could put a value beyond the tolerance.
- Nothing is promised where an unstable equation magnifies rounding to the size of the tolerance, or
  for a tolerance below `kernel_accuracy`.
- A singularity at age zero may be accepted if it's too faint to show at `kernel_accuracy`.
- A kernel is judged by the values that it returns, at ages down to 3e-39 of a step, and further if
  it hasn't yet settled into a power of the age. If its integral can't be found to `kernel_accuracy`,
  it's refused as too singular even if it has one. By default that refuses `1 / (age · ln² age)`, and
  fractional orders below about 4e-7.
- `kernel_accuracy` is relative to the kernel's integral up to each age, so later growth doesn't
  spoil early values. Where the kernel is too noisy for that, it's relative to the whole integral.
  The part that's extrapolated to age zero is judged as if the kernel never outgrew its first
  hundredth.
- A pole at a later age is judged by the kernel's size before it. It's told from a peak, a jump or
  noise by the kernel's still rising, at least as fast as distance^(-1/3), within 3e-14 of its age.
- Each pass looks at the kernel in places that are at most 0.224 of a step apart. A narrower spike
  may be seen or missed.
- Your functions are called on one thread, so they may have effects. They're never called beyond
  `until`, but may be called up to 31 steps past the one at which a pass stops. The response is also
  asked about guesses, which are finite but may be far from the solution. It and the forcing are
  asked about times between the steps too. The forcing is asked about the end of a leg that ends at a
  switch as soon as that leg begins.
- A kernel may jump, but may be infinite only at age zero. The forcing has to be finite, at time zero
  too.
- A value's error is the largest difference between two passes over the last four coarse steps, or
  its distance from the last pass if that's more. So it can exceed the tolerance, though rarely.
  Beyond ten tolerances the call fails with `:missed_detail`, since replacing the value would break
  rule 2.
- If the fit is in doubt at a value, the earlier values are kept, and the same two passes are made
  again by transforms, as are all later ones. A pass may also be made a second time, with its sums
  nudged, to see how far the equation magnifies the fit's error. Neither counts against the budget.
- If a transform's rounding is beyond the tolerance at a value, the halving goes on, and usually the
  budget runs out. In the best solution so far, a value's error is raised to its doubt if that's
  beyond the tolerance.
- Later forcing can change an earlier value's error, and whether the call succeeds.
- A load is cyclic once it has swung or jumped inside eight of the steps that were looked at, or
  inside most of those in one hundredth of the run, where corners count too. From then on, a value
  isn't agreed if the third pass is beyond the tolerance from it, or stops before it. In the best
  solution so far, its error and the later ones are raised to twice that distance.
- If a cyclic load swings in the two coarse steps before a value, by enough to move it beyond the
  tolerance, the witness has to agree too. One that disagrees may be replaced by one with 16 times
  the steps, twice at most for a value. A value that no witness within the budget confirms isn't
  agreed, even if it happens to be right, since rule 7 comes first.
- A value that comes less than a coarse step after the end of a leg isn't agreed either, if a cycle
  that the leg's last step missed would still put it beyond the tolerance.
- The steps have to follow the kernel's peaks even if the response feeds nothing back, unless those
  are too faint to show at `kernel_accuracy`. Until they do, every error in the best solution so far
  is infinite, apart from that at time zero.
- A memory is brief if the halving of the age that holds most of the kernel is within the first
  step. It's looked for down to 1e-10 of that step. A start gets extra steps if the feedback is so
  nearly whole that its effect would outlast that step. That's judged by the response's slope where
  y is the forcing.
- A sway counts until it's below 1e-8 of the jump that began it, whatever the tolerance.
- If a step has several solutions, the one beside the previous value is taken. If it has none, or
  the kernel swings too fast, the step is halved, and that's reported only when the budget runs out.
- A step overshoots across a barrier if it goes past where it would have come to rest, to where the
  response pushes it onward again. No later value of that pass is agreed, even if y comes back,
  unless the barrier is narrower than the tolerance. A move is sudden if it's the first of a leg, or
  differs from the last by more than half of itself, and so are the next two.
- A step has thrown y past a resting state if its earlier response alone would take y past one, and
  would move it by more than the tolerance. That only counts in the step with no solution, in a
  start just before it, or in an overshoot across a barrier.
- The response's domain ends where it turns NaN, and y(0) has to be inside it. A step that would go
  beyond is held on the last float inside, and counts the response there. The excess stays in the
  history, so it has to be made up before y leaves the edge again.
- Once the excess is beyond the tolerance, the pass stops. The time that's blamed is the last at which
  the excess was within a thousandth of the tolerance, plus twice what it was on arrival.
- A response that jumps as y crosses some level, as dry friction does, can hold y at that level.
- `until` has to be from 1e-200 to 1e200, so that the times and ages fit in a float.
- Switches that are the same moment are listed once, at the earliest of their times, or at `until` if
  that's sooner. So is a chain of them, each within 1e-14 of the next.
- The two sides of a switch are settled one after the other, so that the size of the jump can't
  change the value before it. The switch's error is the larger of theirs.
- Your functions aren't asked about the moment of a switch, unless the next is so close that no time
  is clear of both. The forcing on each side is its limit
  from that side, and a jump that's no more than it moves within that moment counts as none.
- The parts of a first step that's cut by switches or readings are halved with the equal steps, but
  the budget doesn't count them, so many of those can make a pass several times its size.
- After a switch, or a reading that ends a leg, a load is also cyclic if it swings or turns a corner
  in most of the steps that are looked at in one leg, however few it has.
- A switch that throws y beyond the edge by no more than the tolerance leaves it on the edge.
- A reading isn't a switch. Your functions are asked about its time, and it never moves a switch or
  joins two into one.
- A reading at a returned time or a switch changes nothing else in the solution. Any other ends a
  leg, and changes no bit of an earlier value.
- A reading at a switch has the error of the side before it, which may be less than the switch's.
- A reading that's the same moment as both a returned time and a switch has the returned time's
  value, even if those two aren't the same moment as each other.
- Two readings that are the same moment, but not the same float, each get a value of their own.
