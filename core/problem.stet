import ./solution { Solution }

// Why an equation wasn't solved.
pub type Problem =
  // The argument or option with this name is out of its range.
  | out_of_range(Text)

  // A fractional equation needs as many initial values as its order, rounded up.
  | wrong_initial_count

  // Two passes need a `max_steps` of at least this.
  | budget_too_small(Int)

  // The kernel's integral from age zero is infinite, or converges too slowly to be worked out.
  | too_singular

  // The kernel is infinite or NaN at this age, which isn't zero.
  | kernel_not_finite(F64)

  // The kernel has a pole or noise near this age, or swings too fast for the step.
  | kernel_too_rough(F64)

  // The forcing is infinite or NaN at this time.
  | forcing_not_finite(F64)

  // No finite value solves the step at this time. Usually the solution has blown up. Or it left the
  // response's domain at this time, and went on to more than the tolerance beyond.
  | no_solution(F64)

  // No two passes within the budget agreed. This is the best solution so far, and its errors show
  // where it falls short. An error is infinite where only the last pass found a value. If that
  // pass overshot so far that it stopped, its last value is repeated, with an infinite error too.
  // Passes don't count as agreeing on a value that's as small as the rounding in its history, or on
  // one that follows an overshoot across a barrier or a cycle that they've both misread. Nor
  // do they while their steps are too long to follow the kernel, and then the errors are infinite.
  | out_of_budget(Solution)

  // Two early passes agreed on the value at this time, but the last pass shows that both were
  // wrong.
  | missed_detail(F64)

Problem is Shown {
  fn text(self) -> Text {
    match self {
      :out_of_range(name) => "{name} is out of range"
      :wrong_initial_count => "there must be as many initial values as the order, rounded up"
      :budget_too_small(steps) => "two passes need a max_steps of at least {steps}"
      :too_singular => "the kernel is too singular at age 0 to integrate"
      :kernel_not_finite(age) => "the kernel isn't finite at age {age}"
      :kernel_too_rough(age) => "the kernel is too rough near age {age} to meet kernel_accuracy"
      :forcing_not_finite(time) => "the forcing isn't finite at time {time}"
      :no_solution(time) => "no finite value solves the equation at time {time}"
      :out_of_budget(best) =>
        "no two solutions agreed by {best.steps} steps, the most that max_steps allows"
      :missed_detail(time) =>
        "the first passes missed a detail before time {time}, so raise min_steps"
    }
  }
}
