// Why an equation wasn't solved.
pub type Problem =
  // The kernel's integral from age zero is infinite, or converges too slowly to be worked out.
  | too_singular

  // The kernel is infinite or NaN at this age, which isn't zero.
  | kernel_not_finite(F64)

  // The kernel has a pole or noise near this age, or swings too fast for the step.
  | kernel_too_rough(F64)

Problem is Shown {
  fn text(self) -> Text {
    match self {
      :too_singular => "the kernel is too singular at age 0 to integrate"
      :kernel_not_finite(age) => "the kernel isn't finite at age {age}"
      :kernel_too_rough(age) => "the kernel is too rough near age {age} to meet kernel_accuracy"
    }
  }
}
