// Turns an equation with a Caputo derivative into an integral equation. The forcing is the Taylor
// polynomial of the initial values, and the kernel is age^(order - 1) / Γ(order).

import ./problem { Problem }

pub fn check(order: F64, initial: [F64]) fails Problem {
  if not order.is_finite() { fail :out_of_range("order") }
  if order <= 0.0 { fail :too_singular }
  if F64(initial.size) != order.ceil() { fail :wrong_initial_count }
  if not initial.all(value => value.is_finite()) { fail :out_of_range("initial") }
}

pub fn forcing(initial: [F64], time: F64) -> F64 {
  var sum = 0.0
  for degree, derivative in reverse initial { sum = derivative + sum * time / F64(degree + 1) }
  sum
}

// The kernel is (age * scale)^power * factor. Γ(order) overflows for a high order, though the
// kernel needn't, so then it goes inside the power.
pub type Kernel { scale: F64, power: F64, factor: F64 }

pub fn Kernel.new(order: F64) -> Kernel {
  power = order - 1.0
  if order <= 2.0 {
    return Kernel { scale: 1.0, power, factor: 1.0 / order.gamma() }
  }

  Kernel { scale: (-order.ln_gamma() / power).exp(), power, factor: 1.0 }
}

pub fn Kernel.at(self, age: F64) -> F64 { (age * @scale).pow(@power) * @factor }
