// Tells a blow-up that swings from a stiff start. Either can stop a pass by throwing y past a
// resting state, ever farther (overshoot.stet), so it's the kernel that's asked.
//
// The stiffer a response, the younger the ages that it feels. If the kernel rises from zero faster
// than the age does, then each push comes too late, and y really swings wider. Any other kernel
// damps a fast swing or just keeps it up, so it's only a step that's too long that makes one grow.

import ./weights

// A kernel that rises like the age has the order 2. This is clear of it, even if it curves upward.
const least_order = 2.01

// The order needs only a few digits.
const accuracy = 1e-4

// No pass has more steps than 2 to this power.
const max_doublings = 56

// Whether the kernel rises faster than the age, over this first step.
pub fn is_possible(kernel: fn(F64) -> F64, step: F64, until: F64) -> Bool {
  for doublings in 0..=max_doublings {
    span = step * 2.0.powi(doublings)
    if span > until { break }

    // A sum of exponentials may be only rounding at such ages, and is then looked at farther.
    young = weights.weigh(kernel, span, 1, accuracy) catch _ { continue }

    // A power of the age has its center of weight at order / (order + 1) of the way.
    return young.first[0].abs() > least_order / (least_order + 1.0) * young.magnitude
  }

  false
}
