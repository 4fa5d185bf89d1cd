// What a caller asks for, and the ranges that make sense.

import ./problem { Problem }

pub const default_kernel_accuracy = 1e-10

pub data Options {
  // The solution is returned at time zero and at the end of each of this many equal intervals.
  intervals: Int = 100,

  // Two solutions agree on a value y if they differ by at most
  // absolute_tolerance + relative_tolerance * |y|. Lower the first if your values are far below 1.
  absolute_tolerance: F64 = 1e-6,
  relative_tolerance: F64 = 1e-6,

  // The first pass takes at least this many steps. Raise it if a function has a feature so brief
  // that the first two passes could both miss it.
  min_steps: Int = 256,

  // The budget. No pass takes more equal steps than this.
  max_steps: Int = 2_000_000,

  // The relative error that's allowed in the kernel's integrals, from 1e-14 to 1e-4. Raise it for a
  // kernel that's itself only an approximation.
  kernel_accuracy: F64 = default_kernel_accuracy,

  // The times at which the forcing or the response may jump or turn a corner, in any order. Those
  // beyond the end are ignored.
  switches: List<F64> = [],

  // Other times at which the value is wanted, from zero to the end, in any order.
  readings: List<F64> = [],
}

pub fn Options.tolerance_at(self, value: F64) -> F64 {
  @absolute_tolerance + @relative_tolerance * value.abs()
}

// Returns the steps in the first pass, which is the number of intervals, doubled until it's enough.
// It fails if an option is out of range, or if the budget doesn't cover a second pass.
pub fn first_steps(options: Options) -> Size fails Problem {
  claim if succeeds {
    1 <= options.intervals <= result and result % options.intervals == 0
  }

  claim if succeeds {
    options.min_steps <= result and 2 * result <= options.max_steps
  }

  claim succeeds or fails :out_of_range(_) | :budget_too_small(_)

  check_tolerance(options.absolute_tolerance, "absolute_tolerance")
  check_tolerance(options.relative_tolerance, "relative_tolerance")
  check_kernel_accuracy(options.kernel_accuracy)
  if not options.switches.all(time => 0.0 <= time < F64.infinity()) {
    fail :out_of_range("switches")
  }

  var steps = checked_count(options.intervals, "intervals")
  while steps < options.min_steps { steps = checked_count(2 * steps, "min_steps") }
  if 2 * steps > options.max_steps { fail :budget_too_small(2 * steps) }
  steps
}

pub fn checked_count(count: Int, name: Str) -> Size fails Problem {
  claim if succeeds { result == count and count >= 1 }

  if count >= 1 and Size.of(count) is some(size) { size } else { fail :out_of_range(name) }
}

fn check_tolerance(tolerance: F64, name: Str) fails Problem {
  if not (tolerance >= 0.0 and tolerance.is_finite()) { fail :out_of_range(name) }
}

// Outside this range, the times and the youngest ages wouldn't all fit in a float.
pub fn check_until(until: F64) fails Problem {
  if not (1e-200 <= until <= 1e200) { fail :out_of_range("until") }
}

// Rounding alone would exceed anything tighter, and anything looser could let a pole through.
pub fn check_kernel_accuracy(accuracy: F64) fails Problem {
  if not (1e-14 <= accuracy <= 1e-4) { fail :out_of_range("kernel_accuracy") }
}
