// The first three lists have the same size, with an item for each of the equally spaced times.
pub data Solution {
  times: List<F64>,

  // Where a time is a switch, this has the value just before it.
  values: List<F64>,

  // How much each value changed when the step was halved, or its distance from the last pass if
  // that's more. It's an estimate, and not a bound.
  errors: List<F64>,

  // The number of equal steps in the last pass.
  steps: Int,

  // One for each distinct switch in the run, in order.
  switches: List<Switch> = [],

  // One for each time in the option `readings`, in the same order.
  readings: List<Reading> = [],
}

// The values just before and just after a switch, which differ only if the forcing jumps. At time
// zero or at the end, both are the side that's inside the run. The error covers both.
pub data Switch { time: F64, before: F64, after: F64, error: F64 }

// The time is exactly the one that was listed. At a switch, this has the value just before it.
pub data Reading { time: F64, value: F64, error: F64 }
