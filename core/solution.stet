// The three lists have the same size, with an item for each of the times that were asked for.
pub data Solution {
  times: List<F64>,
  values: List<F64>,

  // How much each value changed when the step was halved, or its distance from the last pass if
  // that's more. It's an estimate, and not a bound.
  errors: List<F64>,

  // The number of steps in the last pass.
  steps: Int,
}
