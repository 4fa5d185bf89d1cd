test "the first pass has a whole number of steps in each interval" {
  expect first_steps(Options {}) == 400
  expect first_steps(Options { intervals: 1 }) == 256
  expect first_steps(Options { intervals: 1000 }) == 1000
  expect first_steps(Options { intervals: 3, min_steps: 0 }) == 3
}

test "the budget has to cover two passes" {
  expect first_steps(Options { max_steps: 800 }) == 400
  expect first_steps(Options { max_steps: each(799, 0, -1) }) fails :budget_too_small(800)
}

test "an option that's out of range is named" {
  bad = each(-1.0, F64.nan(), F64.infinity())
  expect first_steps(Options { absolute_tolerance: bad }) fails :out_of_range("absolute_tolerance")
  expect first_steps(Options { relative_tolerance: bad }) fails :out_of_range("relative_tolerance")
  expect first_steps(Options { kernel_accuracy: bad }) fails :out_of_range("kernel_accuracy")
  expect first_steps(Options { switches: [1.0, bad] }) fails :out_of_range("switches")
  expect first_steps(Options { intervals: each(0, -1, Int.max_value()) }) fails :out_of_range(
    "intervals"
  )
  expect first_steps(Options { min_steps: Int.max_value() }) fails :out_of_range("min_steps")
}
