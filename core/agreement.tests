test "an error is the largest difference in the last few coarse steps" {
  coarse = List.filled(11, 0.0)
  var fine = List.filled(21, 0.0)
  fine[2] = 9.0  // This is too long before coarse step 5 to count.
  fine[4] = -3.0
  fine[19] = 9.0  // The coarse pass has no step here.
  fine[20] = 1.0
  estimates = compare(coarse, fine, [0, 5, 10])
  expect estimates.map(estimate => estimate.value) == [0.0, 0.0, 1.0]
  expect estimates.map(estimate => estimate.error) == [0.0, 3.0, 1.0]
}

test "passes that stopped early are compared as far as they got" {
  errors = compare([1.0, 1.0], List.filled(6, 1.0), [0, 1, 2, 3]).map(estimate => estimate.error)
  expect errors == [0.0, 0.0, F64.infinity()]
  expect compare([1.0, 1.0], [], [0, 1]).is_empty()
}

test "settling keeps what's settled, and stops at the first disagreement" {
  var settled: List<Estimate> = [Estimate { value: 7.0, error: 0.0 }]
  latest = [1.0, 0.5, 0.6, 0.0].map(error => Estimate { value: 1.0, error })
  settle(edit settled, latest, Options { absolute_tolerance: 0.25, relative_tolerance: 0.25 })
  expect settled.map(estimate => estimate.value) == [7.0, 1.0]
}
