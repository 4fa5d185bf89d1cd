test "the blocks double" {
  sizes = List.filled_by(8, i => due_after(i + 1).end - (i + 1))
  expect sizes == [1, 2, 1, 4, 1, 2, 1, 8]
}

test "a sum receives the earlier steps in order, with no gap and no overlap" {
  sum = each(0..300)
  var received = 0
  for count in 1..=sum {
    block = due_after(count)
    if sum < block.end {
      expect block.start == received
      received = block.middle
    }
  }

  expect received == sum
}
