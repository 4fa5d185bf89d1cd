// Decides which earlier steps are added to which later history sums, and when.
//
// Once `count` steps are known, the last few of them are added to the sums of as many steps to
// come. That number is the largest power of two that divides `count`, so the blocks have the sizes
// 1 2 1 4 1 2 1 8 and so on, and a block that's twice as large comes half as often.

// The steps in `start..middle` are added to the sums of the steps in `middle..end`.
pub data Block { start: Int, middle: Int, end: Int }

// The block that's due when `count` steps are known.
pub fn due_after(count: Size) -> Block {
  require count >= 1

  // A block reads only steps that are known, and adds only to sums that haven't been used.
  claim 0 <= result.start < result.middle and result.middle == count
  claim result.end - result.middle == result.middle - result.start

  size = block_size(count)
  Block { start: count - size, middle: count, end: count + size }
}

fn block_size(count: Size) -> Size {
  require count >= 1

  claim 1 <= result <= count
  claim result == power_of_two_in(count)
  decreases count

  if count % 2 == 1 { 1 } else { 2 * block_size(count / 2) }
}

spec fn power_of_two_in(count: Int) -> Int {
  claim result >= 1

  if count <= 0 or count % 2 == 1 { 1 } else { 2 * power_of_two_in(count / 2) }
}

spec fn Block.adds(self, step: Int, sum: Int) -> Bool { @start <= step < @middle <= sum < @end }

// The count at which an earlier step is added to a later one's sum.
spec fn meeting(step: Int, sum: Int) -> Int {
  claim if 0 <= step < sum { step < result <= sum }
  decreases max(sum, 0)

  if step < 0 or sum <= step or step / 2 == sum / 2 { sum } else { 2 * meeting(step / 2, sum / 2) }
}

// Every earlier step enters each sum exactly once, before the sum is used, and no other step does.
pub proof fn each_earlier_step_enters_once(step: Size, sum: Size, count: Size) {
  require count >= 1

  claim due_after(count).adds(step, sum) == (step < sum and count == meeting(step, sum))
  claim if step < sum { 1 <= meeting(step, sum) <= sum }

  only_at_meeting(step, sum, count)
}

// Halving all three numbers halves the block too, which gives the induction.
proof fn only_at_meeting(step: Int, sum: Int, count: Int) {
  require step >= 0, sum >= 0, count >= 1

  spec size = power_of_two_in(count)

  claim (count - size <= step < count <= sum < count + size)
    == (step < sum and count == meeting(step, sum))

  decreases count

  if count % 2 == 0 { only_at_meeting(step / 2, sum / 2, count / 2) }
}

// A smooth kernel's blocks are linked across a gap instead (outline.stet). This is how many blocks
// of one width reach `block` through links of that width or more, if the shortest of its links
// spans `nearest` blocks. They're the earliest ones. Each width adds those that wider ones haven't.
pub fn linked_before(block: Int, nearest: Int) -> Int { max(block + 1 - nearest, 0) }
