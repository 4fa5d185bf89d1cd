// Decides which earlier steps are added to which later history sums, and when.
//
// Once `count` steps are known, the last few of them are added to the sums of as many steps to
// come. That number is the largest power of two that divides `count`, so the blocks have the sizes
// 1 2 1 4 1 2 1 8 and so on, and a block that's twice as large comes half as often.

import ./batch { batch_size }

// The steps in `start..middle` are added to the sums of the steps in `middle..end`.
pub data Block { start: Int, middle: Int, end: Int }

// The block that's due when `count` steps are known.
pub fn due_after(count: Size) -> Block {
  require count >= 1

  // A block reads only steps that are known, and adds only to sums that haven't been used.
  claim 0 <= result.start < result.middle and result.middle == count
  claim result.end - result.middle == result.middle - result.start

  size = block_size(count)
  Block { start: count - size, middle: count, end: count + size }
}

fn block_size(count: Size) -> Size {
  require count >= 1

  claim 1 <= result <= count
  claim result == power_of_two_in(count)
  decreases count

  if count % 2 == 1 { 1 } else { 2 * block_size(count / 2) }
}

spec fn power_of_two_in(count: Int) -> Int {
  claim result >= 1

  if count <= 0 or count % 2 == 1 { 1 } else { 2 * power_of_two_in(count / 2) }
}

spec fn Block.adds(self, step: Int, sum: Int) -> Bool { @start <= step < @middle <= sum < @end }

// The count at which an earlier step is added to a later one's sum.
spec fn meeting(step: Int, sum: Int) -> Int {
  claim if 0 <= step < sum { step < result <= sum }
  decreases max(sum, 0)

  if step < 0 or sum <= step or step / 2 == sum / 2 { sum } else { 2 * meeting(step / 2, sum / 2) }
}

// Every earlier step enters each sum exactly once, before the sum is used, and no other step does.
pub proof fn each_earlier_step_enters_once(step: Size, sum: Size, count: Size) {
  require count >= 1

  claim due_after(count).adds(step, sum) == (step < sum and count == meeting(step, sum))
  claim if step < sum { 1 <= meeting(step, sum) <= sum }

  only_at_meeting(step, sum, count)
}

// A history only adds the blocks that are due at the end of a batch. Those bring in each step of
// the earlier batches, and leave out just the steps of the sum's own batch.
pub proof fn batches_meet_at_their_ends(step: Size, sum: Size) {
  require step < sum

  claim (meeting(step, sum) % batch_size == 0) == (step / batch_size < sum / batch_size)
  claim if step / batch_size < sum / batch_size { meeting(step, sum) <= sum - sum % batch_size }
}

// Halving all three numbers halves the block too, which gives the induction.
proof fn only_at_meeting(step: Int, sum: Int, count: Int) {
  require step >= 0, sum >= 0, count >= 1

  spec size = power_of_two_in(count)

  claim (count - size <= step < count <= sum < count + size)
    == (step < sum and count == meeting(step, sum))

  decreases count

  if count % 2 == 0 { only_at_meeting(step / 2, sum / 2, count / 2) }
}

// A smooth kernel's blocks are linked across a gap instead (outline.stet). The shortest link at
// each width spans `nearest` blocks.

// How many blocks reach `block` through links of its width or more. They're the earliest ones.
pub fn linked_before(block: Int, nearest: Int) -> Int { max(block + 1 - nearest, 0) }

// Returns the start and end of the blocks that are linked to `block` at its own width. `wider` is
// the `nearest` of the next wider blocks, if there are any.
pub fn linked_to(block: Size, nearest: Int, wider: Int?) -> (Int, Int) {
  require nearest >= 1, wider is none or (wider is some(other) and nearest < 2 * other)
  proved require nearest >= 1, wider is none or (wider is some(other) and nearest < 2 * other)

  // Only blocks that are finished are read.
  claim 0 <= result.0 <= result.1 <= block

  start = if wider is some(other) { 2 * linked_before(block / 2, other) } else { 0 }
  (start, linked_before(block, nearest))
}

// `levels` has the `nearest` of each width, from the narrowest on.
spec fn are_nested(levels: [Int]) -> Bool {
  decreases levels.size

  levels.is_empty()
    or (levels[0] >= 1
      and (levels.size == 1 or levels[0] < 2 * levels[1])
      and are_nested(levels[1..]))
}

// How many links carry the batch `source` to the batch `target`.
spec fn links_between(source: Size, target: Size, levels: [Int]) -> Int {
  decreases levels.size

  if levels.is_empty() or not are_nested(levels) { return 0 }

  (start, end) = linked_to(target, levels[0], levels.get(1))
  Int(start <= source < end) + links_between(source / 2, target / 2, levels[1..])
}

// Every earlier batch enters each batch's sums exactly once, either by a link or as one of the
// neighbors that follow the linked ones. No other batch does.
pub proof fn each_earlier_batch_enters_once(source: Size, target: Size, levels: [Int]) {
  require levels.size >= 1, are_nested(levels)

  spec is_neighbor = linked_before(target, levels[0]) <= source < target

  claim links_between(source, target, levels) + Int(is_neighbor) == Int(source < target)

  decreases levels.size

  if levels.size > 1 {
    each_earlier_batch_enters_once(source / 2, target / 2, levels[1..])
  }
}
