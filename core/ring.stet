// Keeps the latest few items of a sequence, which are read by their number in it.

pub type Ring<Item: Plain> {
  slots: List<Item>,

  // How many items have been pushed.
  pub readonly count: Size = 0,

  // All of them, including those that have been overwritten.
  pub readonly pushed: ProofOnly<List<Item>> = proof_only([]),
}
  claim is_power_of_two(@slots.size) and @pushed.size == @count
  claim every number in max(@count - @slots.size, 0)..@count {
    identical(@slots[number % @slots.size], @pushed[number])
  }

spec fn is_power_of_two(size: Int) -> Bool {
  1 <= size <= Int.max_value() and size & (size - 1) == 0
}

pub spec fn Ring.capacity(self) -> Int { @slots.size }

pub fn Ring.new(capacity: Int, filler: Item) -> Ring<Item> {
  claim result.capacity() >= capacity and result.count == 0

  var size: Size = 2
  while size < capacity { size *= 2 }

  Ring { slots: List.filled(size, filler) }
}

pub inline fn Ring.push(edit self, item: Item) {
  claim @capacity() == (old self).capacity() and @count == old @count + 1
  claim identical(@pushed, old @pushed + [item])

  @slots[slot(@count, @slots.size)] = item
  @count += 1
  @pushed = proof_only(@pushed + [item])
}

// Every caller has to prove that the item has been pushed, and is still held.
pub inline fn Ring.at(self, number: Int) -> read Item {
  proved require 0 <= number and @count - @capacity() <= number < @count

  claim identical(result, @pushed[number])

  @slots[slot(number, @slots.size)]
}

inline fn slot(number: Int, size: Size) -> Int {
  proved require number >= 0, is_power_of_two(size)

  claim result == number % size

  number & (size - 1)
}
