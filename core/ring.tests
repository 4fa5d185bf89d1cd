test "a ring holds as many of the latest items as it was made for" {
  capacity = each(1, 2, 3, 4, 5, 63, 64, 65, 128)
  var ring = Ring<Int>.new(capacity, -1)
  for number in 0..300 {
    ring.push(7 * number)
    for held in max(ring.count - capacity, 0)..ring.count { expect ring.at(held) == 7 * held }
  }
}
