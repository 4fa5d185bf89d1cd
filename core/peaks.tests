import math

// The step is 1. A peak in the first three has too little kernel before it to be judged fairly.
fn is_followed(kernel: fn(F64) -> F64) -> Bool { are_followed(kernel, 3.0, 50.0, 50.0, 1.0, 1e-9) }

test "a ring with fewer than three steps in a cycle is never taken for a slow one" (rate: u16) {
  cycles = each(0.34 + F64(rate) / 1000.0, F64(rate) + 1.0)
  expect not is_followed(age => (math.tau * cycles * age).sin())
}

test "a window is found if it's a quarter of a step wide, and followed from two steps" (
  place: u16,
) {
  start = 3.2 + F64(place) / 1600.0
  height = each(1.0, -1.0)
  expect not is_followed(age => if start < age < start + 0.25 { height } else { 0.0 })
  expect is_followed(age => if start < age < start + 2.0 { height } else { 0.0 })
}

test "a jump, a corner, a slow swing and faint noise are all followed" (place: u16) {
  start = 4.0 + F64(place) / 1500.0
  expect is_followed(age => if age < start { 0.0 } else { ((start - age) / 20.0).exp() })
  expect is_followed(age => (age - start).abs())
  expect is_followed(age => (age - start).sin())
  expect is_followed(age => 1.0 + 1e-11 * (1e6 * age).sin())
}
