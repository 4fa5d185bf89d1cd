fn breaks_of(kernel: fn(F64) -> F64) -> List<Break> {
  find(kernel, 10.0, 100, 1e-10).sorted_by(one => one.age)
}

test "both ends of a window are found to the last bits, at any age" (place: u16) {
  start = each(F64(place) / 7000.0 + 0.1, (F64(place) + 1.0) / 1e6)
  end = start + min(start, 0.1) / 4.0
  [first, second, ..] =
    breaks_of(age => if start < age < end { 1.0 } else { 0.0 }) else panic("there are two")
  expect first.is_jump and first.age.is_near(start, 1e-15 * start)
  expect second.is_jump and second.age.is_near(end, 1e-15 * end)
}

test "each pair of jumps counts as a corner too" {
  found = breaks_of(age => if 2.0 < age < 3.0 { 1.0 } else { 0.0 })
  expect found.map(one => (one.age.round(), one.is_jump))
    == [(2.0, true), (3.0, true), (4.0, false), (5.0, false), (6.0, false)]
}

test "a corner is told from a jump" {
  expect breaks_of(age => max(age - 3.0, 0.0)) is [one]
    and not one.is_jump
    and one.age.is_near(3.0, 1e-9)
}

test "a steep edge has a break on each side" {
  found = breaks_of(age => ((age - 3.0) / 1e-3).tanh())
  expect found.any(one => 2.9 < one.age < 2.995) and found.any(one => 3.005 < one.age < 3.1)
}

test "a smooth kernel has none, even if it's singular, brief or rings" {
  expect breaks_of(age => age.pow(-0.9)).is_empty()
  expect breaks_of(age => (-1e6 * age).exp()).is_empty()
  expect breaks_of(age => (-age).exp() * (1000.0 * age).sin()).is_empty()
}

test "of a crowd, only the largest jumps are kept" {
  found = breaks_of(age => (10.0 * age).floor().powi(2)).filter(one => one.is_jump)
  expect found.size == max_breaks and found.all(one => one.age > 5.0)
}
