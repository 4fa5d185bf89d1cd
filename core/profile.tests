import ./weights

// A profile for 400 steps up to time 4, of which the shortest is 1e-20.
fn profile_of(kernel: fn(F64) -> F64, least_step: F64 = 1e-20, accuracy: F64 = 1e-10) -> Profile {
  magnitude = weights.weigh(kernel, 4.0, 400, accuracy).magnitude
  Profile.new(kernel, Needs {
    until: 4.0,
    step: 0.01,
    least_step,
    unseen_steps: 400,
    magnitude,
    accuracy,
  })
}

fn expect_close(value: F64, exact: F64) { expect value.is_near(exact, 1e-11 * exact.abs()) }

test "a power of the age is integrated from zero, over any width" (tenths: u8, decades: u8) {
  (power, width) = (F64(tenths % 30 + 1) / 10.0, 3.7 * 0.1.powi(decades % 80))
  share = profile_of(age => age.pow(power - 1.0), width).share(0.0, width)
  expect_close(share.mass, width.pow(power) / power)
  expect_close(share.moment, width.pow(power) / (power + 1.0))
}

test "and from any other age, even over less than that age's rounding" (older: u8, wider: u8) {
  (age, width) = (1.9 * 0.8.powi(older % 128), 2.0 * 0.8.powi(wider))
  exact = 2.0 * width / ((age + width).sqrt() + age.sqrt())
  expect_close(profile_of(a => 1.0 / a.sqrt()).share(age, width).mass, exact)
}

test "a jump is placed to the last bit" (place: u8) {
  edge = each(1.0, 0.1 + F64(place) / 70.0)
  profile = profile_of(age => if age < edge { 3.0 } else { 1.0 })
  width = 0.5.powi(40)
  expect_close(profile.share(edge - width, width).mass, 3.0 * width)
  expect_close(profile.share(edge - width, 2.0 * width).mass, 4.0 * width)
  expect profile.panel_over(edge - width, edge + width) is none
}

test "a kink, and a spike that's a quarter of a step wide, are followed" (place: u8) {
  at = 0.1 + F64(place) / 70.0
  kink = profile_of(age => (age - at).abs()).share(0.0, 4.0)
  expect kink.mass.is_near((at * at + (4.0 - at).powi(2)) / 2.0, 1e-9)

  spike = profile_of(age => if at < age < at + 0.0025 { 401.0 } else { 1.0 }).share(0.0, 4.0)
  expect spike.mass.is_near(5.0, 1e-9)
}

test "a formula that's noisy while the age is young takes few panels, and its error shows" {
  width = each(1e-6, 1e-9, 1e-12)
  profile = profile_of(age => 1.0 - (-age).exp(), width)
  share = profile.share(0.0, width)
  expect profile.panels.size < 200
  expect share.mass.is_near(width * width / 2.0 - width.powi(3) / 6.0, 2.0 * share.error)
}

test "asking for younger ages changes no older panel" {
  [few, many] =
    [1e-3, 1e-9].map(least => profile_of(age => age.ln(), least).panels) else panic("there are two")
  expect few[..few.size - 1] == many[..few.size - 1]
}
