// The sides of a switch at time 5, in a run from 0 to 10.
fn sides_of(forcing: fn(F64) -> F64) -> (Side, Side) {
  (Side.new(forcing, 5.0, 5.0 - 5.5e-14, 0.0), Side.new(forcing, 5.0, 5.0 + 5.5e-14, 10.0))
}

test "a forcing that sets off like any power has its limit found" (tenths: u8) {
  (power, jump) = (F64(tenths % 20 + 1) / 10.0, each(0.0, 0.5))
  (before, after) = sides_of(t => if t < 5.0 { 1.0 } else { 1.0 + jump + (t - 5.0).pow(power) })
  expect before.limit == 1.0 and after.limit.is_near(1.0 + jump, 1e-11)
  expect before.jumps_to(after) == (jump > 0.0)
}

test "a smooth forcing doesn't jump, however steep it is" (decades: u8, phase: u8) {
  rate = 10.0.powi(decades % 12)
  (before, after) = sides_of(t => (rate * (t - 5.0) + F64(phase)).sin())
  expect not before.jumps_to(after)
}

test "a stretch that's too brief is only asked about its nearest time" {
  side = Side.new(t => if t == 5.1 { 2.0 } else { panic("too far") }, 5.0, 5.1, 5.2)
  expect side.limit == 2.0
}
