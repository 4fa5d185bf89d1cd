import math { tau }

type Cycles = Int where 1 <= it <= 100_000

// Eight values of a wave can bend one way by chance, so one step isn't enough.
test "whole cycles in a step are soon seen, whatever their number and phase" (
  cycles: Cycles,
  phase: u8,
  first: u16,
) {
  var seen = 0
  for step in Int(first)..Int(first) + 10 {
    found = within(t => (tau * F64(cycles) * t + F64(phase)).sin(), step, 1.0)
    seen += Int(found.size > 1e-3 and not found.is_corner)
  }

  expect seen >= 3
}

test "a jump is seen anywhere but at the very ends of a step" (place: u8, step: u16) {
  edge = F64(step) + (F64(place) + 0.5) / 256.0
  found = within(t => if t < edge { 5.0 } else { 6.0 }, step, 1.0)
  expect found.size >= 1.0 and not found.is_corner
  expect within(t => if t <= F64(step) { 5.0 } else { 6.0 }, step, 1.0) == Swing {}
}

test "the height of half a wave is its distance from a straight line" (step: u16) {
  found = within(t => 7.0 * t + (tau * t / 2.0).sin(), step, 1.0)
  expect 0.7 < found.height <= 1.0
}

test "a kink or a root is only a corner" (place: u8, step: u16) {
  middle = 0.01 * (F64(step) + (F64(place) + 0.5) / 256.0)
  expect within(t => 1.0 + (t - middle).abs(), step, 0.01).is_corner
  expect within(t => t.sqrt(), 0, 0.01).is_corner
}

test "a line and a smooth turn don't swing" (place: u8, step: u16) {
  middle = 0.01 * (F64(step) + F64(place) / 256.0)
  expect within(t => 1e9 * (t - middle), step, 0.01) == Swing {}
  expect within(t => (30.0 * (t - middle)).sin(), step, 0.01) == Swing {}
}

test "a function that isn't finite may be doing anything" {
  expect within(t => (t - 0.5).sqrt(), 0, 1.0).size == F64.infinity()
}
