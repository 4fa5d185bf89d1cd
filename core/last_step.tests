import math { tau }
import ./mesh { Mesh }

fn recent_at(
  forcing: fn(F64) -> F64,
  response: fn(F64, F64) -> F64,
  time: F64,
  value: F64,
) -> Recent {
  Recent.new(forcing, response, Mesh.plain(time, 1).legs[0], 1, value)
}

fn wave(phase: u8, time: F64) -> F64 { (tau * (time + F64(phase) / 256.0)).cos() }

type Cycles = Int where 1 <= it <= 10_000

// A step of whole cycles takes the load for a constant, whereas y lags it by a thousandth of one.
test "a step misses the lag of a brief memory, or of a stiff response" (
  phase: u8,
  cycles: Cycles,
  is_stiff: Bool,
) {
  (rate, pull) = if is_stiff { (5.0, 995.0) } else { (1000.0, 0.0) }
  time = F64(cycles)
  recent = recent_at(_ => 0.0, (t, y) => 1000.0 * wave(phase, t) - pull * y, time, 0.5)
  missed = recent.missed(
    _ => 0.0,
    age => (-rate * age).exp(),
    (t, y) => 1000.0 * wave(phase, t) - pull * y,
    time,
  )

  lag = tau / 1000.0
  (now, rise) = (wave(phase, 0.0), -wave(phase, 0.25))
  expect missed.whole.is_near((now + lag * rise) / (1.0 + lag * lag) - now, lag / 50.0)
  expect missed.lasting.abs() < lag / 50.0
}

test "all that it misses under a flat kernel lasts" (phase: u8) {
  recent = recent_at(_ => 0.0, (t, _) => wave(phase, t), 3.0, 0.0)
  missed = recent.missed(_ => 0.0, _ => 2.0, (t, _) => wave(phase, t), 1.0)
  expect missed.whole.is_near(-2.0 * wave(phase, 0.0), 0.05)
  expect missed.lasting.is_near(missed.whole, 1e-12)
}

test "a cycle in the forcing only counts as far as the response feels it" {
  felt = recent_at(t => wave(0, t), (_, y) => 3.0 * y, 10.0, 1.0)
  expect felt.swing_height(t => wave(0, t), (_, y) => 3.0 * y, 10, 1.0) is some(height)
    and 3.0 < height <= 6.0
  expect felt.swing_height(t => wave(0, t), (_, y) => 3.0 * y, 1000, 0.01) is none

  unfelt = recent_at(t => wave(0, t), (t, _) => t, 10.0, 1.0)
  expect unfelt.swing_height(t => wave(0, t), (t, _) => t, 10, 1.0) is none
}

test "a forcing that leads out of the response's domain isn't taken for a swing" {
  recent = recent_at(t => t, (_, y) => -y.sqrt(), 10.0, 0.0)
  expect recent.swing_height(t => t, (_, y) => -y.sqrt(), 10, 1.0) is none
}
