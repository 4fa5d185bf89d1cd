// Looks inside a step for what a straight line across it would miss: a cycle, a jump or a corner.

import math

const probes = 8
type Probes = [F64; probes]

// The places in a step, from 0 to 1. There are two at each end, so that a jump has two on each
// side. Each of the others drifts across its own quarter from step to step, at an irrational rate.
const first_places: Probes = [0.0005, 0.0015, 0.02, 0.2625, 0.505, 0.7475, 0.9985, 0.9995]
const drifts: Probes = [0.0, 0.0, 2.0.sqrt(), 3.0.sqrt(), 7.0.sqrt(), 13.0.sqrt(), 0.0, 0.0]
const longest_drift = 0.2325

// A bend below this share of the values is rounding, which the close places magnify.
const least_bend = 1e-10

// The size is that of the cycle or the jump, or somewhat more. The height is the farthest that
// it was seen from a straight line across the step. A corner bends only one way.
pub data Swing { size: F64 = 0.0, height: F64 = 0.0, is_corner: Bool = false }

// A function's swing within the step that has this number. A smooth curve has a size of 0.
pub inline fn within(function: fn(F64) -> F64, step: Int, duration: F64) -> Swing {
  var places = first_places, values = [0.0; probes]
  for at in 0..probes {
    turns = drifts[at] * F64(step + 1)
    places[at] += longest_drift * (turns - turns.floor())
  }

  for at in 0..probes { values[at] = function((F64(step) + places[at]) * duration) }

  spread = math.sum_of(values, value => (value - values[0]).abs())
  if spread == 0.0 { return Swing {} }

  // Where the function isn't finite, anything may be going on.
  if not spread.is_finite() {
    return Swing { size: F64.infinity(), height: F64.infinity() }
  }

  // The times are rounded too, by a share of a step that grows with its number.
  noise = least_bend * (values[0].abs() + F64(step) * spread)

  // Over one step, a smooth curve is nearly a cubic. Higher differences magnify the noise further.
  bends = divided(divided(values, places, 1), places, 2)
  fourths = divided(divided(bends, places, 3), places, 4)
  if total(fourths) <= 100.0 * noise + total(bends) / 8.0 { return Swing {} }

  var up = 0.0, down = 0.0
  for bend in bends { (up, down) = (max(up, bend), max(down, -bend)) }

  var height = 0.0
  for at in 0..probes {
    line = values[0] + places[at] * (values[probes - 1] - values[0])
    height = max(height, (values[at] - line).abs())
  }

  Swing { size: min(up + down, spread), height, is_corner: min(up, down) <= noise }
}

inline fn total(values: Probes) -> F64 { math.sum_of(values, value => value.abs()) }

// The divided differences of this order, from those of the one before. Zeros fill out the end.
inline fn divided(lower: Probes, places: Probes, order: Int) -> Probes {
  var rises = [0.0; probes], runs = [1.0; probes]
  for at in 0..probes - order {
    (rises[at], runs[at]) = (lower[at + 1] - lower[at], places[at + order] - places[at])
  }

  for at in 0..probes { rises[at] /= runs[at] }
  rises
}
