// Finds what the forcing is on one side of a switch, without asking about the moment itself.

import ./leap { finite_or }

// The forcing's limit at a switch. `blur` is how far it moves in about the time that counts as the
// same moment.
pub data Side { limit: F64, blur: F64 = 0.0 }

// The forcing may be asked about the times from `nearest` to `farthest`.
//
// Even the nearest may be too far: a forcing that sets off like a cube root is already at 1e-5. So
// if it moves like a power of the distance from the switch, that power is followed to its end.
pub fn Side.new(forcing: fn(F64) -> F64, time: F64, nearest: F64, farthest: F64) -> Side {
  (gap, closest) = (nearest - time, forcing(nearest))
  if not (8.0 * gap.abs() < (farthest - time).abs()) { return Side { limit: closest } }

  (second, third, fourth) =
    (forcing(time + 2.0 * gap), forcing(time + 4.0 * gap), forcing(time + 8.0 * gap))
  move = second - closest
  (growth, next_growth) = ((third - second) / move - 1.0, (fourth - third) / (third - second) - 1.0)
  is_power = 0.0 < growth < F64.infinity() and (next_growth - growth).abs() <= growth / 8.0
  Side {
    limit: if is_power { closest - move / growth } else { closest },
    blur: finite_or(move.abs(), 0.0),
  }
}

// Whether the forcing jumps from this side to the other, and isn't only on its way there.
pub fn Side.jumps_to(self, after: Side) -> Bool {
  (after.limit - @limit).abs() > 2.0 * (@blur + after.blur) + 2.0 * F64.epsilon() * @limit.abs()
}
