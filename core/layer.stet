// Finds a memory that's briefer than the first step.
//
// After a start, y then goes through a layer that's over within the step. Usually that's soon
// forgotten. But if the response feeds y back about whole, as in a count of renewals, what the
// layer adds is kept for good. Every step that's too long loses the same amount, so passes agree.

import ./leap { slope_at }
import ./singularity

// The kernel is looked at from this many steps down, at several ages in each halving of the age.
const oldest_steps = 8.0
const octaves = 36
const ages_per_octave = 8

const shares: List<F64> =
  List.filled_by(octaves * ages_per_octave, at => 0.5.pow((F64(at) + 0.5) / F64(ages_per_octave)))

// What's fed back keeps a layer if it's within this factor of the whole.
const keeping_factor = 2.0

pub data Layer {
  // No halving of the age holds more of the kernel than the one below this.
  age: F64,

  // Roughly the integrals of the kernel and of its absolute value.
  mass: F64,
  magnitude: F64,

  // The kernel falls away ever more slowly, as an exponential does, so it can't make y sway.
  is_convex: Bool,
}

// Returns none if the memory lasts for longer than `step`, or if the kernel is too singular.
pub fn Layer.find(kernel: fn(F64) -> F64, until: F64, step: F64, accuracy: F64) -> Layer? {
  oldest = min(oldest_steps * step, until)
  values = sample(kernel, oldest)

  var age = oldest, mass = 0.0, magnitude = 0.0, heaviest = 0.0
  for octave in 0..octaves {
    var weight = 0.0
    for at in octave * ages_per_octave..(octave + 1) * ages_per_octave {
      area = values[at] * (oldest * shares[at]) * (2.0.ln() / F64(ages_per_octave))
      (mass, weight) = (mass + area, weight + area.abs())
    }

    magnitude += weight
    if weight > heaviest { (age, heaviest) = (oldest * 0.5.powi(octave), weight) }
  }

  if not (age <= step and magnitude.is_finite()) { return none }

  _ = singularity.descend(kernel, step, 0.0, accuracy) catch _ { return none }
  Layer { age, mass, magnitude, is_convex: is_convex(values, mass, accuracy) }
}

simd fn sample(kernel: fn(F64) -> F64, oldest: F64) -> List<F64> {
  var values = List.filled(shares.size, 0.0)
  for at, edit value in values { value = kernel(oldest * shares[at]) }
  values
}

// Whether each value is no farther from zero than the line between its neighbors.
fn is_convex(values: [F64], mass: F64, accuracy: F64) -> Bool {
  older_share = (shares[1] - shares[2]) / (shares[0] - shares[2])
  for at in 1..values.size - 1 {
    line = older_share * values[at - 1] + (1.0 - older_share) * values[at + 1]
    if 1.0.copysign(mass) * (values[at] - line) > accuracy * line.abs() + F64.smallest_normal() {
      return false
    }
  }

  true
}

// Whether a layer that begins at this time may be kept. The forcing stands in for y, which isn't
// yet known.
pub fn Layer.is_kept(
  self,
  forcing: fn(F64) -> F64,
  response: fn(F64, F64) -> F64,
  time: F64,
) -> Bool {
  value = forcing(time)
  value.is_finite()
    and 1.0 / keeping_factor <= @mass * slope_at(y => response(time, y), value) <= keeping_factor
}
