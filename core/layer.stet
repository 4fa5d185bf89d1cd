// Finds a memory that's briefer than the first step.
//
// After a start, y then goes through a layer that's over within the step. Usually that's soon
// forgotten. But if the response feeds y back about whole, as in a count of renewals, what the
// layer adds is kept for good. Every step that's too long loses the same amount, so passes agree.

import ./leap { slope_at }
import ./weights

// The kernel is looked at from this many steps down, at several ages in each halving of the age.
const oldest_steps = 8.0
const octaves = 36
const ages_per_octave = 8

const shares: List<F64> =
  List.filled_by(octaves * ages_per_octave, at => 0.5.pow((F64(at) + 0.5) / F64(ages_per_octave)))

// A layer is forgotten once it has faded by this power of e. One that loses more than this share in
// each length of the memory is never kept for long enough to matter.
const forgetting = 20.0
const max_leak = 0.5

pub data Layer {
  // No halving of the age holds more of the kernel than the one below this.
  age: F64,

  // The integrals of the kernel and of its absolute value.
  mass: F64,
  magnitude: F64,

  // The layer outlasts the first step if what's fed back is within this share of the whole.
  leeway: F64,

  // The kernel falls away ever more slowly, as an exponential does, so it can't make y sway.
  is_convex: Bool,
}

// Returns none if the memory lasts for longer than `step`, or if the kernel can't be integrated.
pub fn Layer.find(kernel: fn(F64) -> F64, until: F64, step: F64, accuracy: F64) -> Layer? {
  oldest = min(oldest_steps * step, until)
  values = sample(kernel, oldest)

  var age = oldest, heaviest = 0.0
  for octave in 0..octaves {
    var weight = 0.0
    for at in octave * ages_per_octave..(octave + 1) * ages_per_octave {
      weight += values[at].abs() * shares[at]
    }

    if weight > heaviest { (age, heaviest) = (oldest * 0.5.powi(octave), weight) }
  }

  if age > step { return none }

  young = weights.weigh(kernel, oldest, 1, accuracy) catch _ { return none }
  mass = young.by_age[0] + young.first[0]
  Layer {
    age,
    mass,
    magnitude: young.magnitude,
    leeway: min(forgetting * age / step, max_leak),
    is_convex: is_convex(values, mass, accuracy),
  }
}

simd fn sample(kernel: fn(F64) -> F64, oldest: F64) -> List<F64> {
  var values = List.filled(shares.size, 0.0)
  for at, edit value in values { value = kernel(oldest * shares[at]) }
  values
}

// Whether each value is no farther from zero than the line between its neighbors.
fn is_convex(values: [F64], mass: F64, accuracy: F64) -> Bool {
  older_share = (shares[1] - shares[2]) / (shares[0] - shares[2])
  for at in 1..values.size - 1 {
    line = older_share * values[at - 1] + (1.0 - older_share) * values[at + 1]
    if 1.0.copysign(mass) * (values[at] - line) > accuracy * line.abs() + F64.smallest_normal() {
      return false
    }
  }

  true
}

// Whether a layer that begins at this time may be kept. The forcing stands in for y, which isn't
// yet known.
pub fn Layer.is_kept(
  self,
  forcing: fn(F64) -> F64,
  response: fn(F64, F64) -> F64,
  time: F64,
) -> Bool {
  value = forcing(time)
  value.is_finite() and (@mass * slope_at(y => response(time, y), value) - 1.0).abs() <= @leeway
}
