// Integrates a kernel down to age zero, where it may be infinite, or finds that it can't be done.
//
// The ages are cut into shells, each half as old as the last. If the kernel behaves like a power of
// the age, then the shells shrink by a constant ratio, and those that remain are a geometric
// series. If they don't shrink, the kernel has no integral.

import ./problem { Problem }
import ./quadrature { Piece, total_magnitude }

// A kernel can look tame and still hide a spike or a singularity at a younger age, so at least this
// many shells are measured. They reach 3e-39 of the first step.
const min_shells = 128

// The ratio is measured across this many shells.
const baseline = 8

// Just before a formula breaks down, its noise may make a shell this many times too large.
const max_noise = 16.0

pub data Descent {
  // From the oldest to the youngest.
  shells: List<Piece>,

  // What lies below the last shell, as a multiple of that shell.
  tail_factor: F64,
}

// Covers the ages from 0 to `step`. The tail's error is at most `accuracy` times the kernel's
// magnitude, in which the ages beyond `step` count as `older_magnitude`. The first shells are taken
// from `measured`, as far as it goes.
pub fn descend(
  kernel: fn(F64) -> F64,
  step: F64,
  older_magnitude: F64,
  accuracy: F64,
  measured: [Piece] = [],
) -> Descent fails Problem {
  claim succeeds or fails :too_singular | :kernel_not_finite(_)

  var shells = List<Piece>(), magnitude = older_magnitude, high = step

  // A float can't be halved more often than this.
  for _ in 0..2048 {
    if high / 2.0 < F64.smallest_normal() { break }

    shell = (measured.get(shells.size) else quadrature.measure(kernel, high / 2.0, high)) catch e {
      // Harmless formulas such as 1 / √(1 - exp(-age)) break down at tiny ages.
      if salvage(shells, older_magnitude, accuracy) is some(descent) { return descent }

      fail if e.value.is_nan() { Problem.kernel_not_finite(e.age) } else { Problem.too_singular }
    }

    shells.push(shell)
    magnitude += shell.magnitude
    high = shell.low
    if shells.size >= min_shells and extrapolate(shells, magnitude, accuracy) is some(tail_factor) {
      return Descent { shells, tail_factor }
    }
  }

  if not has_died_away(shells, accuracy * magnitude) { fail :too_singular }
  Descent { shells, tail_factor: 0.0 }
}

// Some kernel has been integrated down to age zero during this call.
pub spec fn has_accepted() -> Bool { descend returned _ }

// Finds a way to do without the ages below the last shell, where the kernel isn't finite.
fn salvage(shells: [Piece], older_magnitude: F64, accuracy: F64) -> Descent? {
  if has_died_away(shells, accuracy * (older_magnitude + total_magnitude(shells))) {
    return Descent { shells, tail_factor: 0.0 }
  }

  // A formula gets noisy before it breaks down, so the tail may have to start from an older shell.
  // The shells that are dropped must be about as small as it predicts, or the kernel has blown up.
  for count in reverse 2 * baseline + 1..shells.size {
    kept = shells[..count]
    tail_factor = extrapolate(kept, older_magnitude + total_magnitude(kept), accuracy) else continue
    if not are_as_predicted(shells[count..], kept[count - 1], tail_factor) { break }
    return Descent { shells: kept, tail_factor }
  }

  none
}

// Whether the shells below `last` add up to no more than its tail, and shrink about as fast. Faint
// ones that don't shrink have no integral, however small their total is so far.
fn are_as_predicted(younger: [Piece], last: Piece, tail_factor: F64) -> Bool {
  var predicted = last.magnitude
  for shell in younger {
    predicted *= tail_factor / (1.0 + tail_factor)
    if shell.magnitude > max_noise * predicted { return false }
  }

  total_magnitude(younger) <= 1.25 * tail_factor * last.magnitude
}

// Whether the last few shells are negligible and shrinking fast, though perhaps not steadily.
fn has_died_away(shells: [Piece], allowed_error: F64) -> Bool {
  if shells.size < 2 * baseline { return false }

  recent = shells.last_items(2 * baseline)
  older = total_magnitude(recent[..baseline])
  younger = total_magnitude(recent[baseline..])
  younger <= allowed_error and younger <= older / 2.0
}

// Returns the tail's factor, if the shells shrink steadily enough to give it accurately.
// `magnitude` is that of all the kernel but the tail.
fn extrapolate(shells: [Piece], magnitude: F64, accuracy: F64) -> F64? {
  require shells.size > 2 * baseline

  last = shells.size - 1
  decay = decay_before(shells, last)
  if not (decay > 0.0 and decay.is_finite()) { return none }

  // Two rates could agree by chance if the kernel oscillates, so several are compared.
  rounding = F64.epsilon() / F64(baseline)
  var drift = 0.0
  for earlier in last - baseline..last {
    drift = max(drift, (decay - decay_before(shells, earlier)).abs() - 8.0 * rounding)
  }

  // A rate that's drifting is taken to drift on for as long as the tail matters, which is about
  // 1 / decay shells. That's what gives away 1 / (age · ln age), whose shells do shrink.
  doubt = (rounding + drift * (1.0 + 1.0 / (F64(baseline) * decay))) / decay
  factor = 1.0 / decay.expm1()
  tail = factor * shells[last].magnitude
  if doubt <= 0.25 and doubt * tail <= accuracy * (magnitude + tail) { factor } else { none }
}

// The logarithm of the ratio between neighboring shells, averaged over those that lead to `last`.
fn decay_before(shells: [Piece], last: Int) -> F64 {
  require baseline <= last < shells.size

  (shells[last - baseline].magnitude / shells[last].magnitude).ln() / F64(baseline)
}
