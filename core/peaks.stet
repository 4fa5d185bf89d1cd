// Finds whether steps of some length follow a kernel's peaks and troughs.
//
// The weights are right for any kernel. But after a start, a jump or a pulse, y takes on the
// kernel's shape, and a step takes y for a straight line. So if the kernel rings within a step, or
// has a narrow delay, two passes can both miss what that feeds back, and agree.

// The kernel is looked at in this many places in a step. Each is moved on by up to a third of the
// way to the next, so that no ring keeps time with them, and they're at most 0.224 of a step apart.
const places = 6
const scatter = 2.0.sqrt()

// A peak is compared with the kernel within one step of it, and within this many places.
const reach = 3 * places

// Peaks are noise if their area is within this many times the error that the integrals may have.
const noise_margin = 32.0

// Whether every peak and trough at the ages `from..to` is wider than a step. `error` is what's
// allowed in the kernel's integral, and the kernel is only called up to `until`.
pub fn are_followed(
  kernel: fn(F64) -> F64,
  from: F64,
  to: F64,
  until: F64,
  step: F64,
  error: F64,
) -> Bool {
  spacing = step / F64(places)
  first = (from / spacing).to_int_clamped(0)
  last = (min(to + 3.0 * step, until) / spacing).to_int_clamped(0)
  start = max(first - reach, 1)
  values = sample(kernel, start, last, spacing)

  var area = 0.0
  for at in first + 1 - start..values.size - reach {
    if at < 1 { continue }

    (rise, next_rise) = (values[at] - values[at - 1], values[at + 1] - values[at])
    if not ((rise >= 0.0 and next_rise < 0.0) or (rise <= 0.0 and next_rise > 0.0)) { continue }

    // A peak that's followed goes on falling away beyond the first step, even if it's a corner.
    height = height_of(values, at, places)
    if height > height_of(values, at, reach) / 2.0 { area += height * step }
    if area > noise_margin * error { return false }
  }

  true
}

simd fn sample(kernel: fn(F64) -> F64, start: Int, end: Int, spacing: F64) -> List<F64> {
  var values = List.filled(max(end - start, 0), 0.0)
  for at, edit value in values {
    place = F64(start + at)
    turns = scatter * F64((start + at) % 4096).powi(2)
    value = kernel((place + (turns - turns.floor()) / 3.0) * spacing)
  }

  values
}

// How far a peak or a trough stands out on both sides, within this many places.
fn height_of(values: [F64], at: Int, width: Int) -> F64 {
  (top, sign) = (values[at], 1.0.copysign(values[at] - values[at + 1]))
  var before = 0.0, after = 0.0
  for value in values[max(at - width, 0)..at] { before = max(before, sign * (top - value)) }
  for value in values[at + 1..=at + width] { after = max(after, sign * (top - value)) }
  min(before, after)
}
