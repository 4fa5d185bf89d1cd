// Describes any kernel by polynomials, so that it can be integrated over any range of ages.
//
// Weights and links are for equal steps, and a switch can fall anywhere. Here the ages are covered
// by panels, from the oldest down, and each is as wide as a polynomial can follow. They overlap by
// half where the kernel is smooth, and meet exactly where it jumps.

import ./polynomial { Terms, combine, mean_weights, nodes, size }
import ./problem { Problem }
import ./youth { Share, Youth }
import ./quadrature

// A panel's oldest age is at most this many times its youngest. A power of the age then fits to
// about 14 digits.
const max_ratio = 1.5

// Only a panel that's this many times narrower may use all of the kernel's accuracy.
const narrowing = 32.0

// A panel is accepted anyway if its error adds up to this share of what the whole kernel may have.
const faint_share = 1e-4

// Enough to find a few thousand jumps, and more as the steps get shorter. Any further panels are
// accepted with whatever error they have, so that noise isn't followed forever.
const base_panels = 20_000
const panels_per_step = 4

// Enough panels of the full width to cross the whole range of floats.
const spare_panels = 10_000

// A float has no more digits than this to find.
const max_halvings = 64

// Below this age, a kernel's polynomial might not fit in a float. It's taken for zero there.
const least_age = 1e-290

// A polynomial that stands for the kernel from `low` to `high`, give or take `error`. Its variable
// is (age - middle) / radius.
pub data Panel { low: F64, high: F64, middle: F64, radius: F64, powers: Terms, error: F64 }

// The first panel has no oldest age, and the last one reaches age zero.
pub type Profile { panels: List<Panel>, youth: Youth }

// What a pass asks of a profile. Its equal steps last for `step`, and none is below `least_step`.
// The kernel may hide a spike among the first `unseen_steps` ages.
pub data Needs {
  until: F64,
  step: F64,
  least_step: F64,
  unseen_steps: Size,
  magnitude: F64,
  accuracy: F64,
}

// A smaller `least_step` adds younger panels, and changes no other.
pub fn Profile.new(kernel: fn(F64) -> F64, needs: Needs) -> Profile fails Problem {
  claim succeeds or fails :too_singular | :kernel_not_finite(_)

  youth = Youth.new(kernel, needs.until, needs.step, needs.magnitude, needs.accuracy)
  panels = cover(age => youth.kernel_at(kernel, age), needs)
  Profile { panels, youth }
}

fn cover(kernel: fn(F64) -> F64, needs: Needs) -> List<Panel> fails Problem {
  claim succeeds or fails :kernel_not_finite(_)

  limit = base_panels + panels_per_step * needs.unseen_steps
  youngest = max(min(needs.step, needs.least_step) / 8.0, least_age)
  var last = widest_panel(kernel, needs.until, needs, false)
  var panels: List<Panel> = [Panel { ..last, high: F64.infinity() }]
  for count in 0..limit + spare_panels {
    if last.low <= youngest { break }

    overlapping = widest_panel(kernel, last.middle, needs, count >= limit)
    last = if overlapping.low < last.low - last.radius / 8.0 {
      overlapping
    } else {
      Panel {
        ..widest_panel(kernel, last.low.nextafter(0.0), needs, count >= limit),
        high: last.low,
      }
    }

    panels.push(last)
  }

  panels.push(Panel { ..last, low: 0.0, high: last.low, powers: polynomial.zeros, error: 0.0 })
  panels
}

// The widest panel that ends at this age.
fn widest_panel(kernel: fn(F64) -> F64, high: F64, needs: Needs, is_hurried: Bool) -> Panel
    fails Problem {
  claim succeeds or fails :kernel_not_finite(_)

  var low = high / max_ratio
  if is_hurried { return fit(kernel, low, high) }

  bar = Bar.new(kernel, high, needs)
  for _ in 0..max_halvings {
    panel = fit_toward(kernel, low, high, bar) else break
    low = oldest_miss(kernel, panel, 32.0 * max(bar.allowed(panel), panel.error), needs)
      else return panel
  }

  fit(kernel, high * (1.0 - 4.0 * F64.epsilon()), high)
}

// The error that a panel may have. `closest` is for one of the full width, `loosest` is for any,
// and `faint` is for the error times the width.
data Bar { closest: F64, loosest: F64, faint: F64 }

// As with the weights, later growth is no excuse for an error at a young age.
fn Bar.new(kernel: fn(F64) -> F64, high: F64, needs: Needs) -> Bar {
  below = quadrature.magnitude_below(kernel, high)
  early = max(below, quadrature.magnitude_below(kernel, needs.until / 100.0))
  loosest = needs.accuracy * (below / high)
  Bar {
    closest: loosest / (narrowing * narrowing),
    loosest,
    faint: needs.accuracy * min(faint_share * needs.magnitude, early),
  }
}

fn Bar.allowed(self, panel: Panel) -> F64 {
  width = panel.high - panel.low
  narrowed = panel.high * (1.0 - 1.0 / max_ratio) / width
  max(min(@closest * narrowed * narrowed, @loosest), @faint / width)
    + 4.0 * rounding_in(panel.powers)
    + F64.smallest_normal()
}

fn rounding_in(powers: Terms) -> F64 { 4.0 * F64.epsilon() * powers.sum(term => term.abs()) }

// The panel that reaches farthest from `high` toward `low`, if any fits. A jump is found to the
// last bit, since a brief pulse may be just that old.
fn fit_toward(kernel: fn(F64) -> F64, low: F64, high: F64, bar: Bar) -> Panel? fails Problem {
  claim succeeds or fails :kernel_not_finite(_)

  var unfit = fit(kernel, low, high), found: Panel? = none
  if unfit.error <= bar.allowed(unfit) { return unfit }

  for _ in 0..max_halvings {
    reached = found?.low else high
    middle = unfit.low + (reached - unfit.low) / 2.0
    is_near_miss =
      unfit.error <= 16.0 * bar.allowed(unfit) and reached - middle <= unfit.radius / 8.0
    if is_near_miss or not (unfit.low < middle < reached) { break }

    panel = fit(kernel, middle, high)
    if panel.error <= bar.allowed(panel) { found = panel } else { unfit = panel }
  }

  found
}

fn fit(kernel: fn(F64) -> F64, low: F64, high: F64) -> Panel fails Problem {
  claim succeeds or fails :kernel_not_finite(_)

  ages = polynomial.nodes_between(low, high)
  values = polynomial.sample(kernel, ages)
  if values.find_where(value => not value.is_finite()) is some(at) {
    fail :kernel_not_finite(ages[at])
  }

  series = combine(polynomial.values_to_series, values)
  powers = combine(polynomial.series_to_powers, series)
  radius = (high - low) / 2.0
  error = polynomial.tail(series) + rounding_in(powers)
  Panel { low, high, middle: low + radius, radius, powers, error }
}

// A fit rests on a few values, so it's compared with the kernel at every fifth of a step. Returns
// the oldest age at which it's off by more than is allowed.
simd fn oldest_miss(kernel: fn(F64) -> F64, panel: Panel, allowed: F64, needs: Needs) -> F64? {
  spacing = needs.step / 5.0
  first = (panel.low / spacing).to_int_clamped(0, 5 * needs.unseen_steps) + 1
  last = (panel.high / spacing).to_int_clamped(0, 5 * needs.unseen_steps)
  for done in 0..last + 1 - first by size {
    ages = polynomial.filled_by(at => min(F64(max(last - done - at, first)) * spacing, panel.high))
    (values, expected) = (polynomial.sample(kernel, ages), panel.at(ages))
    for at in 0..size {
      if not ((values[at] - expected[at]).abs() <= allowed) and ages[at] > panel.low {
        return ages[at]
      }
    }
  }

  none
}

inline fn Panel.at(self, ages: Terms) -> Terms {
  polynomial.filled_by(at => polynomial.evaluate(@powers, (ages[at] - @middle) / @radius))
}

// The panel that covers these ages, if one does.
pub fn Profile.panel_over(self, low: F64, high: F64) -> read Panel? {
  panel = @panels[@youngest_with(high)]
  if panel.low <= low { panel } else { none }
}

fn Profile.youngest_with(self, age: F64) -> Int {
  @panels.partition_point(panel => panel.high >= age) - 1
}

// Integrates the kernel over `width`, from this age on. The width may be far below the rounding in
// the age.
pub fn Profile.share(self, age: F64, width: F64) -> Share {
  if age > 0.0 { return @share_by_panels(age, width) }

  young = @youth.share_up_to(width)
  young.followed_by(@share_by_panels(young.width, width - young.width))
}

simd fn Profile.share_by_panels(self, age: F64, width: F64) -> Share {
  var older = Share {}, upper = width
  for panel in @panels[@youngest_with(age + width)..] {
    lower = max(panel.low - age, 0.0)
    if lower < upper {
      part = upper - lower
      values = panel.at(polynomial.filled_by(at => age + (lower + (0.5 + 0.5 * nodes[at]) * part)))
      var share = Share { width: part, error: panel.error * part }
      for at, value in values {
        share.mass += mean_weights[at] * value * part
        share.moment += mean_weights[at] * (0.5 + 0.5 * nodes[at]) * value * part
      }

      (older, upper) = (share.followed_by(older), lower)
    }

    if lower == 0.0 { break }
  }

  older
}
