// A stretch of the response, known by its moments. That's all that a panel of the kernel needs.
//
// In the stretch, y runs from -1 at the latest time to 1 at the earliest. Term n is the integral of
// y^n / n! times the response. The factorials turn each change of variable into a plain
// convolution.

import ./batch { batch_size }
import ./polynomial { Terms, size }
import ./profile { Panel }

// `magnitude` is the integral of the response's absolute value, or a little more.
pub data Moments { terms: Terms, magnitude: F64 }

const factorials: Terms = polynomial.filled_by(power => F64(power + 1).gamma().round())

// For each number of steps, what the response at each of their ends adds to the mean terms.
const shares: List<List<Terms>> = List.filled_by(batch_size + 1, steps => shares_among(steps))

fn shares_among(steps: Int) -> List<Terms> {
  var terms = List.filled(steps + 1, polynomial.zeros)
  for step in 0..steps {
    for at, rise in polynomial.nodes_between(0.0, 1.0) {
      y = 1.0 - 2.0 * (F64(step) + rise) / F64(steps)
      for power in 0..size {
        share = polynomial.mean_weights[at] * y.powi(power) / factorials[power] / F64(steps)
        terms[step][power] += (1.0 - rise) * share
        terms[step + 1][power] += rise * share
      }
    }
  }

  terms
}

// The response is a straight line between these values, which are equally spaced over `width`.
pub simd fn Moments.of_steps(responses: [F64], width: F64) -> Moments {
  require 2 <= responses.size <= batch_size + 1

  var terms = polynomial.zeros, magnitude = 0.0
  for at, share in shares[responses.size - 1] {
    area = responses[at] * width
    for power in 0..size { terms[power] += share[power] * area }
    magnitude += share[0] * area.abs()
  }

  Moments { terms, magnitude }
}

// Joins a stretch to the one that follows it, which has `later_share` of their width.
pub simd fn Moments.followed_by(self, later: Moments, later_share: F64) -> Moments {
  older = restated(@terms, 1.0 - later_share, later_share)
  younger = restated(later.terms, later_share, later_share - 1.0)
  Moments {
    terms: polynomial.filled_by(at => older[at] + younger[at]),
    magnitude: @magnitude + later.magnitude,
  }
}

// What the stretch adds to later sums, as a polynomial in x, if the age is
// middle + x · reach + y · radius. The panel has to cover all of those.
pub simd fn Moments.through(self, panel: Panel, middle: F64, reach: F64, radius: F64) -> Terms {
  terms = restated(@terms, radius / panel.radius, (middle - panel.middle) / panel.radius)
  var derivatives = [0.0; 2 * size], sums = polynomial.zeros
  for at in 0..size { derivatives[at] = panel.powers[at] * factorials[at] }
  for power in 0..size {
    for at in 0..size { sums[at] += derivatives[power + at] * terms[power] }
  }

  scales = powers_of(reach / panel.radius)
  polynomial.filled_by(at => sums[at] * scales[at] / factorials[at])
}

// The terms for the variable scale · y + shift.
inline fn restated(terms: Terms, scale: F64, shift: F64) -> Terms {
  (scales, shifts) = (powers_of(scale), powers_of(shift))
  var padded = [0.0; 2 * size], sums = polynomial.zeros
  for at in 0..size { padded[size + at] = shifts[at] / factorials[at] }
  for power in 0..size {
    term = terms[power] * scales[power]
    for at in 0..size { sums[at] += padded[size + at - power] * term }
  }

  sums
}

inline fn powers_of(base: F64) -> Terms {
  var powers = [1.0; size]
  powers[1] = base
  for at in 2..size { powers[at] = powers[at / 2] * powers[at - at / 2] }
  powers
}
