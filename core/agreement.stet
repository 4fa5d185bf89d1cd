// Compares two passes, and settles the values that they agree on.
//
// Values are settled from the earliest on, each by the first two passes that agree on it, and are
// then left alone. If they were all taken from the last pass, then later forcing that called for
// more halvings would change the earlier values.

import ./options { Options }

// Two wrong passes can agree at a single step, where they cross or where a very stiff equation
// zigzags. So they're compared at this many coarse steps, which lead up to the value.
const compared_steps = 4

// A value at one of the times that were asked for.
pub data Estimate { value: F64, error: F64 }

pub fn Estimate.is_agreed(self, options: Options) -> Bool { @error <= options.tolerance_at(@value) }

// Returns the fine pass's value at every `stride`th coarse step, as far as the fine pass got.
pub fn compare(coarse: [F64], fine: [F64], stride: Int) -> List<Estimate> {
  require stride >= 1

  var estimates = List<Estimate>()
  for last in 0..fine.size.ceil_div(2) by stride {
    var error = 0.0
    for step in max(last + 1 - compared_steps, 0)..=last {
      error = if step < coarse.size {
        max(error, (fine[2 * step] - coarse[step]).abs())
      } else {
        F64.infinity()
      }
    }

    estimates.push(Estimate { value: fine[2 * last], error })
  }

  estimates
}

// Adds the estimates that come next, up to the first that isn't within tolerance.
pub fn settle(edit settled: List<Estimate>, latest: [Estimate], options: Options) {
  while latest.get(settled.size) is some(next) and next.is_agreed(options) { settled.push(next) }
}
