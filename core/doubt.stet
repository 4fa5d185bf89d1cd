// Decides whether the agreement of two passes can be trusted.
//
// All the passes share one fit of a smooth kernel, so its error cancels when they're compared. That
// error is small beside the kernel and the response as a whole, but a value may be smaller still.

import ./agreement { Estimate, estimate_at }
import ./march { Pass }
import ./options { Options }

// Goes through the values that two passes agree on, from number `first` to the next disagreement.
// Returns the first that the fit could have put off by more than the tolerance.
pub fn first_doubtful(coarse: Pass, fine: Pass, first: Size, options: Options) -> Size? {
  require 1 <= options.intervals <= coarse.steps

  stride = coarse.steps / options.intervals
  for at in first..fine.values.size.ceil_div(2 * stride) {
    estimate = estimate_at(coarse.values, fine.values, at * stride)
    if not estimate.is_agreed(options) { break }
    if not (fine.doubt_at(2 * at * stride) <= options.tolerance_at(estimate.value)) { return at }
  }

  none
}

// Raises the error of each of a pass's values whose doubt is beyond the tolerance, so that it
// doesn't look agreed if the budget has run out.
pub fn show_in_errors(edit estimates: [Estimate], pass: Pass, options: Options) {
  for at, edit estimate in estimates {
    doubt = pass.doubt_at(at * (pass.steps / options.intervals))
    if doubt > options.tolerance_at(estimate.value) { estimate.error = max(estimate.error, doubt) }
  }
}
