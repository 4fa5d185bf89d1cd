// Decides whether the agreement of two passes can be trusted.
//
// All the passes share one fit of a smooth kernel, so its error cancels when they're compared. That
// error is small beside the kernel and the response as a whole. But a value may be smaller still,
// and an unstable equation magnifies the error of every earlier step.
//
// Without a fit, the history is summed by transforms. Their rounding differs from pass to pass, but
// where it's beyond the tolerance, two passes could still agree by chance.
//
// Either way, both passes may have made the same slip (slip.stet).

import ./agreement { Estimate, estimate_at }
import ./batch { batch_size }
import ./march { Pass }
import ./memory { Memory }
import ./options { Options }
import ./slip { Slip }

// Rounding alone sets two passes apart by at least this share of a doubt, even if it doesn't show
// at some step.
const least_share = 1e-6

// The number of a value that can't be trusted, and whether it might be without the fit.
pub data Doubtful { at: Size, blames_fit: Bool }

// Two passes agree at the coarse steps `marks[start..end]`. Returns the first of those that the
// fit, a transform's rounding or a slip could have put off by more than the tolerance.
pub fn first_doubtful(
  forcing: fn(F64) -> F64,
  response: fn(F64, F64) -> F64,
  memory: Memory,
  coarse: Pass,
  fine: Pass,
  marks: [Int],
  start: Size,
  end: Size,
  options: Options,
) -> Doubtful? {
  require end <= marks.size

  claim if result is some(found) { start <= found.at < end }
  claim every at in start..(result?.at else end) { is_slight(fine, 2 * marks[at], options) == true }

  claim if result is some(found) {
    if found.blames_fit {
      fine.uses_fit()
    } else {
      is_slight(fine, 2 * marks[found.at], options) == false
    }
  }

  var closeness = Closeness {}, nudged: Pass? = none
  for at in start..end {
    step = 2 * marks[at]
    tolerance = options.tolerance_at(fine.values[step])
    has_slipped = slip_at(fine, step, options) is not none
    doubtful = Doubtful { at, blames_fit: fine.uses_fit() and not has_slipped }
    if not (fine.doubt_at(step) <= tolerance) or has_slipped { return doubtful }
    if not fine.uses_fit() { continue }

    // An equation magnifies the difference between the passes as it does the fit's error. So if
    // that difference was never below some share of the doubt, it's still that share of the error.
    closeness.look_up_to(coarse, fine, step)
    if closeness.share == 1.0
        or estimate_at(coarse.values, fine.values, step / 2).error <= closeness.share * tolerance {
      continue
    }

    // The difference may have grown for another reason, such as a jump in the response, so the
    // effect of the doubts is measured.
    if nudged is none { nudged = fine.nudged(forcing, response, memory, options) }
    if edit nudged is some(twin) {
      twin.reach(forcing, response, memory, step)
      moved = twin.values.get(step) else return doubtful
      if not ((moved - fine.values[step]).abs() <= tolerance) { return doubtful }
    }
  }

  none
}

// The size of the latest slip up to this step that's beyond its value's tolerance.
pub fn slip_at(pass: Pass, step: Int, options: Options) -> F64? {
  require 0 <= step < pass.values.size

  spec tolerance = options.tolerance_at(pass.values[step])

  claim (result is none) == is_clear(pass.slips, step, tolerance)
  claim if result is some(size) { size > tolerance }

  allowed = options.tolerance_at(pass.values[step])
  pass.slips.last_where(found => found.step <= step and found.size > allowed)?.size
}

// Whether a step threw y past a resting state, by more than the tolerance.
pub fn was_thrown(pass: Pass, options: Options) -> Bool {
  pass.slips.any(found => {
    found.is_thrown and found.size > options.tolerance_at(pass.values[found.step - 1])
  })
}

spec fn is_clear(slips: [Slip], step: Int, tolerance: F64) -> Bool {
  every found in slips { not (found.step <= step and found.size > tolerance) }
}

// Whether a step's doubt and the slips up to it are within the tolerance, or none if the pass
// hasn't got that far.
pub spec fn is_slight(pass: Pass, step: Int, options: Options) -> Bool? {
  value = try pass.values.get(step)
  tolerance = options.absolute_tolerance + options.relative_tolerance * value.abs()
  (try pass.known_doubt(step)) <= tolerance and is_clear(pass.slips, step, tolerance)
}

// How close two passes have come in their first `batches`, as a share of the doubt there.
type Closeness { share: F64 = 1.0, batches: Size = 0, last_difference: F64 = 0.0 }

fn Closeness.look_up_to(edit self, coarse: Pass, fine: Pass, last_step: Int) {
  while @batches < last_step / batch_size {
    @batches += 1
    step = @batches * batch_size
    difference = (fine.values[step] - coarse.values[step / 2]).abs()

    // Both ends of the batch are looked at, since the passes may cross at one.
    apart = max(difference, replace(edit @last_difference, difference))
    doubt = fine.doubt_at(step)
    if apart < @share * doubt { @share = max(apart / doubt, least_share) }
  }
}

// Raises the error of each of a pass's values whose doubt is beyond the tolerance, so that it
// doesn't look agreed if the budget has run out. `marks` are steps of the pass before.
pub fn show_in_errors(edit estimates: [Estimate], pass: Pass, marks: [Int], options: Options) {
  proved require estimates.size <= marks.size
  proved require every at, estimate in estimates {
    pass.values.get(2 * marks[at]) == estimate.value
  }

  claim every at, estimate in estimates {
    identical(estimate.value, (old estimates)[at].value)
      and (agreement.is_within((old estimates)[at], options)
        or not agreement.is_within(estimate, options))
  }

  claim every at, estimate in estimates {
    is_slight(pass, 2 * marks[at], options) != false or not agreement.is_within(estimate, options)
  }

  for at, edit estimate in estimates {
    step = 2 * marks[at]
    doubt = pass.doubt_at(step)
    if not (doubt <= options.tolerance_at(pass.values[step])) {
      estimate.error = if doubt.is_nan() { F64.infinity() } else { max(estimate.error, doubt) }
    }

    if slip_at(pass, step, options) is some(size) { estimate.error = max(estimate.error, size) }
  }
}
