// Compares two passes, and settles the values that they agree on.
//
// Values are settled from the earliest on, each by the first two passes that agree on it, and are
// then left alone. If they were all taken from the last pass, then later forcing that called for
// more halvings would change the earlier values.

import ./options { Options }

// Two wrong passes can agree at a single step, where they cross or where a very stiff equation
// zigzags. So they're compared at this many coarse steps, which lead up to the value.
const compared_steps = 4

// A value at one of the times that were asked for.
pub data Estimate { value: F64, error: F64 }

// The error is infinite if only one pass found the value, and a huge tolerance can be infinite too.
pub fn Estimate.is_agreed(self, options: Options) -> Bool {
  @error < F64.infinity() and @error <= options.tolerance_at(@value)
}

// Returns the fine pass's value at each of these coarse steps, as far as the fine pass got.
pub fn compare(coarse: [F64], fine: [F64], marks: [Int]) -> List<Estimate> {
  claim result.size == marks.size
    or (result.size < marks.size and 2 * marks[result.size] >= fine.size)
  claim every at, estimate in result { is_honest(estimate, coarse, fine, marks[at]) }
  claim every at, estimate in result {
    every options: Options {
      is_within(estimate, options) == agree_at(coarse, fine, marks[at], options)
    }
  }

  reached = marks.find_where(step => 2 * step >= fine.size) else marks.size
  List.filled_by(reached, at => estimate_at(coarse, fine, marks[at]))
}

pub fn estimate_at(coarse: [F64], fine: [F64], step: Int) -> Estimate {
  require 0 <= 2 * step < fine.size

  claim is_honest(result, coarse, fine, step)
  claim every options: Options {
    is_within(result, options) == agree_at(coarse, fine, step, options)
  }

  value = fine[2 * step]
  if step >= coarse.size { return Estimate { value, error: F64.infinity() } }

  var earlier_error = 0.0
  for earlier in max(step + 1 - compared_steps, 0)..step {
    invariant every seen in max(step - 3, 0)..earlier {
      earlier_error.is_nan() or (fine[2 * seen] - coarse[seen]).abs() <= earlier_error
    }

    invariant earlier_error == 0.0 or any seen in max(step - 3, 0)..earlier {
      difference = (fine[2 * seen] - coarse[seen]).abs()
      difference == earlier_error or difference.is_nan()
    }

    earlier_error = max(earlier_error, (fine[2 * earlier] - coarse[earlier]).abs())
  }

  Estimate { value, error: max(earlier_error, (value - coarse[step]).abs()) }
}

// Adds the estimates that come next, up to the first that isn't within tolerance.
pub fn settle(edit settled: List<Estimate>, latest: [Estimate], options: Options) {
  spec before = old settled.size

  // What's settled never changes, and nothing is settled without agreement.
  claim settled.size >= before and identical(settled[..before], old settled[..])
  claim every at in before..settled.size {
    at < latest.size and identical(settled[at], latest[at]) and is_within(settled[at], options)
  }

  // Nothing that agrees is kept waiting.
  claim settled.size >= latest.size or not is_within(latest[settled.size], options)

  while latest.get(settled.size) is some(next) and next.is_agreed(options) { settled.push(next) }
}

pub spec fn is_within(estimate: Estimate, options: Options) -> Bool {
  estimate.error < F64.infinity()
    and estimate.error
      <= options.absolute_tolerance + options.relative_tolerance * estimate.value.abs()
}

// Both passes have this coarse step, and are within the tolerance there and at the three before.
pub spec fn agree_at(coarse: [F64], fine: [F64], step: Int, options: Options) -> Bool {
  0 <= step < coarse.size and 2 * step < fine.size and every earlier in max(step - 3, 0)..=step {
    is_within(
      Estimate { value: fine[2 * step], error: (fine[2 * earlier] - coarse[earlier]).abs() },
      options,
    )
  }
}

// Whether two passes agree on a value doesn't depend on any later one.
pub proof fn later_values_have_no_say(coarse: [F64], fine: [F64], step: Int, options: Options) {
  require 0 <= step < coarse.size, 2 * step < fine.size

  claim agree_at(coarse, fine, step, options)
    == agree_at(coarse[..=step], fine[..=2 * step], step, options)
}

// The value is the fine pass's, and the error isn't less than its distance from the coarse pass's.
pub spec fn is_honest(estimate: Estimate, coarse: [F64], fine: [F64], step: Int) -> Bool {
  0 <= 2 * step < fine.size
    and identical(estimate.value, fine[2 * step])
    and if step < coarse.size {
      not (estimate.error < (estimate.value - coarse[step]).abs())
    } else {
      estimate.error == F64.infinity()
    }
}
