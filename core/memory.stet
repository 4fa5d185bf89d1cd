// Prepares a kernel for one pass after another, each with twice the steps of the last.
//
// A kernel that's smooth, apart from its youngest ages, gets an outline that all the passes share.
// Any other is integrated over every step of every pass, and so is one that's to be refused.

import ./batch { Batch, batch_size }
import ./history { History }
import ./outline { Level, Outline }
import ./problem { Problem }
import ./summary { Summary }
import ./weights { Weights }

pub type Memory { pub readonly until: F64, accuracy: F64, outline: Outline, is_rough: Bool = false }

// A pass uses this many of the outline's levels, and has weights for the ages that they don't
// cover.
pub data Plan { steps: Size, levels: Size, weights: Weights }

pub fn Plan.is_outlined(self) -> Bool { @levels > 0 }

pub fn Memory.new(until: F64, accuracy: F64) -> Memory {
  Memory { until, accuracy, outline: Outline.new(until, accuracy) }
}

pub fn Memory.plan(edit self, kernel: fn(F64) -> F64, steps: Size) -> Plan fails Problem {
  require steps >= 1

  claim if succeeds { result.steps == steps }
  claim succeeds or fails :too_singular | :kernel_not_finite(_) | :kernel_too_rough(_)

  @is_rough = @is_rough or not @outline.extend(kernel, steps)
  if not @is_rough and @outline.levels.last() is some(narrowest) {
    cells = narrowest.nearest * batch_size
    youngest: Weights? = weights.weigh_youngest(
      kernel, @until, steps, cells, @outline.magnitude, @accuracy,
    ) catch _ {
      none
    }

    if youngest is some(found) and @outline.check(kernel, steps) {
      return Plan { steps, levels: @outline.levels.size, weights: found }
    }

    @is_rough = true
  }

  Plan { steps, levels: 0, weights: weights.weigh(kernel, @until, steps, @accuracy) }
}

// What the earlier batches of a pass add to the later ones.
pub type Past = summarized(Summary) | whole(History)

pub fn Memory.begin(self, take plan: Plan, first_response: F64) -> Past {
  if plan.is_outlined() {
    return :summarized(Summary.new(@outline.levels[..plan.levels], plan.weights, first_response))
  }

  // The response at time zero has weights of its own, so the history begins with step 1.
  Weights { by_age, first } = take plan.weights
  var sums = first
  for edit sum in sums { sum *= first_response }
  :whole(History.new(by_age, sums))
}

pub inline fn Past.next_sums(edit self, memory: Memory) -> Batch {
  match edit self {
    :summarized(summary) => summary.next_sums(memory.outline.levels)
    :whole(history) => history.next_sums()
  }
}

pub inline fn Past.push(edit self, responses: Batch) {
  match edit self {
    :summarized(summary) => summary.push(responses)
    :whole(history) => history.push(responses)
  }
}
