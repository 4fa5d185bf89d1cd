// Prepares a kernel for one pass after another, each with twice the steps of the last.
//
// A kernel that's smooth, apart from its youngest ages, gets an outline that all the passes share.
// Any other is integrated over every step of every pass, and so is one that's to be refused.

import ./batch { Batch, batch_size }
import ./history { History }
import ./outline { Level, Outline }
import ./peaks
import ./problem { Problem }
import ./singularity
import ./summary { Summary }
import ./weights { KeptShells, Weights }

pub type Memory {
  pub readonly until: F64,
  pub readonly accuracy: F64,
  origin: Origin,
  outline: Outline,
  shells: KeptShells,
  pub readonly is_rough: Bool = false,

  // The integral of the kernel's absolute value, as the last plan found it.
  pub readonly magnitude: F64 = 0.0,

  // How much the response at a step counts in that step's own value, in the last plan.
  pub readonly newest_weight: F64 = 0.0,

  // The last plan's links cover the ages from here on, so the kernel is smooth there.
  linked_from: F64 = 0.0,

  // Some step has been found to follow the kernel's peaks, and so will any shorter one.
  is_followed: Bool = false,
}

// A caller's kernel may hide a spike anywhere, so its outline is checked at the ages of every step.
// The package's own is a power of the age.
pub type Origin = caller | package_power

// A pass uses this many of the outline's levels, and has weights for the ages that they don't
// cover.
pub data Plan { steps: Size, levels: Size, weights: Weights }

pub fn Plan.is_outlined(self) -> Bool { @levels > 0 }

// The plan for a leg that takes only some of the steps. It keeps the weights for whole blocks, so
// that the leg's sums don't depend on where it ends.
pub fn Plan.cut_to(self, steps: Size) -> Plan {
  claim result.steps == steps

  if @is_outlined() { return Plan { ..self, steps } }

  var count = batch_size
  while count < steps { count *= 2 }

  weights = Weights {
    by_age: copy @weights.by_age.first_items(count),
    first: copy @weights.first.first_items(count),
    magnitude: @weights.magnitude,
  }

  Plan { steps, levels: 0, weights }
}

pub fn Memory.new(until: F64, accuracy: F64, origin: Origin = :caller) -> Memory {
  Memory {
    until,
    accuracy,
    origin,
    outline: Outline.new(until, accuracy),
    shells: KeptShells.new(),
  }
}

// Starts afresh for a run with another end. A fit that has been given up stays so.
pub fn Memory.up_to(self, until: F64) -> Memory {
  Memory { ..Memory.new(until, @accuracy, @origin), is_rough: @is_rough }
}

pub fn Memory.plan(edit self, kernel: fn(F64) -> F64, steps: Size) -> Plan fails Problem {
  require steps >= 1

  claim if succeeds { result.steps == steps }
  claim if old @is_rough { @is_rough and (fails or not result.is_outlined()) }
  claim if succeeds {
    result.levels <= @outline.levels.size
      and outline.cover(@outline.levels[..result.levels], steps, batch_size)
  }

  // Every pass has its kernel judged, and a refusal isn't lost.
  claim if succeeds or fails :kernel_too_rough(_) { singularity.has_accepted() }
  claim if weights.weigh failed :too_singular { fails :too_singular }
  claim succeeds or fails :too_singular | :kernel_not_finite(_) | :kernel_too_rough(_)

  @is_rough = @is_rough or not @outline.extend(kernel, steps)
  if not @is_rough and @outline.levels.last() is some(narrowest) {
    cells = narrowest.nearest * batch_size
    youngest: Weights? = weights.weigh_youngest(
      kernel,
      @until,
      steps,
      cells,
      @outline.magnitude,
      @accuracy,
      edit @shells,
    ) catch _ {
      none
    }

    if youngest is some(found) and (@origin is :package_power or @outline.check(kernel, steps)) {
      @magnitude = @outline.magnitude + found.magnitude
      @newest_weight = found.by_age[0]
      @linked_from = weights.time_of(cells, steps, @until)
      return Plan { steps, levels: @outline.levels.size, weights: found }
    }

    @is_rough = true
  }

  whole = weights.weigh(kernel, @until, steps, @accuracy)
  @magnitude = whole.magnitude
  @newest_weight = whole.by_age[0]
  @linked_from = @until
  Plan { steps, levels: 0, weights: whole }
}

// Whether this step follows the kernel's peaks, from the `youngest` age on. It comes after a plan.
pub fn Memory.is_followed_by(edit self, kernel: fn(F64) -> F64, step: F64, youngest: F64) -> Bool {
  claim @is_rough == old @is_rough

  @is_followed = @is_followed
    or peaks.are_followed(kernel, youngest, @linked_from, @until, step, @accuracy * @magnitude)
  @is_followed
}

// Has every later pass integrate the kernel for itself, so that no two share a fit.
pub fn Memory.give_up_outline(edit self) { @is_rough = true }

// What the earlier batches of a pass add to the later ones.
pub type Past = summarized(Summary) | whole(History)

// How many batches it has been given.
pub spec fn Past.batches(self) -> Int {
  match self {
    :summarized(summary) => summary.batches()
    :whole(history) => history.batches()
  }
}

// The most batches that a summary's links reach across.
pub spec fn Past.capacity(self) -> Int? {
  if self is :summarized(summary) { summary.capacity() } else { none }
}

pub spec fn Past.reaches(self, steps: Int) -> Bool {
  if @capacity() is some(batches) { steps <= batches * batch_size } else { true }
}

pub fn Memory.begin(self, take plan: Plan, first_response: F64) -> Past {
  require not plan.is_outlined()
    or plan.steps <= @outline.levels[plan.levels - 1].blocks * batch_size

  claim result.batches() == 0 and result.reaches(plan.steps)

  if plan.is_outlined() {
    return :summarized(Summary.new(@outline.levels[..plan.levels], plan.weights, first_response))
  }

  // The response at time zero has weights of its own, so the history begins with step 1.
  Weights { by_age, first, .. } = take plan.weights
  var sums = first
  for edit sum in sums { sum *= first_response }
  :whole(History.new(by_age, sums))
}

pub inline fn Past.next_sums(edit self, memory: Memory) -> Batch {
  proved require @reaches(@batches() * batch_size + 1)

  claim @batches() == (old self).batches() and @capacity() == (old self).capacity()

  match edit self {
    :summarized(summary) => summary.next_sums(memory.outline.levels).values
    :whole(history) => history.next_sums()
  }
}

// How far the kernel's fit, or a transform's rounding, could have put the last `next_sums` off.
pub inline fn Past.doubt(self) -> F64 {
  match self {
    :summarized(summary) => summary.doubt()
    :whole(history) => history.doubt()
  }
}

pub inline fn Past.push(edit self, responses: Batch) {
  claim @batches() == (old self).batches() + 1 and @capacity() == (old self).capacity()

  match edit self {
    :summarized(summary) => summary.push(responses)
    :whole(history) => history.push(responses)
  }
}
