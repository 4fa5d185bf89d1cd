// Halves the step until two passes agree, or the budget runs out.

import ./agreement { Estimate, compare, estimate_at, settle }
import ./cycles
import ./doubt
import ./march { Pass }
import ./memory { Memory, Origin }
import ./options { Options, first_steps }
import ./problem { Problem }
import ./singularity
import ./solution { Solution }
import ./weights { time_of }

// An estimate can be a few times too small by chance. But if the last pass is more than this many
// tolerances from a settled value, then the passes that settled it had missed something.
pub const max_tolerances = 10.0

pub fn solve(
  forcing: fn(F64) -> F64,
  kernel: fn(F64) -> F64,
  response: fn(F64, F64) -> F64,
  until: F64,
  options: Options,
  origin: Origin,
) -> Solution fails Problem {
  claim before attempt(steps: taken) { taken <= options.max_steps }
  claim if succeeds { singularity.has_accepted() }
  claim if succeeds { keeps_its_promise(result, options) }
  claim if succeeds {
    has_its_times(result, until, options) and is_all_agreed(result, options)
  }

  claim if fails :out_of_budget(best) { best.steps <= options.max_steps < 2 * best.steps }
  claim if fails :out_of_budget(best) { shows_disagreement(best, options) }

  var has_put_off = false
  halve(
    forcing,
    kernel,
    response,
    until,
    options,
    origin,
    :as_needed,
    edit has_put_off,
  ) catch reason {
    // The part of a pass that was put off could have met a bad forcing before this failure came.
    if not has_put_off or reason is :out_of_budget(_) | :missed_detail(_) { fail reason }
    halve(forcing, kernel, response, until, options, origin, :to_the_end, edit has_put_off)
  }
}

// Values are settled in order, so two passes have nothing to say beyond their first disagreement.
// Usually only the last two need to reach the end.
type Pace = as_needed | to_the_end

fn halve(
  forcing: fn(F64) -> F64,
  kernel: fn(F64) -> F64,
  response: fn(F64, F64) -> F64,
  until: F64,
  options: Options,
  origin: Origin,
  pace: Pace,
  edit has_put_off: Bool,
) -> Solution fails Problem {
  claim before attempt(steps: taken) { taken <= options.max_steps }
  claim if succeeds { singularity.has_accepted() }
  claim if succeeds { keeps_its_promise(result, options) }
  claim if succeeds {
    has_its_times(result, until, options) and is_all_agreed(result, options)
  }

  claim if fails :out_of_budget(best) { best.steps <= options.max_steps < 2 * best.steps }
  claim if fails :out_of_budget(best) { shows_disagreement(best, options) }

  var steps = first_steps(options)
  var memory = Memory.new(until, options.kernel_accuracy, origin)

  // The first pass is short, and finds most bad forcings at once.
  var coarse = attempt(forcing, kernel, response, edit memory, steps, :to_the_end, options)
  var settled = List<Estimate>()
  loop {
    invariant are_sound(settled, options) and settled.size <= options.intervals
    invariant were_agreed(settled, options)
    invariant singularity.has_accepted()
    decreases options.max_steps - steps

    steps *= 2
    var fine = attempt(forcing, kernel, response, edit memory, steps, pace, options)
    has_put_off = has_put_off or not fine.is_over()

    settle_pair(
      forcing,
      kernel,
      response,
      edit memory,
      edit coarse,
      edit fine,
      edit settled,
      options,
    )
    if settled.size == options.intervals + 1 or steps > options.max_steps / 2 {
      latest = finish_pair(
        forcing,
        kernel,
        response,
        memory,
        edit coarse,
        edit fine,
        settled.size,
        options,
      )
      return conclude(settled, latest, until, steps, options)
    }

    coarse = fine
  }
}

// Settles all that two passes agree on, taking them as far as that needs.
fn settle_pair(
  forcing: fn(F64) -> F64,
  kernel: fn(F64) -> F64,
  response: fn(F64, F64) -> F64,
  edit memory: Memory,
  edit coarse: Pass,
  edit fine: Pass,
  edit settled: List<Estimate>,
  options: Options,
) fails Problem {
  proved require are_a_pair(coarse, fine, options), settled.size <= options.intervals

  claim never fails :out_of_budget(_)
  claim coarse.steps == old coarse.steps and fine.steps == old fine.steps
  claim if are_sound(old settled, options) { are_sound(settled, options) }

  claim keeps(settled, old settled)
  claim every at in old settled.size..settled.size { was_agreed(settled[at], at, options) }

  // So the step is only halved if the passes disagree, or their agreement is in doubt.
  claim if succeeds { is_done_or_held_up(coarse, fine, settled.size, options) }

  is_held_up_by_fit =
    settle_trusted(forcing, kernel, response, memory, edit coarse, edit fine, edit settled, options)
  if not is_held_up_by_fit { return }

  memory.give_up_outline()
  coarse = attempt(forcing, kernel, response, edit memory, coarse.steps, :to_the_end, options)
  fine = attempt(forcing, kernel, response, edit memory, fine.steps, :to_the_end, options)
  _ = settle_trusted(
    forcing,
    kernel,
    response,
    memory,
    edit coarse,
    edit fine,
    edit settled,
    options,
  )
}

// Settles values up to the first disagreement or doubt. Returns true if that's a doubt about the
// fit. The values before it are settled all the same, so that it has no effect on them.
fn settle_trusted(
  forcing: fn(F64) -> F64,
  kernel: fn(F64) -> F64,
  response: fn(F64, F64) -> F64,
  memory: Memory,
  edit coarse: Pass,
  edit fine: Pass,
  edit settled: List<Estimate>,
  options: Options,
) -> Bool fails Problem {
  proved require are_a_pair(coarse, fine, options), settled.size <= options.intervals

  claim never fails :out_of_budget(_)
  claim coarse.steps == old coarse.steps and fine.steps == old fine.steps
  claim if are_sound(old settled, options) { are_sound(settled, options) }
  claim keeps(settled, old settled)
  claim every at in old settled.size..settled.size { was_agreed(settled[at], at, options) }
  claim if succeeds {
    if result {
      (old fine).uses_fit() and settled.size <= options.intervals
    } else {
      is_done_or_held_up(coarse, fine, settled.size, options)
    }
  }

  agreed =
    advance_while_agreed(forcing, response, memory, edit coarse, edit fine, settled.size, options)
  check_can_go_on(coarse)
  check_can_go_on(fine)

  cycles.find_slips(
    forcing,
    kernel,
    response,
    memory,
    coarse,
    edit fine,
    settled.size,
    agreed,
    options,
  )

  doubtful =
    doubt.first_doubtful(forcing, response, memory, coarse, fine, settled.size, agreed, options)
  settle_passes(edit settled, coarse, fine, doubtful?.at else agreed, options)
  doubtful is some(found) and found.blames_fit
}

// Either all the values are settled, or these passes can't settle the next.
spec fn is_done_or_held_up(coarse: Pass, fine: Pass, count: Int, options: Options) -> Bool {
  count == options.intervals + 1
    or (count <= options.intervals
      and (disagree_on(coarse, fine, count, options)
        or doubt.is_slight(fine, 2 * step_of(count, coarse, options), options) == false))
}

spec fn keeps(settled: [Estimate], earlier: [Estimate]) -> Bool {
  earlier.size <= settled.size
    and every at, estimate in earlier { identical(settled[at], estimate) }
}

spec fn were_agreed(settled: [Estimate], options: Options) -> Bool {
  every at, estimate in settled { was_agreed(estimate, at, options) }
}

spec fn are_sound(settled: [Estimate], options: Options) -> Bool {
  every estimate in settled {
    estimate.value.is_finite() and agreement.is_within(estimate, options)
  }
}

// Settles what two passes agree on, among the first `count` values. None of those may be doubtful.
fn settle_passes(
  edit settled: List<Estimate>,
  coarse: Pass,
  fine: Pass,
  count: Size,
  options: Options,
) {
  require 1 <= options.intervals <= coarse.steps
  proved require are_a_pair(coarse, fine, options)
  proved require every at in settled.size..count {
    doubt.is_slight(fine, 2 * step_of(at, coarse, options), options) == true
  }

  claim if are_sound(old settled, options) { are_sound(settled, options) }
  claim keeps(settled, old settled) and settled.size <= max(old settled.size, count)
  claim every at in old settled.size..settled.size {
    agree_on(coarse, fine, at, options) and was_agreed(settled[at], at, options)
  }

  claim settled.size >= count or not agree_on(coarse, fine, settled.size, options)

  settle(edit settled, compare_passes(coarse, fine, options).first_items(count), options)
}

fn compare_passes(coarse: Pass, fine: Pass, options: Options) -> List<Estimate> {
  require 1 <= options.intervals <= coarse.steps

  compare(coarse.values, fine.values, coarse.steps / options.intervals)
}

// Takes the last two passes to the end, and compares them at every time. `count` values are
// settled.
fn finish_pair(
  forcing: fn(F64) -> F64,
  kernel: fn(F64) -> F64,
  response: fn(F64, F64) -> F64,
  memory: Memory,
  edit coarse: Pass,
  edit fine: Pass,
  count: Size,
  options: Options,
) -> List<Estimate> fails Problem {
  proved require are_a_pair(coarse, fine, options), is_done_or_held_up(coarse, fine, count, options)

  claim never fails :out_of_budget(_)
  claim if succeeds { result.size == options.intervals + 1 }
  claim if succeeds and count < result.size { not agreement.is_within(result[count], options) }

  coarse.finish(forcing, response, memory)
  fine.finish(forcing, response, memory)

  // The values that aren't settled have their errors shown too.
  both_found =
    min(coarse.values.size, fine.values.size.ceil_div(2)).ceil_div(coarse.steps / options.intervals)
  cycles.find_slips(
    forcing,
    kernel,
    response,
    memory,
    coarse,
    edit fine,
    count,
    both_found,
    options,
  )

  prove is_done_or_held_up(coarse, fine, count, options)
  check_can_go_on(coarse)
  if fine.stopped_by is some(reason) { fail reason }

  var latest = compare_passes(coarse, fine, options)
  prove count > options.intervals
    or agreement.is_within(latest[count], options) == agree_on(coarse, fine, count, options)
  proof strides_double(coarse.steps, options.intervals)
  prove 2 * step_of(count, coarse, options) == count * (fine.steps / options.intervals)
  prove every at in 0..latest.size {
    2 * step_of(at, coarse, options) == at * (fine.steps / options.intervals)
  }

  doubt.show_in_errors(edit latest, fine, options)
  latest
}

proof fn strides_double(steps: Int, intervals: Int) {
  require intervals >= 1, steps % intervals == 0

  claim 2 * steps / intervals == 2 * (steps / intervals)
}

// Returns the solution after the last pass, if all of its values were settled.
fn conclude(
  settled: [Estimate],
  latest: [Estimate],
  until: F64,
  steps: Int,
  options: Options,
) -> Solution fails Problem {
  require latest.size == options.intervals + 1

  claim if succeeds and are_sound(settled, options) and steps <= options.max_steps {
    keeps_its_promise(result, options)
  }

  claim if succeeds {
    has_its_times(result, until, options)
      and settled.size == result.values.size
      and every at, value in result.values {
        identical(value, settled[at].value) and result.errors[at] >= settled[at].error
      }
  }

  claim if fails :out_of_budget(best) {
    best.steps == steps and settled.size != options.intervals + 1
  }

  claim if fails :out_of_budget(best) and settled.size < latest.size {
    agreement.is_within(latest[settled.size], options) or shows_disagreement(best, options)
  }

  best = best_solution(settled, latest, until, steps)
  if settled.size != options.intervals + 1 { fail :out_of_budget(best) }
  check_against_last_pass(best, options)
  best
}

// Takes two passes on to the first time, from number `first` on, at which they don't agree.
// Returns its number.
fn advance_while_agreed(
  forcing: fn(F64) -> F64,
  response: fn(F64, F64) -> F64,
  memory: Memory,
  edit coarse: Pass,
  edit fine: Pass,
  first: Size,
  options: Options,
) -> Size {
  proved require are_a_pair(coarse, fine, options), first <= options.intervals + 1

  claim march.continues(coarse, old coarse) and march.continues(fine, old fine)
  claim first <= result <= options.intervals + 1
  claim every at in first..result { agree_on(coarse, fine, at, options) }
  claim result > options.intervals or disagree_on(coarse, fine, result, options)

  stride = coarse.steps / options.intervals
  for at in first..=options.intervals {
    step = at * stride
    coarse.reach(forcing, response, memory, step)
    fine.reach(forcing, response, memory, 2 * step)
    if 2 * step >= fine.values.size { return at }
    if not estimate_at(coarse.values, fine.values, step).is_agreed(options) { return at }
  }

  options.intervals + 1
}

// Starts a pass for the halving. One that has a weight for every step is finished at once, so that
// only one such pass is in memory at a time.
fn attempt(
  forcing: fn(F64) -> F64,
  kernel: fn(F64) -> F64,
  response: fn(F64, F64) -> F64,
  edit memory: Memory,
  steps: Size,
  pace: Pace,
  options: Options,
) -> Pass fails Problem {
  require steps >= 1

  claim before Pass.start(plan: _) { singularity.has_accepted() }
  claim if succeeds { result.steps == steps and singularity.has_accepted() }
  claim if succeeds and pace is :to_the_end { result.is_over() }
  claim if old memory.is_rough { memory.is_rough and (fails or not result.uses_fit()) }
  claim never fails :out_of_budget(_)

  plan = memory.plan(kernel, steps) catch :kernel_too_rough(age) {
    return Pass.not_started(steps, :kernel_too_rough(age))
  }

  can_wait = pace is :as_needed and plan.is_outlined()
  var pass = Pass.start(forcing, response, memory, plan, :compared, options)
  if not can_wait { pass.finish(forcing, response, memory) }
  check_can_go_on(pass)
  pass
}

// Fails with what stopped a pass, unless a shorter step might get past it.
fn check_can_go_on(pass: Pass) fails Problem {
  claim never fails :out_of_budget(_)

  match pass.stopped_by {
    some(:forcing_not_finite(time)) => fail :forcing_not_finite(time)
    some(:no_solution(time)) if pass.values.is_empty() => fail :no_solution(time)
    else => {}
  }
}

// Takes the settled values, and the last pass's for the rest. A settled value's error is raised if
// the last pass shows it to be larger.
fn best_solution(settled: [Estimate], latest: [Estimate], until: F64, steps: Int) -> Solution {
  claim result.steps == steps and result.times.size == latest.size
  claim result.values.size == latest.size and result.errors.size == latest.size
  claim every at, time in result.times { identical(time, time_of(at, latest.size - 1, until)) }
  claim every at, error in result.errors {
    error.is_nan() or error >= if at < settled.size { settled[at].error } else { latest[at].error }
  }

  claim every at, value in result.values {
    identical(value, if at < settled.size { settled[at].value } else { latest[at].value })
  }

  var best = Solution { times: [], values: [], errors: [], steps }
  for at, newest in latest {
    chosen = if at < settled.size { settled[at] } else { newest }
    best.times.push(time_of(at, latest.size - 1, until))
    best.values.push(chosen.value)
    best.errors.push(max(chosen.error, (chosen.value - newest.value).abs()))
  }

  best
}

fn check_against_last_pass(best: Solution, options: Options) fails Problem {
  for at, value in best.values {
    if not (best.errors[at] <= max_tolerances * options.tolerance_at(value)) {
      fail :missed_detail(best.times[at])
    }
  }
}

// One pass has twice the steps of the other, and both have a step at each time that was asked for.
spec fn are_a_pair(coarse: Pass, fine: Pass, options: Options) -> Bool {
  1 <= options.intervals <= coarse.steps
    and coarse.steps % options.intervals == 0
    and fine.steps == 2 * coarse.steps
}

// The coarse step of the time with this number.
spec fn step_of(at: Int, coarse: Pass, options: Options) -> Int {
  at * (coarse.steps / max(options.intervals, 1))
}

spec fn agree_on(coarse: Pass, fine: Pass, at: Int, options: Options) -> Bool {
  agreement.agree_at(coarse.values, fine.values, step_of(at, coarse, options), options)
}

// They don't agree, and it's not because either was put aside too soon.
spec fn disagree_on(coarse: Pass, fine: Pass, at: Int, options: Options) -> Bool {
  step = step_of(at, coarse, options)
  not agree_on(coarse, fine, at, options)
    and (coarse.stopped_by is not none or step < coarse.values.size)
    and (fine.stopped_by is not none or 2 * step < fine.values.size)
}

// What's true of every solution that's returned.
pub spec fn keeps_its_promise(solution: Solution, options: Options) -> Bool {
  solution.steps <= options.max_steps
    and solution.values.size == options.intervals + 1
    and solution.times.size == solution.values.size
    and solution.errors.size == solution.values.size
    and every at, value in solution.values {
      value.is_finite()
        and solution.errors[at]
          <= 10.0 * (options.absolute_tolerance + options.relative_tolerance * value.abs())
    }
}

// The times are the ends of equal intervals, and the last is exactly `until`.
pub spec fn has_its_times(solution: Solution, until: F64, options: Options) -> Bool {
  solution.times.size == options.intervals + 1 and every at, time in solution.times {
    identical(
      time,
      if at == options.intervals { until } else { until * F64(at) / F64(options.intervals) },
    )
  }
}

pub spec fn is_all_agreed(solution: Solution, options: Options) -> Bool {
  every at, value in solution.values {
    at < solution.errors.size
      and was_agreed(Estimate { value, error: solution.errors[at] }, at, options)
  }
}

// This call compared two passes that agree on the time with this number, within one tolerance, and
// the value is the finer one's. Its doubt there is within the tolerance too, and its error is at
// least the difference between the passes.
spec fn was_agreed(estimate: Estimate, at: Int, options: Options) -> Bool {
  any compare_passes(coarse, fine, _) returned _ {
    vouch_for(coarse, fine, estimate.value, at, options)
      and estimate.error >= difference_at(coarse, fine, at, options)
  }
}

spec fn difference_at(coarse: Pass, fine: Pass, at: Int, options: Options) -> F64 {
  opaque

  step = step_of(at, coarse, options)
  ((fine.values.get(2 * step) else F64.nan()) - (coarse.values.get(step) else F64.nan())).abs()
}

spec fn vouch_for(coarse: Pass, fine: Pass, value: F64, at: Int, options: Options) -> Bool {
  opaque

  step = 2 * step_of(at, coarse, options)
  are_a_pair(coarse, fine, options)
    and agree_on(coarse, fine, at, options)
    and identical(value, fine.values[step])
    and doubt.is_slight(fine, step, options) == true
}

// Some value's error is beyond the tolerance.
pub spec fn shows_disagreement(best: Solution, options: Options) -> Bool {
  any at, value in best.values {
    at < best.errors.size
      and not agreement.is_within(Estimate { value, error: best.errors[at] }, options)
  }
}
