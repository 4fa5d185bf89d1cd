// Halves the step until two passes agree, or the budget runs out.

import ./agreement { Estimate, compare, estimate_at, settle }
import ./breaks { Break }
import ./cycles
import ./doubt
import ./layer { Layer }
import ./march { Pass }
import ./memory { Memory, Origin }
import ./mesh { Mesh }
import ./options { Options, first_steps }
import ./problem { Problem }
import ./runaway
import ./schedule { Schedule, check_readings, is_shown }
import ./singularity
import ./slip { Slip }
import ./solution { Reading, Solution, Switch }
import ./sway
import ./weights { time_of }

// An estimate can be a few times too small by chance. But if the last pass is more than this many
// tolerances from a settled value, then the passes that settled it had missed something.
pub const max_tolerances = 10.0

pub fn solve(
  forcing: fn(F64) -> F64,
  kernel: fn(F64) -> F64,
  response: fn(F64, F64) -> F64,
  until: F64,
  options: Options,
  origin: Origin,
) -> Solution fails Problem {
  claim before attempt(mesh: laid) { laid.clock.ticks <= options.max_steps }
  claim if succeeds { singularity.has_accepted() }
  claim if succeeds { keeps_its_promise(result, options) }
  claim if succeeds {
    has_its_times(result, until, options) and is_all_agreed(result, options)
  }

  claim if fails :out_of_budget(best) { best.steps <= options.max_steps < 2 * best.steps }
  claim if fails :out_of_budget(best) { shows_disagreement(best, options) }
  claim if succeeds { has_its_readings(result, options.readings) }
  claim if fails :out_of_budget(best) { has_its_readings(best, options.readings) }

  check_readings(options.readings, until)

  var has_put_off = false
  halve(
    forcing,
    kernel,
    response,
    until,
    options,
    origin,
    :as_needed,
    edit has_put_off,
  ) catch reason {
    // The part of a pass that was put off could have met a bad forcing before this failure came.
    if not has_put_off or reason is :out_of_budget(_) | :missed_detail(_) { fail reason }
    halve(forcing, kernel, response, until, options, origin, :to_the_end, edit has_put_off)
  }
}

// Values are settled in order, so two passes have nothing to say beyond their first disagreement.
// Usually only the last two need to reach the end.
type Pace = as_needed | to_the_end

fn halve(
  forcing: fn(F64) -> F64,
  kernel: fn(F64) -> F64,
  response: fn(F64, F64) -> F64,
  until: F64,
  options: Options,
  origin: Origin,
  pace: Pace,
  edit has_put_off: Bool,
) -> Solution fails Problem {
  claim before attempt(mesh: laid) { laid.clock.ticks <= options.max_steps }
  claim if succeeds { singularity.has_accepted() }
  claim if succeeds { keeps_its_promise(result, options) }
  claim if succeeds {
    has_its_times(result, until, options) and is_all_agreed(result, options)
  }

  claim if fails :out_of_budget(best) { best.steps <= options.max_steps < 2 * best.steps }
  claim if fails :out_of_budget(best) { shows_disagreement(best, options) }
  claim if succeeds { has_its_readings(result, options.readings) }
  claim if fails :out_of_budget(best) { has_its_readings(best, options.readings) }

  var steps = first_steps(options)
  var memory = Memory.new(until, options.kernel_accuracy, origin)

  // This is always the coarse pass's schedule.
  var schedule = first_schedule(forcing, kernel, response, until, steps, options, origin)

  // The first pass is short, and finds most bad forcings at once.
  spec first = schedule
  var coarse = attempt(forcing, kernel, response, edit memory, schedule.mesh, :to_the_end, options)
  var settled = List<Estimate>()
  loop {
    invariant are_sound(settled, options) and settled.size < schedule.marks.size
    invariant were_agreed(settled, options)
    invariant singularity.has_accepted()
    invariant coarse.steps == schedule.mesh.steps and schedule.mesh.clock.ticks == steps
    invariant schedule.is_for(options) and 2 * steps <= options.max_steps
    invariant identical(schedule.returned, first.returned)
      and identical(schedule.switches, first.switches)
      and identical(schedule.readings, first.readings)
    decreases options.max_steps - steps

    steps *= 2
    var fine =
      attempt(forcing, kernel, response, edit memory, schedule.mesh.halved(), pace, options)
    has_put_off = has_put_off or not fine.is_over()

    settle_pair(
      forcing,
      kernel,
      response,
      edit memory,
      edit coarse,
      edit fine,
      schedule,
      edit settled,
      options,
    )
    if settled.size == schedule.marks.size or steps > options.max_steps / 2 {
      latest = finish_pair(
        forcing,
        kernel,
        response,
        memory,
        edit coarse,
        edit fine,
        schedule,
        settled.size,
        options,
      )
      return conclude(settled, latest, schedule, until, steps, options)
    }

    coarse = fine
    schedule.halve()
  }
}

// The package's own kernel has no break, and its memory is never brief.
fn first_schedule(
  forcing: fn(F64) -> F64,
  kernel: fn(F64) -> F64,
  response: fn(F64, F64) -> F64,
  until: F64,
  steps: Size,
  options: Options,
  origin: Origin,
) -> Schedule {
  require 1 <= options.intervals <= steps, steps % options.intervals == 0

  claim result.mesh.clock.ticks == steps and result.is_for(options)
  claim any Schedule.new(until: _) returned made { identical(made, result) }

  // So the only calls that `is_for` leaves out are those whose brief memory keeps its layer.
  claim if result.has_cut_start { origin is :caller and Layer.is_kept returned true }

  var echoed = List<Break>(), layer: Layer? = none
  if origin is :caller {
    layer = Layer.find(kernel, until, time_of(1, steps, until), options.kernel_accuracy)
    if not options.switches.is_empty() {
      echoed = breaks.find(kernel, until, steps, options.kernel_accuracy)
    }
  }

  Schedule.new(
    kernel,
    options.switches,
    options.readings,
    until,
    steps,
    options.intervals,
    echoed,
    layer,
    time => layer is some(found) and found.is_kept(forcing, response, time),
  )
}

// Settles all that two passes agree on, taking them as far as that needs.
fn settle_pair(
  forcing: fn(F64) -> F64,
  kernel: fn(F64) -> F64,
  response: fn(F64, F64) -> F64,
  edit memory: Memory,
  edit coarse: Pass,
  edit fine: Pass,
  schedule: Schedule,
  edit settled: List<Estimate>,
  options: Options,
) fails Problem {
  proved require are_a_pair(coarse, fine, schedule, options), settled.size < schedule.marks.size

  claim never fails :out_of_budget(_)
  claim coarse.steps == old coarse.steps and fine.steps == old fine.steps
  claim if are_sound(old settled, options) { are_sound(settled, options) }

  claim keeps(settled, old settled)
  claim every at in old settled.size..settled.size { was_agreed(settled[at], at, options) }

  // So the step is only halved if the passes disagree, or their agreement is in doubt.
  claim if succeeds {
    is_done_or_held_up(coarse, fine, schedule, settled.size, options)
  }

  is_held_up_by_fit = settle_trusted(
    forcing,
    kernel,
    response,
    memory,
    edit coarse,
    edit fine,
    schedule,
    edit settled,
    options,
  )
  if not is_held_up_by_fit { return }

  memory.give_up_outline()
  coarse = attempt(forcing, kernel, response, edit memory, schedule.mesh, :to_the_end, options)
  fine =
    attempt(forcing, kernel, response, edit memory, schedule.mesh.halved(), :to_the_end, options)
  _ = settle_trusted(
    forcing,
    kernel,
    response,
    memory,
    edit coarse,
    edit fine,
    schedule,
    edit settled,
    options,
  )
}

// Settles values up to the first disagreement or doubt. Returns true if that's a doubt about the
// fit. The values before it are settled all the same, so that it has no effect on them.
fn settle_trusted(
  forcing: fn(F64) -> F64,
  kernel: fn(F64) -> F64,
  response: fn(F64, F64) -> F64,
  memory: Memory,
  edit coarse: Pass,
  edit fine: Pass,
  schedule: Schedule,
  edit settled: List<Estimate>,
  options: Options,
) -> Bool fails Problem {
  proved require are_a_pair(coarse, fine, schedule, options), settled.size < schedule.marks.size

  claim never fails :out_of_budget(_)
  claim coarse.steps == old coarse.steps and fine.steps == old fine.steps
  claim if are_sound(old settled, options) { are_sound(settled, options) }
  claim keeps(settled, old settled)
  claim every at in old settled.size..settled.size { was_agreed(settled[at], at, options) }
  claim if succeeds {
    if result {
      (old fine).uses_fit() and settled.size < schedule.marks.size
    } else {
      is_done_or_held_up(coarse, fine, schedule, settled.size, options)
    }
  }

  agreed = advance_while_agreed(
    forcing,
    response,
    memory,
    edit coarse,
    edit fine,
    schedule,
    settled.size,
    options,
  )
  check_can_go_on(coarse)
  check_can_go_on(fine)

  find_slips(
    forcing,
    kernel,
    response,
    memory,
    coarse,
    edit fine,
    schedule,
    settled.size,
    agreed,
    options,
  )

  doubtful = doubt.first_doubtful(
    forcing, response, memory, coarse, fine, schedule.marks, settled.size, agreed, options,
  )
  settle_passes(edit settled, coarse, fine, schedule, doubtful?.at else agreed, options)
  doubtful is some(found) and found.blames_fit
}

// Adds the slips that both passes may have made at the marks numbered `start..end`, which they
// have.
fn find_slips(
  forcing: fn(F64) -> F64,
  kernel: fn(F64) -> F64,
  response: fn(F64, F64) -> F64,
  memory: Memory,
  coarse: Pass,
  edit fine: Pass,
  schedule: Schedule,
  start: Size,
  end: Size,
  options: Options,
) {
  require end <= schedule.marks.size

  claim march.continues(fine, old fine) and fine.values.size == old fine.values.size

  if sway.find_slip(kernel, response, fine, schedule, start, end, options) is some(found) {
    fine.add_slip(found)
  }

  cycles.find_slips(
    forcing,
    kernel,
    response,
    memory,
    coarse,
    edit fine,
    schedule,
    start,
    end,
    options,
  )
}

// Either all the values are settled, or these passes can't settle the next.
spec fn is_done_or_held_up(
  coarse: Pass,
  fine: Pass,
  schedule: Schedule,
  count: Int,
  options: Options,
) -> Bool {
  count == schedule.marks.size
    or (count < schedule.marks.size
      and (disagree_on(coarse, fine, schedule, count, options)
        or doubt.is_slight(fine, 2 * step_of(count, schedule), options) == false))
}

spec fn keeps(settled: [Estimate], earlier: [Estimate]) -> Bool {
  earlier.size <= settled.size
    and every at, estimate in earlier { identical(settled[at], estimate) }
}

spec fn were_agreed(settled: [Estimate], options: Options) -> Bool {
  every at, estimate in settled { was_agreed(estimate, at, options) }
}

spec fn are_sound(settled: [Estimate], options: Options) -> Bool {
  every estimate in settled {
    estimate.value.is_finite() and agreement.is_within(estimate, options)
  }
}

// Settles what two passes agree on, among the first `count` values. None of those may be doubtful.
fn settle_passes(
  edit settled: List<Estimate>,
  coarse: Pass,
  fine: Pass,
  schedule: Schedule,
  count: Size,
  options: Options,
) {
  proved require are_a_pair(coarse, fine, schedule, options), count <= schedule.marks.size
  proved require every at in settled.size..count {
    doubt.is_slight(fine, 2 * step_of(at, schedule), options) == true
  }

  claim if are_sound(old settled, options) { are_sound(settled, options) }
  claim keeps(settled, old settled) and settled.size <= max(old settled.size, count)
  claim every at in old settled.size..settled.size {
    agree_on(coarse, fine, schedule, at, options) and was_agreed(settled[at], at, options)
  }

  claim settled.size >= count or not agree_on(coarse, fine, schedule, settled.size, options)

  settle(edit settled, compare_passes(coarse, fine, schedule).first_items(count), options)
}

fn compare_passes(coarse: Pass, fine: Pass, schedule: Schedule) -> List<Estimate> {
  compare(coarse.values, fine.values, schedule.marks)
}

// Takes the last two passes to the end, and compares them at every time. `count` values are
// settled.
fn finish_pair(
  forcing: fn(F64) -> F64,
  kernel: fn(F64) -> F64,
  response: fn(F64, F64) -> F64,
  memory: Memory,
  edit coarse: Pass,
  edit fine: Pass,
  schedule: Schedule,
  count: Size,
  options: Options,
) -> List<Estimate> fails Problem {
  proved require are_a_pair(coarse, fine, schedule, options),
    is_done_or_held_up(coarse, fine, schedule, count, options)

  claim never fails :out_of_budget(_)
  claim if succeeds { result.size == schedule.marks.size }
  claim if succeeds and count < result.size { not agreement.is_within(result[count], options) }

  coarse.finish(forcing, response, memory)
  fine.finish(forcing, response, memory)

  // The values that aren't settled have their errors shown too.
  found = min(coarse.values.size, fine.values.size.ceil_div(2))
  both_found = schedule.marks.partition_point(step => step < found)
  find_slips(
    forcing,
    kernel,
    response,
    memory,
    coarse,
    edit fine,
    schedule,
    count,
    both_found,
    options,
  )

  prove is_done_or_held_up(coarse, fine, schedule, count, options)
  check_can_go_on(coarse)
  check_can_go_on(fine)
  if fine.stopped_by is some(reason)
      and not is_own_fault(kernel, fine, schedule.mesh.halved(), options) {
    fail reason
  }

  var latest = compare_passes(coarse, fine, schedule)
  prove count >= latest.size
    or agreement.is_within(latest[count], options)
      == agree_on(coarse, fine, schedule, count, options)

  doubt.show_in_errors(edit latest, fine, schedule.marks, options)

  // A pass that its own overshoot has stopped says nothing of the later values.
  unknown = Estimate { ..latest[latest.size - 1], error: F64.infinity() }
  latest.grow_to(schedule.marks.size, unknown)
  latest
}

// Whether a pass threw y past a resting state, in a way that the equation itself wouldn't have.
fn is_own_fault(kernel: fn(F64) -> F64, pass: Pass, mesh: Mesh, options: Options) -> Bool {
  doubt.was_thrown(pass, options)
    and not runaway.is_possible(kernel, mesh.clock.time_at(1), mesh.until)
}

// Returns the solution after the last pass, if the values at all of its marks were settled.
fn conclude(
  settled: [Estimate],
  latest: [Estimate],
  schedule: Schedule,
  until: F64,
  steps: Int,
  options: Options,
) -> Solution fails Problem {
  require latest.size == schedule.marks.size, schedule.returned.size == options.intervals + 1

  claim if succeeds and are_sound(settled, options) and steps <= options.max_steps {
    keeps_its_promise(result, options)
  }

  claim if succeeds {
    has_its_times(result, until, options)
      and settled.size == latest.size
      and reports(result, settled, schedule)
  }

  claim if succeeds { has_its_readings(result, options.readings) }
  claim if fails :out_of_budget(best) { has_its_readings(best, options.readings) }
  claim if fails :out_of_budget(best) { best.steps == steps and settled.size != latest.size }

  claim if fails :out_of_budget(best) and settled.size < latest.size {
    agreement.is_within(latest[settled.size], options) or shows_disagreement(best, options)
  }

  estimates = best_estimates(settled, latest)
  best = solution_of(estimates, schedule, options.readings, until, steps)
  proof every_shortfall_shows(best, estimates, schedule, settled.size, options)
  if settled.size != latest.size { fail :out_of_budget(best) }
  check_against_last_pass(estimates, schedule, options)
  best
}

// Takes two passes on to the first time, from number `first` on, at which they don't agree.
// Returns its number.
fn advance_while_agreed(
  forcing: fn(F64) -> F64,
  response: fn(F64, F64) -> F64,
  memory: Memory,
  edit coarse: Pass,
  edit fine: Pass,
  schedule: Schedule,
  first: Size,
  options: Options,
) -> Size {
  proved require are_a_pair(coarse, fine, schedule, options), first <= schedule.marks.size

  claim march.continues(coarse, old coarse) and march.continues(fine, old fine)
  claim first <= result <= schedule.marks.size
  claim every at in first..result { agree_on(coarse, fine, schedule, at, options) }
  claim result == schedule.marks.size or disagree_on(coarse, fine, schedule, result, options)

  for at in first..schedule.marks.size {
    step = schedule.marks[at]
    coarse.reach(forcing, response, memory, step)
    fine.reach(forcing, response, memory, 2 * step)
    if 2 * step >= fine.values.size { return at }
    if not estimate_at(coarse.values, fine.values, step).is_agreed(options) { return at }
  }

  schedule.marks.size
}

// Starts a pass for the halving. One that has a weight for every step is finished at once, so that
// only one such pass is in memory at a time.
fn attempt(
  forcing: fn(F64) -> F64,
  kernel: fn(F64) -> F64,
  response: fn(F64, F64) -> F64,
  edit memory: Memory,
  mesh: Mesh,
  pace: Pace,
  options: Options,
) -> Pass fails Problem {
  claim before Pass.start_on(plan: _) { singularity.has_accepted() }
  claim if succeeds { result.steps == mesh.steps and singularity.has_accepted() }
  claim if succeeds and pace is :to_the_end { result.is_over() }
  claim if old memory.is_rough { memory.is_rough and (fails or not result.uses_fit()) }
  claim never fails :out_of_budget(_)

  plan = memory.plan(kernel, mesh.clock.ticks) catch :kernel_too_rough(age) {
    return Pass.not_started(mesh.steps, :kernel_too_rough(age))
  }

  can_wait = pace is :as_needed and plan.is_outlined()
  var pass = Pass.start_on(forcing, kernel, response, memory, plan, mesh, :compared, options)
  if not can_wait { pass.finish(forcing, response, memory) }
  check_can_go_on(pass)

  // Any pass but the first is compared with one of twice its step, which has to follow the kernel.
  step = mesh.clock.time_at(1)
  if mesh.scale > 1 and not memory.is_followed_by(kernel, 2.0 * step, F64(mesh.scale) * step) {
    pass.add_slip(Slip { step: 1, size: F64.infinity() })
  }

  pass
}

// Fails with what stopped a pass, unless a shorter step might get past it.
fn check_can_go_on(pass: Pass) fails Problem {
  claim never fails :out_of_budget(_)

  match pass.stopped_by {
    some(:forcing_not_finite(time)) => fail :forcing_not_finite(time)
    some(:no_solution(time)) if pass.values.is_empty() => fail :no_solution(time)
    else => {}
  }
}

// Takes the settled values, and the last pass's for the rest. A settled value's error is raised if
// the last pass shows it to be larger.
fn best_estimates(settled: [Estimate], latest: [Estimate]) -> List<Estimate> {
  claim result.size == latest.size
  claim every at, best in result {
    chosen = if at < settled.size { settled[at] } else { latest[at] }
    identical(best.value, chosen.value) and (best.error.is_nan() or best.error >= chosen.error)
  }

  List.filled_by(latest.size, at => {
    chosen = if at < settled.size { settled[at] } else { latest[at] }
    Estimate { ..chosen, error: max(chosen.error, (chosen.value - latest[at].value).abs()) }
  })
}

// Sorts the estimates at the marks into the returned values, the switches and the readings.
fn solution_of(
  estimates: [Estimate],
  schedule: Schedule,
  readings: [F64],
  until: F64,
  steps: Int,
) -> Solution {
  require estimates.size == schedule.marks.size, readings.size == schedule.readings.size

  claim reports(result, estimates, schedule) and result.steps == steps
  claim has_its_readings(result, readings)
  claim result.times.size == schedule.returned.size
  claim every at, time in result.times {
    identical(time, time_of(at, result.times.size - 1, until))
  }

  claim every at, error in result.errors {
    identical(error, estimates[schedule.returned[at]].error)
  }

  claim every at, one in result.switches {
    marked = schedule.switches[at]
    identical(one.error, max(estimates[marked.before].error, estimates[marked.after].error))
  }

  claim every at, one in result.readings {
    identical(one.error, estimates[schedule.readings[at]].error)
  }

  intervals = schedule.returned.size - 1
  Solution {
    times: List.filled_by(intervals + 1, at => time_of(at, intervals, until)),
    values: schedule.returned.map(at => estimates[at].value),
    errors: schedule.returned.map(at => estimates[at].error),
    steps,
    switches: schedule.switches.map(marked => {
      (before, after) = (estimates[marked.before], estimates[marked.after])
      Switch {
        time: marked.time,
        before: before.value,
        after: after.value,
        error: max(before.error, after.error),
      }
    }),
    readings: List.filled_by(readings.size, at => {
      estimate = estimates[schedule.readings[at]]
      Reading { time: readings[at], value: estimate.value, error: estimate.error }
    }),
  }
}

fn check_against_last_pass(estimates: [Estimate], schedule: Schedule, options: Options)
    fails Problem {
  claim succeeds or fails :missed_detail(_)
  claim if succeeds {
    every estimate in estimates { is_nearly_within(estimate.error, estimate.value, options) }
  }

  for at, estimate in estimates {
    if not (estimate.error <= max_tolerances * options.tolerance_at(estimate.value)) {
      fail :missed_detail(schedule.mesh.time_at(schedule.marks[at]))
    }
  }
}

// The solution has the values of these estimates, which are the schedule's marks', and errors that
// are no less.
spec fn reports(solution: Solution, estimates: [Estimate], schedule: Schedule) -> Bool {
  solution.values.size == schedule.returned.size
    and solution.errors.size == schedule.returned.size
    and solution.switches.size == schedule.switches.size
    and solution.readings.size == schedule.readings.size
    and every at, number in schedule.returned {
      shows(solution.values[at], solution.errors[at], estimates, number)
    }
    and every at, marked in schedule.switches {
      one = solution.switches[at]
      identical(one.time, marked.time)
        and shows(one.before, one.error, estimates, marked.before)
        and shows(one.after, one.error, estimates, marked.after)
    }
    and every at, number in schedule.readings {
      shows(solution.readings[at].value, solution.readings[at].error, estimates, number)
    }
}

spec fn shows(value: F64, error: F64, estimates: [Estimate], number: Int) -> Bool {
  0 <= number < estimates.size
    and identical(value, estimates[number].value)
    and (error.is_nan() or error >= estimates[number].error)
}

// Each mark is a returned time, a side of a switch or a reading, so its error is in the solution.
proof fn every_shortfall_shows(
  solution: Solution,
  estimates: [Estimate],
  schedule: Schedule,
  number: Int,
  options: Options,
) {
  require reports(solution, estimates, schedule), estimates.size == schedule.marks.size, number >= 0

  claim number >= estimates.size
    or agreement.is_within(estimates[number], options)
    or shows_disagreement(solution, options)

  if number >= estimates.size { return }

  prove is_shown(number, schedule.returned, schedule.switches, schedule.readings)
  if schedule.returned.find(number) is some(at) {
    prove shows(solution.values[at], solution.errors[at], estimates, number)
  } else if schedule.switches.find_where(one => one.before == number or one.after == number)
      is some(at) {
    one = solution.switches[at]
    prove shows(one.before, one.error, estimates, number)
      or shows(one.after, one.error, estimates, number)
  } else if schedule.readings.find(number) is some(at) {
    prove shows(solution.readings[at].value, solution.readings[at].error, estimates, number)
  }
}

// One pass has twice the steps of the other, which has those of the schedule.
spec fn are_a_pair(coarse: Pass, fine: Pass, schedule: Schedule, options: Options) -> Bool {
  coarse.steps == schedule.mesh.steps
    and fine.steps == 2 * coarse.steps
    and schedule.is_for(options)
}

// The coarse step of the mark with this number.
spec fn step_of(at: Int, schedule: Schedule) -> Int {
  if 0 <= at < schedule.marks.size { schedule.marks[at] } else { -1 }
}

spec fn agree_on(coarse: Pass, fine: Pass, schedule: Schedule, at: Int, options: Options) -> Bool {
  agreement.agree_at(coarse.values, fine.values, step_of(at, schedule), options)
}

// They don't agree, and it's not because either was put aside too soon.
spec fn disagree_on(
  coarse: Pass,
  fine: Pass,
  schedule: Schedule,
  at: Int,
  options: Options,
) -> Bool {
  step = step_of(at, schedule)
  not agree_on(coarse, fine, schedule, at, options)
    and (coarse.stopped_by is not none or step < coarse.values.size)
    and (fine.stopped_by is not none or 2 * step < fine.values.size)
}

// What's true of every solution that's returned.
pub spec fn keeps_its_promise(solution: Solution, options: Options) -> Bool {
  solution.steps <= options.max_steps
    and solution.values.size == options.intervals + 1
    and solution.times.size == solution.values.size
    and solution.errors.size == solution.values.size
    and every at, value in solution.values {
      value.is_finite() and is_nearly_within(solution.errors[at], value, options)
    }
    and every one in solution.switches {
      one.before.is_finite()
        and one.after.is_finite()
        and (is_nearly_within(one.error, one.before, options)
          or is_nearly_within(one.error, one.after, options))
    }
    and every one in solution.readings {
      one.value.is_finite() and is_nearly_within(one.error, one.value, options)
    }
}

spec fn is_nearly_within(error: F64, value: F64, options: Options) -> Bool {
  error <= 10.0 * (options.absolute_tolerance + options.relative_tolerance * value.abs())
}

// The times are the ends of equal intervals, and the last is exactly `until`.
pub spec fn has_its_times(solution: Solution, until: F64, options: Options) -> Bool {
  solution.times.size == options.intervals + 1 and every at, time in solution.times {
    identical(
      time,
      if at == options.intervals { until } else { until * F64(at) / F64(options.intervals) },
    )
  }
}

// There's one entry for each listed time, in the same order, and it has that very time.
pub spec fn has_its_readings(solution: Solution, listed: [F64]) -> Bool {
  solution.readings.size == listed.size
    and every at, one in solution.readings { identical(one.time, listed[at]) }
}

// Each value was agreed at its mark in the call's schedule, at every switch and reading too.
pub spec fn is_all_agreed(solution: Solution, options: Options) -> Bool {
  any Schedule.new(until: _) returned first {
    solution.values.size == first.returned.size
      and solution.errors.size == first.returned.size
      and solution.switches.size == first.switches.size
      and solution.readings.size == first.readings.size
      and every at, one in solution.readings {
        was_agreed(Estimate { value: one.value, error: one.error }, first.readings[at], options)
      }
      and every at, value in solution.values {
        was_agreed(Estimate { value, error: solution.errors[at] }, first.returned[at], options)
      }
      and every at, one in solution.switches {
        was_agreed(
          Estimate { value: one.before, error: one.error },
          first.switches[at].before,
          options,
        )
          and was_agreed(
            Estimate { value: one.after, error: one.error },
            first.switches[at].after,
            options,
          )
      }
  }
}

// This call compared two passes that agree at the mark with this number, within one tolerance, and
// the value is the finer one's. Its doubt there is within the tolerance too, and its error is at
// least the difference between the passes.
spec fn was_agreed(estimate: Estimate, at: Int, options: Options) -> Bool {
  any compare_passes(coarse, fine, schedule) returned _ {
    vouch_for(coarse, fine, schedule, estimate.value, at, options)
      and estimate.error >= difference_at(coarse, fine, schedule, at)
  }
}

spec fn difference_at(coarse: Pass, fine: Pass, schedule: Schedule, at: Int) -> F64 {
  opaque

  step = step_of(at, schedule)
  ((fine.values.get(2 * step) else F64.nan()) - (coarse.values.get(step) else F64.nan())).abs()
}

spec fn vouch_for(
  coarse: Pass,
  fine: Pass,
  schedule: Schedule,
  value: F64,
  at: Int,
  options: Options,
) -> Bool {
  opaque

  step = 2 * step_of(at, schedule)
  are_a_pair(coarse, fine, schedule, options)
    and agree_on(coarse, fine, schedule, at, options)
    and identical(value, fine.values[step])
    and doubt.is_slight(fine, step, options) == true
}

// Some value's error is beyond the tolerance, at a returned time, a reading or one side of a
// switch.
pub spec fn shows_disagreement(best: Solution, options: Options) -> Bool {
  any at, value in best.values {
    at < best.errors.size
      and not agreement.is_within(Estimate { value, error: best.errors[at] }, options)
  }
    or any one in best.readings {
      not agreement.is_within(Estimate { value: one.value, error: one.error }, options)
    }
    or any one in best.switches {
      not agreement.is_within(Estimate { value: one.before, error: one.error }, options)
        or not agreement.is_within(Estimate { value: one.after, error: one.error }, options)
    }
}
