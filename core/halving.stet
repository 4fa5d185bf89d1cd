// Halves the step until two passes agree, or the budget runs out.

import ./agreement { Estimate, compare, settle }
import ./march { Pass }
import ./memory { Memory, Origin }
import ./options { Options, first_steps }
import ./problem { Problem }
import ./solution { Solution }
import ./weights { time_of }

// An estimate can be a few times too small by chance. But if the last pass is more than this many
// tolerances from a settled value, then the passes that settled it had missed something.
pub const max_tolerances = 10.0

pub fn solve(
  forcing: fn(F64) -> F64,
  kernel: fn(F64) -> F64,
  response: fn(F64, F64) -> F64,
  until: F64,
  options: Options,
  origin: Origin,
) -> Solution fails Problem {
  claim before attempt(steps: taken) { taken <= options.max_steps }
  claim if succeeds { keeps_its_promise(result, options) }
  claim if fails :out_of_budget(best) { best.steps <= options.max_steps < 2 * best.steps }

  var steps = first_steps(options)
  var memory = Memory.new(until, options.kernel_accuracy, origin)
  var coarse = attempt(forcing, kernel, response, edit memory, steps)
  var settled = List<Estimate>()
  loop {
    invariant options.intervals <= steps and 2 * steps <= options.max_steps
    invariant every estimate in settled {
      estimate.value.is_finite() and agreement.is_within(estimate, options)
    }

    invariant steps % options.intervals == 0
    decreases options.max_steps - steps

    stride = steps / options.intervals
    steps *= 2
    fine = attempt(forcing, kernel, response, edit memory, steps)
    latest = compare(coarse.values, fine.values, stride)
    settle(edit settled, latest, options)

    is_settled = settled.size == options.intervals + 1
    if is_settled or steps > options.max_steps / 2 {
      if fine.stopped_by is some(reason) { fail reason }

      best = best_solution(settled, latest, until, steps)
      if not is_settled { fail :out_of_budget(best) }
      check_against_last_pass(best, options)
      return best
    }

    coarse = fine
  }
}

// Makes a pass for the halving. If a shorter step might get past what stopped it, the pass is
// returned as far as it got. Anything else is a failure.
fn attempt(
  forcing: fn(F64) -> F64,
  kernel: fn(F64) -> F64,
  response: fn(F64, F64) -> F64,
  edit memory: Memory,
  steps: Size,
) -> Pass fails Problem {
  require steps >= 1

  claim if succeeds { result.values.size <= steps + 1 }
  claim never fails :out_of_budget(_)
  claim if succeeds { result.stopped_by is not some(:out_of_budget(_)) }
  claim if succeeds and result.stopped_by is none { result.values.size == steps + 1 }

  plan = memory.plan(kernel, steps) catch :kernel_too_rough(age) {
    return Pass.not_started(:kernel_too_rough(age))
  }

  pass = march.run(forcing, response, memory, plan)
  if pass.stopped_by is some(reason)
      and (reason is :forcing_not_finite(_) or pass.values.is_empty()) {
    fail reason
  }

  pass
}

// Takes the settled values, and the last pass's for the rest. A settled value's error is raised if
// the last pass shows it to be larger.
fn best_solution(settled: [Estimate], latest: [Estimate], until: F64, steps: Int) -> Solution {
  claim result.steps == steps and result.times.size == latest.size
  claim result.values.size == latest.size and result.errors.size == latest.size
  claim every at, value in result.values {
    identical(value, if at < settled.size { settled[at].value } else { latest[at].value })
  }

  var best = Solution { times: [], values: [], errors: [], steps }
  for at, newest in latest {
    chosen = if at < settled.size { settled[at] } else { newest }
    best.times.push(time_of(at, latest.size - 1, until))
    best.values.push(chosen.value)
    best.errors.push(max(chosen.error, (chosen.value - newest.value).abs()))
  }

  best
}

fn check_against_last_pass(best: Solution, options: Options) fails Problem {
  for at, value in best.values {
    if not (best.errors[at] <= max_tolerances * options.tolerance_at(value)) {
      fail :missed_detail(best.times[at])
    }
  }
}

// What's true of every solution that's returned.
pub spec fn keeps_its_promise(solution: Solution, options: Options) -> Bool {
  solution.steps <= options.max_steps
    and solution.values.size == options.intervals + 1
    and solution.times.size == solution.values.size
    and solution.errors.size == solution.values.size
    and every at, value in solution.values {
      value.is_finite()
        and solution.errors[at]
          <= 10.0 * (options.absolute_tolerance + options.relative_tolerance * value.abs())
    }
}
