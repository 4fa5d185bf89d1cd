// Halves the step until two passes agree, or the budget runs out.

import ./agreement { Estimate, compare, settle }
import ./march { Pass }
import ./options { Options, first_steps }
import ./problem { Problem }
import ./solution { Solution }
import ./weights { time_of }

// An estimate can be a few times too small by chance. But if the last pass is more than this many
// tolerances from a settled value, then the passes that settled it had missed something.
pub const max_tolerances = 10.0

// `run` makes a pass with the number of steps that it's given.
pub fn solve(run: fn(Size) -> Pass fails Problem, until: F64, options: Options) -> Solution
    fails Problem {
  var steps = first_steps(options)
  var coarse = run(steps), settled = List<Estimate>()
  loop {
    stride = steps / options.intervals
    steps *= 2
    fine = run(steps)
    latest = compare(coarse.values, fine.values, stride)
    settle(edit settled, latest, options)

    is_settled = settled.size == options.intervals + 1
    if is_settled or steps > options.max_steps / 2 {
      if fine.stopped_by is some(reason) { fail reason }

      best = best_solution(settled, latest, until, steps)
      if not is_settled { fail :out_of_budget(best) }
      check_against_last_pass(best, options)
      return best
    }

    coarse = fine
  }
}

// Takes the settled values, and the last pass's for the rest. A settled value's error is raised if
// the last pass shows it to be larger.
fn best_solution(settled: [Estimate], latest: [Estimate], until: F64, steps: Int) -> Solution {
  var best = Solution { times: [], values: [], errors: [], steps }
  for at, newest in latest {
    chosen = if at < settled.size { settled[at] } else { newest }
    best.times.push(time_of(at, latest.size - 1, until))
    best.values.push(chosen.value)
    best.errors.push(max(chosen.error, (chosen.value - newest.value).abs()))
  }

  best
}

fn check_against_last_pass(best: Solution, options: Options) fails Problem {
  for at, value in best.values {
    if not (best.errors[at] <= max_tolerances * options.tolerance_at(value)) {
      fail :missed_detail(best.times[at])
    }
  }
}
