// A plain version of the solver, to compare the real one with. It integrates the kernel over every
// step, sums the whole past for each value, finds one value at a time, and finishes every pass.
// It has no doubts and looks for no cycles, so a match also shows that those changed nothing.
// But nothing after time zero is agreed until a coarse step follows the kernel's peaks.

import volterra { Options, Problem, Solution }
import ../core/options { first_steps }
import ../core/peaks
import ../core/step { Step }
import ../core/weights { time_of }

pub data Pass { values: List<F64>, stopped_by: Problem? }

pub fn pass(
  forcing: fn(F64) -> F64,
  kernel: fn(F64) -> F64,
  response: fn(F64, F64) -> F64,
  until: F64,
  steps: Size,
  options: Options? = none,
) -> Pass {
  weighed = weights.weigh(kernel, until, steps, options?.kernel_accuracy else 1e-10) catch reason {
    return Pass { values: [], stopped_by: reason }
  }

  var values = List<F64>(), responses = List<F64>()

  // How far beyond the edge each of the latest steps would have been, if they were held there.
  var excesses = List<F64>()
  for at in 0..=steps {
    time = time_of(at, steps, until)
    forced = forcing(time)
    if not forced.is_finite() {
      return Pass { values, stopped_by: :forcing_not_finite(time) }
    }

    if at == 0 {
      responses.push(response(time, forced))
      if not responses[0].is_finite() { return Pass { values, stopped_by: :no_solution(time) } }
      values.push(forced)
      continue
    }

    var past = weighed.first[at - 1] * responses[0]
    for earlier in 1..at { past += weighed.by_age[at - earlier] * responses[earlier] }
    found = Step { known: forced + past, weight: weighed.by_age[0] }.search(
      value => response(time, value),
      values[at - 1],
      0.0,
    )

    if found is some(:root(root)) {
      values.push(root.value)
      responses.push(root.response)
      excesses.clear()
      continue
    }

    (some(:edge(edge)), some(asked)) = (found, options)
      else return Pass { values, stopped_by: :no_solution(time) }

    // The step that arrives isn't blamed for how far the earlier response alone would overrun. That
    // takes y to get there in a finite time, as it does with a square root.
    (latest, earlier, inward) = (weighed.by_age[0], weighed.first[0], edge.residual.sign())
    push = inward * earlier * (edge.response - responses[at - 1])
    overrun = if excesses.is_empty() and latest * earlier > 0.0 {
      (push - (edge.value - values[at - 1]).abs()).clamp(0.0, edge.residual.abs())
    } else {
      0.0
    }

    tolerance = asked.tolerance_at(edge.value)
    excess = edge.residual.abs() - overrun
    if excess > tolerance {
      rested = excesses.find_last_where(small => small <= 2.0 * excesses[0] + tolerance / 1000.0)
      left = at - excesses.size + (rested else 0)
      return Pass { values, stopped_by: :no_solution(time_of(left, steps, until)) }
    }

    excesses.push(excess)
    values.push(edge.value)
    responses.push(
      edge.response + if overrun > 0.0 { inward * overrun / (latest + earlier) } else { 0.0 }
    )
  }

  Pass { values, stopped_by: none }
}

pub fn solve(
  forcing: fn(F64) -> F64,
  kernel: fn(F64) -> F64,
  response: fn(F64, F64) -> F64,
  until: F64,
  options: Options,
) -> Solution fails Problem {
  var steps = first_steps(options), coarse: List<F64>? = none
  var values = List<F64>(), errors = List<F64>(), is_followed = false
  first_step = time_of(1, steps, until)
  loop {
    fine = pass(forcing, kernel, response, until, steps, options)
    if fine.stopped_by is some(reason) and is_fatal(reason, fine.values) { fail reason }

    stride = steps / options.intervals
    if coarse is some(earlier) {
      is_followed = is_followed or follows(kernel, first_step, until, steps, options)
      for at in values.size..fine.values.size.ceil_div(stride) {
        value = fine.values[at * stride]
        error = error_at(earlier, fine.values, at * stride / 2, is_followed)
        if not (error.is_finite() and error <= options.tolerance_at(value)) { break }
        values.push(value)
        errors.push(error)
      }

      is_settled = values.size == options.intervals + 1
      if is_settled or 2 * steps > options.max_steps {
        if fine.stopped_by is some(reason) { fail reason }

        for at in values.size..=options.intervals {
          values.push(fine.values[at * stride])
          errors.push(error_at(earlier, fine.values, at * stride / 2, is_followed))
        }

        for at, edit error in errors {
          error = max(error, (values[at] - fine.values[at * stride]).abs())
        }

        times = List.filled_by(values.size, at => time_of(at, options.intervals, until))
        best = Solution { times, values, errors, steps }
        if not is_settled { fail :out_of_budget(best) }
        for at, error in best.errors {
          if error > 10.0 * options.tolerance_at(best.values[at]) {
            fail :missed_detail(best.times[at])
          }
        }

        return best
      }
    }

    coarse = fine.values
    steps *= 2
  }
}

fn is_fatal(reason: Problem, values: [F64]) -> Bool {
  match reason {
    :kernel_too_rough(_) => false
    :no_solution(_) => values.is_empty()
    else => true
  }
}

// Whether twice the step of this pass follows the kernel, at every age from the youngest on.
fn follows(
  kernel: fn(F64) -> F64,
  youngest: F64,
  until: F64,
  steps: Size,
  options: Options,
) -> Bool {
  weighed = weights.weigh(kernel, until, steps, options.kernel_accuracy) catch _ { return false }
  error = options.kernel_accuracy * weighed.magnitude
  peaks.are_followed(kernel, youngest, until, until, 2.0 * time_of(1, steps, until), error)
}

fn error_at(coarse: [F64], fine: [F64], step: Int, is_followed: Bool) -> F64 {
  if step >= coarse.size or (step > 0 and not is_followed) { return F64.infinity() }

  var error = 0.0
  for at in max(step - 3, 0)..=step { error = max(error, (fine[2 * at] - coarse[at]).abs()) }
  error
}
