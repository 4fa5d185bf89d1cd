// Proves the package's promises for any functions that a caller could pass.
//
// A claim on a function that takes a closure is only proved for the closures that it's given. These
// ones ask a port, of which nothing is known. So they may return any float, answer the same
// question differently each time, or have effects.

import ./core/batch { batch_size }
import ./core/halving
import ./core/march { Pass }
import ./core/memory { Memory }
import ./core/singularity
import ./volterra { Options, Problem, Solution }

pub port Caller {
  forcing(time: F64) -> F64
  kernel(age: F64) -> F64
  response(time: F64, value: F64) -> F64
}

pub fn solve_any(until: F64, options: Options) -> Solution fails Problem {
  claim terminates
  claim if succeeds { singularity.has_accepted() }
  claim before halving.attempt(mesh: laid) { laid.clock.ticks <= options.max_steps }
  claim if fails :out_of_budget(best) { best.steps <= options.max_steps < 2 * best.steps }
  claim if fails :out_of_budget(best) { halving.shows_disagreement(best, options) }
  claim if succeeds { halving.keeps_its_promise(result, options) }
  claim if succeeds { halving.has_its_times(result, until, options) }
  claim if succeeds { halving.is_all_agreed(result, options) }
  claim if succeeds { halving.has_its_readings(result, options.readings) }
  claim if fails :out_of_budget(best) { halving.has_its_readings(best, options.readings) }

  volterra.solve(
    time => Caller.forcing(time),
    age => Caller.kernel(age),
    (time, value) => Caller.response(time, value),
    until,
    options,
  )
}

pub fn solve_any_fractional(order: F64, initial: [F64], until: F64, options: Options) -> Solution
    fails Problem {
  claim terminates
  claim before halving.attempt(mesh: laid) { laid.clock.ticks <= options.max_steps }
  claim if fails :out_of_budget(best) { best.steps <= options.max_steps < 2 * best.steps }
  claim if fails :out_of_budget(best) { halving.shows_disagreement(best, options) }
  claim if succeeds { halving.keeps_its_promise(result, options) }
  claim if succeeds { halving.has_its_times(result, until, options) }
  claim if succeeds { halving.is_all_agreed(result, options) }
  claim if succeeds { halving.has_its_readings(result, options.readings) }
  claim if fails :out_of_budget(best) { halving.has_its_readings(best, options.readings) }

  volterra.solve_fractional(
    order,
    initial,
    (time, value) => Caller.response(time, value),
    until,
    options,
  )
}

pub fn solve_any_with_steps(until: F64, steps: Int, kernel_accuracy: F64) -> List<F64>
    fails Problem {
  claim terminates
  claim before Caller.forcing(_) { singularity.has_accepted() }
  claim before Caller.response(_, _) { singularity.has_accepted() }
  claim if succeeds {
    result.size == steps + 1 and every value in result { value.is_finite() }
  }

  volterra.solve_with_steps(
    time => Caller.forcing(time),
    age => Caller.kernel(age),
    (time, value) => Caller.response(time, value),
    until,
    steps,
    kernel_accuracy,
  )
}

// A pass is taken on a batch at a time, and never changes a value that it has found. So if it asks
// for no forcing beyond the batch that it's solving, later forcing can't affect an earlier batch.
// One in legs has other times, and asks about each side of a switch, so for that it's only tested.
pub fn reach_any(edit pass: Pass, memory: Memory, step: Int) {
  require step <= pass.steps

  claim march.continues(pass, old pass)
  claim before Caller.forcing(time) {
    (old pass).is_in_legs()
      or (last march.times_after(done, _, _) returned times
        and done < step
        and any place in 0..batch_size { identical(time, batch.item(times, place)) })
  }

  // If it blames the forcing, then the forcing did return something that isn't finite.
  claim if not (old pass).is_in_legs()
      and (old pass).stopped_by is none
      and pass.stopped_by is some(:forcing_not_finite(blamed)) {
    any Caller.forcing(time) returned forced { identical(time, blamed) and not forced.is_finite() }
  }

  pass.reach(
    time => Caller.forcing(time),
    (time, value) => Caller.response(time, value),
    memory,
    step,
  )
}
