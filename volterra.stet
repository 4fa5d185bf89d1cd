// Solves equations in which the present depends on the whole past:
//
//   y(t) = forcing(t) + ∫₀ᵗ kernel(t - s) · response(s, y(s)) ds
//
// The kernel says how much the past counts at each age. It may be infinite at age zero, where it's
// never called. Each function is called many times and in no fixed order, and has to give the same
// answer for the same arguments. A response may return NaN for a value outside its domain.
// If the forcing or the response jumps at times that you know, list them in `Options.switches`.
// To get the values at times of your own, list those in `Options.readings`.

pub module

import ./core/fractional
import ./core/halving
import ./core/march
import ./core/memory { Memory }
import ./core/options { check_kernel_accuracy, check_until, checked_count, default_kernel_accuracy }
import ./core/problem
import ./core/singularity
import ./core/solution

pub type Options = options.Options
pub type Problem = problem.Problem
pub type Reading = solution.Reading
pub type Solution = solution.Solution
pub type Switch = solution.Switch

// Solves the equation from time 0 to `until`, halving the step until two solutions agree.
pub fn solve(
  forcing: fn(F64) -> F64,
  kernel: fn(F64) -> F64,
  response: fn(F64, F64) -> F64,
  until: F64,
  options: Options = Options {},
) -> Solution fails Problem {
  claim terminates
  claim if succeeds { singularity.has_accepted() }
  claim if fails :out_of_budget(best) { best.steps <= options.max_steps < 2 * best.steps }
  claim if fails :out_of_budget(best) { halving.shows_disagreement(best, options) }
  claim if succeeds { halving.keeps_its_promise(result, options) }
  claim if succeeds { halving.has_its_times(result, until, options) }
  claim if succeeds { halving.is_all_agreed(result, options) }
  claim if succeeds { halving.has_its_readings(result, options.readings) }
  claim if fails :out_of_budget(best) { halving.has_its_readings(best, options.readings) }

  check_until(until)
  halving.solve(forcing, kernel, response, until, options, :caller)
}

// Solves D^order y = response(t, y), where D is Caputo's derivative. `initial` holds y(0), y'(0)
// and so on, as many as `order` rounded up. An order of 0 or less is refused as too singular.
pub fn solve_fractional(
  order: F64,
  initial: [F64],
  response: fn(F64, F64) -> F64,
  until: F64,
  options: Options = Options {},
) -> Solution fails Problem {
  claim terminates
  claim if order <= 0.0 { fails }
  claim if fails :out_of_budget(best) { best.steps <= options.max_steps < 2 * best.steps }
  claim if fails :out_of_budget(best) { halving.shows_disagreement(best, options) }
  claim if succeeds { halving.keeps_its_promise(result, options) }
  claim if succeeds { halving.has_its_times(result, until, options) }
  claim if succeeds { halving.is_all_agreed(result, options) }
  claim if succeeds { halving.has_its_readings(result, options.readings) }
  claim if fails :out_of_budget(best) { halving.has_its_readings(best, options.readings) }

  fractional.check(order, initial)
  check_until(until)
  kernel = fractional.Kernel.new(order)

  // The usual forcing is a constant, which is then worked out for a whole batch of steps at once.
  if initial is [start] {
    return halving.solve(
      _ => start,
      age => kernel.at(age),
      response,
      until,
      options,
      :package_power,
    )
  }

  halving.solve(
    time => fractional.forcing(initial, time),
    age => kernel.at(age),
    response,
    until,
    options,
    :package_power,
  )
}

// Makes one pass with `steps` equal steps, and returns the `steps + 1` values from time 0 to
// `until`. Nothing estimates their error, and it may fail at the edge of the response's domain.
pub fn solve_with_steps(
  forcing: fn(F64) -> F64,
  kernel: fn(F64) -> F64,
  response: fn(F64, F64) -> F64,
  until: F64,
  steps: Int,
  kernel_accuracy: F64 = default_kernel_accuracy,
) -> List<F64> fails Problem {
  claim if succeeds {
    result.size == steps + 1 and every value in result { value.is_finite() }
  }

  check_until(until)
  check_kernel_accuracy(kernel_accuracy)
  count = checked_count(steps, "steps")

  var prepared = Memory.new(until, kernel_accuracy)
  plan = prepared.plan(kernel, count)
  var pass = march.Pass.start(forcing, response, prepared, plan, :alone)
  pass.finish(forcing, response, prepared)
  if pass.stopped_by is some(reason) { fail reason }
  pass.values
}
