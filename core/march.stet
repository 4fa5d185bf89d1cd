// Steps through an equation once, with equal steps.

import ./history { History }
import ./problem { Problem }
import ./step { Step }
import ./weights { Weights, time_of }

// The values from time zero on. A pass that stops early keeps those that it had found.
pub type Pass { pub readonly values: List<F64>, pub readonly stopped_by: Problem? }
  claim every value in @values { value.is_finite() }

pub fn Pass.not_started(take reason: Problem) -> Pass { Pass { values: [], stopped_by: reason } }

pub fn run(
  forcing: fn(F64) -> F64,
  response: fn(F64, F64) -> F64,
  weights: Weights,
  until: F64,
) -> Pass {
  require weights.by_age.size >= 1, weights.first.size == weights.by_age.size

  claim result.values.size <= weights.by_age.size + 1
  claim result.stopped_by is none | some(:forcing_not_finite(_) | :no_solution(_))
  claim (result.stopped_by is none) == (result.values.size == weights.by_age.size + 1)

  start = forcing(0.0)
  if not start.is_finite() { return Pass.not_started(:forcing_not_finite(0.0)) }

  first_response = response(0.0, start)
  if not first_response.is_finite() { return Pass.not_started(:no_solution(0.0)) }

  // The response at time zero has weights of its own, so the history begins with step 1.
  steps = weights.by_age.size
  var history = History.new(weights.by_age), values: List<F64> = [start]
  for at in 0..steps {
    time = time_of(at + 1, steps, until)
    forced = forcing(time)
    if not forced.is_finite() {
      return Pass { values, stopped_by: :forcing_not_finite(time) }
    }

    known = forced + (weights.first[at] * first_response + history.next_sum())
    root = Step { known, weight: weights.by_age[0] }.solve(
      value => response(time, value),
      values[at],
    ) else return Pass { values, stopped_by: :no_solution(time) }

    values.push(root.value)
    history.push(root.response)
  }

  Pass { values, stopped_by: none }
}
