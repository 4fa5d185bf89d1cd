// Steps through an equation once, with equal steps.

import ./batch { Batch, Filter, batch_size, lanes, rows }
import ./leap { Leaper, Steps }
import ./memory { Memory, Plan }
import ./problem { Problem }
import ./step { Step }

// The values from time zero on. A pass that stops early keeps those that it had found.
pub type Pass { pub readonly values: List<F64>, pub readonly stopped_by: Problem? }
  tested claim every value in @values { value.is_finite() }

pub fn Pass.not_started(take reason: Problem) -> Pass { Pass { values: [], stopped_by: reason } }

pub fn run(
  forcing: fn(F64) -> F64,
  response: fn(F64, F64) -> F64,
  memory: Memory,
  take plan: Plan,
) -> Pass {
  tested claim result.values.size <= plan.steps + 1
  tested claim result.stopped_by is none | some(:forcing_not_finite(_) | :no_solution(_))
  tested claim (result.stopped_by is none) == (result.values.size == plan.steps + 1)

  start = forcing(0.0)
  if not start.is_finite() { return Pass.not_started(:forcing_not_finite(0.0)) }

  first_response = response(0.0, start)
  if not first_response.is_finite() { return Pass.not_started(:no_solution(0.0)) }

  steps = plan.steps
  var leaper =
    Leaper.new(Filter.new(batch.filled_by(age => plan.weights.by_age.get(age) else 0.0)), start)
  var history = memory.begin(plan, first_response)
  var values: List<F64> = [start]
  var latest = Steps { values: batch.zeros, responses: batch.zeros, solved: 0 }
  for done in 0..steps by batch_size {
    times = times_after(done, steps, memory.until)
    past = history.next_sums(memory)
    wanted = min(steps - done, batch_size)
    leaper.solve(forcing, response, times, past, edit latest)
    stopped_by = solve_singly(forcing, response, times, past, leaper, wanted, edit latest)
    for place in 0..min(latest.solved, wanted) { values.push(batch.item(latest.values, place)) }
    if stopped_by is not none { return Pass { values, stopped_by } }

    leaper.finish_batch(latest.values[rows - 1][lanes - 1])
    history.push(latest.responses)
  }

  Pass { values, stopped_by: none }
}

// The times of the batch that follows `done` steps, as `time_of` gives them. Any beyond the last
// step are `until`.
simd fn times_after(done: Int, steps: Int, until: F64) -> Batch {
  (first, last) = (F64(done + 1), F64(steps))
  var times = batch.zeros
  for row in 0..rows {
    for lane in 0..lanes {
      step = first + batch.places[row][lane]
      times[row][lane] = if step >= last { until } else { until * step / last }
    }
  }

  times
}

// Solves the rest of a batch's first `wanted` steps one by one, and returns what stopped it.
fn solve_singly(
  forcing: fn(F64) -> F64,
  response: fn(F64, F64) -> F64,
  times: Batch,
  past: Batch,
  leaper: Leaper,
  wanted: Int,
  edit steps: Steps,
) -> Problem? {
  require wanted <= batch_size

  for place in steps.solved..wanted {
    time = batch.item(times, place)
    forced = forcing(time)
    if not forced.is_finite() { return :forcing_not_finite(time) }

    var sum = batch.item(past, place)
    for earlier in 0..place {
      sum += leaper.weights.at(place - earlier) * batch.item(steps.responses, earlier)
    }

    root = Step { known: forced + sum, weight: leaper.weights.at(0) }.solve(
      value => response(time, value),
      if place == 0 { leaper.last_value() } else { batch.item(steps.values, place - 1) },
    ) else return :no_solution(time)

    steps.values[place / lanes][place % lanes] = root.value
    steps.responses[place / lanes][place % lanes] = root.response
    steps.solved = place + 1
  }

  none
}
