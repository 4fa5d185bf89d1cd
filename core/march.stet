// Steps through an equation once, with equal steps or else in legs of them (relay.stet). A pass can
// be put aside, and taken further later.

import ./batch { Batch, Filter, batch_size, lanes, rows }
import ./edge { Holder }
import ./leap { Leaper, Steps }
import ./memory { Memory, Past, Plan }
import ./mesh { Mesh }
import ./options { Options }
import ./overshoot { Ends }
import ./problem { Problem }
import ./relay { Relay, Route }
import ./slip { Slip }
import ./step { Step, Trial }

// The values from time zero on, as far as the pass has been taken. A pass that stops early keeps
// those that it had found.
pub type Pass {
  pub readonly steps: Size,
  pub readonly values: List<F64>,
  pub readonly stopped_by: Problem?,

  // For each batch, how far the kernel's fit, or a transform's rounding, could have put its sums
  // off. In legs, fewer steps may share one.
  doubts: List<F64> = [],
  steps_per_doubt: Int = batch_size,

  // The slips that have been found in its values.
  pub readonly slips: List<Slip> = [],

  // A pass that uses the fit keeps its plan, which is small, so that it can be made again.
  outlined_plan: Plan? = none,

  // Only a pass in legs has a route.
  route: Frozen<Route>? = none,

  // It has one of these until it has ended or stopped.
  progress: Box<Progress>? = none,
  relay: Box<Relay>? = none,
}
  claim every value in @values { value.is_finite() }
  claim @values.size <= @steps + 1

  // A pass stops only for a bad forcing or a step with no solution, unless it was never started.
  claim is_stop_of_a_step(@stopped_by)
    or (@stopped_by is some(:kernel_too_rough(_)) and @values.is_empty())

  // One that has all of its values hasn't stopped, and any other can go on unless it has.
  claim @stopped_by is none or @values.size <= @steps
  claim if @stopped_by is none {
    @values.size >= 1 and (@progress is not none or @relay is not none or @values.size > @steps)
  }

  claim if @progress is some(progress) { progress.is_up_to(@values, @steps) }
  claim if @route is some(route) {
    route.mesh.steps == @steps and @progress is none
  } else {
    @relay is none and if @outlined_plan is some(plan) { plan.steps == @steps }
  }

  claim if @relay is some(relay) { relay.is_up_to(@values, @steps) }
  claim @steps_per_doubt >= 1

  // A value that's been found never changes, and a pass that has stopped stays as it is.
  claim every method { continues(self, old self) }

pub spec fn is_stop_of_a_step(stopped_by: Problem?) -> Bool {
  stopped_by is none | some(:forcing_not_finite(_) | :no_solution(_))
}

pub spec fn continues(pass: Pass, earlier: Pass) -> Bool {
  pass.steps == earlier.steps
    and pass.uses_fit() == earlier.uses_fit()
    and pass.steps_per_doubt == earlier.steps_per_doubt
    and begins_with(pass.values, earlier.values)
    and begins_with(pass.doubts, earlier.doubts)
    and slip.begin_with(pass.slips, earlier.slips)
    and (earlier.stopped_by is none
      or (pass.stopped_by is not none and pass.values.size == earlier.values.size))
}

pub spec fn begins_with(values: [F64], earlier: [F64]) -> Bool {
  earlier.size <= values.size and every at, value in earlier { identical(values[at], value) }
}

// Only a pass that's to be compared with another looks for overshoots. A nudged one has each sum
// raised by its doubt.
pub type Purpose = compared | nudged | alone

pub type Progress {
  leaper: Leaper,
  past: Past,
  pub readonly ends: Ends,
  pub readonly holder: Holder,
  pub readonly purpose: Purpose,

  // The time of the last step.
  until: F64,

  // If this starts with the first response, the later ones are added to it.
  pub record: List<F64> = [],
}

pub fn Progress.new(
  memory: Memory,
  take plan: Plan,
  until: F64,
  start: F64,
  first_response: F64,
  purpose: Purpose,
  options: Options?,
) -> Progress {
  claim result.is_up_to([start], plan.steps)

  ends = Ends.of(plan.weights)
  Progress {
    leaper: leaper_for(plan, start),
    ends,
    holder: Holder.new(options, ends, plan.steps, until),
    past: memory.begin(plan, first_response),
    purpose,
    until,
  }
}

// Starts again for the next leg, whose times are its step numbers.
pub fn Progress.begin_leg(
  edit self,
  memory: Memory,
  take plan: Plan,
  first: Trial,
  elapsed: Int,
  is_still_held: Bool,
) {
  claim @is_up_to([first.value], plan.steps)

  (@leaper, @ends) = (leaper_for(plan, first.value), Ends.of(plan.weights))
  (@until, @record) = (F64(plan.steps), [first.response])
  @holder.begin_leg(@ends, plan.steps, elapsed, is_still_held)
  @past = memory.begin(plan, first.response)
}

fn leaper_for(plan: Plan, start: F64) -> Leaper {
  Leaper.new(Filter.new(batch.filled_by(age => plan.weights.by_age.get(age) else 0.0)), start)
}

// The past has been given one batch for each batch of values, and has room for the rest.
pub spec fn Progress.is_up_to(self, values: [F64], steps: Int) -> Bool {
  values.size == @past.batches() * batch_size + 1 and @past.reaches(steps)
}

pub fn Pass.not_started(steps: Size, take reason: Problem) -> Pass {
  require reason is :forcing_not_finite(_) | :no_solution(_) | :kernel_too_rough(_)

  claim result.steps == steps and not result.uses_fit()

  Pass { steps, values: [], stopped_by: reason }
}

// With `options`, y may be held at the edge of the response's domain, within their tolerance.
pub fn Pass.start(
  forcing: fn(F64) -> F64,
  response: fn(F64, F64) -> F64,
  memory: Memory,
  take plan: Plan,
  purpose: Purpose = :compared,
  options: Options? = none,
) -> Pass {
  claim result.steps == plan.steps
  claim is_stop_of_a_step(result.stopped_by)
  claim plan.is_outlined() or not result.uses_fit()

  steps = plan.steps
  start = forcing(0.0)
  if not start.is_finite() { return Pass.not_started(steps, :forcing_not_finite(0.0)) }

  first_response = response(0.0, start)
  if not first_response.is_finite() { return Pass.not_started(steps, :no_solution(0.0)) }

  outlined_plan: Plan? = if plan.is_outlined() { plan } else { none }
  progress = Progress.new(memory, plan, memory.until, start, first_response, purpose, options)

  var values: List<F64> = [start]
  values.reserve(steps)
  Pass { steps, values, stopped_by: none, outlined_plan, progress: Box.of(progress) }
}

// Starts a pass with the steps of this mesh. `plan` is for the equal ones.
pub fn Pass.start_on(
  forcing: fn(F64) -> F64,
  kernel: fn(F64) -> F64,
  response: fn(F64, F64) -> F64,
  memory: Memory,
  take plan: Plan,
  mesh: Mesh,
  purpose: Purpose,
  options: Options,
) -> Pass fails Problem {
  require mesh.is_in_legs() or plan.steps == mesh.steps

  claim if succeeds {
    result.steps == mesh.steps and (plan.is_outlined() or not result.uses_fit())
  }

  claim succeeds or fails :too_singular | :kernel_not_finite(_)

  if not mesh.is_in_legs() {
    return Pass.start(forcing, response, memory, plan, purpose, options)
  }

  route = Frozen.of(Route.new(kernel, memory, plan, mesh))
  start_relay(forcing, response, memory, plan, route, purpose, options)
}

fn start_relay(
  forcing: fn(F64) -> F64,
  response: fn(F64, F64) -> F64,
  memory: Memory,
  plan: Plan,
  route: Frozen<Route>,
  purpose: Purpose,
  options: Options,
) -> Pass {
  claim result.steps == route.mesh.steps and (plan.is_outlined() or not result.uses_fit())

  steps = route.mesh.steps
  (relay, start) = Relay.start(forcing, response, memory, plan, route, purpose, options) catch e {
    return Pass.not_started(steps, e)
  }

  var values: List<F64> = [start]
  values.reserve(steps)
  Pass {
    steps,
    values,
    stopped_by: none,
    steps_per_doubt: route.steps_per_doubt(),
    outlined_plan: if plan.is_outlined() { plan } else { none },
    route,
    relay: Box.of(relay),
  }
}

// Starts this pass again, with each sum raised by its doubt. Returns none if it doesn't use the
// fit.
pub fn Pass.nudged(
  self,
  forcing: fn(F64) -> F64,
  response: fn(F64, F64) -> F64,
  memory: Memory,
  options: Options,
) -> Pass? {
  claim if result is some(twin) { twin.steps == @steps }

  plan = try @outlined_plan
  route = @route else return Pass.start(forcing, response, memory, plan, :nudged, options)
  start_relay(forcing, response, memory, plan, route, :nudged, options)
}

// Goes on until the value at this step is known, or the pass stops.
pub fn Pass.reach(
  edit self,
  forcing: fn(F64) -> F64,
  response: fn(F64, F64) -> F64,
  memory: Memory,
  step: Int,
) {
  require step <= @steps

  claim @stopped_by is not none or @values.size > step

  if @stopped_by is not none or @values.size > step { return }
  if edit @progress is some(progress) {
    start = @values.size
    @stopped_by =
      progress.advance(forcing, response, memory, @steps, step, edit @values, edit @doubts)
    if @stopped_by is not none and progress.holder.left_at is some(time) {
      @stopped_by = :no_solution(time)
    }

    if progress.purpose is :compared {
      progress.ends.find_overshoots(
        response,
        @values,
        start,
        @steps,
        memory.until,
        @stopped_by is not none,
        edit @slips,
      )
    }
  } else if edit @relay is some(relay) {
    @stopped_by =
      relay.advance(forcing, response, memory, step, edit @values, edit @doubts, edit @slips)
  }

  if @stopped_by is not none or @values.size > @steps { (@progress, @relay) = (none, none) }
}

pub fn Pass.finish(
  edit self,
  forcing: fn(F64) -> F64,
  response: fn(F64, F64) -> F64,
  memory: Memory,
) {
  claim (@stopped_by is none) == (@values.size == @steps + 1)

  @reach(forcing, response, memory, @steps)
}

pub fn Pass.add_slip(edit self, found: Slip) { @slips.push(found) }

pub fn Pass.uses_fit(self) -> Bool { @outlined_plan is not none }

pub spec fn Pass.is_in_legs(self) -> Bool { @route is not none }

pub fn Pass.is_over(self) -> Bool { @stopped_by is not none or @values.size > @steps }

// The doubt in this step's sum.
pub fn Pass.doubt_at(self, step: Int) -> F64 {
  require 0 <= step < @values.size

  if step == 0 { 0.0 } else { @doubts[(step - 1) / @steps_per_doubt] }
}

pub spec fn Pass.known_doubt(self, step: Int) -> F64? {
  if step == 0 { 0.0 } else { @doubts.get((step - 1) / @steps_per_doubt) }
}

pub simd fn Progress.advance(
  edit self,
  forcing: fn(F64) -> F64,
  response: fn(F64, F64) -> F64,
  memory: Memory,
  steps: Int,
  goal: Int,
  edit values: List<F64>,
  edit doubts: List<F64>,
) -> Problem? {
  require 1 <= values.size <= goal <= steps
  proved require @is_up_to(values, steps)

  claim begins_with(values, old values) and values.size <= steps + 1
  claim begins_with(doubts, old doubts)
  claim if result is none { values.size > goal } else { values.size <= steps }
  claim is_stop_of_a_step(result)
  claim result is not none or values.size > steps or @is_up_to(values, steps)
  claim if are_finite(old values) { are_finite(values) }

  var latest = Steps { values: batch.zeros, responses: batch.zeros, solved: 0 }
  while values.size <= goal {
    invariant values.size > steps or @is_up_to(values, steps)
    decreases steps + 1 - values.size

    done = values.size - 1
    times = times_after(done, steps, @until)
    var past = @past.next_sums(memory)
    doubt = @past.doubt()
    doubts.push(doubt)
    if @purpose is :nudged {
      past = batch.filled_by(place => batch.item(past, place) + doubt)
    }

    @leaper.solve(forcing, response, times, past, edit latest)

    wanted = min(steps - done, batch_size)
    if not (wanted == batch_size
        and latest.solved == batch_size
        and push_all(edit values, latest.values)) {
      stopped_by = push_singly(
        forcing,
        response,
        times,
        past,
        @leaper,
        wanted,
        edit @holder,
        edit latest,
        edit values,
      )
      if stopped_by is not none {
        @note(latest.responses, values.size)
        return stopped_by
      }
    }

    @note(latest.responses, values.size)
    @leaper.finish_batch(latest.values[rows - 1][lanes - 1])
    @past.push(latest.responses)
  }

  none
}

// Brings a record of the responses up to this many, from the latest batch.
inline fn Progress.note(edit self, latest: Batch, count: Int) {
  if @record.is_empty() { return }
  for place in 0..count - @record.size { @record.push(batch.item(latest, place)) }
}

pub spec fn are_finite(values: [F64]) -> Bool {
  every value in values { value.is_finite() }
}

// Adds a whole batch of values, unless one isn't finite.
inline fn push_all(edit values: List<F64>, latest: Batch) -> Bool {
  claim values.size == old values.size + if result { batch_size } else { 0 }
  claim begins_with(values, old values)
  claim if are_finite(old values) { are_finite(values) }

  var flat = [0.0; batch_size], is_finite = true
  for place in 0..batch_size { flat[place] = batch.item(latest, place) }
  for value in flat { is_finite = is_finite & value.is_finite() }
  if is_finite { values.extend(flat) }
  is_finite
}

// The times of the batch that follows `done` steps, as `time_of` gives them. Any beyond the last
// step are `until`.
inline fn times_after(done: Int, steps: Int, until: F64) -> Batch {
  (first, last) = (F64(done + 1), F64(steps))
  var times = batch.zeros
  for row in 0..rows {
    for lane in 0..lanes {
      step = first + batch.places[row][lane]
      times[row][lane] = if step >= last { until } else { until * step / last }
    }
  }

  times
}

// Adds a batch's first `wanted` values one by one, solving those that aren't yet known. Returns
// what stopped it.
fn push_singly(
  forcing: fn(F64) -> F64,
  response: fn(F64, F64) -> F64,
  times: Batch,
  past: Batch,
  leaper: Leaper,
  wanted: Int,
  edit holder: Holder,
  edit steps: Steps,
  edit values: List<F64>,
) -> Problem? {
  require 1 <= wanted <= batch_size, values.size >= 1

  claim begins_with(values, old values) and values.size <= old values.size + wanted
  claim (result is none) == (values.size == old values.size + wanted)
  claim is_stop_of_a_step(result)

  // The reason that's given is true of the first step that has no value.
  claim if result is some(:forcing_not_finite(time) | :no_solution(time)) {
    identical(time, batch.item(times, values.size - old values.size))
  }

  claim if result is some(:no_solution(_)) {
    Step.search returned none or Holder.hold returned none
  }

  claim if are_finite(old values) { are_finite(values) }

  for place in 0..wanted {
    leapt = batch.item(steps.values, place)
    if place < steps.solved and leapt.is_finite() {
      values.push(leapt)
      continue
    }

    time = batch.item(times, place)
    forced = forcing(time)
    if not forced.is_finite() { return :forcing_not_finite(time) }

    var sum = batch.item(past, place)
    for earlier in 0..place {
      sum += leaper.weights.at(place - earlier) * batch.item(steps.responses, earlier)
    }

    before = values[values.size - 1]
    found = Step { known: forced + sum, weight: leaper.weights.at(0) }.search(
      value => response(time, value),
      before,
      step.pace_of(values),
    ) else return :no_solution(time)

    root = match found {
      :root(trial) => trial
      :edge(trial) => {
        held = holder.hold(response, values.size, before, trial) else return :no_solution(time)
        Trial { ..trial, response: held }
      }
    }

    steps.values[place / lanes][place % lanes] = root.value
    steps.responses[place / lanes][place % lanes] = root.response
    steps.solved = place + 1
    values.push(root.value)
  }

  none
}
