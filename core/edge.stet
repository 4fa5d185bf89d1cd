// Holds y at the edge of the response's domain, when a step would take it a little beyond.
//
// The response there is kept as it is, and nothing pushes back. So whatever the equation drives y
// beyond the edge stays in the history, and adds up from step to step. Once that excess is beyond
// the tolerance, the equation has no solution.

import ./options { Options }
import ./overshoot { Ends }
import ./step { Step, Trial }
import ./weights { time_of }

// An excess below this share of the tolerance doesn't yet mark the time at which y left.
const least_share = 1e-3

// A float can't be halved more often than this.
const max_halvings = 2100

pub type Holder {
  // Without a tolerance, nothing is held.
  options: Options?,
  ends: Ends,
  steps: Int,
  until: F64,
  stay: Stay? = none,

  // When y left the domain, once it has gone too far.
  pub readonly left_at: F64? = none,
}

// A run of held steps. `rested_until` is the last time that its excess was about as small as it
// began.
data Stay { last_step: Int, first_excess: F64, rested_until: F64 }

pub fn Holder.new(options: Options?, ends: Ends, steps: Int, until: F64) -> Holder {
  Holder { options, ends, steps, until }
}

// Goes on to a leg whose times are its step numbers, and which begins `elapsed` steps after the
// last one did. A stay at the edge carries over, unless a switch has ended it.
pub fn Holder.begin_leg(edit self, ends: Ends, steps: Int, elapsed: Int, is_still_held: Bool) {
  @stay = if is_still_held and @stay is some(stay) and stay.last_step == @steps {
    Stay { ..stay, last_step: 0, rested_until: stay.rested_until - F64(elapsed) }
  } else {
    none
  }

  (@ends, @steps, @until) = (ends, steps, F64(steps))
}

// Returns where y lands when a switch throws it from `before` to `thrown`. That's the edge if it's
// only just beyond, and none if it's farther.
pub fn Holder.land(self, response: fn(F64) -> F64, before: F64, thrown: F64) -> Trial? {
  claim if result is some(landed) {
    landed.value.is_finite()
      and (landed.value == thrown
        or (@options is some(asked)
          and (landed.value - thrown).abs()
            <= asked.absolute_tolerance + asked.relative_tolerance * landed.value.abs()))
  }

  if not thrown.is_finite() { return none }

  answer = response(thrown)
  if answer.is_finite() {
    return Trial { value: thrown, response: answer, residual: 0.0 }
  }

  options = try @options
  some(:root(nearest) | :edge(nearest)) =
    Step { known: thrown, weight: 0.0 }.search(response, before, 0.0) else return none
  if (nearest.value - thrown).abs() <= options.tolerance_at(nearest.value) { nearest } else { none }
}

// Returns the response to record for holding this step at the edge, or none if the step goes too
// far beyond. `before` is the previous value.
pub fn Holder.hold(
  edit self,
  response: fn(F64, F64) -> F64,
  step: Int,
  before: F64,
  edge: Trial,
) -> F64? {
  require step >= 1, edge.residual.is_finite()

  // Only the step that arrives is excused any of its excess, and nothing within tolerance is
  // refused.
  claim if old @options is some(asked) {
    is_within =
      edge.residual.abs() <= asked.absolute_tolerance + asked.relative_tolerance * edge.value.abs()
    if old @stay is some(earlier) and earlier.last_step == step - 1 {
      (result is not none) == is_within
    } else {
      result is not none or not is_within
    }
  } else {
    result is none
  }

  claim if result is not none { @stay is some(latest) and latest.last_step == step }

  options = try @options
  (time, tolerance) = (time_of(step, @steps, @until), options.tolerance_at(edge.value))
  ongoing: Stay? = if @stay is some(stay) and stay.last_step == step - 1 { stay } else { none }
  overrun = if ongoing is none { @overrun(response, step, before, edge, tolerance) } else { 0.0 }

  excess = edge.residual.abs() - overrun
  var stay = ongoing else Stay { last_step: step, first_excess: excess, rested_until: time }
  stay.last_step = step
  if not (excess <= tolerance) {
    @left_at = stay.rested_until
    return none
  }

  if excess <= 2.0 * stay.first_excess + least_share * tolerance { stay.rested_until = time }
  @stay = stay
  if overrun == 0.0 { return edge.response }
  edge.response + overrun.copysign(edge.residual) / (@ends.latest + @ends.earlier)
}

// A step counts the earlier response over all of its length, even if y gets to the edge part of the
// way through. What that response has over the edge's own can only take y as far as the edge. So
// the rest of its push is the step's error, and can be taken back.
fn Holder.overrun(
  self,
  response: fn(F64, F64) -> F64,
  step: Int,
  before: F64,
  edge: Trial,
  tolerance: F64,
) -> F64 {
  time = time_of(step - 1, @steps, @until)
  outward = 1.0.copysign(-edge.residual)
  distance = (edge.value - before).abs()
  overrun = outward * @ends.earlier * (response(time, before) - edge.response) - distance
  if not (overrun > 0.0 and @ends.earlier * @ends.latest > 0.0) { return 0.0 }

  // If the push fades so soon that y only creeps toward the edge, the step is just too long.
  whole = outward * (@ends.earlier + @ends.latest)
  is_prompt = arrives(distance, tolerance, gap => {
    whole * (response(time, edge.value - outward * gap) - edge.response)
  })

  if is_prompt { min(overrun, edge.residual.abs()) } else { 0.0 }
}

// Whether a gap closes to within the tolerance in two steps. `pace` is how far a step moves at a
// gap.
fn arrives(distance: F64, tolerance: F64, pace: fn(F64) -> F64) -> Bool {
  var gap = distance, steps = 0.0
  for _ in 0..max_halvings {
    if gap <= tolerance { return true }
    gap /= 2.0
    steps += gap / max(pace(1.5 * gap), 0.0)
    if not (steps <= 2.0) { break }
  }

  false
}
