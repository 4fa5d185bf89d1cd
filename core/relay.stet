// Takes a pass through its switches, one leg after another.
//
// Each leg is stepped through like a pass from time zero, with what the earlier legs add (see
// ledger.stet) on top of its forcing. So a jump is never inside a step. Within a leg, the "time"
// is the number of its steps, since those may be too short for a float to tell apart.

import ./batch { batch_size }
import ./ledger { Ledger, Outlook, Sums }
import ./march { Progress, Purpose, are_finite, begins_with, is_stop_of_a_step }
import ./memory { Memory, Plan }
import ./mesh { Leg, Mesh }
import ./options { Options }
import ./problem { Problem }
import ./profile { Needs, Profile }
import ./side { Side }
import ./slip { Slip }
import ./step { Trial }
import ./weights { Weights }

// What a pass in legs needs besides its plan.
pub data Route { mesh: Mesh, profile: Profile }

// `plan` is for the mesh's equal steps, and is the last that `memory` made.
pub fn Route.new(kernel: fn(F64) -> F64, memory: Memory, plan: Plan, mesh: Mesh) -> Route
    fails Problem {
  claim if succeeds { result.mesh.steps == mesh.steps }
  claim succeeds or fails :too_singular | :kernel_not_finite(_)

  step = weights.time_of(1, plan.steps, memory.until)
  needs = Needs {
    until: mesh.until,
    step,
    least_step: mesh.legs.map(leg => leg.duration()).min() else step,
    unseen_steps: plan.weights.by_age.size,
    magnitude: memory.magnitude,
    accuracy: memory.accuracy,
  }

  Route { mesh, profile: Profile.new(kernel, needs) }
}

// Each leg has a whole number of runs of this many steps, and so does a batch. They share a doubt.
pub fn Route.steps_per_doubt(self) -> Int {
  claim result >= 1

  @mesh.scale.gcd(batch_size)
}

pub type Relay { route: Frozen<Route>, plan: Plan, ledger: Ledger, lap: Lap, progress: Progress }

// The pass has these values, which end with those of the present leg.
pub spec fn Relay.is_up_to(self, values: [F64], steps: Int) -> Bool {
  @route.mesh.steps == steps
    and @lap.number < @route.mesh.legs.size
    and identical(@lap.leg, @route.mesh.legs[@lap.number])
    and values.size == @lap.leg.first + @lap.values.size
    and 1 <= @lap.values.size <= @lap.leg.steps + 1
    and are_finite(@lap.values)
    and (@lap.values.size > @lap.leg.steps or @progress.is_up_to(@lap.values, @lap.leg.steps))
}

// The leg that's under way.
type Lap {
  number: Size,
  leg: Leg,
  earlier: Sums,

  // The forcing at its end, if that's a switch.
  closing: Side?,

  // The errors in its own weights add up to this, beyond what the plan allows for.
  weights_error: F64,
  largest_response: F64 = 0.0,

  // From its own start on, with a doubt for each of its batches.
  values: List<F64>,
  doubts: List<F64> = [],
}

// Returns the relay, and the value at time zero.
pub fn Relay.start(
  forcing: fn(F64) -> F64,
  response: fn(F64, F64) -> F64,
  memory: Memory,
  plan: Plan,
  route: Frozen<Route>,
  purpose: Purpose,
  options: Options,
) -> (Relay, F64) fails Problem {
  claim succeeds or fails :forcing_not_finite(_) | :no_solution(_)
  claim if succeeds {
    result.1.is_finite() and result.0.is_up_to([result.1], route.mesh.steps)
  }

  (leg, ledger) = (route.mesh.legs[0], Ledger.new())
  start = if leg.begins_at_switch() { opening_of(forcing, leg).limit } else { forcing(0.0) }
  if not start.is_finite() { fail :forcing_not_finite(0.0) }

  first_response = response(leg.asked_time(0.0), start)
  if not first_response.is_finite() { fail :no_solution(0.0) }

  (lap, own) = Lap.new(forcing, plan, route, ledger, 0, start)
  var progress = Progress.new(memory, own, F64(leg.steps), start, first_response, purpose, options)
  progress.record = [first_response]
  (Relay { route, plan, ledger, lap, progress }, start)
}

fn opening_of(forcing: fn(F64) -> F64, leg: Leg) -> Side {
  Side.new(forcing, leg.start, leg.stretch.low, leg.stretch.high)
}

// Returns the lap for the leg with this number, and the plan for its own steps.
fn Lap.new(
  forcing: fn(F64) -> F64,
  plan: Plan,
  route: Route,
  ledger: Ledger,
  number: Size,
  start: F64,
) -> (Lap, Plan) {
  claim number < route.mesh.legs.size and identical(result.0.leg, route.mesh.legs[number])
  claim result.0.number == number and result.1.steps == result.0.leg.steps
  claim result.0.values.size == 1 and identical(result.0.values[0], start)

  leg = route.mesh.legs[number]
  room = leg.clock.ticks - leg.offset
  earlier = ledger.sums_for(route.profile, Outlook {
    start: leg.start,
    step: leg.duration(),
    steps: leg.steps,
    room,
  })

  var closing: Side? = none
  if leg.ends_at_switch() {
    closing = Side.new(forcing, leg.end, leg.stretch.high, leg.stretch.low)
  }

  (own, weights_error) = if leg.is_equal {
    (plan.cut_to(leg.steps), 0.0)
  } else {
    weigh(route.profile, leg)
  }

  (Lap { number, leg, earlier, closing, weights_error, values: [start] }, own)
}

// Returns a plan for a leg whose steps aren't the equal ones, and the total error of its weights.
fn weigh(profile: Profile, leg: Leg) -> (Plan, F64) {
  claim result.0.steps == leg.steps

  step = leg.duration()
  var weights = Weights { by_age: [], first: [], magnitude: 0.0 }, error = 0.0
  for age in 0..leg.steps {
    share = profile.share(F64(age) * step, step)
    weights.by_age.push((weights.first.last() else 0.0) + (share.mass - share.moment))
    weights.first.push(share.moment)
    weights.magnitude += share.mass.abs()
    error += share.error
  }

  (Plan { steps: leg.steps, levels: 0, weights }, error)
}

// Goes on until the value at this step of the mesh is known. Returns what stopped it.
pub fn Relay.advance(
  edit self,
  forcing: fn(F64) -> F64,
  response: fn(F64, F64) -> F64,
  memory: Memory,
  goal: Int,
  edit values: List<F64>,
  edit doubts: List<F64>,
  edit slips: List<Slip>,
) -> Problem? {
  spec steps = old @route.mesh.steps

  proved require @is_up_to(values, @route.mesh.steps), values.size <= goal <= @route.mesh.steps

  claim begins_with(values, old values) and values.size <= steps + 1
  claim begins_with(doubts, old doubts) and slip.begin_with(slips, old slips)
  claim if result is none {
    values.size > goal and @is_up_to(values, steps)
  } else {
    values.size <= steps
  }

  claim is_stop_of_a_step(result)
  claim if are_finite(old values) { are_finite(values) }

  for _ in @lap.number..@route.mesh.legs.size {
    // Each leg carries on from the last value of the one before.
    invariant @is_up_to(values, steps)

    stopped_by = @run_lap(forcing, response, memory, goal, edit values, edit doubts, edit slips)
    if stopped_by is not none or values.size > goal { return stopped_by }

    @change_legs(forcing, response, memory, edit values, edit doubts) catch reason { return reason }
  }

  panic("the last leg ends at the last step")
}

// Takes the present leg on to the goal, or to its own end.
fn Relay.run_lap(
  edit self,
  forcing: fn(F64) -> F64,
  response: fn(F64, F64) -> F64,
  memory: Memory,
  goal: Int,
  edit values: List<F64>,
  edit doubts: List<F64>,
  edit slips: List<Slip>,
) -> Problem? {
  spec steps = old @route.mesh.steps

  proved require @is_up_to(values, @route.mesh.steps)

  claim begins_with(values, old values) and values.size <= steps + 1
  claim begins_with(doubts, old doubts) and slip.begin_with(slips, old slips)
  claim if result is none {
    @is_up_to(values, steps) and (values.size > goal or @lap.values.size > @lap.leg.steps)
  } else {
    values.size <= steps
  }

  claim is_stop_of_a_step(result)
  claim if are_finite(old values) { are_finite(values) }

  (leg, closing, start) = (copy @lap.leg, copy @lap.closing, copy @lap.values.size)
  own_goal = min(goal - leg.first, leg.steps)
  if own_goal < start { return none }

  (earlier, is_nudged) = (@lap.earlier, @progress.purpose is :nudged)
  stopped_by = @progress.advance(
    number => {
      step = step_near(number, leg)
      forcing_in(forcing, leg, closing, step)
        + earlier.values[step]
        + if is_nudged { earlier.doubts[step] } else { 0.0 }
    },
    (number, y) => response(leg.asked_time(leg.reading(step_near(number, leg))), y),
    memory,
    leg.steps,
    own_goal,
    edit @lap.values,
    edit @lap.doubts,
  )

  values.extend(@lap.values[start..])
  @lap.add_doubts(start, @progress.record, @route.steps_per_doubt(), edit doubts)
  if @progress.purpose is :compared {
    var lead = 0.0
    if leg.first > 0 and leg.pause == 0 {
      last_step = @route.mesh.legs[@lap.number - 1].duration()
      lead = (values[leg.first] - values[leg.first - 1]) * (leg.duration() / last_step)
    }

    @progress.ends.find_overshoots(
      (number, y) => response(leg.asked_time(leg.reading(step_near(number, leg))), y),
      @lap.values,
      start,
      leg.steps,
      F64(leg.steps),
      stopped_by is not none,
      edit slips,
      leg.first,
      lead,
    )
  }

  if stopped_by is none { return none }

  // The forcing isn't to blame if it's the earlier legs' sum that has overflowed.
  step = @lap.values.size
  if not forcing_in(forcing, leg, closing, step).is_finite() {
    return :forcing_not_finite(@route.mesh.time_at(leg.first + step))
  }

  left = @progress.holder.left_at?.round().to_int_clamped() else step
  :no_solution(@route.mesh.time_at(leg.first + left))
}

inline fn step_near(number: F64, leg: Leg) -> Int { (number + 0.5).to_int_clamped(0, leg.steps) }

inline fn forcing_in(forcing: fn(F64) -> F64, leg: Leg, closing: Side?, step: Int) -> F64 {
  if step == leg.steps and closing is some(side) { return side.limit }
  forcing(leg.asked_time(leg.reading(step)))
}

// Adds the doubts of its steps from `start` on, one for each `width` of them.
fn Lap.add_doubts(edit self, start: Int, responses: [F64], width: Int, edit doubts: List<F64>) {
  claim begins_with(doubts, old doubts)
  claim identical(self, Lap { ..old self, largest_response: @largest_response })

  for first in start..@values.size by width {
    var inherited = 0.0
    for step in first..min(first + width, @values.size) {
      inherited = max(inherited, @earlier.doubts[step])
      @largest_response =
        max(@largest_response, max(responses[step - 1].abs(), responses[step].abs()))
    }

    doubts.push(@doubts[(first - 1) / batch_size] + inherited + @weights_error * @largest_response)
  }
}

// Puts the finished leg in the ledger, and begins the next.
fn Relay.change_legs(
  edit self,
  forcing: fn(F64) -> F64,
  response: fn(F64, F64) -> F64,
  memory: Memory,
  edit values: List<F64>,
  edit doubts: List<F64>,
) fails Problem {
  proved require @is_up_to(values, @route.mesh.steps), @lap.values.size > @lap.leg.steps

  claim begins_with(values, old values) and begins_with(doubts, old doubts)
  claim if succeeds {
    @is_up_to(values, old @route.mesh.steps)
  } else {
    values.size == old values.size
  }

  claim succeeds or fails :forcing_not_finite(_) | :no_solution(_)
  claim if are_finite(old values) { are_finite(values) }

  // The leg that has just ended goes into the history once.
  claim Ledger.add.calls.size == 1

  (finished, closing) = (copy @lap.leg, copy @lap.closing)
  before = @lap.values[finished.steps]
  @ledger.add(@progress.record, finished.end, finished.duration())
  var (lap, own) = Lap.new(forcing, @plan, @route, @ledger, @lap.number + 1, before)

  leg = copy lap.leg
  var first = Trial { value: before, response: @progress.record[finished.steps], residual: 0.0 }
  var has_jumped = false
  if closing is some(side) {
    opening = opening_of(forcing, leg)
    if not opening.limit.is_finite() { fail :forcing_not_finite(leg.start) }

    // The history is summed afresh, since `before` may be mostly the rounding in a huge forcing.
    has_jumped = side.jumps_to(opening)
    thrown = if has_jumped { opening.limit + lap.earlier.values[0] } else { before }
    first = @progress.holder.land(y => response(leg.stretch.low, y), before, thrown)
      else fail :no_solution(leg.start)
  }

  doubt = doubts[doubts.size - 1] + if has_jumped { lap.earlier.doubts[0] } else { 0.0 }
  values.grow_by(leg.pause, if has_jumped { first.value } else { before })
  doubts.grow_by(leg.pause / @route.steps_per_doubt(), doubt)

  is_still_held = first.value == before or first.residual != 0.0
  @progress.begin_leg(memory, own, first, leg.first - finished.first, is_still_held)
  lap.values = [first.value]
  @lap = lap
}
