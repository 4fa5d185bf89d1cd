// Judges a value whose passes don't follow the load, because it swings inside their last steps.
//
// Such a pass draws a zigzag where the cycle is, and a cosine can give two passes the very same
// one. The third pass (cycles.stet) can't be held against a zigzag, since its steps fall elsewhere.
// Yet the value may be right, as it is when whole cycles are simply added up. So it's compared with
// a witness, which is a pass with a prime number of steps in each interval. That has the returned
// times in common with the others, and no step between them.

import ./last_step { Recent }
import ./march { Pass }
import ./memory { Memory }
import ./mesh { Mesh, StepClock }
import ./options { Options }

// A witness sees a constant if its prime divides the cycles in an interval, so the prime had better
// not be small.
const ample_steps = 10_000

// Each leg that's cut has a prime number of steps of its own, which is at least this one.
const least_cut_steps = 101

// A witness that disagrees may be the one that's off. So a value may be put to this many more, each
// with `refinement` times the steps of the last.
const appeals = 2
const refinement = 16

pub type Witness = not_needed | kernel_refused | started(Memory, Mesh, Pass)

// How far the fine pass's value at this step seems to be off. While that's more than is
// allowed, but falling, a finer witness is asked.
pub fn Witness.error_at(
  edit self,
  forcing: fn(F64) -> F64,
  kernel: fn(F64) -> F64,
  response: fn(F64, F64) -> F64,
  memory: Memory,
  fine: Pass,
  mesh: Mesh,
  step: Int,
  allowed: F64,
  options: Options,
) -> F64 {
  require 1 <= options.intervals, 2 * options.intervals <= mesh.clock.ticks <= options.max_steps

  if self is :not_needed {
    wanted = max(2 * mesh.clock.ticks, ample_steps)
    self = start(forcing, kernel, response, memory, mesh, wanted, options)
  }

  var error = @judge(forcing, kernel, response, fine, mesh, step)
  var last_error = F64.infinity()
  for _ in 0..appeals {
    :started(_, own, _) = self else break
    steps = own.clock.ticks
    if not (allowed < error < last_error / 2.0) or steps > options.max_steps / 2 { break }

    self = start(forcing, kernel, response, memory, mesh, refinement * steps, options)
    (last_error, error) = (error, @judge(forcing, kernel, response, fine, mesh, step))
  }

  error
}

// How far this witness puts the fine pass's value off. That's infinite if it can't get there.
fn Witness.judge(
  edit self,
  forcing: fn(F64) -> F64,
  kernel: fn(F64) -> F64,
  response: fn(F64, F64) -> F64,
  fine: Pass,
  mesh: Mesh,
  step: Int,
) -> F64 {
  if edit self is :started(memory, own, pass) {
    (fine_leg, fine_taken) = mesh.leg_into(step)
    own_step = own.step_at(mesh.time_at(step))
    pass.reach(forcing, response, memory, own_step)
    value = fine.values[fine_leg.first + fine_taken]
    gap = (pass.values.get(own_step) else return F64.infinity()) - value

    // Passes that end at the same time all take the cycle at the same phase. So what a brief memory
    // makes of it is the same in each, and doesn't show in their gap. Nor does the rest, if the
    // budget kept the witness's step close to the fine one's.
    (leg, _) = own.leg_into(own_step)
    recent = Recent.new(forcing, response, fine_leg, fine_taken, value)
    missed = recent.missed(forcing, kernel, response, leg.duration())
    is_finer = 2 * leg.clock.ticks >= 3 * fine_leg.clock.ticks
    shared = missed.whole - if is_finer { missed.lasting } else { 0.0 }

    // That only corrects the witness if the memory is over within the step, and y isn't stiff.
    // Otherwise it's so rough that it could cancel a real gap.
    stiffness = recent.slope * recent.gain(memory.newest_weight)
    is_sharp = missed.lasting.abs() + (stiffness * shared).abs() <= shared.abs() / 8.0
    error = if is_sharp { (gap + shared).abs() } else { gap.abs() + shared.abs() }
    if error.is_finite() { return error }
  }

  F64.infinity()
}

// Takes nearly as many steps as are wanted, or as the budget allows.
fn start(
  forcing: fn(F64) -> F64,
  kernel: fn(F64) -> F64,
  response: fn(F64, F64) -> F64,
  memory: Memory,
  mesh: Mesh,
  wanted: Int,
  options: Options,
) -> Witness {
  require options.intervals >= 1, 2 * options.intervals <= min(wanted, options.max_steps)

  claim if result is :started(_, laid, _) { laid.clock.ticks <= options.max_steps }

  stride = prime_up_to(min(wanted, options.max_steps) / options.intervals)
  clock = StepClock { span: memory.until, ticks: Size(stride * options.intervals) }
  laid = lay_out(mesh, clock, least_cut_steps)
  var own = memory.up_to(memory.until)
  pass = {
    plan = own.plan(kernel, clock.ticks)
    Pass.start_on(forcing, kernel, response, own, plan, laid, :alone, options)
  } catch _ {
    return :kernel_refused
  }

  :started(own, laid, pass)
}

// The mesh for a pass that checks this one. A leg that's cut is as much finer as the equal steps
// are, with a prime number of steps.
pub fn lay_out(mesh: Mesh, clock: StepClock, least_steps: Int) -> Mesh {
  require least_steps >= 2

  claim result.clock.ticks == clock.ticks

  cut_steps = mesh.legs.first_where(leg => not leg.is_equal)?.steps else 0
  steps = F64(cut_steps) * F64(clock.ticks) / F64(mesh.clock.ticks)
  mesh.on_clock(clock, Size(prime_up_to(steps.to_int_clamped(least_steps))))
}

fn prime_up_to(limit: Int) -> Int {
  require limit >= 2

  claim 2 <= result <= limit

  for candidate in reverse 3..=limit {
    if is_prime(candidate) { return candidate }
  }

  2
}

fn is_prime(number: Int) -> Bool {
  require number >= 2

  for divisor in 2..=number.isqrt() {
    if number % divisor == 0 { return false }
  }

  true
}
