// Judges a value whose passes don't follow the load, because it swings inside their last steps.
//
// Such a pass draws a zigzag where the cycle is, and a cosine can give two passes the very same
// one. The third pass (cycles.stet) can't be held against a zigzag, since its steps fall elsewhere.
// Yet the value may be right, as it is when whole cycles are simply added up. So it's compared with
// a witness, which is a pass with a prime number of steps in each interval. That has the returned
// times in common with the others, and no step between them.

import ./last_step { Recent }
import ./march { Pass }
import ./memory { Memory }
import ./options { Options }
import ./weights { time_of }

// A witness sees a constant if its prime divides the cycles in an interval, so the prime had better
// not be small.
const ample_steps = 10_000

// A witness that disagrees may be the one that's off. So a value may be put to this many more, each
// with `refinement` times the steps of the last.
const appeals = 2
const refinement = 16

pub type Witness = not_needed | kernel_refused | started(Memory, Pass)

// How far the fine pass's value with this number seems to be off. While that's more than is
// allowed, but falling, a finer witness is asked.
pub fn Witness.error_at(
  edit self,
  forcing: fn(F64) -> F64,
  kernel: fn(F64) -> F64,
  response: fn(F64, F64) -> F64,
  memory: Memory,
  fine: Pass,
  at: Int,
  allowed: F64,
  options: Options,
) -> F64 {
  require 1 <= at <= options.intervals, 2 * options.intervals <= fine.steps <= options.max_steps

  if self is :not_needed {
    self = start(forcing, kernel, response, memory, max(2 * fine.steps, ample_steps), options)
  }

  var error = @judge(forcing, kernel, response, fine, at, options.intervals)
  var last_error = F64.infinity()
  for _ in 0..appeals {
    :started(_, pass) = self else break
    steps = pass.steps
    if not (allowed < error < last_error / 2.0) or steps > options.max_steps / 2 { break }

    self = start(forcing, kernel, response, memory, refinement * steps, options)
    (last_error, error) = (error, @judge(forcing, kernel, response, fine, at, options.intervals))
  }

  error
}

// How far this witness puts the fine pass's value off. That's infinite if it can't get there.
fn Witness.judge(
  edit self,
  forcing: fn(F64) -> F64,
  kernel: fn(F64) -> F64,
  response: fn(F64, F64) -> F64,
  fine: Pass,
  at: Int,
  intervals: Int,
) -> F64 {
  require 1 <= at <= intervals

  if edit self is :started(memory, pass) {
    step = at * (pass.steps / intervals)
    pass.reach(forcing, response, memory, step)
    value = fine.values[at * (fine.steps / intervals)]
    gap = (pass.values.get(step) else return F64.infinity()) - value

    // Passes that end at the same time all take the cycle at the same phase. So what a brief memory
    // makes of it is the same in each, and doesn't show in their gap. Nor does the rest, if the
    // budget kept the witness's step close to the fine one's.
    recent = Recent.new(forcing, response, time_of(at, intervals, memory.until), value)
    missed = recent.missed(forcing, kernel, response, time_of(1, pass.steps, memory.until))
    shared = missed.whole - if 2 * pass.steps >= 3 * fine.steps { missed.lasting } else { 0.0 }

    // That only corrects the witness if the memory is over within the step, and y isn't stiff.
    // Otherwise it's so rough that it could cancel a real gap.
    stiffness = recent.slope * recent.gain(memory.newest_weight)
    is_sharp = missed.lasting.abs() + (stiffness * shared).abs() <= shared.abs() / 8.0
    error = if is_sharp { (gap + shared).abs() } else { gap.abs() + shared.abs() }
    if error.is_finite() { return error }
  }

  F64.infinity()
}

// Takes nearly as many steps as are wanted, or as the budget allows.
fn start(
  forcing: fn(F64) -> F64,
  kernel: fn(F64) -> F64,
  response: fn(F64, F64) -> F64,
  memory: Memory,
  wanted: Int,
  options: Options,
) -> Witness {
  require options.intervals >= 1, 2 * options.intervals <= min(wanted, options.max_steps)

  claim if result is :started(_, pass) { pass.steps <= options.max_steps }

  stride = prime_up_to(min(wanted, options.max_steps) / options.intervals)
  var own = memory.up_to(memory.until)
  plan = own.plan(kernel, Size(stride * options.intervals)) catch _ { return :kernel_refused }
  pass = Pass.start(forcing, response, own, plan, :alone, options)
  :started(own, pass)
}

fn prime_up_to(limit: Int) -> Int {
  require limit >= 2

  claim 2 <= result <= limit

  for candidate in reverse 3..=limit {
    if is_prime(candidate) { return candidate }
  }

  2
}

fn is_prime(number: Int) -> Bool {
  require number >= 2

  for divisor in 2..=number.isqrt() {
    if number % divisor == 0 { return false }
  }

  true
}
