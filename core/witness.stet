// Judges a value whose passes don't follow the load, because it swings inside their last steps.
//
// Such a pass draws a zigzag where the cycle is, and a cosine can give two passes the very same
// one. The third pass (cycles.stet) can't be held against a zigzag, since its steps fall elsewhere.
// Yet the value may be right, as it is when whole cycles are simply added up. So it's compared with
// a witness, which is a pass with a prime number of steps in each interval. That has the returned
// times in common with the others, and no step between them.

import ./last_step { Recent }
import ./march { Pass }
import ./memory { Memory }
import ./options { Options }
import ./weights { time_of }

// A witness sees a constant if its prime divides the cycles in an interval, so the prime had better
// not be small.
const ample_steps = 10_000

// A witness that disagrees may be the one that's off, so the next has this many times its steps.
const refinement = 16

pub type Witness = not_needed | kernel_refused | started(Memory, Pass)

// How far the fine pass's value with this number seems to be off. It's infinite if the witness
// can't get there. While it's more than is allowed, but falling, a finer witness is asked.
pub fn Witness.error_at(
  edit self,
  forcing: fn(F64) -> F64,
  kernel: fn(F64) -> F64,
  response: fn(F64, F64) -> F64,
  memory: Memory,
  fine: Pass,
  at: Int,
  allowed: F64,
  options: Options,
) -> F64 {
  require 1 <= at <= options.intervals, 2 * options.intervals <= fine.steps <= options.max_steps

  if self is :not_needed {
    self = start(forcing, kernel, response, memory, max(2 * fine.steps, ample_steps), options)
  }

  value = fine.values[at * (fine.steps / options.intervals)]
  recent = Recent.new(forcing, response, time_of(at, options.intervals, memory.until), value)
  var last_error = F64.infinity()
  while edit self is :started(own_memory, pass) {
    step = at * (pass.steps / options.intervals)
    pass.reach(forcing, response, own_memory, step)
    own = pass.values.get(step) else break

    // Passes that end at the same time all take the cycle at the same phase. So what a brief memory
    // makes of it is the same in each, and doesn't show in their difference. Nor does the rest, if
    // the budget kept the witness's step close to the fine one's.
    missed = recent.missed(forcing, kernel, response, time_of(1, pass.steps, memory.until))
    shared = missed.whole - if 2 * pass.steps >= 3 * fine.steps { missed.lasting } else { 0.0 }

    // That only corrects the witness if the memory is over within the step, and y isn't stiff.
    // Otherwise it's so rough that it could cancel a real difference.
    stiffness = recent.slope * recent.gain(own_memory.newest_weight)
    is_sharp = missed.lasting.abs() + (stiffness * shared).abs() <= shared.abs() / 8.0
    error = if is_sharp { (own + shared - value).abs() } else { (own - value).abs() + shared.abs() }
    if not error.is_finite() { break }
    if error <= allowed or error > last_error / 2.0 or pass.steps > options.max_steps / 2 {
      return error
    }

    last_error = error
    self = start(forcing, kernel, response, memory, refinement * pass.steps, options)
  }

  F64.infinity()
}

// Takes nearly as many steps as are wanted, or as the budget allows.
fn start(
  forcing: fn(F64) -> F64,
  kernel: fn(F64) -> F64,
  response: fn(F64, F64) -> F64,
  memory: Memory,
  wanted: Int,
  options: Options,
) -> Witness {
  require options.intervals >= 1, 2 * options.intervals <= min(wanted, options.max_steps)

  claim if result is :started(_, pass) { pass.steps <= options.max_steps }

  stride = prime_up_to(min(wanted, options.max_steps) / options.intervals)
  var own = memory.up_to(memory.until)
  plan = own.plan(kernel, Size(stride * options.intervals)) catch _ { return :kernel_refused }
  pass = Pass.start(forcing, response, own, plan, :alone, options)
  :started(own, pass)
}

fn prime_up_to(limit: Int) -> Int {
  require limit >= 2

  claim 2 <= result <= limit

  for candidate in reverse 3..=limit {
    if is_prime(candidate) { return candidate }
  }

  2
}

fn is_prime(number: Int) -> Bool {
  require number >= 2

  for divisor in 2..=number.isqrt() {
    if number % divisor == 0 { return false }
  }

  true
}
