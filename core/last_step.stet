// Estimates what a value loses because the step that ends at it takes the load for a straight line.

import ./leap { finite_or, slope_at }
import ./mesh { Leg }
import ./swing

// The step is cut into shells, each older than the last by this ratio. The youngest is a billionth.
const shells = 120
const shell_ratio = 2.0.pow(0.25)

// The equation just before some `time` on a leg's clock. `history` is what y has there besides the
// forcing, `level` is the response, and `slope` is how that changes with y.
pub type Recent { leg: Leg, time: F64, history: F64, level: F64, pub readonly slope: F64 }

// y has this value after `taken` of the leg's steps.
pub fn Recent.new(
  forcing: fn(F64) -> F64,
  response: fn(F64, F64) -> F64,
  leg: Leg,
  taken: Int,
  value: F64,
) -> Recent {
  time = leg.reading(taken)
  asked = leg.asked_time(time)
  slope = finite_or(slope_at(y => response(asked, y), value), 0.0)
  Recent { leg, time, history: value - forcing(asked), level: response(asked, value), slope }
}

// The response at an earlier time, if y moved with the forcing alone and stayed in its domain.
inline fn Recent.load_at(
  self,
  forcing: fn(F64) -> F64,
  response: fn(F64, F64) -> F64,
  time: F64,
) -> F64 {
  asked = @leg.asked_time(time)
  finite_or(response(asked, @history + forcing(asked)), @level)
}

// How far a change in the load moves y, where the kernel gives it this weight. A stiff response
// takes most of it back.
pub fn Recent.gain(self, weight: F64) -> F64 { weight / (1.0 - @slope * weight) }

// How far the load strays from straight lines over the two steps that end at this one, or none if
// it's smooth in both. One step's places could all fall near the same phase.
pub simd fn Recent.swing_height(
  self,
  forcing: fn(F64) -> F64,
  response: fn(F64, F64) -> F64,
  end: Int,
  duration: F64,
) -> F64? {
  var height: F64? = none
  for step in max(end - 2, 0)..end {
    found = swing.within(time => @load_at(forcing, response, time), step, duration)
    if found.size > 0.0 { height = max(height else 0.0, found.height) }
  }

  height
}

// What a step has missed of y. The lasting part is what it would be if the equation remembered each
// age as well as the step's oldest. Earlier steps may make up for that, but not for the rest.
pub data Missed { whole: F64 = 0.0, lasting: F64 = 0.0 }

// Integrates the load's distance from a straight line, over a last step of this duration. The older
// shells may hold many cycles, so each is only a sample, but the young ones follow any cycle. With
// a `delay`, it's what is still missing that long after the step.
pub fn Recent.missed(
  self,
  forcing: fn(F64) -> F64,
  kernel: fn(F64) -> F64,
  response: fn(F64, F64) -> F64,
  duration: F64,
  delay: F64 = 0.0,
) -> Missed {
  rise = @load_at(forcing, response, max(@time - duration, 0.0)) - @level
  oldest = delay + duration
  youngest = kernel(oldest / shell_ratio.powi(shells))
  var missed = Missed {}, low = 0.0, integral = 0.0, reply = 0.0, area = 0.0
  for shell in reverse 0..shells {
    high = oldest / shell_ratio.powi(shell)
    (age, width) = ((low + high) / 2.0, high - low)
    integral += width * kernel(age)
    next = @reply(integral, kernel(high) / youngest)
    back = max(age - delay, 0.0)
    off = @load_at(forcing, response, @time - back) - @level - rise * back / duration
    area += width * off
    missed = Missed {
      whole: missed.whole + (next - reply) * off,
      lasting: (next - reply) / width * area,
    }

    (low, reply) = (high, next)
  }

  missed
}

// About how far y has moved, some time after the load rose by 1. `integral` is the kernel's up to
// that age, and `left` is the kernel there as a share of its youngest value.
//
// With a flat kernel, y settles exponentially. With any other, it creeps on as the integral grows.
fn Recent.reply(self, integral: F64, left: F64) -> F64 {
  creeping = min(finite_or(1.0 - left, 1.0).abs(), 1.0)
  settling = finite_or((@slope * integral).expm1() / @slope, integral)
  creeping * @gain(integral) + (1.0 - creeping) * settling
}
