// Finds the values for which two passes have both stepped over y's swaying, after a start.
//
// A brief memory that rings or has a delay makes y sway, and feedback can keep that up for far
// longer than the memory lasts, or even make it grow. Long steps smother it in every pass alike. So
// a short pass is made with the response's slope alone, to see how fast y sways and for how long.

import math
import ./layer { Layer }
import ./leap { slope_at }
import ./march { Pass }
import ./memory { Memory }
import ./options { Options }
import ./peaks
import ./schedule { Schedule }
import ./slip { Slip }

// The short pass lasts for this many layers.
const layers = 32.0

// It takes the first of these numbers of steps that has so many in each of the kernel's peaks, and
// in each half of a cycle, and that shows the sway to end. The budget doesn't count them.
const trial_steps = [2048, 8192, 32_768, 131_072]
const steps_per_stroke = 8.0

// A sway has died once it's below this share of the jump that began it.
const faint = 1e-8

// Coarse steps follow a sway if a cycle has this many, and they don't damp it by more than this
// power of e. The fine pass then keeps enough of it to disagree.
const steps_per_cycle = 4.0
const max_damping = 4.0

// The short pass is made again whenever the response has got this many times as steep.
const steepening = 1.25

// It lasts forever if it grows. What it adds to y may be kept for longer than it lasts.
data Sway { period: F64, lasts: F64, kept_for: F64 = 0.0 }

// Returns a slip for the first of the marks `start..end` at which a sway that the coarse steps
// don't follow is still going on, or has been kept. The fine pass has the values there.
pub fn find_slip(
  kernel: fn(F64) -> F64,
  response: fn(F64, F64) -> F64,
  fine: Pass,
  schedule: Schedule,
  start: Size,
  end: Size,
  options: Options,
) -> Slip? {
  (layer, mesh) = (try schedule.layer, schedule.mesh)
  if layer.is_convex { return none }

  var sway: Sway? = none, steepest = 0.0
  for at in max(start, 1)..end {
    step = schedule.marks[at]
    (leg, taken) = mesh.leg_into(step)
    asked = leg.asked_time(leg.reading(taken))
    slope = slope_at(y => response(asked, y), fine.values[2 * (leg.first + taken)])
    if steepening * steepest < slope.abs() < F64.infinity() {
      (sway, steepest) = (Sway.find(kernel, layer, slope, mesh.until, options), slope.abs())
    }

    found = sway else continue
    (began, time) = (leg.stretch.from else 0.0, mesh.time_at(step))
    if time - began > max(found.lasts, found.kept_for) { continue }

    length = min(time - began, found.lasts)
    longest = mesh.longest_step(began, began + length)
    if steps_per_cycle * longest > found.period
        or damping(longest, found.period, layer) * length > max_damping {
      return Slip { step: 2 * step, size: F64.infinity() }
    }
  }

  none
}

// About how fast a step of this duration damps a sway, by taking it for straight lines.
fn damping(duration: F64, period: F64, layer: Layer) -> F64 {
  (math.tau * duration / period).powi(2) / 12.0 / layer.age
}

// How y sways after a jump of 1 in the forcing, if the response has this slope. Returns none if it
// doesn't, or if it's too fast for any short pass to follow.
fn Sway.find(
  kernel: fn(F64) -> F64,
  layer: Layer,
  slope: F64,
  until: F64,
  options: Options,
) -> Sway? {
  span = min(layers * layer.age, until)
  error = options.kernel_accuracy * layer.magnitude
  var found: Sway? = none
  for steps in trial_steps {
    duration = span / F64(steps)
    stroke = steps_per_stroke * duration
    if not peaks.are_followed(kernel, 0.0, span, span, stroke, error) { continue }

    // Without an outline, the plan has the weights of all the ages.
    var memory = Memory.new(span, options.kernel_accuracy)
    memory.give_up_outline()
    plan = memory.plan(kernel, Size(steps)) catch _ { continue }
    leak = max(1.0 - slope * plan.weights.by_age.sum(), 0.0)
    var pass = Pass.start(_ => 1.0, (_, y) => slope * y, memory, plan, :alone)
    pass.finish(_ => 1.0, (_, y) => slope * y, memory)
    sway = try Sway.of(pass.values, duration, layer)
    if sway.period < 2.0 * stroke { continue }

    found = Sway { ..sway, kept_for: -faint.ln() * layer.age / leak }
    if sway.lasts.is_finite() { break }
  }

  found
}

// Half a cycle, which ends at this step.
data Stroke { step: Int, height: F64 }

// The values are `duration` apart. It's their moves that are watched, since they may sway about a
// steady rise.
fn Sway.of(values: [F64], duration: F64, layer: Layer) -> Sway? {
  var strokes = List<Stroke>(), last_turn = 0
  for step in 1..values.size - 2 {
    move = move_at(values, step)
    if (move > move_at(values, step - 1)) != (move >= move_at(values, step + 1)) { continue }

    height = (move - move_at(values, last_turn)).abs() * F64(step - last_turn) / math.tau
    if height > faint { strokes.push(Stroke { step, height }) }
    last_turn = step
  }

  [first, _, .., last] = strokes else return none
  period = 2.0 * F64(last.step - first.step) / F64(strokes.size - 1) * duration

  // If it's still going in the last quarter, it's taken to fade as it has since the one before,
  // less twice what these steps may have added to that.
  quarter = values.size / 4
  earlier = highest(strokes, 2 * quarter, 3 * quarter)
  latest = highest(strokes, 3 * quarter, values.size)
  if latest == 0.0 { return Sway { period, lasts: F64(last.step) * duration } }

  fading =
    (earlier / latest).ln() / (F64(quarter) * duration) - 2.0 * damping(duration, period, layer)
  further = if fading > 0.0 { (latest / faint).ln() / fading } else { F64.infinity() }
  Sway { period, lasts: F64(last.step) * duration + further }
}

fn move_at(values: [F64], step: Int) -> F64 { values[step + 1] - values[step] }

fn highest(strokes: [Stroke], from: Int, to: Int) -> F64 {
  strokes.filter(one => from <= one.step < to).map(one => one.height).max() else 0.0
}
