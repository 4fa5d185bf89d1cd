// Finds the steps that overshot, and may have landed beside the wrong resting state.
//
// A step takes the response to be a straight line from its last value. If it really dies away early
// in the step, as after a stiff start, then y is carried too far. Usually it swings back. But if it
// was carried over a barrier, it comes to rest on the other side, and a pass with half the step can
// do just the same. So their agreement means nothing from there on. It may also be thrown to where
// it runs away, or out of the response's domain, and then the pass's stopping means nothing either.
//
// An overshoot begins with a jolt, so the jolts that begin a layer are looked for here too.

import ./leap { slope_at }
import ./slip { Slip }
import ./step { Step, move_parts }
import ./weights { Weights, time_of }

// A step can only overshoot if the response's change takes back at least this share of its move.
const least_stiffness = 0.125

// A narrow barrier is looked for down to this many halvings of the move, or until the response is
// straight to within this share of its fall.
const halvings = 20
const least_bend = 1e-6

// A push that recovers by less than this share of itself, or of the way, is only drift or noise.
const least_recovery = 0.01

// Moves below this share of the value are rounding.
const least_move = 1e-12

// A step that's this many times as long ends where the response is zero, if it ever is.
const endless = 1e30

// A first step that throws y onto the edge may be held there, and stop any of this many steps.
const aftermath = 8

// A step keeps a layer if it passes on the last value, and nothing older, to within this share.
const keeping_margin = 0.125

// This many steps are looked at from each jolt on, since one long move can be much like the last.
const wary_steps = 3

// Steps are screened this many at a time, side by side.
const screen_size = 64

// How much the responses at a step's end and at its start count, over that step alone. `older` is
// how much the one at its start counts over the step before.
pub data Ends { latest: F64, earlier: F64, older: F64 }

pub fn Ends.of(weights: Weights) -> Ends {
  earlier = weights.first[0]
  Ends { latest: weights.by_age[0], earlier, older: (weights.by_age.get(1) else earlier) - earlier }
}

// Adds the overshoots among a pass's values from `start` on. Each that's added is at least twice
// the last, so there are never many. Whether a step is added doesn't depend on any later one.
// If the values are one leg's, the pass has `offset` steps before them, in which y was last moving
// by `lead` in one of these steps. If it `has_stopped`, the step with no value is looked at too.
pub fn Ends.find_overshoots(
  self,
  response: fn(F64, F64) -> F64,
  values: [F64],
  start: Size,
  steps: Int,
  until: F64,
  has_stopped: Bool,
  edit found: List<Slip>,
  offset: Int = 0,
  lead: F64 = 0.0,
) {
  require start >= 1

  claim slip.begin_with(found, old found)

  for first in start..values.size by screen_size {
    end = min(first + screen_size, values.size)
    if first >= wary_steps + 1 and not has_jolt(values[first - wary_steps - 1..end]) { continue }

    for step in first..end {
      (before, value) = (values[step - 1], values[step])
      largest = found.last()?.size else 0.0
      if not (follows_jolt(values, step) and (value - before).abs() > largest) { continue }

      time = time_of(step, steps, until)
      change = ((value - before) - if step == 1 { lead } else { before - values[step - 2] }).abs()
      if change > largest and @keeps_layers(slope_at(y => response(time, y), value)) {
        found.push(Slip { step: offset + step, size: 2.0 * change })
        continue
      }

      earlier_response = response(time_of(step - 1, steps, until), before)
      size = @barrier_crossed(y => response(time, y), earlier_response, before, value) else continue
      if size > largest {
        is_thrown = @throw(response, values, step, steps, until) is not none
        found.push(Slip { step: offset + step, size: 2.0 * size, is_thrown })
      }
    }
  }

  if not has_stopped { return }

  for step in [1, values.size] {
    if step == 1 and values.size > aftermath { continue }
    size = @throw(response, values, step, steps, until) else continue

    // The stop may be due to later forcing, so it mustn't cast doubt on a value.
    found.push(Slip { step: offset + values.size, size, is_thrown: true })
  }
}

// How far the earlier response alone would take y in this step, if that's past a state where the
// response is zero. There's none on the way to a real blow-up, unless it swings (runaway.stet).
fn Ends.throw(
  self,
  response: fn(F64, F64) -> F64,
  values: [F64],
  step: Int,
  steps: Int,
  until: F64,
) -> F64? {
  (time, before, weight) = (time_of(step, steps, until), values[step - 1], @latest + @earlier)
  move = weight * response(time_of(step - 1, steps, until), before)
  rest = try Step { known: before, weight: endless * weight }.solve(y => response(time, y), before)
  way = rest.value - before

  // A state at the edge of the domain only counts at a start. Later, y may really be driven over
  // it.
  is_inside = response(time, rest.value + way / F64(move_parts)).is_finite()
  if 0.0 < way / move <= 1.0 and (is_inside or step == 1) { move.abs() } else { none }
}

// Whether the whole memory lies within the step, and a response with this slope feeds it all back.
// Then a jolt that wasn't listed starts a layer (layer.stet), which has no legs of its own.
fn Ends.keeps_layers(self, slope: F64) -> Bool {
  @older.abs() <= keeping_margin * @earlier.abs()
    and (slope * @earlier / (1.0 - slope * @latest) - 1.0).abs() <= keeping_margin
}

fn follows_jolt(values: [F64], step: Int) -> Bool {
  for at in max(step + 1 - wary_steps, 1)..=step {
    if is_jolt(values[max(at - 2, 0)], values[at - 1], values[at]) { return true }
  }

  false
}

// Whether the last move is far from the one before, which it isn't where the step is short enough.
inline fn is_jolt(first: F64, second: F64, third: F64) -> Bool {
  move = third - second
  (2.0 * (move - (second - first)).abs() > move.abs())
    & (move.abs() > least_move * third.abs() + F64.smallest_normal())
}

simd fn has_jolt(values: [F64]) -> Bool {
  require values.size >= 2

  var has_one = false
  for at in 0..values.size - 2 {
    has_one = has_one | is_jolt(values[at], values[at + 1], values[at + 2])
  }

  has_one
}

// Returns the width of a barrier that the step crossed after passing its resting place.
fn Ends.barrier_crossed(
  self,
  response: fn(F64) -> F64,
  earlier_response: F64,
  before: F64,
  value: F64,
) -> F64? {
  (move, latest_response) = (value - before, response(value))

  // A barrier before the resting place is one that the solution really crosses. That place is found
  // by a step that has its latest response throughout, which is less accurate but can't overshoot.
  damped = Step {
    known: value - @latest * latest_response - @earlier * earlier_response,
    weight: @latest + @earlier,
  }

  if wide_barrier(response, damped, before, value) is some(width) { return width }
  if not (@latest * (response(before) - latest_response) / move >= least_stiffness) { return none }

  onward = @latest * 1.0.copysign(move)
  if narrow_barrier(y => onward * response(y), before, value) is none { return none }

  rest = try damped.solve(response, before, move.abs() / 1024.0)
  if not ((value - rest.value) / move > 0.0) { return none }
  narrow_barrier(y => onward * response(y), rest.value, value)
}

// Returns the width of the parts of a move over which the onward push recovers, after the damped
// step would have stopped. The ends of the move can't show that, since beyond a barrier the push
// may be as strong as ever.
simd fn wide_barrier(response: fn(F64) -> F64, damped: Step, from: F64, to: F64) -> F64? {
  part = (to - from) / F64(move_parts)
  var drives = [0.0; move_parts + 1]
  for at in 0..=move_parts {
    drives[at] = drive_at(response, damped, from + F64(at) * part, part)
  }

  var has_stopped = false, least_rise = F64.infinity(), width = 0.0
  for at in 0..move_parts {
    (drive, rise) = (drives[at], drives[at + 1] - drives[at] + part.abs())

    // If it would set y moving again, it's a barrier. So is one that turns onward after a fall,
    // since a lasting memory holds y wherever it has got to.
    is_onward = drives[at + 1] + F64(at + 1) * part.abs() > 0.0
    is_barrier = drive > 0.0 or (is_onward and rise - least_rise >= least_stiffness * part.abs())
    if has_stopped and rise > least_recovery * part.abs() and is_barrier { width += part.abs() }
    if rise < least_rise { least_rise = rise }

    is_dip = at > 0 and drive < drives[at - 1] and drive <= drives[at + 1]
    has_stopped = has_stopped
      or drive <= 0.0
      or (is_dip
        and dips_to_zero(y => drive_at(response, damped, y, part), from + F64(at) * part, part))
  }

  if width > 0.0 { width } else { none }
}

// How much farther a step would take y from this value, in the direction of `move`.
inline fn drive_at(response: fn(F64) -> F64, step: Step, value: F64, move: F64) -> F64 {
  1.0.copysign(move) * (step.known + step.weight * response(value) - value)
}

// Closes in on the bottom of a dip, which is within `radius` of the middle.
fn dips_to_zero(drive: fn(F64) -> F64, middle: F64, radius: F64) -> Bool {
  var bottom = middle, lowest = drive(middle), reach = radius
  for _ in 0..halvings {
    reach /= 2.0
    for place in [bottom - reach, bottom + reach] {
      found = drive(place)
      if found < lowest { (bottom, lowest) = (place, found) }
    }
  }

  lowest <= 0.0
}

// Returns the width of a stretch between `from` and `to` over which the onward push grows. It may
// be far narrower than the whole way, so the search closes in on the half where the push falls
// least.
fn narrow_barrier(push: fn(F64) -> F64, from: F64, to: F64) -> F64? {
  var start = from, quarter = (to - from) / 4.0
  var (first, middle, last) = (push(from), push(from + 2.0 * quarter), push(to))
  for _ in 0..halvings {
    pushes = [first, push(start + quarter), middle, push(start + 3.0 * quarter), last]
    var is_straight = true, flattest = 0
    for at in 0..4 {
      rise = pushes[at + 1] - pushes[at]
      if rise > least_recovery * pushes[at].abs() { return quarter.abs() }
      is_straight =
        is_straight and (4.0 * rise - (last - first)).abs() <= least_bend * (last - first).abs()
      if at < 3 and pushes[at + 2] - pushes[at] > pushes[flattest + 2] - pushes[flattest] {
        flattest = at
      }
    }

    if is_straight { break }
    (first, middle, last) = (pushes[flattest], pushes[flattest + 1], pushes[flattest + 2])
    start += F64(flattest) * quarter
    quarter /= 2.0
  }

  none
}
