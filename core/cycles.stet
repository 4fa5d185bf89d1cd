// Finds the values for which two passes have both misread a cycle in the load, which is the forcing
// or the way that the response changes with time.
//
// One pass's steps are every other step of the next. So both can step over whole cycles, and take
// them for a constant, or can give each pulse of a train the same wrong width. That's why the load
// is looked at inside some of the steps. Once it has been seen to keep swinging there, each value
// is checked against a third pass, whose steps have nothing in common with theirs. Where that can't
// tell, because the steps don't follow the load, a witness is asked (witness.stet).
//
// Only the insides of steps are looked at, so a switch that's listed is never taken for a swing.
// Nothing that's decided about a value depends on a later time.

import ./doubt
import ./last_step { Recent }
import ./march { Pass }
import ./memory { Memory }
import ./mesh { Mesh, StepClock }
import ./options { Options }
import ./schedule { Schedule }
import ./slip { Slip }
import ./swing { Swing }
import ./witness { Witness }

// The coarse steps are cut into this many sections, unless those would be shorter than the least.
const sections = 100
const least_section = 4

// A load is cyclic once it has swung in this many steps. Fewer may be lone jumps or pulses.
const enough_swings = 8

// A swing has this many sections looked at closely, from its own on, since a pulse is easily
// missed.
const wary_sections = 5

// A swing is harmless if it would be within the tolerance though magnified this many times.
const magnification = 1000.0

// No ratio is farther from any fraction, so no round number of cycles fits two steps in this one.
const golden = (1.0 + 5.0.sqrt()) / 2.0

// Over a few steps, any pass can keep pace with a cycle by chance. So if the budget allows, the
// third pass's step is halved as if the fine pass had at least this many.
const ample_steps = 10_000

// Each leg that's cut has a prime number of steps in the third pass, which is at least this one.
const least_cut_steps = 61

// Adds a slip to the fine pass wherever a misread cycle puts a value beyond the tolerance. Both
// passes have the values at the marks numbered `start..end`.
pub fn find_slips(
  forcing: fn(F64) -> F64,
  kernel: fn(F64) -> F64,
  response: fn(F64, F64) -> F64,
  memory: Memory,
  coarse: Pass,
  edit fine: Pass,
  schedule: Schedule,
  start: Size,
  end: Size,
  options: Options,
) {
  require end <= schedule.marks.size

  claim march.continues(fine, old fine) and fine.values.size == old fine.values.size

  if start >= end { return }

  (mesh, marks) = (schedule.mesh.halved(), schedule.marks)
  var watch = Watch { section: max(schedule.mesh.clock.ticks.ceil_div(sections), least_section) }
  var third: Third? = none, witness = Witness.not_needed
  for at in 1..end {
    step = marks[at]
    watch.look_up_to(step, schedule.mesh, (low, high) => {
      likeliest = sharpest_parting(coarse.values[low..=high], fine.values[2 * low..=2 * high])
      swing_at(forcing, response, memory, fine, mesh, low + likeliest)
    })

    if at < start or not watch.is_cyclic { continue }

    allowed =
      doubt.slip_at(fine, 2 * step, options) else options.tolerance_at(fine.values[2 * step])
    if magnification * watch.largest <= allowed { continue }

    if third is none {
      third = Third.start(forcing, kernel, response, memory, mesh, options)
    }

    var gap: Gap? = none
    if edit third is some(other) { gap = other.gap_at(forcing, response, fine, mesh, 2 * step) }

    var size = F64.infinity()
    if gap is some(found) {
      size = found.size - found.unsure
      if size <= allowed
          and needs_witness(
            forcing,
            response,
            memory,
            fine,
            mesh,
            2 * step,
            found,
            watch.largest,
            allowed,
          ) {
        size = witness.error_at(
          forcing,
          kernel,
          response,
          memory,
          fine,
          mesh,
          2 * step,
          allowed,
          options,
        )
      }
    }

    if size <= allowed {
      size = left_over(forcing, kernel, response, fine, mesh, 2 * marks[at - 1], 2 * step)
    }

    // Each slip is at least twice the last, so there are never many.
    if size > allowed { fine.add_slip(Slip { step: 2 * step, size: 2.0 * size }) }
  }
}

// The third pass is this far from the fine one, give or take `unsure`.
data Gap { size: F64, unsure: F64 }

// Whether the third pass may have let a wrong value through at this fine step. It may if the load
// swings just before, unless the gap and the effect of one step's swing are both surely allowed.
// `largest` is the size of the largest swing so far.
fn needs_witness(
  forcing: fn(F64) -> F64,
  response: fn(F64, F64) -> F64,
  memory: Memory,
  fine: Pass,
  mesh: Mesh,
  step: Int,
  gap: Gap,
  largest: F64,
  allowed: F64,
) -> Bool {
  (leg, taken) = mesh.leg_into(step)
  recent = Recent.new(forcing, response, leg, taken, fine.values[leg.first + taken])
  gain = recent.gain(memory.newest_weight).abs()

  // A zigzag changes its bend by at least twice its height.
  is_close = max(gap.size, gap.unsure / 2.0) <= allowed

  // This spares faint noise a closer look. The swing may have been in either function.
  if is_close and gain * largest * max(recent.slope.abs(), 1.0 / memory.magnitude) <= allowed {
    return false
  }

  (end, duration) = ((leg.offset + taken) / 2, 2.0 * leg.duration())
  height = recent.swing_height(forcing, response, end, duration) else return false
  not (is_close and gain * height <= allowed)
}

// Every pass ends a leg at the same phase of a cycle, so they share what a brief memory makes of
// it. If this fine step comes very soon after that, its own steps are smooth, and no witness is
// asked. Returns the most that's left here from any leg that has ended since the last mark.
fn left_over(
  forcing: fn(F64) -> F64,
  kernel: fn(F64) -> F64,
  response: fn(F64, F64) -> F64,
  fine: Pass,
  mesh: Mesh,
  last_mark: Int,
  step: Int,
) -> F64 {
  var largest = 0.0
  for leg in mesh.legs_ending_between(last_mark, step) {
    (delay, duration) = (mesh.time_at(step) - leg.end, 2.0 * leg.duration())
    if delay > duration { continue }

    recent = Recent.new(forcing, response, leg, leg.steps, fine.values[leg.first + leg.steps])
    end = (leg.offset + leg.steps) / 2
    if recent.swing_height(forcing, response, end, duration) is none { continue }

    missed = recent.missed(forcing, kernel, response, leg.duration(), delay)
    largest = max(largest, (missed.whole - missed.lasting).abs())
  }

  largest
}

// What has been found in the first `seen` coarse steps, of which a section has `section`.
type Watch {
  section: Int,
  seen: Int = 0,
  swings: Int = 0,
  largest: F64 = 0.0,
  is_cyclic: Bool = false,

  // Sections that begin before this step are looked at closely.
  wary_until: Int = 0,
  legs_passed: Size = 0,
} where section >= 1

// Looks at each leg as if the run began there, since its load and its step may be unlike the last
// one's. Its first section is looked at closely, and in time for its first value.
fn Watch.look_up_to(edit self, goal: Int, mesh: Mesh, swing_among: fn(Int, Int) -> Swing) {
  for leg in mesh.legs[@legs_passed..] {
    if goal <= leg.first { break }

    (is_new, end) = (@seen <= leg.first, leg.first + leg.steps)
    if is_new {
      (@seen, @wary_until) = (leg.first, max(@wary_until, leg.first + 1))
    }

    // A leg that merely ends here does so for a later switch, which mustn't have a say.
    is_over = goal > end or (goal == end and (leg.ends_at_switch() or end == mesh.steps))
    is_switched = leg.first > 0 or (is_over and mesh.is_in_legs())
    @look_in_leg(min(goal, end), is_new or is_over, is_switched, swing_among)
    if not is_over { break }
    @legs_passed += 1
  }
}

// Looks at one step in each section up to `goal`, and at several if there's a swing nearby. Part of
// a section is left for later, unless `is_urgent`. `swing_among` looks at one of a range of steps.
fn Watch.look_in_leg(
  edit self,
  goal: Int,
  is_urgent: Bool,
  is_switched: Bool,
  swing_among: fn(Int, Int) -> Swing,
) {
  while goal - @seen >= if is_urgent { 1 } else { @section } {
    decreases goal - @seen

    (start, width) = (@seen, min(goal - @seen, @section))
    @seen += width
    if start >= @wary_until and swing_among(start, start + width).size == 0.0 { continue }

    parts = min(width, enough_swings)
    var swings = 0, corners = 0
    for part in 0..parts {
      found = swing_among(start + width * part / parts, start + width * (part + 1) / parts)
      if found.is_corner { corners += 1 } else if found.size > 0.0 { swings += 1 }
      @largest = max(@largest, found.size)
    }

    // Corners only count in a crowd, since any table of values has some. But a leg may have too
    // few steps for one, and a cycle can look like a corner by chance.
    crowd = if corners >= 3 or is_switched { swings + corners } else { swings }
    @swings += swings
    @is_cyclic = @is_cyclic or @swings >= enough_swings or 2 * crowd > parts
    if swings > 0 { @wary_until = start + wary_sections * @section }
  }
}

// The coarse step over which stretches of two passes begin to part most sharply, as they do at the
// edge of a pulse.
fn sharpest_parting(coarse: [F64], fine: [F64]) -> Int {
  require coarse.size >= 1, fine.size == 2 * coarse.size - 1

  var found = 0, sharpest = 0.0, last_change = 0.0, apart = fine[0] - coarse[0]
  for end in 1..coarse.size {
    next = fine[2 * end] - coarse[end]
    change = (next - apart).abs()
    if change - last_change > sharpest { (found, sharpest) = (end - 1, change - last_change) }
    (apart, last_change) = (next, change)
  }

  found
}

// The load's swing within this coarse step. Its size is how far it could move y, if it was kept up.
simd fn swing_at(
  forcing: fn(F64) -> F64,
  response: fn(F64, F64) -> F64,
  memory: Memory,
  fine: Pass,
  mesh: Mesh,
  step: Int,
) -> Swing {
  (leg, taken) = mesh.leg_into(2 * step + 1)
  (value, tick, duration) =
    (fine.values[2 * step + 1], (leg.offset + taken) / 2, 2.0 * leg.duration())
  in_forcing = swing.within(time => forcing(leg.asked_time(time)), tick, duration)
  in_response = swing.within(time => response(leg.asked_time(time), value), tick, duration)
  effect = in_response.size * memory.magnitude
  if effect > in_forcing.size { Swing { ..in_response, size: effect } } else { in_forcing }
}

// A pass whose step is `ratio` times the fine one's. It ends just short of the others.
type Third { ratio: F64, memory: Memory, mesh: Mesh, pass: Pass }

// Returns none if the kernel is refused at this step.
fn Third.start(
  forcing: fn(F64) -> F64,
  kernel: fn(F64) -> F64,
  response: fn(F64, F64) -> F64,
  memory: Memory,
  fine: Mesh,
  options: Options,
) -> Third? {
  require 1 <= fine.clock.ticks <= options.max_steps

  claim if result is some(third) { third.mesh.clock.ticks <= options.max_steps }

  var multiple = fine.clock.ticks
  while multiple < ample_steps and multiple <= options.max_steps / 2 { multiple *= 2 }

  steps = Size((F64(multiple) / golden).to_int_clamped(1, multiple))
  var own = memory.up_to(memory.until * min(golden * F64(steps) / F64(multiple), 1.0))
  mesh = witness.lay_out(fine, StepClock { span: own.until, ticks: steps }, least_cut_steps)
  pass = {
    plan = own.plan(kernel, steps)
    Pass.start_on(forcing, kernel, response, own, plan, mesh, :alone, options)
  } catch _ {
    return none
  }

  Third { ratio: golden * F64(fine.clock.ticks) / F64(multiple), memory: own, mesh, pass }
}

// How far it is from the fine pass, just before that one's step. Returns none if it stops sooner.
//
// The forcing is taken off, since it may swing between the steps. What's left of the fine pass is
// taken to be a parabola over its last two, give or take the change in its bend.
fn Third.gap_at(
  edit self,
  forcing: fn(F64) -> F64,
  response: fn(F64, F64) -> F64,
  fine: Pass,
  mesh: Mesh,
  step: Int,
) -> Gap? {
  (leg, taken) = mesh.leg_into(step)
  if not leg.is_equal or mesh.is_at_switch(step) {
    // Here the two have a time in common.
    common = @mesh.step_at(leg.end)
    @pass.reach(forcing, response, @memory, common)
    apart = (try @pass.values.get(common)) - fine.values[leg.first + taken]
    return Gap { size: apart.abs(), unsure: 0.0 }
  }

  tick = leg.offset + taken
  own_tick = (F64(tick) / @ratio).to_int_clamped(0, @mesh.clock.ticks)
  own_time = @mesh.clock.time_at(own_tick)
  own_step = @mesh.step_at(own_time)
  @pass.reach(forcing, response, @memory, own_step)
  own = (try @pass.values.get(own_step)) - forcing(leg.asked_time(own_time))

  [a, b, c, d] = [max(taken - 3, 0), taken - 2, taken - 1, taken].map(at => {
    fine.values[leg.first + at] - forcing(leg.asked_time(leg.reading(at)))
  }) else panic("there are four")

  (back, bend) = (F64(tick) - @ratio * F64(own_tick), d - 2.0 * c + b)
  expected = d - back * (d - c) + back * (back - 1.0) / 2.0 * bend
  unsure = (bend - if taken > 2 { c - 2.0 * b + a } else { 0.0 }).abs()
  size = (own - expected).abs()
  if (size - unsure).is_finite() { Gap { size, unsure } } else { none }
}
