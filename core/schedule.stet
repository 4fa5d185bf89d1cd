// Turns the caller's switches and readings into the steps of a pass, and marks the steps whose
// values are returned. Nothing that's laid out before a mark depends on a later switch or reading.

import ./breaks { Break }
import ./layer { Layer }
import ./mesh { Leg, Mesh, Stretch }
import ./options { Options }
import ./problem { Problem }
import ./weights { time_of }

// Times that are this close, relatively, are the same moment. It allows for their own rounding.
const same_moment = 1e-14 + 2.0 * F64.epsilon()

// The caller's functions are asked about times that are at least this far from a switch.
const clearance = same_moment + 2.0 * F64.epsilon()

// After a brief stretch, each leg ends this many times as long after it as the last one did. So
// many legs can cross the whole range of floats.
const grading = 4.0
const max_grades = 1100

// A first pass with more equal steps has fewer halvings left in the budget. So a leg that's cut
// begins with a step for each this many of them, within limits. One would be too few, since an
// S-shaped ramp has its midpoint on a straight line.
const steps_per_cut_step = 400
const min_cut_steps = 2
const max_cut_steps = 64

// A reading has this for its mark until it's been given one.
const unmarked = -1

pub type Schedule {
  pub readonly mesh: Mesh,

  // The steps of the returned times, the readings and both sides of each switch, in order.
  pub readonly marks: List<Int>,

  // The number of each returned time's mark.
  pub readonly returned: List<Int>,
  pub readonly switches: List<Marked> = [],

  // The number of each reading's mark, in the caller's order.
  pub readonly readings: List<Int> = [],

  // The kernel has one if its memory is briefer than the first step.
  pub readonly layer: Layer? = none,

  // The run has no switch, and its start has extra steps for a layer that would be kept.
  pub readonly has_cut_start: Bool = false,
}
  claim every step in @marks { step >= 0 }
  claim @marks.is_sorted()

  // No value is compared that the caller won't see.
  claim @marks.size >= 1
    and every number in 0..@marks.size { is_shown(number, @returned, @switches, @readings) }

// A switch, and the numbers of its marks.
pub data Marked { time: F64, before: Int, after: Int }

pub spec fn is_shown(number: Int, returned: [Int], switches: [Marked], readings: [Int]) -> Bool {
  any one in returned { one == number }
    or any one in switches { one.before == number or one.after == number }
    or any one in readings { one == number }
}

// Its last mark is its last step. If no switch or reading was listed and its start isn't cut, then
// it has just the equal steps. The returned times are its only marks, and divide those equally.
pub spec fn Schedule.is_for(self, options: Options) -> Bool {
  @ends_at_mark()
    and @readings.size == options.readings.size
    and (not options.switches.is_empty()
      or not options.readings.is_empty()
      or @has_cut_start
      or @is_plain(options.intervals))
}

spec fn Schedule.ends_at_mark(self) -> Bool { @marks[@marks.size - 1] == @mesh.steps }

spec fn Schedule.is_plain(self, intervals: Int) -> Bool {
  @switches.is_empty()
    and @mesh.steps == @mesh.clock.ticks
    and @marks.size == intervals + 1
    and @returned.size == intervals + 1
    and every at, step in @marks { @returned[at] == at and step * intervals == at * @mesh.steps }
}

// A reading may be at any time in the run, or at the same moment as its end.
pub fn check_readings(readings: [F64], until: F64) fails Problem {
  claim succeeds or fails :out_of_range("readings")
  claim if any time in readings { time < 0.0 or not time.is_finite() } { fails }
  claim if until.is_finite() and every time in readings { 0.0 <= time <= until } { succeeds }

  if not readings.all(time => 0.0 <= time < F64.infinity() and is_no_later(time, until)) {
    fail :out_of_range("readings")
  }
}

// The first pass has this many equal steps, with a whole number in each interval. `breaks` and
// `layer` are the kernel's, and `is_kept` says whether a layer that began at some time would be
// kept.
pub fn Schedule.new(
  kernel: fn(F64) -> F64,
  times: [F64],
  readings: [F64],
  until: F64,
  steps: Size,
  intervals: Int,
  breaks: [Break],
  layer: Layer?,
  is_kept: fn(F64) -> Bool,
) -> Schedule {
  require 1 <= intervals <= steps, steps % intervals == 0

  claim result.mesh.clock.ticks == steps and result.ends_at_mark()
  claim result.readings.size == readings.size and identical(result.layer, layer)
  claim if result.has_cut_start { layer is not none }
  claim if times.is_empty() and readings.is_empty() and not result.has_cut_start {
    result.is_plain(intervals)
  }

  stride = steps / intervals
  instants = instants_among(times).filter(instant => instant.is_by(until))
  has_cut_start = instants.is_empty() and layer is not none and is_kept(0.0)
  if readings.is_empty() and (times.is_empty() or instants.is_empty()) and not has_cut_start {
    return Schedule {
      mesh: Mesh.plain(until, steps),
      marks: List.filled_by(intervals + 1, at => at * stride),
      returned: List.filled_by(intervals + 1, at => at),
      layer,
    }
  }

  places = readings.map(time => place_of(time, instants, until, intervals))
  var walk = Walk {
    schedule: Schedule {
      mesh: Mesh.empty(until, steps),
      marks: [0],
      returned: [0],
      readings: List.filled(readings.size, unmarked),
      layer,
      has_cut_start,
    },
    stride,
    stops: List
      .filled_by(readings.size, number => Stop { time: readings[number], number })
      .filter(stop => places[stop.number] is :elsewhere)
      .sorted_by(stop => -stop.time),
    echoes: echoes_of(instants, breaks, until, time_of(1, steps, until)),
  }

  var last: Instant? = none
  for instant in instants {
    if walk.here.step == steps { break }

    if instant.first > 0.0 {
      walk.cross(kernel, is_kept, between(last, instant, until), instant)
    }

    walk.schedule.mark_switch(
      min(instant.first, until),
      instant.first > 0.0 and walk.here.step < steps,
    )
    last = instant
  }

  if walk.here.step < steps {
    walk.cross(kernel, is_kept, between(last, none, until), Instant.at(until))
  }

  walk.schedule.share_marks(places)
  if walk.schedule.marks.last() != walk.schedule.mesh.steps { panic("the end is a returned time") }
  walk.schedule
}

// Makes it the schedule of the next pass.
pub fn Schedule.halve(edit self) {
  claim @mesh.steps == 2 * old @mesh.steps and @mesh.clock.ticks == 2 * old @mesh.clock.ticks
  claim @marks.size == old @marks.size and every at, step in @marks { step == 2 * (old @marks)[at] }
  claim identical(@returned, old @returned) and identical(@switches, old @switches)
  claim identical(@readings, old @readings) and identical(@layer, old @layer)
  claim @has_cut_start == old @has_cut_start
  claim every intervals: Int {
    if (old self).is_plain(intervals) { @is_plain(intervals) }
  }

  @mesh = @mesh.halved()
  @marks = @marks.map(step => 2 * step)
}

fn Schedule.mark_returned(edit self, step: Size) {
  require step >= @marks[@marks.size - 1]

  @returned.push(@marks.size)
  @marks.push(step)
}

// Marks a switch at the end of the last leg, which may be a returned time already.
fn Schedule.mark_switch(edit self, time: F64, has_two_sides: Bool) {
  require @mesh.steps >= @marks[@marks.size - 1]

  if @marks.last() != @mesh.steps { @marks.push(@mesh.steps) }
  before = @marks.size - 1
  if has_two_sides { @marks.push(@mesh.steps + 1) }
  @switches.push(Marked { time, before, after: @marks.size - 1 })
}

// Marks a reading at the end of the last leg, which may be another reading's already.
fn Schedule.mark_reading(edit self, number: Size) {
  require @mesh.steps >= @marks[@marks.size - 1], @readings[number] == unmarked

  if @marks.last() != @mesh.steps { @marks.push(@mesh.steps) }
  @readings[number] = @marks.size - 1
}

// Gives each reading that's at a returned time or a switch the mark that's there.
fn Schedule.share_marks(edit self, places: [Place]) {
  for number, edit mark in @readings {
    if mark != unmarked { continue }

    mark = match places[number] {
      :returned(at) => @returned[at]
      :switch(at) => @switches[at].before
      :elsewhere => panic("the walk stopped there")
    }
  }
}

// A reading may be the same moment as the returned time or the switch with some number.
type Place = returned(Int) | switch(Int) | elsewhere

fn place_of(time: F64, instants: [Instant], until: F64, intervals: Int) -> Place {
  nearest = (time / until * F64(intervals)).round().to_int_clamped(0, intervals)
  if Instant.at(time).is_at(time_of(nearest, intervals, until)) { return :returned(nearest) }

  next = instants.partition_point(instant => not is_no_later(time, instant.last))
  if instants.get(next) is some(instant) and instant.is_at(time) {
    :switch(next)
  } else {
    :elsewhere
  }
}

// A run of listed times, each of which is the same moment as the next.
data Instant { first: F64, last: F64 }

fn Instant.at(time: F64) -> Instant { Instant { first: time, last: time } }

fn instants_among(times: [F64]) -> List<Instant> {
  var instants = List<Instant>()
  for time in times.map(listed => listed.abs()).sorted() {
    if edit instants.last() is some(latest) and is_no_later(time, latest.last) {
      latest.last = time
    } else {
      instants.push(Instant.at(time))
    }
  }

  instants
}

fn is_no_later(time: F64, other: F64) -> Bool { time - other <= same_moment * time }
fn Instant.is_by(self, time: F64) -> Bool { is_no_later(@first, time) }
fn Instant.is_at(self, time: F64) -> Bool { @is_by(time) and is_no_later(time, @last) }

fn between(from: Instant?, to: Instant?, until: F64) -> Stretch {
  low = from.map(one => one.last + max(clearance * one.last, F64.smallest_normal())) else 0.0
  high = to.map(one => one.first - max(clearance * one.first, F64.smallest_normal())) else until
  stretch = Stretch { from: from?.first, to: to?.first, low, high }
  if low <= high { return stretch }

  // No time is clear of both ends, so the middle stands for all of it.
  middle = min(((from?.last else 0.0) + (to?.first else until)) / 2.0, until)
  Stretch { ..stretch, low: middle, high: middle }
}

// The times at which the kernel's breaks bring back both ends of each stretch that ends at a
// switch, from the latest on. A corner only matters after a stretch that's briefer than a step.
fn echoes_of(instants: [Instant], breaks: [Break], until: F64, step: F64) -> List<F64> {
  var echoes = List<F64>(), start = 0.0
  for instant in instants {
    end = instant.first
    for one in breaks {
      if not (one.is_jump or end - start < step) { continue }

      echoes.push(end + one.age)
      if start + one.age > end { echoes.push(start + one.age) }
    }

    start = end
  }

  // One that took the place of the last step's end would leave no room for a switch there.
  echoes.filter(time => time < until - 4.0 * clearance * until).sorted_by(time => -time)
}

// A time, which is at the end of this many equal steps or else inside the next.
data Point { time: F64, step: Size, is_inside: Bool = false }

// A reading that needs a leg to end at its time, and its number in the caller's list.
data Stop { time: F64, number: Size }

// The schedule as far as `here`. Every `stride`th equal step ends at a returned time.
type Walk {
  schedule: Schedule,
  stride: Int,

  // Those that are still to come, with the earliest last.
  stops: List<Stop>,
  echoes: List<F64>,
  here: Point = Point { time: 0.0, step: 0 },

  // How long the last stretch lasted.
  last_length: F64 = F64.infinity(),
}

fn Walk.point_after(self, step: Size) -> Point {
  Point { time: time_of(step, @schedule.mesh.clock.ticks, @schedule.mesh.clock.span), step }
}

// A point keeps the time that was listed, so that a brief pulse keeps its width.
fn Walk.point_at(self, instant: Instant) -> Point {
  (time, steps) = (instant.first, @schedule.mesh.clock.ticks)
  nearest = @point_after(
    Size((time / @schedule.mesh.clock.span * F64(steps)).round().to_int_clamped(0, steps))
  )
  if nearest.step <= @here.step { return Point { time, step: @here.step, is_inside: true } }
  if instant.is_at(nearest.time) { return Point { ..nearest, time } }
  Point { time, step: nearest.step - Int(time < nearest.time), is_inside: true }
}

// Lays out a stretch, from here to its end.
//
// After a brief pulse, y follows the kernel's shape. If that falls steeply over the first step, as
// it does from a singularity, then the legs begin on the scale of the pulse and grow from there.
// They do the same from well inside a layer that would be kept.
fn Walk.cross(
  edit self,
  kernel: fn(F64) -> F64,
  is_kept: fn(F64) -> Bool,
  stretch: Stretch,
  end: Instant,
) {
  (start, step) = (copy @here.time, @point_after(1).time)
  var kept_from = F64.infinity()
  if @schedule.layer is some(layer) and is_kept(stretch.low) {
    kept_from = layer.age / (grading * grading)
  }

  var age = min(@last_length, kept_from)
  for _ in 0..max_grades {
    age *= grading
    cut = Instant.at(start + age)
    if not (age < step) or end.is_by(cut.first) { break }
    if age > kept_from or kernel(age).abs() > 1.1 * kernel(step).abs() { @echo_up_to(cut, stretch) }
  }

  @echo_up_to(end, stretch)
  @last_length = end.first - start
}

// Goes to this instant, and ends a leg at each echo on the way.
fn Walk.echo_up_to(edit self, end: Instant, stretch: Stretch) {
  while @echoes.last() is some(time) and not end.is_by(time) {
    decreases @echoes.size

    echo = Instant.at(time)
    _ = @echoes.pop()
    if echo.first > stretch.low and not echo.is_by(@here.time) { @read_up_to(echo, stretch) }
  }

  @read_up_to(end, stretch)
}

// Goes to this instant, and stops for each reading on the way.
fn Walk.read_up_to(edit self, end: Instant, stretch: Stretch) {
  while @stops.last() is some(stop) and stop.time <= end.first {
    decreases @stops.size

    @go_to(@point_at(Instant.at(stop.time)), stretch)
    @schedule.mark_reading(stop.number)
    _ = @stops.pop()
  }

  @go_to(@point_at(end), stretch)
}

fn Walk.go_to(edit self, goal: Point, stretch: Stretch) {
  if goal.time == @here.time { return }
  if @here.is_inside and @here.step < goal.step { @add_leg(@toward(goal, @here.step + 1), stretch) }
  if @here.step < goal.step { @add_leg(@toward(goal, goal.step), stretch) }
  if goal.is_inside { @add_leg(goal, stretch) }
}

// The end of this step, which may be the goal itself.
fn Walk.toward(self, goal: Point, step: Size) -> Point {
  if step == goal.step and not goal.is_inside { goal } else { @point_after(step) }
}

fn Walk.add_leg(edit self, end: Point, stretch: Stretch) {
  // A lone equal step is cut too, unless it's a later switch that ends it at a returned time.
  is_lone = end.step == @here.step + 1 and (stretch.to == end.time or end.step % @stride != 0)
  if @here.is_inside or end.is_inside or is_lone {
    steps = (@schedule.mesh.clock.ticks / steps_per_cut_step).clamp(min_cut_steps, max_cut_steps)
    @schedule.mesh.add(Leg.cut(@here.time, end.time, stretch, Size(steps)))
  } else {
    @schedule.mesh.add(
      @schedule.mesh.equal_leg(@here.time, end.time, stretch, @here.step, end.step)
    )
  }

  for interval in @here.step / @stride + 1..=end.step / @stride {
    @schedule.mark_returned(@schedule.mesh.steps - (end.step - interval * @stride))
  }

  @here = end
}
