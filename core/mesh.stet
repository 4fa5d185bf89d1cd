// Lays out the steps of one pass.
//
// A pass goes in legs. Most take the equal steps. But where a switch or a reading falls inside a
// step of the first pass, each part of that step is a leg, and is halved along with the others.
// Otherwise two passes could share a step between two close switches, and agree on its error.
//
// The steps are numbered through all the legs. At a switch, a few more steps take no time, and hold
// the value just after it. So that value is compared and settled like any other.

import ./weights { time_of }

// The time between two switches, if it has one at each end. The caller's functions are only asked
// about the times from `low` to `high`, which are clear of both.
pub data Stretch { from: F64? = none, to: F64? = none, low: F64, high: F64 }

// A clock that begins at `origin`, and ticks `ticks` times in `span`.
pub data StepClock { origin: F64 = 0.0, span: F64, ticks: Size }

pub fn StepClock.time_at(self, tick: Int) -> F64 { @origin + time_of(tick, @ticks, @span) }
fn StepClock.tick_at(self, place: F64) -> Size { Size(place.to_int_clamped(0, @ticks)) }

pub data Leg {
  start: F64,
  end: F64,
  stretch: Stretch,

  // Its steps are the ticks that follow the first `offset`.
  clock: StepClock,
  offset: Size = 0,
  steps: Size,
  is_equal: Bool,

  // It begins at the step with this number, after `pause` steps that take no time.
  first: Size = 0,
  pause: Size = 0,
}

pub fn Leg.cut(start: F64, end: F64, stretch: Stretch, steps: Size) -> Leg {
  clock = StepClock { origin: start, span: end - start, ticks: steps }
  Leg { start, end, stretch, clock, steps, is_equal: false }
}

pub fn Leg.begins_at_switch(self) -> Bool { @stretch.from == @start }
pub fn Leg.ends_at_switch(self) -> Bool { @stretch.to == @end }
pub fn Leg.duration(self) -> F64 { time_of(1, @clock.ticks, @clock.span) }

// What its clock reads after this many of its steps.
pub inline fn Leg.reading(self, steps: Int) -> F64 {
  time_of(@offset + steps, @clock.ticks, @clock.span)
}

// The time to ask the caller's functions about, when its clock reads this.
pub inline fn Leg.asked_time(self, reading: F64) -> F64 {
  min(max(@clock.origin + reading, @stretch.low), @stretch.high)
}

pub type Mesh {
  pub readonly until: F64,

  // The equal steps are the ticks of this.
  pub readonly clock: StepClock,
  pub readonly legs: List<Leg> = [],
  pub readonly steps: Size = 0,

  // Every leg and every pause has a multiple of this many steps.
  pub readonly scale: Size = 1,
}
  // Each step belongs to exactly one leg, or to the pause before it.
  claim every at, leg in @legs {
    leg.first + leg.steps <= @steps
      and if at == 0 {
        leg.first == 0
      } else {
        leg.first == @legs[at - 1].first + @legs[at - 1].steps + leg.pause
      }
  }

  claim @steps == if @legs.last() is some(leg) { leg.first + leg.steps } else { 0 }

pub fn Mesh.empty(until: F64, equal_steps: Size) -> Mesh {
  Mesh { until, clock: StepClock { span: until, ticks: equal_steps } }
}

pub fn Mesh.plain(until: F64, steps: Size) -> Mesh {
  claim result.steps == steps and result.clock.ticks == steps

  var mesh = Mesh.empty(until, steps)
  mesh.add(mesh.equal_leg(0.0, until, Stretch { low: 0.0, high: until }, 0, steps))
  mesh
}

// A leg that takes the equal steps `from..to`.
pub fn Mesh.equal_leg(self, start: F64, end: F64, stretch: Stretch, from: Size, to: Size) -> Leg {
  Leg { start, end, stretch, clock: @clock, offset: from, steps: to - from, is_equal: true }
}

// A switch at time zero has only one side, so it needs no pause.
pub fn Mesh.add(edit self, leg: Leg) {
  pause = if leg.begins_at_switch() and not @legs.is_empty() { @scale } else { 0 }
  @legs.push(Leg { ..leg, first: @steps + pause, pause })
  @steps += pause + leg.steps
}

// Otherwise it's plain, with equal steps throughout and no switch at either end.
pub fn Mesh.is_in_legs(self) -> Bool {
  @legs.size > 1 or @legs[0].stretch.from is not none or @legs[0].stretch.to is not none
}

pub fn Mesh.halved(self) -> Mesh {
  claim result.steps == 2 * @steps and result.clock.ticks == 2 * @clock.ticks

  legs = @legs.map(leg => Leg {
    ..leg,
    clock: StepClock { ..leg.clock, ticks: 2 * leg.clock.ticks },
    offset: 2 * leg.offset,
    steps: 2 * leg.steps,
    first: 2 * leg.first,
    pause: 2 * leg.pause,
  })

  Mesh {
    until: @until,
    clock: StepClock { ..@clock, ticks: 2 * @clock.ticks },
    legs,
    steps: 2 * @steps,
    scale: 2 * @scale,
  }
}

// The same legs among other equal steps, which are the ticks of `clock`. Each leg that's cut
// takes `cut_steps`. Where an equal leg no longer begins or ends on a tick, one step is cut off it.
pub fn Mesh.on_clock(self, clock: StepClock, cut_steps: Size) -> Mesh {
  claim result.clock.ticks == clock.ticks

  if not @is_in_legs() { return Mesh.plain(clock.span, clock.ticks) }

  var mesh = Mesh { until: @until, clock }
  for leg in @legs {
    if not leg.is_equal {
      mesh.add(Leg.cut(leg.start, leg.end, leg.stretch, cut_steps))
      continue
    }

    (start, end) = (@place_on(clock, leg.offset), @place_on(clock, leg.offset + leg.steps))
    (from, to) = (clock.tick_at(start.ceil()), clock.tick_at(end.floor()))
    first = if F64(from) == start {
      leg.start
    } else {
      clock.time_at(from).clamp(leg.start, leg.end)
    }

    last = if F64(to) == end { leg.end } else { clock.time_at(to).clamp(first, leg.end) }
    if leg.start < first { mesh.add(Leg.cut(leg.start, first, leg.stretch, 1)) }
    if from < to { mesh.add(mesh.equal_leg(first, last, leg.stretch, from, to)) }
    if last < leg.end { mesh.add(Leg.cut(last, leg.end, leg.stretch, 1)) }
  }

  mesh
}

// How many ticks of another clock it takes to reach this equal step.
fn Mesh.place_on(self, other: StepClock, step: Int) -> F64 {
  F64(step) * F64(other.ticks) / F64(@clock.ticks) * (@clock.span / other.span)
}

// The step that's nearest to this time. At a switch, it's the one before the pause.
pub fn Mesh.step_at(self, time: F64) -> Int {
  leg = @legs[min(@legs.partition_point(leg => leg.end < time), @legs.size - 1)]
  if time >= leg.end { return leg.first + leg.steps }

  place = (time - leg.clock.origin) / leg.clock.span * F64(leg.clock.ticks)
  leg.first + (leg.clock.tick_at(place.round()) - leg.offset).clamp(0, leg.steps)
}

// Whether this step is on either side of a switch that comes after time zero.
pub fn Mesh.is_at_switch(self, step: Int) -> Bool {
  (leg, taken) = @leg_into(step)
  taken == leg.steps and leg.ends_at_switch()
}

// The last leg that has begun before this step, and how many of its own steps lead up to it. After
// a switch, that's the leg that ended there.
pub fn Mesh.leg_into(self, step: Int) -> (Leg, Int) {
  leg = @legs[max(@legs.partition_point(leg => leg.first < step) - 1, 0)]
  (leg, min(step - leg.first, leg.steps))
}

// The legs that end after one step and before another.
pub fn Mesh.legs_ending_between(self, after: Int, before: Int) -> [Leg] {
  first = @legs.partition_point(leg => leg.first + leg.steps <= after)
  @legs[first..][..@legs[first..].partition_point(leg => leg.first + leg.steps < before)]
}

// The longest step of the legs that are under way between two times.
pub fn Mesh.longest_step(self, from: F64, to: F64) -> F64 {
  var longest = 0.0
  for leg in @legs[@legs.partition_point(one => one.end <= from)..] {
    if leg.start >= to { break }
    longest = max(longest, leg.duration())
  }

  longest
}

pub fn Mesh.time_at(self, step: Int) -> F64 {
  (leg, taken) = @leg_into(step)
  if taken == leg.steps { leg.end } else { leg.clock.time_at(leg.offset + taken) }
}
