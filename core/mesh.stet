// Lays out the steps of one pass.
//
// A pass goes in legs. Most take the equal steps. But where a switch falls inside a step of the
// first pass, each part of that step is a leg, and is halved along with the others. Otherwise two
// passes could share a step between two close switches, and agree on its error.
//
// The steps are numbered through all the legs. At a switch, a few more steps take no time, and hold
// the value just after it. So that value is compared and settled like any other.

import ./weights { time_of }

// The time between two switches, if it has one at each end. The caller's functions are only asked
// about the times from `low` to `high`, which are clear of both.
pub data Stretch { from: F64? = none, to: F64? = none, low: F64, high: F64 }

// A clock that begins at `origin`, and ticks `ticks` times in `span`.
pub data StepClock { origin: F64 = 0.0, span: F64, ticks: Size }

pub data Leg {
  start: F64,
  end: F64,
  stretch: Stretch,

  // Its steps are the ticks that follow the first `offset`.
  clock: StepClock,
  offset: Size = 0,
  steps: Size,
  is_equal: Bool,

  // It begins at the step with this number, after `pause` steps that take no time.
  first: Size = 0,
  pause: Size = 0,
}

pub fn Leg.cut(start: F64, end: F64, stretch: Stretch, steps: Size) -> Leg {
  clock = StepClock { origin: start, span: end - start, ticks: steps }
  Leg { start, end, stretch, clock, steps, is_equal: false }
}

pub fn Leg.begins_at_switch(self) -> Bool { @stretch.from == @start }
pub fn Leg.ends_at_switch(self) -> Bool { @stretch.to == @end }
pub fn Leg.duration(self) -> F64 { time_of(1, @clock.ticks, @clock.span) }

// What its clock reads after this many of its steps.
pub inline fn Leg.reading(self, steps: Int) -> F64 {
  time_of(@offset + steps, @clock.ticks, @clock.span)
}

// The time to ask the caller's functions about, when its clock reads this.
pub inline fn Leg.asked_time(self, reading: F64) -> F64 {
  min(max(@clock.origin + reading, @stretch.low), @stretch.high)
}

pub type Mesh {
  pub readonly until: F64,

  // The equal steps are the ticks of this.
  pub readonly clock: StepClock,
  pub readonly legs: List<Leg> = [],
  pub readonly steps: Size = 0,

  // Every leg and every pause has a multiple of this many steps.
  pub readonly scale: Size = 1,
}

pub fn Mesh.empty(until: F64, equal_steps: Size) -> Mesh {
  Mesh { until, clock: StepClock { span: until, ticks: equal_steps } }
}

pub fn Mesh.plain(until: F64, steps: Size) -> Mesh {
  var mesh = Mesh.empty(until, steps)
  mesh.add(mesh.equal_leg(0.0, until, Stretch { low: 0.0, high: until }, 0, steps))
  mesh
}

// A leg that takes the equal steps `from..to`.
pub fn Mesh.equal_leg(self, start: F64, end: F64, stretch: Stretch, from: Size, to: Size) -> Leg {
  Leg { start, end, stretch, clock: @clock, offset: from, steps: to - from, is_equal: true }
}

// A switch at time zero has only one side, so it needs no pause.
pub fn Mesh.add(edit self, leg: Leg) {
  pause = if leg.begins_at_switch() and not @legs.is_empty() { @scale } else { 0 }
  @legs.push(Leg { ..leg, first: @steps + pause, pause })
  @steps += pause + leg.steps
}

pub fn Mesh.has_switches(self) -> Bool {
  @legs[0].stretch.from is not none or @legs[0].stretch.to is not none
}

pub fn Mesh.halved(self) -> Mesh {
  claim result.steps == 2 * @steps and result.clock.ticks == 2 * @clock.ticks

  legs = @legs.map(leg => Leg {
    ..leg,
    clock: StepClock { ..leg.clock, ticks: 2 * leg.clock.ticks },
    offset: 2 * leg.offset,
    steps: 2 * leg.steps,
    first: 2 * leg.first,
    pause: 2 * leg.pause,
  })

  Mesh {
    until: @until,
    clock: StepClock { ..@clock, ticks: 2 * @clock.ticks },
    legs,
    steps: 2 * @steps,
    scale: 2 * @scale,
  }
}

// The last leg that has begun before this step, and how many of its own steps lead up to it. After
// a switch, that's the leg that ended there.
pub fn Mesh.leg_into(self, step: Int) -> (Leg, Int) {
  leg = @legs[max(@legs.partition_point(leg => leg.first < step) - 1, 0)]
  (leg, min(step - leg.first, leg.steps))
}

pub fn Mesh.time_at(self, step: Int) -> F64 {
  (leg, taken) = @leg_into(step)
  if taken == leg.steps { leg.end } else { leg.clock.origin + leg.reading(taken) }
}
