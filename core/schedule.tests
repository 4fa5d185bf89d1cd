// The first pass has a step for each unit of time, up to 8, and every other one is returned.
fn schedule_of(times: [F64], power: F64 = 0.0, readings: [F64] = []) -> Schedule {
  Schedule.new(age => age.pow(power), times, readings, 8.0, 8, 4, [], none, _ => false)
}

fn Schedule.time_of_mark(self, at: Int) -> F64 { @mesh.time_at(@marks[at]) }

test "a step with switches in it is cut into legs" {
  schedule = schedule_of([2.75, 2.5, 6.0])
  legs = schedule.mesh.legs
  expect legs.map(leg => leg.end) == [2.0, 2.5, 2.75, 3.0, 6.0, 8.0]
  expect legs.map(leg => leg.steps) == [2, 2, 2, 2, 3, 2]
  expect legs.map(leg => leg.pause) == [0, 0, 1, 1, 0, 1]
  expect schedule.marks == [0, 2, 4, 5, 7, 8, 11, 13, 14, 16]
  expect schedule.returned == [0, 1, 6, 7, 9]
}

test "the legs after a brief stretch grow from its length, if the kernel falls steeply" {
  pulse = [2.875, 2.875 + 1.0 / 128.0]
  expect schedule_of(pulse, -0.5).mesh.legs[3..].map(leg => 128.0 * (leg.end - pulse[1]))
    == [4.0, 15.0, 16.0, 64.0, 143.0, 655.0]
  expect schedule_of(pulse, 0.5) == schedule_of(pulse)
}

test "a leg ends at each echo of a switch, but a corner only echoes a brief stretch" {
  found = [Break { age: 2.25, is_jump: true }, Break { age: 4.5 }]
  brief = Schedule.new(_ => 1.0, [1.0, 1.125], [], 8.0, 8, 4, found, none, _ => false)
  expect brief.mesh.legs.map(leg => leg.end)
    == [1.0, 1.125, 2.0, 2.25, 3.0, 3.25, 3.375, 4.0, 5.0, 5.5, 5.625, 6.0, 8.0]
  expect brief.marks.size == schedule_of([1.0, 1.125]).marks.size
  expect Schedule
      .new(_ => 1.0, [3.0], [], 8.0, 8, 4, found, none, _ => false).mesh.legs
      .map(leg => leg.end)
    == [3.0, 5.0, 5.25, 6.0, 8.0]
}

test "the legs after a start grow from inside a layer, if it's kept there" {
  layer = Layer { age: 1.0 / 8.0, mass: 1.0, magnitude: 1.0, leeway: 0.5, is_convex: true }
  schedule = Schedule.new(_ => 1.0, [4.0], [], 8.0, 8, 4, [], layer, time => time > 1.0)
  expect schedule.mesh.legs.map(leg => leg.end) == [4.0, 4.031_25, 4.125, 4.5, 5.0, 8.0]
  expect Schedule
      .new(_ => 1.0, [], [], 8.0, 8, 4, [], layer, _ => true).mesh.legs
      .map(leg => leg.end)
    == [0.031_25, 0.125, 0.5, 1.0, 8.0]
  expect Schedule.new(_ => 1.0, [], [], 8.0, 8, 4, [], layer, _ => false).mesh
    == schedule_of([]).mesh
}

type Intervals = Int where 1 <= it <= 200
type Doublings = Int where 0 <= it <= 10

// That each mark is at its own time is proved of the schedules whose start isn't cut.
test "a start is cut only to give it extra steps, and each mark stays at its own time" (
  intervals: Intervals,
  doublings: Doublings,
  brevity: u8,
  scale: i8,
  is_kept: Bool,
) {
  (steps, until) = (Size(intervals << doublings), 37.0.powi(Int(scale) - Int(scale) / 16))
  age = until / F64(steps) * 0.9.powi(Int(brevity))
  layer = Layer { age, mass: 1.0, magnitude: 1.0, leeway: 0.5, is_convex: true }
  var schedule = Schedule.new(_ => 1.0, [], [], until, steps, intervals, [], layer, _ => is_kept)
  for _ in 0..3 {
    expect schedule.has_cut_start == is_kept
    expect (schedule.mesh.steps > schedule.mesh.clock.ticks) == is_kept
    expect schedule.returned == List.filled_by(intervals + 1, at => at)
    for at in 0..=intervals {
      time = until * F64(at) / F64(intervals)
      expect schedule.time_of_mark(at).is_near(time, 1e-15 * time)
    }

    schedule.halve()
  }
}

test "times that are the same moment make one switch, and those beyond the end make none" {
  near = each(0.0, 1e-15, 1e-14)
  schedule =
    schedule_of([9.0, 2.5 * (1.0 + near), 2.5, 4.0 * (1.0 - near), 8.0 * (1.0 + near), -0.0])
  expect schedule.switches.map(one => one.time) == [0.0, 2.5, 4.0 * (1.0 - near), 8.0]
  expect schedule.switches.map(one => (one.before, one.after)) == [(0, 0), (2, 3), (4, 5), (7, 7)]
  expect schedule.returned == [0, 1, 4, 6, 7]
  expect schedule_of([2.5, 2.5 * (1.0 + 2e-14)]).switches.size == 2
}

test "a schedule whose switches are all beyond the end is like none" {
  expect schedule_of([8.001, 1e308]) == schedule_of([])
}

test "a reading ends a leg, and has no pause after it" {
  schedule = schedule_of([], readings: [5.0, 2.5, 5.0])
  expect schedule.mesh.legs.map(leg => leg.end) == [2.0, 2.5, 3.0, 5.0, 8.0]
  expect schedule.mesh.legs.all(leg => leg.pause == 0) and schedule.switches.is_empty()
  expect schedule.marks == [0, 2, 4, 7, 8, 9, 11]
  expect schedule.readings == [4, 2, 4]
}

test "one at a returned time or a switch takes that mark, and adds no leg" {
  near = 1.0 + each(-1e-14, 0.0, 1e-14)
  schedule = schedule_of([2.5, 6.0], readings: [8.0 * near, 2.5 * near, -0.0, 6.0 * near])
  expect schedule.mesh == schedule_of([2.5, 6.0]).mesh
  expect schedule.readings == [7, 2, 0, 5] and schedule.returned == [0, 1, 4, 5, 7]
  expect schedule_of([], readings: [4.0 * near]).mesh == schedule_of([]).mesh
}

test "readings don't join switches, or carry each other to one" {
  times = List.filled_by(5, at => 2.5 * (1.0 + 0.8e-14 * F64(at)))
  joined = schedule_of([times[0], times[4]], readings: times)
  [first, second] = joined.switches else panic("there are two")
  expect joined.readings
    == [first.before, first.before, first.after + 1, second.before, second.before]
}

test "a reading just where a leg would have ended after a brief stretch adds no other" {
  pulse = [2.875, 2.875 + 1.0 / 128.0]
  expect schedule_of(pulse, -0.5, [pulse[1] + 4.0 / 128.0]).mesh == schedule_of(pulse, -0.5).mesh
}

// A time that's on an eighth of a step, or only just beside one.
data Draw { eighths: u8, floats: i8, is_tiny: Bool }

fn Draw.time(self) -> F64 {
  if @is_tiny { return 0.5.powi(5 * Int(@eighths)) }
  F64(@eighths % 70) / 8.0 * (1.0 + F64(@floats) * F64.epsilon())
}

test "the legs cover the run once, keep clear of each switch, and have a mark at each time" (
  draws: List<Draw>,
  read_at: List<Draw>,
) {
  times = draws.map(draw => draw.time())
  readings = read_at.map(draw => draw.time()).filter(time => is_no_later(time, 8.0))
  (power, ages) = (each(0.0, -0.5), each(0, 3))
  found = [0.125, 1e-15, 2.0 - 1e-14][..ages].map(age => Break { age, is_jump: true })
  schedule =
    Schedule.new(age => age.pow(power), times, readings, 8.0, 8, 4, found, none, _ => false)
  var time = 0.0, step = 0
  for leg in schedule.mesh.halved().legs {
    expect leg.start == time and leg.end > time and leg.first == step + leg.pause
    expect (leg.duration() * F64(leg.steps)).is_near(leg.end - leg.start, 1e-12)
    expect 0.0 <= leg.stretch.low <= leg.stretch.high <= 8.0
    expect leg.stretch.low == leg.stretch.high
      or not times.any(
        one => leg.stretch.low <= one * (1.0 + 1e-14) and one * (1.0 - 1e-14) <= leg.stretch.high
      )
    (time, step) = (leg.end, leg.first + leg.steps)
  }

  expect time.is_near(8.0, 1e-12) and step == 2 * schedule.mesh.steps
  expect schedule.marks.is_sorted() and schedule.returned.size == 5
  for interval, at in schedule.returned {
    expect schedule.time_of_mark(at).is_near(2.0 * F64(interval), 1e-12)
  }

  for one in schedule.switches {
    expect [one.before, one.after].all(at => min(schedule.time_of_mark(at), 8.0) == one.time)
  }

  expect schedule.switches.map(one => one.time) == schedule_of(times).switches.map(one => one.time)
  expect schedule.readings.size == readings.size
  for number, at in schedule.readings {
    if schedule.returned.has(at) or schedule.switches.any(one => one.before == at) {
      expect schedule.time_of_mark(at).is_near(readings[number], 1e-13 * readings[number])
    } else {
      expect schedule.time_of_mark(at) == readings[number]
    }
  }
}
