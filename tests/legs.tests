// Single passes through switches, against a plain version of the method. That one integrates the
// kernel over each earlier step for every value, and has no legs, blocks or panels.

import volterra { Options }
import ../core/march { Pass }
import ../core/memory { Memory }
import ../core/mesh { Leg, Mesh, Stretch }
import ../core/schedule { Schedule }
import ../core/step { Step }

const until = 2.0

type Kernel = flat | power | window | swing

fn Kernel.at(self, age: F64) -> F64 {
  match self {
    :flat => 1.0
    :power => 0.5 / age.sqrt()
    :window => if age < 0.7 { 1.0 } else { 0.0 }
    :swing => (9.0 * age).cos()
  }
}

// The kernel's integral from age zero, and the integral of that.
fn Kernel.integrals(self, age: F64) -> (F64, F64) {
  match self {
    :flat => (age, age * age / 2.0)
    :power => (age.sqrt(), age * age.sqrt() / 1.5)
    :window => (min(age, 0.7), if age < 0.7 { age * age / 2.0 } else { 0.7 * age - 0.245 })
    :swing => ((9.0 * age).sin() / 9.0, 2.0 * (4.5 * age).sin().powi(2) / 81.0)
  }
}

// How much the responses at the later and the earlier end of a step count, if they're this old.
fn Kernel.weights(self, young: F64, old_age: F64) -> (F64, F64) {
  if young == old_age { return (0.0, 0.0) }

  (near, far) = (@integrals(young), @integrals(old_age))
  mean = (far.1 - near.1) / (old_age - young)
  (mean - near.0, far.0 - mean)
}

// Both functions change at each switch. `count` is the number that have gone by.
fn forcing_after(count: Int, time: F64) -> F64 { F64(count % 3) + time.sin() }

fn response_after(count: Int, time: F64, y: F64) -> F64 {
  F64(count % 2) * time - y - 0.1 * y * y * y
}

fn plain_pass(kernel: Kernel, switches: [F64], times: [F64]) -> List<F64> {
  var values = List<F64>(), responses = List<F64>()
  for at, time in times {
    is_after = at == 0 or times[at - 1] == time
    count = switches.count(one => one < time or (is_after and one == time))
    var known = forcing_after(count, time), weight = 0.0
    for end in 1..=at {
      (later, earlier) = kernel.weights(time - times[end], time - times[end - 1])
      known += earlier * responses[end - 1]
      if end < at { known += later * responses[end] } else { weight = later }
    }

    root = Step { known, weight }.solve(
      y => response_after(count, time, y),
      values.last() else known,
    ) else panic("each step has a root")
    values.push(root.value)
    responses.push(root.response)
  }

  values
}

// The pass is taken on `stage` steps at a time.
fn pass_on(kernel: Kernel, switches: [F64], mesh: Mesh, stage: Int) -> List<F64> {
  var memory = Memory.new(until, 1e-10)
  plan = memory.plan(age => kernel.at(age), mesh.clock.ticks)
  var pass = Pass.start_on(
    time => forcing_after(switches.count(one => one < time), time),
    age => kernel.at(age),
    (time, y) => response_after(switches.count(one => one < time), time, y),
    memory,
    plan,
    mesh,
    :compared,
    Options {},
  )

  for goal in 0..mesh.steps + stage by stage {
    pass.reach(
      time => forcing_after(switches.count(one => one <= time), time),
      (time, y) => response_after(switches.count(one => one <= time), time, y),
      memory,
      min(goal, mesh.steps),
    )
  }

  pass.values
}

fn mesh_of(switches: [F64], halvings: Int, intervals: Int = 4) -> Mesh {
  var mesh = Schedule.new(_ => 1.0, switches, [], until, 4, intervals, [], none, _ => false).mesh
  for _ in 0..halvings { mesh = mesh.halved() }
  mesh
}

// A few distinct times, from 0 to the end. A quarter of them are at the end of an equal step.
fn switches_at(places: [u8]) -> List<F64> {
  var switches = places.first_items(4)
    .map(place => {
      if place % 4 == 0 { F64(place / 4 % 5) / 2.0 } else { F64(place) / 128.0 }
    })
    .sorted()
  switches.dedup()
  switches
}

fn times_of(mesh: Mesh) -> List<F64> { List.filled_by(mesh.steps + 1, step => mesh.time_at(step)) }

type Halvings = Int where 0 <= it <= 6

test "a pass through switches matches the plain method" (
  kernel: Kernel,
  places: List<u8>,
  halvings: Halvings,
  stage: u8,
) {
  switches = switches_at(places)
  mesh = mesh_of(switches, halvings, 2)
  plain = plain_pass(kernel, switches, times_of(mesh))
  values = pass_on(kernel, switches, mesh, Int(stage) + 1)
  expect values.size == plain.size
  for at, value in values { expect value.is_near(plain[at], 1e-8) }
}

test "so does one that's cut where there's no switch" (kernel: Kernel, halvings: Halvings) {
  stretch = Stretch { low: 0.0, high: until }
  var mesh = Mesh.empty(until, 4)
  mesh.add(mesh.equal_leg(0.0, 1.0, stretch, 0, 2))
  mesh.add(Leg.cut(1.0, 1.1, stretch, 2))
  mesh.add(Leg.cut(1.1, 1.5, stretch, 2))
  mesh.add(mesh.equal_leg(1.5, until, stretch, 3, 4))
  for _ in 0..halvings { mesh = mesh.halved() }

  (plain, values) = (plain_pass(kernel, [], times_of(mesh)), pass_on(kernel, [], mesh, 1000))
  expect values.size == plain.size
  for at, value in values { expect value.is_near(plain[at], 1e-8) }
}

test "a later switch changes no bit of a pass, up to the last returned time before it" (
  kernel: Kernel,
  places: List<u8>,
  halvings: Halvings,
) {
  switches = switches_at(places)
  last = switches.last() else return
  (fewer, mesh) = (switches[..switches.size - 1], mesh_of(switches, halvings))
  count = times_of(mesh).count(time => time <= (2.0 * last - 0.01).floor() / 2.0)
  expect pass_on(kernel, switches, mesh, 1000)[..count]
    == pass_on(kernel, fewer, mesh_of(fewer, halvings), 1000)[..count]
}
