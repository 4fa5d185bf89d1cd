import random

// Checks what the earlier batches add to each step, against the weights of every age. `responses`
// begins with the one at time zero, and has a whole last batch.
fn expect_plain_sums(
  kernel: fn(F64) -> F64,
  memory: Memory,
  plan: Plan,
  responses: [F64],
  tolerance: F64,
) {
  whole = weights.weigh(kernel, memory.until, plan.steps, 1e-10)
  var past = memory.begin(plan, responses[0])
  for done in 0..plan.steps by batch_size {
    sums = past.next_sums(memory)
    for at in done..min(done + batch_size, plan.steps) {
      var expected = whole.first[at] * responses[0]
      for earlier in 0..done {
        expected += whole.by_age[at - earlier] * responses[earlier + 1]
      }

      expect batch.item(sums, at - done).is_near(expected, tolerance)
    }

    past.push(batch.filled_by(place => responses[done + place + 1]))
  }
}

fn smooth_kernel(kind: Int, age: F64) -> F64 {
  match kind {
    0 => 0.2 * age.pow(-0.8)
    1 => 4.0 * age.powi(3) * (-age.powi(4)).exp()
    else => (2.0 * age).cos()
  }
}

test "a summary gives the plain sums of noise, in each pass of a halving" {
  kind = each(0..3)
  first_steps = each(385, 400, 512)
  var memory = Memory.new(10.0, 1e-10), rng = random.new(1)
  plans = List.filled_by(
    3,
    halvings => memory.plan(age => smooth_kernel(kind, age), first_steps << halvings),
  )

  // The earlier plans still work after the outline has grown.
  for plan in plans {
    expect plan.is_outlined()
    responses = List.filled_by(plan.steps + batch_size, _ => rng.float() - 0.5)
    expect_plain_sums(age => smooth_kernel(kind, age), memory, plan, responses, 1e-13)
  }
}

test "a single response is in each later sum of a summary once" {
  var memory = Memory.new(700.0, 1e-10)
  plan = memory.plan(_ => 1.0, 700)
  marked = each(0, 1, 31, 32, 33, 63, 64, 65, 128, 129, 255, 256, 257, 512, 513)
  expect plan.is_outlined()
  expect_plain_sums(
    _ => 1.0,
    memory,
    plan,
    List.filled_by(732, at => F64(Int(at == marked))),
    1e-13,
  )
}

test "a spike that only a later pass sees ends the use of the outline" {
  var memory = Memory.new(400.0, 1e-10)
  plans = List.filled_by(4, halvings => {
    memory.plan(age => if 300.33 < age < 300.39 { 2.0 } else { 1.0 }, 400 << halvings)
  })

  expect plans.map(plan => plan.is_outlined()) == [true, true, false, false]
}

test "a jump at a young age doesn't keep a kernel from being outlined" {
  var memory = Memory.new(1000.0, 1e-10)
  plan = memory.plan(age => if age < 70.3 { 1.0 } else { 0.5 }, 1000)
  expect plan.is_outlined()
  expect_plain_sums(
    age => if age < 70.3 { 1.0 } else { 0.5 },
    memory,
    plan,
    List.filled(1032, 1.0),
    1e-10,
  )
}

test "a tighter accuracy gives closer sums" {
  accuracy = each(1e-12, 1e-14)
  var memory = Memory.new(1.0, accuracy), rng = random.new(1)
  plan = memory.plan(age => age.pow(-0.5), 1000)
  responses = List.filled_by(1032, _ => rng.float() - 0.5)
  expect_plain_sums(age => age.pow(-0.5), memory, plan, responses, accuracy / 4.0)
}

test "a sum is within its doubt of the truth, even where it's far smaller than the fit's error" {
  steps = each(200, 400, 1000)
  var memory = Memory.new(40.0, 1e-10)
  plan = memory.plan(age => (-age).exp(), steps)
  whole = weights.weigh(age => (-age).exp(), 40.0, steps, 1e-10)

  // The only response that isn't zero is at the end of a batch, or just after.
  marked = each(1, 32, 33)
  var past = memory.begin(plan, 0.0)
  for done in 0..steps by batch_size {
    sums = past.next_sums(memory)
    for at in done..min(done + batch_size, steps) {
      expected = if marked <= done { -whole.by_age[at + 1 - marked] } else { 0.0 }
      expect batch.item(sums, at - done).is_near(expected, past.doubt() + 1e-13 * expected.abs())
    }

    expect past.doubt() <= 1e-12
    past.push(batch.filled_by(place => -F64(Int(done + place + 1 == marked))))
  }
}
