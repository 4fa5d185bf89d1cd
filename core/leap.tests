const step = 0.001

// Tries the first batch of y = forcing + ∫ response, leaving out the response at time zero.
fn first_batch(forcing: fn(F64) -> F64, response: fn(F64, F64) -> F64) -> Steps {
  weights = Filter.new(batch.filled_by(age => if age == 0 { step / 2.0 } else { step }))
  var leaper = Leaper.new(weights, forcing(0.0))
  var steps = Steps { values: batch.zeros, responses: batch.zeros, solved: 0 }
  leaper.solve(
    forcing,
    response,
    batch.filled_by(place => F64(place + 1) * step),
    batch.zeros,
    edit steps,
  )

  sums = weights.apply(batch.filled_by(place => if place < steps.solved {
    batch.item(steps.responses, place)
  } else {
    0.0
  }))

  for place in 0..steps.solved {
    (time, value) = (F64(place + 1) * step, batch.item(steps.values, place))
    expect batch.item(steps.responses, place) == response(time, value)
    expect value.is_near(forcing(time) + batch.item(sums, place), 4e-15)
  }

  steps
}

test "a smooth response has its whole batch solved" {
  expect first_batch(_ => 1.0, (_, y) => -y).solved == 32
  expect first_batch(t => t, (t, _) => t.cos()).solved == 32
  expect first_batch(t => t.cos(), (t, y) => t.sin() - y * y * y).solved == 32
}

test "the steps before a forcing or a response that isn't finite are solved" {
  bad = each(F64.nan(), F64.infinity())
  expect first_batch(t => if t < 0.0125 { 1.0 } else { bad }, (_, y) => -y * y).solved == 12
  expect first_batch(_ => 1.0, (t, y) => if t < 0.0125 { -y * y } else { bad }).solved == 12
}

test "the response is only asked about finite values" {
  _ = first_batch(
    t => if t < 0.0125 { 1.0 } else { 1e308 },
    (_, y) => {
      expect y.is_finite()
      y * y
    },
  )
}

test "a step across a jump in the response isn't solved" {
  expect first_batch(_ => 1.0, (_, y) => if y < 1.0107 { 1.0 } else { 2.0 }).solved == 11
}

test "a response that's too steep isn't tried" {
  slope = each(1e4, -1e4)
  expect first_batch(_ => 1.0, (_, y) => slope * y).solved == 0
}

test "later steps that take more rounds don't change a bit of an earlier one" (jolt: i8) {
  kept = each(1..32)
  calm = first_batch(_ => 1.0, (_, y) => -y * y * y)
  jolted = first_batch(
    t => if t < (F64(kept) + 0.5) * step { 1.0 } else { F64(jolt) },
    (_, y) => -y * y * y,
  )
  expect jolted.solved >= kept
  for place in 0..kept {
    expect batch.item(jolted.values, place) == batch.item(calm.values, place)
  }
}

// The sixth step also has a root just above the jump, which a search that overshoots would find.
test "of two roots on either side of a jump, the one beside the value before is solved" {
  below = first_batch(_ => 0.0, (_, y) => 1.0 - 100.0 * y)
  jump = batch.item(below.values, 5) + 1e-6
  steps = first_batch(_ => 0.0, (_, y) => 1.0 - 100.0 * y + if y > jump { 1.0 } else { 0.0 })
  expect steps.solved == 6 and batch.item(steps.values, 5) < jump
}

test "a huge response at the first guess doesn't leave its rounding in a value" {
  steps =
    first_batch(_ => 1.0, (t, y) => if t > 0.0105 and y == 1.0 { 1e12 } else { -0.1 * y.tanh() })
  expect steps.solved >= 10
}
