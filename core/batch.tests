import random

fn random_batch(seed: u64) -> Batch {
  var rng = random.new(seed)
  filled_by(_ => rng.float() - 0.5)
}

test "a filter gives the plain sums" (seed: u64) {
  (weights, values) = (random_batch(seed), random_batch(seed ^ 1))
  sums = Filter.new(weights).apply(values)
  for place in 0..batch_size {
    terms = List.filled_by(place + 1, age => item(weights, age) * item(values, place - age))
    expect item(sums, place).is_near(terms.sum(), 1e-14)
  }
}

test "a filter with feedback solves a linear equation" (seed: u64) {
  slope = each(0.0, 0.2, -0.2)
  (filter, input) = (Filter.new(random_batch(seed)), random_batch(seed ^ 1))
  output = filter.with_feedback(slope).apply(input)
  expected = filter.apply(filled_by(place => item(input, place) + slope * item(output, place)))
  for place in 0..batch_size {
    expect item(output, place).is_near(item(expected, place), 1e-13)
  }
}
