import random

fn fast_sums(weights: [F64], values: [F64]) -> List<F64> {
  var history = History.new(weights, List.filled(weights.size, 0.0)), sums = List<F64>()
  within =
    batch.Filter.new(batch.filled_by(age => if age == 0 { 0.0 } else { weights.get(age) else 0.0 }))
  for chunk in values.chunks(batch_size) {
    latest = batch.filled_by(place => chunk.get(place) else 0.0)
    (earlier, own) = (history.next_sums(), within.apply(latest))
    for place in 0..chunk.size {
      sums.push(batch.item(earlier, place) + batch.item(own, place))
    }

    history.push(latest)
  }

  sums
}

fn plain_sum(weights: [F64], values: [F64], step: Int) -> F64 {
  var sum = 0.0
  for earlier in 0..step { sum += weights[step - earlier] * values[earlier] }
  sum
}

fn random_numbers(seed: u64, size: Size) -> List<F64> {
  var rng = random.new(seed)
  List.filled_by(size, _ => rng.float() - 0.5)
}

test "the sums are the plain ones, on either side of each size of block" {
  size = each(1, 2, 3, 32, 33, 63, 64, 65, 66, 127, 128, 129, 192, 193, 256, 257, 1000, 2049)
  weights = random_numbers(1, size)
  values = random_numbers(2, size)
  for step, sum in fast_sums(weights, values) {
    expect sum.is_near(plain_sum(weights, values, step), 1e-13)
  }
}

test "a single value is in each later sum once, and in no earlier one" {
  size = 300
  marked = each(0..size)
  values = List.filled_by(size, step => if step == marked { 1.0 } else { 0.0 })
  for step, sum in fast_sums(List.filled(size, 1.0), values) {
    expect if step <= marked { sum == 0.0 } else { sum.is_near(1.0, 1e-14) }
  }
}

test "a huge later value doesn't change a bit of an earlier sum" (seed: u64, changed: u8) {
  weights = random_numbers(1, 300)
  var values = random_numbers(seed, 300)
  before = fast_sums(weights, values)
  values[changed] = 1e200
  expect fast_sums(weights, values)[..=changed] == before[..=changed]
}

test "a sum is within twice its doubt of the truth, even where it's far smaller than the rounding" {
  (size, scale) = (each(200, 1000, 3000), each(1.0, 1e-200, 1e200))
  rate = each(100.0, 1000.0)
  weights = List.filled_by(size, age => (-60.0 * F64(age) / F64(size)).exp())
  values = List.filled_by(size, step => scale * (-rate * F64(step) / F64(size)).exp())
  var history = History.new(weights, List.filled(size, 0.0))
  for done in 0..size by batch_size {
    sums = history.next_sums()
    for step in done..min(done + batch_size, size) {
      var expected = 0.0
      for earlier in 0..done { expected += weights[step - earlier] * values[earlier] }
      expect batch.item(sums, step - done)
        .is_near(expected, 2.0 * history.doubt() + 1e-14 * expected)
    }

    expect history.doubt() <= 1e-15 * values.sum()
    history.push(batch.filled_by(place => values.get(done + place) else 0.0))
  }
}
