// A batch is 32 neighboring steps, which are worked on side by side.
//
// It's kept as four rows of eight, since a row fits in a vector register. The compiler can then
// also lift a response's work on the time, such as sin t, out of a loop that only changes y.

import math

pub const batch_size = 32
pub const rows = 4
pub const lanes = 8

pub type Batch = [[F64; lanes]; rows]

pub const zeros: Batch = [[0.0; lanes]; rows]

// The numbers from 0 to 31.
pub const places: Batch = filled_by(place => F64(place))

pub inline fn filled_by(item: fn(Int) -> F64) -> Batch {
  var batch = [[0.0; lanes]; rows]
  for row in 0..rows {
    for lane in 0..lanes { batch[row][lane] = item(row * lanes + lane) }
  }

  batch
}

pub inline fn item(batch: Batch, place: Int) -> F64 {
  require 0 <= place < batch_size

  batch[place / lanes][place % lanes]
}

// A weight for each age within a batch. Zeros stand for the ages below 0, so that the weights from
// one step to a whole row can be read at once.
pub type Filter { padded: [F64; lanes + batch_size] }

pub inline fn Filter.new(by_age: Batch) -> Filter {
  var padded = [0.0; lanes + batch_size]
  for row in 0..rows {
    for lane in 0..lanes { padded[(row + 1) * lanes + lane] = by_age[row][lane] }
  }

  Filter { padded }
}

pub inline fn Filter.at(self, age: Int) -> F64 {
  require -lanes <= age < batch_size

  @padded[lanes + age]
}

// Returns the weighted sum at each step, of its own value and those before it in the batch. The
// values have to be finite, or one would spoil the earlier sums in its row.
pub inline fn Filter.apply(self, values: Batch) -> Batch {
  var sums = zeros
  for source in 0..rows {
    // Each row is summed apart, so that the additions needn't wait for each other.
    var part = zeros
    for place in 0..lanes {
      for row in source..rows {
        for lane in 0..lanes {
          term = @at((row - source) * lanes + lane - place) * values[source][place]
          part[row][lane] = if place == 0 { term } else { part[row][lane] + term }
        }
      }
    }

    for row in source..rows {
      for lane in 0..lanes { sums[row][lane] += part[row][lane] }
    }
  }

  sums
}

// Returns the filter that gives y - known = W·response, where W is this filter, if the response is
// fed back as `slope` times y - known on top of the input. That's W / (1 - slope · W).
pub simd fn Filter.with_feedback(self, slope: F64) -> Filter {
  gain = 1.0 / (1.0 - slope * @at(0))
  var older = copy self
  older.padded[lanes] = 0.0

  var sums = filled_by(age => @at(age))
  for source in 0..rows {
    for place in 0..lanes {
      fed_back = sums[source][place] * (gain * slope)
      for row in source..rows {
        for lane in 0..lanes {
          sums[row][lane] += older.at((row - source) * lanes + lane - place) * fed_back
        }
      }
    }
  }

  Filter.new(filled_by(age => item(sums, age) * gain))
}

// The most that the filter can multiply its input by.
pub fn Filter.gain(self) -> F64 { math.sum_of(@padded, weight => weight.abs()) }
