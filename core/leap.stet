// Solves a whole batch of steps at once, where the response is tame enough.
//
// The response is taken to be a straight line in y, which makes the batch a linear system that one
// filter solves. What the line got wrong is fed through the same filter, until only rounding is
// left. The steps that this doesn't settle are left to step.stet, which is slower but surer.
//
// Nothing that's decided about a step depends on a later one, so later forcing can't change a bit
// of an earlier value. A round that only later steps need adds exactly zero to the earlier ones.

import ./batch { Batch, Filter, batch_size, lanes, rows }

const max_rounds = 10

// After each failure in a row, twice as many batches go by before the next try, up to this many.
const max_rest = 64

// A stiffer response would magnify the rounding in a value by more than this.
const max_stiffness = 32.0

// The slope is renewed once its error leaves this share of a round's error for the next round.
const max_drift = 0.02

const rounding = 4.0 * F64.epsilon()

// The first guess is a polynomial through the last values of this many batches.
const trend_size = 8

// Newton's backward formula: what each difference adds to each step of the next batch.
const trend_weights: [Batch; trend_size] = backward_weights()

fn backward_weights() -> [Batch; trend_size] {
  var weights = [[[1.0; lanes]; rows]; trend_size]
  for order in 1..trend_size {
    lower = copy weights[order - 1]
    weights[order] = batch.filled_by(place => {
      batch.item(lower, place) * (F64(place + 1) / F64(batch_size) + F64(order - 1)) / F64(order)
    })
  }

  weights
}

// The steps of a batch, of which the first `solved` are known.
pub data Steps { values: Batch, responses: Batch, solved: Int }

pub type Leaper {
  pub readonly weights: Filter,
  line: Line? = none,

  // The last value, and its backward differences from batch to batch.
  trend: [F64; trend_size],
  batches_to_rest: Int = 0,
  next_rest: Int = 0,
}

// The response's slope in y, and the filter that solves a batch if that's right.
type Line { slope: F64, solver: Filter, gain: F64 }

pub fn Leaper.new(weights: Filter, start: F64) -> Leaper {
  var trend = [0.0; trend_size]
  trend[0] = start
  Leaper { weights, trend }
}

// Solves as many as it can of the steps at these times. `past` is what earlier batches add to each.
pub inline fn Leaper.solve(
  edit self,
  forcing: fn(F64) -> F64,
  response: fn(F64, F64) -> F64,
  times: Batch,
  past: Batch,
  edit steps: Steps,
) {
  steps.solved = 0
  if @batches_to_rest > 0 {
    @batches_to_rest -= 1
    return
  }

  if @line is none {
    @line = @line_with(slope_at(y => response(times[0][0], y), @trend[0]))
  }

  if @line is some(line) {
    if line.iterate(forcing, response, times, past, @trend, edit steps) is some(slope) {
      @line = @line_with(slope)
    }
  }

  if steps.solved == batch_size {
    @next_rest = 0
  } else {
    @line = none
    @batches_to_rest = @next_rest
    @next_rest = min(2 * @next_rest + 1, max_rest)
  }
}

// Notes the last value of a batch, however it was found.
pub inline fn Leaper.finish_batch(edit self, last_value: F64) {
  var difference = last_value
  for order in 0..trend_size { difference -= replace(edit @trend[order], difference) }
}

pub fn slope_at(response: fn(F64) -> F64, value: F64) -> F64 {
  beside = if value == 0.0 { 1.0 / 4096.0 } else { value - value / 4096.0 }
  (response(beside) - response(value)) / (beside - value)
}

// Returns none if the response is too steep. A root has to be well on the rising side.
fn Leaper.line_with(self, slope: F64) -> Line? {
  if not (slope * @weights.at(0) <= 0.5 and slope.abs() * @weights.gain() <= max_stiffness) {
    return none
  }

  solver = @weights.with_feedback(slope)
  gain = solver.gain()
  if gain.is_finite() { Line { slope, solver, gain } } else { none }
}

// Sums the trend's terms up to the smallest, since the later ones are noise or diverge.
inline fn guess(trend: [F64; trend_size]) -> Batch {
  var last_order = 1, smallest = 2.0 * trend[1].abs()
  for order in 2..trend_size {
    size = trend[order - 1].abs() + trend[order].abs()
    last_order = if size < smallest { order } else { last_order }
    smallest = if size < smallest { size } else { smallest }
  }

  var values = batch.zeros
  for order in 0..trend_size {
    difference = if order <= last_order { trend[order] } else { 0.0 }
    for row in 0..rows {
      for lane in 0..lanes {
        values[row][lane] += trend_weights[order][row][lane] * difference
      }
    }
  }

  values
}

pub inline fn finite_or(value: F64, fallback: F64) -> F64 {
  if value.abs() < F64.infinity() { value } else { fallback }
}

inline fn bit_unless(is_fine: Bool, row: Int, lane: Int) -> u64 {
  if is_fine { 0 } else { u64(1) << (row * lanes + lane) }
}

// Fills in `steps`, and returns a better slope if the next batch should have one.
inline fn Line.iterate(
  self,
  forcing: fn(F64) -> F64,
  response: fn(F64, F64) -> F64,
  times: Batch,
  past: Batch,
  trend: [F64; trend_size],
  edit steps: Steps,
) -> F64? {
  (slope, last) = (@slope, trend[0])

  // An error in the response is rounding if it would change the values only in their last bits.
  per_value = min(rounding / @gain, 1.0) + rounding * slope.abs()
  floor = per_value * last.abs() + F64.smallest_normal()

  // The line at each step is offsets + slope * y. `errors` is what has yet to be fed through.
  var values = batch.zeros, offsets = batch.zeros, errors = batch.zeros
  for row in 0..rows {
    for lane in 0..lanes { values[row][lane] = forcing(times[row][lane]) }
  }

  guesses = guess(trend)
  for row in 0..rows {
    for lane in 0..lanes {
      guessed = finite_or(guesses[row][lane], last)
      known = values[row][lane] + past[row][lane]
      offsets[row][lane] = response(times[row][lane], guessed) - slope * guessed
      errors[row][lane] = finite_or(offsets[row][lane] + slope * known, 0.0)
      values[row][lane] = known
    }
  }

  // `unsolved` has a bit for each step.
  var unsolved: u64 = 0, responses = batch.zeros, rounds = 0
  loop {
    decreases max_rounds - rounds

    changes = @solver.apply(errors)
    unsolved = 0
    for row in 0..rows {
      for lane in 0..lanes {
        value = values[row][lane] + changes[row][lane]
        answer = response(times[row][lane], finite_or(value, last))
        error = answer - slope * value - offsets[row][lane]
        is_rounding = error.abs() < floor + per_value * value.abs() + rounding * answer.abs()
        unsolved |= bit_unless(is_rounding, row, lane)
        errors[row][lane] = if is_rounding { 0.0 } else { error }
        values[row][lane] = value
        responses[row][lane] = answer
      }
    }

    rounds += 1
    if unsolved == 0 or rounds == max_rounds { break }

    // A correction that's far larger than the values would leave its own rounding in them, which
    // no later round could see. Such a step is given up, by an offset that nothing can match.
    for row in 0..rows {
      for lane in 0..lanes {
        error = errors[row][lane]
        is_modest = rounding * error.abs() <= 4.0 * floor
        errors[row][lane] = if is_modest { error } else { 0.0 }
        offsets[row][lane] += if is_modest { error } else { F64.nan() }
      }
    }
  }

  // A root has to be the one beside the value before it. It's taken to be, if the response follows
  // the line between them, so that it has no jump or swing there.
  var shifted = [last; batch_size + lanes], rises = batch.zeros
  for row in 0..rows {
    for lane in 0..lanes {
      shifted[row * lanes + lane + 1] = finite_or(values[row][lane], last)
    }
  }

  for row in 0..rows {
    for lane in 0..lanes {
      before = shifted[row * lanes + lane]
      rise = responses[row][lane] - response(times[row][lane], before)
      expected = slope * (values[row][lane] - before)
      allowed = floor + 0.5 * expected.abs() + rounding * responses[row][lane].abs()
      unsolved |= bit_unless((rise - expected).abs() <= allowed, row, lane)
      rises[row][lane] = rise
    }
  }

  steps.values = values
  steps.responses = responses
  steps.solved = (unsolved | 1 << batch_size).trailing_zeros()
  if rounds == 1 { return none }

  // Two values that are very close give only noise for a slope.
  run = shifted[batch_size] - shifted[batch_size - 1]
  latest = rises[rows - 1][lanes - 1] / run
  has_drifted = (latest - slope).abs() > min(max_drift / @gain, 0.125 * slope.abs())
  if has_drifted and run.abs() > 1e-10 * shifted[batch_size].abs() { latest } else { none }
}
