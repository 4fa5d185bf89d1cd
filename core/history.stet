// Keeps the weighted sum of all the values in earlier batches, as the batches arrive.
//
// Step n's sum is weights[n] * values[0] + weights[n - 1] * values[1] and so on. Adding each block
// by a Fourier transform makes n steps cost about n log² n, where plain sums would cost n².

import ./batch { Batch, batch_size }
import ./blocks { Block }
import ./transform { Signal, Transform }

// Up to this size, it's quicker to add a block term by term.
const max_direct_size = batch_size

pub type History {
  weights: List<F64>,
  values: List<F64>,

  // A step's sum is complete once all the batches before it have been pushed.
  sums: List<F64>,

  // For each batch, an estimate of what the transforms' rounding has added to its sums.
  doubts: List<F64>,
  transform: Transform,

  // The transformed weights, for each size of block that isn't added directly.
  spectra: Map<Int, Signal>,
}
  claim @values.size % batch_size == 0

// Makes room for as many steps as there are weights. `weights[age]` is how much a value counts that
// many steps later, so `weights[0]` isn't used. Each step's sum starts from its item of `sums`.
pub fn History.new(take weights: List<F64>, take sums: List<F64>) -> History {
  require sums.size == weights.size

  claim result.batches() == 0

  var max_size = max_direct_size
  while 2 * max_size < weights.size { max_size *= 2 }
  transform = Transform.new(max_size)

  var spectra = Map<Int, Signal>(), size = max_size
  while size > max_direct_size {
    spectra[size] = spectrum(weights, size, transform)
    size /= 2
  }

  doubts = List.filled(sums.size.ceil_div(batch_size), 0.0)
  History { weights, values: [], sums, doubts, transform, spectra }
}

pub spec fn History.batches(self) -> Int { @values.size / batch_size }

// The sums for the batch that will be pushed next. Any beyond the last step are zero.
pub fn History.next_sums(self) -> Batch {
  claim every place in 0..min(batch_size, @sums.size - @values.size) {
    identical(batch.item(result, place), @sums[@values.size + place])
  }

  sums = @sums[@values.size..]
  batch.filled_by(place => if place < sums.size { sums[place] } else { 0.0 })
}

// How far rounding could have put the `next_sums` off, beyond that in their own terms.
pub fn History.doubt(self) -> F64 { @doubts[@values.size / batch_size] }

pub fn History.push(edit self, latest: Batch) {
  spec known = old @values.size

  claim @values.size == known + batch_size and identical(@values[..known], old @values[..])
  claim every place in 0..batch_size {
    identical(@values[known + place], batch.item(latest, place))
  }

  // The block that's due is added once, to the sums that it's for. No other sum changes.
  claim add_block.calls.size == Int(@values.size < @sums.size)
  claim every add_block(sums, values, _, _, _) returned _ {
    due = blocks.due_after(@values.size)
    identical(values, @values[due.start..due.middle])
      and identical(sums, @sums[due.middle..min(due.end, @sums.size)])
  }

  claim @sums.size == old @sums.size and every at, sum in @sums {
    @values.size <= at < blocks.due_after(@values.size).end or identical(sum, (old @sums)[at])
  }

  for row in latest { @values.extend(row) }
  if @values.size >= @sums.size { return }

  block = blocks.due_after(@values.size)
  end = min(block.end, @sums.size)
  rounding = add_block(
    edit @sums[block.middle..end],
    @values[block.start..block.middle],
    @weights,
    @spectra,
    @transform,
  )

  for edit doubt in @doubts[block.middle / batch_size..end.ceil_div(batch_size)] {
    doubt += rounding
  }
}

// Returns the rounding that it may have added to each sum, however small that sum's own terms are.
fn add_block(
  edit sums: [F64],
  values: [F64],
  weights: [F64],
  spectra: Map<Int, Signal>,
  transform: Transform,
) -> F64 {
  if values.size <= max_direct_size {
    add_directly(edit sums, values, weights)
    0.0
  } else {
    transformed = spectra.get(values.size) else panic("each large block has a spectrum")
    add_by_transform(edit sums, values, transformed, transform)
  }
}

// Adds `values` to the sums of the steps that come straight after them.
simd fn add_directly(edit sums: [F64], values: [F64], weights: [F64]) {
  for at, value in values {
    age = values.size - at
    later_weights = weights[age..age + sums.size]
    for i in 0..sums.size { sums[i] += later_weights[i] * value }
  }
}

// Does the same by multiplying two polynomials. The sums are the upper half of the product, which
// is its imaginary part. Terms beyond those wrap around into the lower half, which isn't needed.
fn add_by_transform(
  edit sums: [F64],
  values: [F64],
  spectrum: Signal,
  transform: Transform,
) -> F64 {
  var product = Signal { real: values, imaginary: List.filled(values.size, 0.0) }
  transform.forward(edit product)
  product.multiply(spectrum)
  transform.backward(edit product)
  for i in 0..sums.size { sums[i] += product.imaginary[i] }

  // A transform spreads its rounding over all the terms. This is two to six times the usual amount,
  // and a rare term has a few times more.
  4.0 * F64.epsilon() * product.root_mean_square()
}

// Transforms the weights that a block of this size needs, which are those for ages below twice its
// size. They're divided by the size here, so that `backward` returns the sums themselves.
fn spectrum(weights: [F64], size: Size, transform: Transform) -> Signal {
  var signal = Signal.zeros(size)
  for age in 1..size { signal.real[age] = weights[age] / F64(size) }
  for age in size..min(2 * size, weights.size) {
    signal.imaginary[age - size] = weights[age] / F64(size)
  }

  transform.forward(edit signal)
  signal
}
