// How one block of steps acts on a later block of the same width, if the kernel is smooth over the
// ages between them. It's then a polynomial in two variables, so the earlier block matters only
// through its first 16 moments, however many steps it has.
//
// In the later block x runs from -1 to 1 with time, and in the earlier one y runs against it. For
// blocks that are `distance` widths apart, the age is (distance + (x + y) / 2) widths.

import ./batch { batch_size, lanes, rows }
import ./polynomial { Matrix, Terms, combine, combine_both, nodes, sample, size, tail }
import ./quadrature { magnitude_below }

pub type Link {
  // The term in row j and column i is the factor of y^j · x^i, in the kernel times the width.
  pub readonly terms: Matrix,
  pub readonly distance: F64,
  pub readonly width: F64,

  // How far the polynomial may be from the kernel times the width.
  tolerance: F64,

  // This makes a link a whole number of cache lines, so that no row of a list's terms straddles
  // two.
  padding: [F64; 5] = [0.0; 5],
}

// Returns none if no polynomial fits. The allowed error is `accuracy` times the kernel's mean size
// up to these ages. An older age has no say, so a kernel that grows stays accurate while it's
// small.
pub fn Link.fit(
  kernel: fn(F64) -> F64,
  distance: F64,
  width: F64,
  until: F64,
  accuracy: F64,
) -> Link? {
  claim if result is some(link) { identical(link.distance, distance) }

  (youngest, oldest) = ((distance - 1.0) * width, (distance + 1.0) * width)
  tolerance = accuracy * magnitude_below(kernel, min(oldest, until)) / (distance + 1.0)
  values = if oldest < until {
    sample_pairs(
      points => sample(kernel, polynomial.filled_by(at => (distance + points[at]) * width)),
      width,
    )
  } else {
    // The kernel mustn't be called beyond `until`, so a polynomial that fits it is carried on.
    series = combine(
      polynomial.values_to_series,
      sample(kernel, polynomial.nodes_between(youngest, until)),
    )
    if not (tail(series) * width <= tolerance) { return none }

    powers = combine(polynomial.series_to_powers, series)
    stretch = 2.0 * width / (until - youngest)
    sample_pairs(
      points => sample(point => polynomial.evaluate(powers, (point + 1.0) * stretch - 1.0), points),
      width,
    )
  }

  series = combine_both(polynomial.values_to_series, values)
  if not (series.sum(row => tail(row)) <= tolerance < F64.infinity()) { return none }

  terms = combine_both(polynomial.series_to_powers, series)
  if not terms.all(row => row.sum().is_finite()) { return none }
  Link { terms, distance, width, tolerance }
}

// Row r pairs each node with the one that's r places on. That covers every pair in one order.
const pairs: List<Terms> = List.filled_by(size / 2 + 1, apart => {
  polynomial.filled_by(at => (nodes[at] + nodes[(at + apart) % size]) / 2.0)
})

// Returns `scale` times a function of (x + y) / 2, at each pair of nodes.
fn sample_pairs(function: fn(Terms) -> Terms, scale: F64) -> Matrix {
  var values = [polynomial.zeros; size]
  for apart, points in pairs {
    for at, value in function(points) {
      values[at][(at + apart) % size] = value * scale
      values[(at + apart) % size][at] = value * scale
    }
  }

  values
}

// The ages at which a kernel is compared with its polynomials. The ages are cut into equal cells,
// and each cell has a point at `anchor` plus each of `offsets`, as fractions of a cell.
pub data Comb { cells: Int, until: F64, anchor: F64, offsets: [F64] }

// Whether the kernel follows the polynomial in the cells `start..end`, which lie in the younger or
// the older half of its ages. A fit rests on a few values, so it could have missed a spike.
pub fn Link.is_followed(
  self,
  kernel: fn(F64) -> F64,
  half: Half,
  comb: Comb,
  start: Int,
  end: Int,
) -> Bool {
  y = if half is :younger { -1.0 } else { 1.0 }
  powers = combine(@terms, polynomial.filled_by(power => y.powi(power)))
  @follows(kernel, powers, 2.0 * @distance + y, comb, start, end)
}

pub type Half = younger | older

// How far the link's share of a sum may be off, for a response of 1. A fit's error was only
// estimated, so this allows twice its tolerance.
pub inline fn Link.max_error(self) -> F64 { 2.0 * @tolerance }

simd fn Link.follows(
  self,
  kernel: fn(F64) -> F64,
  powers: Terms,
  middle: F64,
  comb: Comb,
  start: Int,
  end: Int,
) -> Bool {
  (cells, until, width, tolerance) = (F64(comb.cells), comb.until, @width, @max_error())
  (cell_width, to_x, last) = (until / cells, 2.0 / width, F64(end - 1))
  for first in start..end by batch_size {
    var anchors = batch.zeros, misses: u64 = 0
    for row in 0..rows {
      for lane in 0..lanes {
        cell = F64(first) + batch.places[row][lane]
        anchors[row][lane] = until * ((if cell < last { cell } else { last }) + comb.anchor) / cells
      }
    }

    for offset in comb.offsets {
      var ages = [0.0; batch_size], xs = batch.zeros, values = [0.0; batch_size]
      for row in 0..rows {
        for lane in 0..lanes {
          age = anchors[row][lane] + offset * cell_width
          ages[row * lanes + lane] = age
          xs[row][lane] = age * to_x - middle
        }
      }

      for at in 0..batch_size { values[at] = kernel(ages[at]) }
      expected = polynomial.evaluate_batch(powers, xs)
      for row in 0..rows {
        for lane in 0..lanes {
          error = values[row * lanes + lane] * width - expected[row][lane]
          misses |= if error.abs() <= tolerance { 0 } else { u64(1) << lane }
        }
      }
    }

    if misses != 0 { return false }
  }

  true
}
