// Fits polynomials of 16 terms on -1..1 to values at Chebyshev's points.

import math { pi }
import ./batch { Batch, lanes, rows }

pub const size = 16

// Values at the nodes, or the terms of a series from the lowest degree up.
pub type Terms = [F64; size]
pub type Matrix = [Terms; size]

pub const zeros: Terms = [0.0; size]

// They rise from -1 to 1. Both ends are included, so that a jump can't hide beyond the last one.
pub const nodes: Terms = filled_by(at => (pi * (F64(at) / F64(size - 1) - 0.5)).sin())

// What each node's value adds to each term of Chebyshev's series.
pub const values_to_series: Matrix = matrix_by((at, degree) => {
  turns = degree * (size - 1 - at) % (2 * (size - 1))
  2.0 / F64(size - 1) * half_at_ends(at) * half_at_ends(degree)
    * (pi * F64(turns) / F64(size - 1)).cos()
})

// What each term of Chebyshev's series adds to each power of x.
pub const series_to_powers: Matrix = chebyshev_polynomials()

// How much each node's value counts in the mean, by Clenshaw and Curtis's rule.
pub const mean_weights: Terms = filled_by(at => {
  var weight = 0.0
  for degree in 0..size by 2 {
    weight += values_to_series[at][degree] / F64(1 - degree * degree)
  }

  weight
})

fn half_at_ends(at: Int) -> F64 {
  if at == 0 or at == size - 1 { 0.5 } else { 1.0 }
}

fn chebyshev_polynomials() -> Matrix {
  var matrix = [zeros; size]
  matrix[0][0] = 1.0
  matrix[1][1] = 1.0
  for degree in 2..size {
    matrix[degree] = filled_by(power => {
      (if power == 0 { 0.0 } else { 2.0 * matrix[degree - 1][power - 1] })
        - matrix[degree - 2][power]
    })
  }

  matrix
}

pub inline fn filled_by(term: fn(Int) -> F64) -> Terms {
  var terms = [0.0; size]
  for at in 0..size { terms[at] = term(at) }
  terms
}

pub fn matrix_by(term: fn(Int, Int) -> F64) -> Matrix {
  var matrix = [[0.0; size]; size]
  for row in 0..size { matrix[row] = filled_by(column => term(row, column)) }
  matrix
}

// Calls a function at 16 points side by side.
pub simd fn sample(function: fn(F64) -> F64, points: Terms) -> Terms {
  var values = zeros
  for at in 0..size { values[at] = function(points[at]) }
  values
}

// The nodes, moved to the range from `low` to `high`.
pub inline fn nodes_between(low: F64, high: F64) -> Terms {
  filled_by(at => min(low + (0.5 + 0.5 * nodes[at]) * (high - low), high))
}

// Adds up a matrix's rows, each times its factor.
pub inline fn combine(matrix: Matrix, factors: Terms) -> Terms {
  // Two sums are kept, so that the additions needn't wait for each other.
  var sums = [zeros; 2]
  for row in 0..size {
    for at in 0..size {
      term = matrix[row][at] * factors[row]
      sums[row % 2][at] = if row < 2 { term } else { sums[row % 2][at] + term }
    }
  }

  filled_by(at => sums[0][at] + sums[1][at])
}

// Applies `combine` to both variables of a polynomial in two.
pub simd fn combine_both(matrix: Matrix, factors: Matrix) -> Matrix {
  var half = [zeros; size], whole = [zeros; size]
  for row in 0..size { half[row] = combine(matrix, factors[row]) }
  for row in 0..size { whole[row] = combine(half, filled_by(at => matrix[at][row])) }
  whole
}

// Estimates how far a series is from its function, if the terms fall as fast as a good fit's do.
// The last term alone would be zero for an even function.
pub inline fn tail(series: Terms) -> F64 { series[size - 1].abs() + series[size - 2].abs() / 4.0 }

pub inline fn evaluate(powers: Terms, x: F64) -> F64 {
  var sum = powers[size - 1]
  for power in reverse 0..size - 1 { sum = sum * x + powers[power] }
  sum
}

// The even and the odd powers are summed apart, and the rows in turn, so that eight sums are under
// way at once.
pub inline fn evaluate_batch(powers: Terms, xs: Batch) -> Batch {
  var squares = batch.zeros, evens = batch.zeros, odds = batch.zeros
  for row in 0..rows {
    for lane in 0..lanes {
      squares[row][lane] = xs[row][lane] * xs[row][lane]
      evens[row][lane] = powers[size - 2]
      odds[row][lane] = powers[size - 1]
    }
  }

  for pair in reverse 0..size / 2 - 1 {
    for row in 0..rows {
      for lane in 0..lanes {
        evens[row][lane] = evens[row][lane] * squares[row][lane] + powers[2 * pair]
        odds[row][lane] = odds[row][lane] * squares[row][lane] + powers[2 * pair + 1]
      }
    }
  }

  var sums = batch.zeros
  for row in 0..rows {
    for lane in 0..lanes {
      sums[row][lane] = odds[row][lane] * xs[row][lane] + evens[row][lane]
    }
  }

  sums
}
