// Integrates a kernel over a range of ages where it's finite, though perhaps not smooth.

import ./polynomial { Terms, mean_weights }

pub data NotFinite { age: F64, value: F64 }

// What's known about the kernel between two ages.
pub data Piece {
  low: F64,
  high: F64,

  // The integral of the kernel.
  mass: F64,

  // The integral of the kernel times a ramp that rises from 0 at `low` to 1 at `high`.
  moment: F64,

  // The integral of the kernel's absolute value.
  magnitude: F64,

  // An estimate of the error in `mass` and `moment` together.
  error: F64,
}

pub fn total_magnitude(pieces: [Piece]) -> F64 { pieces.sum(piece => piece.magnitude) }
pub fn total_error(pieces: [Piece]) -> F64 { pieces.sum(piece => piece.error) }

// Lobatto's rule of four points on 0..1, and Kronrod's extension of it to seven. They include both
// ends, so that a jump in the kernel can't hide between the last point and the end.
data Node { at: F64, kronrod: F64, lobatto: F64 }

const outer = (1.0 / 6.0).sqrt()
const inner = (1.0 / 20.0).sqrt()

const nodes = [
  Node { at: 0.0, kronrod: 11.0 / 420.0, lobatto: 1.0 / 12.0 },
  Node { at: 0.5 - outer, kronrod: 36.0 / 245.0, lobatto: 0.0 },
  Node { at: 0.5 - inner, kronrod: 125.0 / 588.0, lobatto: 5.0 / 12.0 },
  Node { at: 0.5, kronrod: 8.0 / 35.0, lobatto: 0.0 },
  Node { at: 0.5 + inner, kronrod: 125.0 / 588.0, lobatto: 5.0 / 12.0 },
  Node { at: 0.5 + outer, kronrod: 36.0 / 245.0, lobatto: 0.0 },
  Node { at: 1.0, kronrod: 11.0 / 420.0, lobatto: 1.0 / 12.0 },
]

// Where the kernel is called for a first estimate, from 0 to 1.
pub const places: List<F64> = nodes.map(node => node.at)

// Makes a first estimate, from seven values of the kernel.
pub fn measure(kernel: fn(F64) -> F64, low: F64, high: F64) -> Piece fails NotFinite {
  width = high - low
  var mass = 0.0, moment = 0.0, magnitude = 0.0, mass_error = 0.0, moment_error = 0.0
  for node in nodes {
    age = low + node.at * width
    value = kernel(age)
    if not value.is_finite() { fail NotFinite { age, value } }

    area = value * width
    mass += node.kronrod * area
    moment += node.kronrod * node.at * area
    magnitude += node.kronrod * area.abs()
    mass_error += (node.kronrod - node.lobatto) * area
    moment_error += (node.kronrod - node.lobatto) * node.at * area
  }

  Piece { low, high, mass, moment, magnitude, error: mass_error.abs() + moment_error.abs() }
}

// Makes an estimate from 16 values, which are found side by side. A smooth kernel then needs few
// splits, or none.
pub fn measure_closely(kernel: fn(F64) -> F64, low: F64, high: F64) -> Piece fails NotFinite {
  ages = polynomial.nodes_between(low, high)
  values = polynomial.sample(kernel, ages)
  piece = piece_of(values, low, high)
  if not piece.magnitude.is_finite()
      and values.find_where(value => not value.is_finite()) is some(at) {
    fail NotFinite { age: ages[at], value: values[at] }
  }

  piece
}

// What each of the 16 values adds to the mass, the moment and the last two terms of its series.
const shares: [[F64; 4]; polynomial.size] = all_shares()

fn all_shares() -> [[F64; 4]; polynomial.size] {
  var all = [[0.0; 4]; polynomial.size]
  for at, weight in mean_weights {
    series = polynomial.values_to_series[at]
    all[at] = [weight, weight * (0.5 + 0.5 * polynomial.nodes[at]), series[14], series[15]]
  }

  all
}

simd fn piece_of(values: Terms, low: F64, high: F64) -> Piece {
  var sums = [0.0; 4], magnitude = 0.0
  for at in 0..polynomial.size {
    area = values[at] * (high - low)
    for part in 0..4 { sums[part] += shares[at][part] * area }
    magnitude += mean_weights[at] * area.abs()
  }

  Piece {
    low,
    high,
    mass: sums[0],
    moment: sums[1],
    magnitude,
    error: sums[2].abs() + sums[3].abs(),
  }
}

const halvings: Terms = polynomial.filled_by(at => 0.5.powi(at))

// Roughly the integral of the kernel's absolute value, up to this age.
pub fn magnitude_below(kernel: fn(F64) -> F64, age: F64) -> F64 {
  ages = polynomial.filled_by(at => age * halvings[at])

  // Each value stands for a doubling of the age, which is ln 2 on a logarithmic scale.
  var magnitude = 0.0
  for at, value in polynomial.sample(kernel, ages) { magnitude += 0.7 * value.abs() * ages[at] }
  magnitude
}

pub type Rule = seven_points | sixteen_points

pub fn Rule.measure(self, kernel: fn(F64) -> F64, low: F64, high: F64) -> Piece fails NotFinite {
  match self {
    :seven_points => measure(kernel, low, high)
    :sixteen_points => measure_closely(kernel, low, high)
  }
}

// Splits a piece until each part's error is at most `goal`. Each split uses up one of `splits`. If
// they run out, or a part is too narrow to split, the result's error shows it.
pub fn refine(
  kernel: fn(F64) -> F64,
  piece: Piece,
  goal: F64,
  edit splits: Int,
  rule: Rule = :seven_points,
) -> Piece fails NotFinite {
  claim splits <= old splits
  decreases max(splits, 0)

  middle = piece.low + (piece.high - piece.low) / 2.0
  if piece.error <= goal or splits <= 0 or not (piece.low < middle < piece.high) { return piece }

  splits -= 1

  // allow(deep-input): each level halves the piece, which a float allows only about 53 times.
  left = refine(kernel, rule.measure(kernel, piece.low, middle), goal, edit splits, rule)
  right = refine(kernel, rule.measure(kernel, middle, piece.high), goal, edit splits, rule)
  Piece {
    low: piece.low,
    high: piece.high,
    mass: left.mass + right.mass,
    moment: (left.moment + right.mass + right.moment) / 2.0,
    magnitude: left.magnitude + right.magnitude,
    error: left.error + right.error,
  }
}
