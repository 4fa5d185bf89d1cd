// Keeps the history sums for a smooth kernel, in doubling blocks that are known by their moments.
//
// A finished batch is reduced to 16 moments, and two finished blocks to those of one that's twice
// as wide. When a block begins, the links turn earlier blocks' moments into a polynomial in the
// time, which is handed down to its two halves. Only the nearest batches are summed term by term.
// So each step costs the same however many there are, and only a few blocks of each width are kept.
//
// A block stands for a stretch of time, over which the response is a straight line between steps.

import arrays
import ./batch { Batch, batch_size, lanes, rows }
import ./blocks
import ./outline { Level }
import ./polynomial { Matrix, Terms, combine, size }
import ./weights { Weights }

pub type Summary {
  // One for each level of the outline, from the narrowest blocks to the widest.
  tiers: List<Tier>,

  // The weights of the latest batches, from the one just before on.
  neighbors: List<Neighbor>,

  // A ring of the latest batches.
  latest: List<Stretch>,
  batches: Size = 0,
  last_response: F64,
}

type Tier {
  // A ring of the latest blocks' moments, which are the means of y^n times the response.
  moments: List<Terms>,

  // What the linked blocks, of this width or more, add to the sums in the current block.
  inherited: Terms = polynomial.zeros,
}

type Stretch { responses: Batch, response_before: F64 }

type Neighbor {
  // From an age of 32 steps less than the distance between the batches, to 31 more.
  by_age: [F64; 2 * batch_size],

  // The weights of the response just before the batch, if it's the oldest that's summed this way.
  first: Batch,
}

// `weights` has to cover the batches that are nearer than the narrowest level's links.
pub fn Summary.new(levels: [Level], weights: Weights, first_response: F64) -> Summary {
  require levels.size >= 1

  var tiers = List<Tier>()
  for level in reverse levels {
    tiers.push(Tier {
      moments: List.filled(ring_size(level.nearest + level.links.size), polynomial.zeros),
    })
  }

  nearest = levels[levels.size - 1].nearest
  neighbors = List.filled_by(nearest, distance => {
    var by_age = [0.0; 2 * batch_size]
    for at in 0..2 * batch_size {
      by_age[at] = weights.by_age.get((distance - 1) * batch_size + at) else 0.0
    }

    Neighbor {
      by_age,
      first: batch.filled_by(place => weights.first[distance * batch_size + place]),
    }
  })

  latest = List.filled(ring_size(nearest), Stretch { responses: batch.zeros, response_before: 0.0 })
  Summary { tiers, neighbors, latest, last_response: first_response }
}

fn ring_size(count: Int) -> Size {
  var ring: Size = 2
  while ring < count { ring *= 2 }
  ring
}

inline fn slot(index: Int, ring: Size) -> Int { index & (ring - 1) }

// The sums for the batch that will be pushed next. It's called once for each batch, with the levels
// that the summary was made for, or with more after them.
pub simd fn Summary.next_sums(edit self, levels: [Level]) -> Batch {
  count = @tiers.size

  // A block begins at each width that divides the steps so far.
  for tier in reverse 0..min(u64(@batches).trailing_zeros() + 1, count) {
    level = levels[count - 1 - tier]
    block = @batches >> tier
    var inherited = polynomial.zeros, start = 0
    if tier + 1 < count {
      inherited = hand_down(@tiers[tier + 1].inherited, block % 2)
      start = 2 * blocks.linked_before(block / 2, levels[count - 2 - tier].nearest)
    }

    moments = @tiers[tier].moments[..]
    for source in start..blocks.linked_before(block, level.nearest) {
      part = combine(
        level.links[block - source - level.nearest].terms,
        moments[slot(source, moments.size)],
      )
      for at in 0..size { inherited[at] += part[at] }
    }

    @tiers[tier].inherited = inherited
  }

  var sums = polynomial.evaluate_batch(@tiers[0].inherited, step_xs), oldest = copy @last_response
  start = blocks.linked_before(@batches, @neighbors.size)
  for source in reverse start..@batches {
    stretch = @latest[slot(source, @latest.size)]
    add_neighbor(edit sums, @neighbors[@batches - source].by_age, stretch.responses)
    oldest = stretch.response_before
  }

  first = @neighbors[@batches - start].first
  batch.filled_by(place => batch.item(sums, place) + batch.item(first, place) * oldest)
}

pub simd fn Summary.push(edit self, responses: Batch) {
  @latest[slot(@batches, @latest.size)] = Stretch { responses, response_before: @last_response }
  var moments = moments_of(@last_response, responses), block = copy @batches
  for edit tier in @tiers {
    tier.moments[slot(block, tier.moments.size)] = moments
    if block % 2 == 0 { break }

    moments = join(tier.moments[slot(block - 1, tier.moments.size)], moments)
    block /= 2
  }

  @last_response = responses[rows - 1][lanes - 1]
  @batches += 1
}

inline fn add_neighbor(edit sums: Batch, by_age: [F64; 2 * batch_size], responses: Batch) {
  var parts = [sums, batch.zeros]
  for place in 0..lanes {
    for source in 0..rows {
      for row in 0..rows {
        for lane in 0..lanes {
          weight = by_age[batch_size + (row - source) * lanes + lane - place]
          parts[source % 2][row][lane] += weight * responses[source][place]
        }
      }
    }
  }

  for row in 0..rows {
    for lane in 0..lanes { sums[row][lane] = parts[0][row][lane] + parts[1][row][lane] }
  }
}

// The x of each step in a batch.
const step_xs: Batch = batch.filled_by(place => 2.0 * F64(place + 1) / F64(batch_size) - 1.0)

// What a response of 1 adds to a batch's moments, for the step before it and each of its own.
const step_moments: [Terms; batch_size + 1] = all_step_moments()

fn all_step_moments() -> [Terms; batch_size + 1] {
  var moments = [polynomial.zeros; batch_size + 1]
  for cell in 0..batch_size {
    for at, rise in polynomial.nodes_between(0.0, 1.0) {
      y = 1.0 - 2.0 * (F64(cell) + rise) / F64(batch_size)
      for power in 0..size {
        share = polynomial.mean_weights[at] * y.powi(power) / F64(batch_size)
        moments[cell][power] += (1.0 - rise) * share
        moments[cell + 1][power] += rise * share
      }
    }
  }

  moments
}

inline fn moments_of(before: F64, responses: Batch) -> Terms {
  var parts = [polynomial.zeros; rows]
  for row in 0..rows {
    for lane in 0..lanes {
      for at in 0..size {
        term = step_moments[row * lanes + lane + 1][at] * responses[row][lane]
        parts[row][at] = if lane == 0 { term } else { parts[row][at] + term }
      }
    }
  }

  polynomial.filled_by(at => {
    step_moments[0][at] * before + (parts[0][at] + parts[1][at]) + (parts[2][at] + parts[3][at])
  })
}

// Row n has the terms of ((z + side) / 2)^n, where z is the variable in one half of a block.
fn halved_powers(side: F64) -> Matrix {
  var matrix = [polynomial.zeros; size]
  matrix[0][0] = 1.0
  for power in 1..size {
    matrix[power] = polynomial.filled_by(at => {
      (side * matrix[power - 1][at] + if at == 0 { 0.0 } else { matrix[power - 1][at - 1] }) / 2.0
    })
  }

  matrix
}

const to_halves = [halved_powers(-1.0), halved_powers(1.0)]

const from_halves =
  arrays.map(to_halves, matrix => polynomial.matrix_by((row, column) => matrix[column][row] / 2.0))

// Restates a polynomial for the earlier half of its block, which is half 0, or for the later.
inline fn hand_down(powers: Terms, half: Int) -> Terms { combine(to_halves[half], powers) }

// Returns the moments of two neighboring blocks together.
inline fn join(earlier: Terms, later: Terms) -> Terms {
  (older, younger) = (combine(from_halves[1], earlier), combine(from_halves[0], later))
  polynomial.filled_by(at => older[at] + younger[at])
}
