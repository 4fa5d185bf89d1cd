// Keeps the history sums for a smooth kernel, in doubling blocks that are known by their moments.
//
// A finished batch is reduced to 16 moments, and two finished blocks to those of one that's twice
// as wide. When a block begins, the links turn earlier blocks' moments into a polynomial in the
// time, which is handed down to its two halves. Only the nearest batches are summed term by term.
// So each step costs the same however many there are, and only a few blocks of each width are kept.
//
// A block stands for a stretch of time, over which the response is a straight line between steps.

import ./batch { Batch, batch_size, lanes, rows }
import ./blocks
import ./link { Link }
import ./outline { Level }
import ./polynomial { Matrix, Terms, combine, size }
import ./weights { Weights }

// Each list's items are whole cache lines, since a vector that straddles two is slower to read.
pub type Summary {
  // A ring of the latest blocks for each level, from the narrowest blocks to the widest.
  finished: List<List<Finished>>,

  // For each level, what the linked blocks of its width or more add to its current block's sums.
  inherited: List<Inherited>,

  // The weights between batches that are too near to be linked, by their distance.
  neighbors: List<Neighbor>,

  // A ring of the latest batches' responses. The one before the first ends with that at time zero.
  latest: List<Batch>,
  batches: Size = 0,
}

type Finished {
  // Moment n is the mean of y^n times the response.
  moments: Terms = polynomial.zeros,

  // These add up to the mean of the response's absolute value, or a little more.
  magnitudes: Parts = [0.0; lanes],
}

type Inherited {
  powers: Terms = polynomial.zeros,

  // These add up to the most that the errors of the links could come to.
  doubts: Parts = [0.0; lanes],
}

// A total is kept as a part for each lane, so that it fills a vector.
type Parts = [F64; lanes]

type Neighbor {
  // The weights from the step at each place in a row, to each row from 3 before it to 3 after.
  by_age: [[[F64; lanes]; 2 * rows - 1]; lanes],

  // The weights of the response just before the batch, if it's the oldest that's summed this way.
  first: Batch,
}

// `weights` has to cover the batches that are nearer than the narrowest level's links.
pub fn Summary.new(levels: [Level], weights: Weights, first_response: F64) -> Summary {
  require levels.size >= 1

  var finished = List<List<Finished>>()
  for level in reverse levels {
    finished.push(List.filled(ring_size(level.nearest + level.links.size), Finished {}))
  }

  nearest = levels[levels.size - 1].nearest
  neighbors = List.filled_by(nearest, distance => Neighbor.new(weights, distance))
  latest = List.filled(ring_size(nearest), [[first_response; lanes]; rows])
  Summary { finished, inherited: List.filled(levels.size, Inherited {}), neighbors, latest }
}

fn Neighbor.new(weights: Weights, distance: Int) -> Neighbor {
  var by_age = [[[0.0; lanes]; 2 * rows - 1]; lanes]
  if distance > 0 {
    for place in 0..lanes {
      for row in 0..2 * rows - 1 {
        age = distance * batch_size + (row + 1 - rows) * lanes - place
        by_age[place][row].copy_from(weights.by_age[age..age + lanes])
      }
    }
  }

  Neighbor { by_age, first: batch.filled_by(place => weights.first[distance * batch_size + place]) }
}

fn ring_size(count: Int) -> Size {
  var ring: Size = 2
  while ring < count { ring *= 2 }
  ring
}

inline fn slot(index: Int, ring: Size) -> Int { index & (ring - 1) }

// The sums for the batch that will be pushed next. It's called once for each batch, with the levels
// that the summary was made for, or with more after them.
pub simd fn Summary.next_sums(edit self, levels: [Level]) -> Batch {
  count = @finished.size

  // A block begins at each width that divides the steps so far.
  for tier in reverse 0..min(u64(@batches).trailing_zeros() + 1, count) {
    level = levels[count - 1 - tier]
    block = @batches >> tier
    var inherited = Inherited {}, wider: Int? = none
    if tier + 1 < count {
      inherited = @inherited[tier + 1].for_half(block % 2)
      wider = levels[count - 2 - tier].nearest
    }

    (start, end) = blocks.linked_to(block, level.nearest, wider)
    ring = @finished[tier][..]
    for source in start..end {
      inherited.add(level.link_at(block - source), ring[slot(source, ring.size)])
    }

    @inherited[tier] = inherited
  }

  start = blocks.linked_before(@batches, @neighbors.size)
  (first, oldest) = (@neighbors[@batches - start].first, @response_before(start))
  var sums = batch.filled_by(place => batch.item(first, place) * oldest)
  for source in start..@batches {
    sums = @neighbors[@batches - source].added_to(sums, @latest[slot(source, @latest.size)])
  }

  linked = polynomial.evaluate_batch(@inherited[0].powers, step_xs)
  batch.filled_by(place => batch.item(sums, place) + batch.item(linked, place))
}

// How far the fit of the kernel could have put the last `next_sums` off.
pub inline fn Summary.doubt(self) -> F64 { @inherited[0].doubts.sum() }

pub simd fn Summary.push(edit self, responses: Batch) {
  var newest = Finished.of_batch(@response_before(@batches), responses), block = copy @batches
  @latest[slot(@batches, @latest.size)] = responses
  @batches += 1
  for edit ring in @finished {
    ring[slot(block, ring.size)] = newest
    if block % 2 == 0 { break }

    newest = ring[slot(block - 1, ring.size)].joined_to(newest)
    block /= 2
  }
}

inline fn Summary.response_before(self, index: Int) -> F64 {
  @latest[slot(index - 1, @latest.size)][rows - 1][lanes - 1]
}

inline fn Finished.of_batch(before: F64, responses: Batch) -> Finished {
  var magnitudes = [before.abs() / F64(batch_size * lanes); lanes]
  for row in 0..rows {
    for lane in 0..lanes {
      magnitudes[lane] += responses[row][lane].abs() / F64(batch_size)
    }
  }

  Finished { moments: moments_of(before, responses), magnitudes }
}

inline fn Finished.joined_to(self, later: Finished) -> Finished {
  var magnitudes = [0.0; lanes]
  for lane in 0..lanes {
    magnitudes[lane] = (@magnitudes[lane] + later.magnitudes[lane]) / 2.0
  }

  Finished { moments: join(@moments, later.moments), magnitudes }
}

inline fn Inherited.for_half(self, half: Int) -> Inherited {
  Inherited { powers: hand_down(@powers, half), doubts: @doubts }
}

inline fn Inherited.add(edit self, link: Link, source: Finished) {
  part = combine(link.terms, source.moments)
  for at in 0..size { @powers[at] += part[at] }
  for lane in 0..lanes { @doubts[lane] += link.max_error() * source.magnitudes[lane] }
}

inline fn Neighbor.added_to(self, sums: Batch, responses: Batch) -> Batch {
  // Two sums are kept, so that the additions needn't wait for each other.
  var even = sums, odd = batch.zeros
  for place in 0..lanes {
    for source in 0..rows {
      for row in 0..rows {
        for lane in 0..lanes {
          term = @by_age[place][rows - 1 + row - source][lane] * responses[source][place]
          if source % 2 == 0 { even[row][lane] += term } else { odd[row][lane] += term }
        }
      }
    }
  }

  batch.filled_by(place => batch.item(even, place) + batch.item(odd, place))
}

// The x of each step in a batch.
const step_xs: Batch = batch.filled_by(place => 2.0 * F64(place + 1) / F64(batch_size) - 1.0)

// What a response of 1 adds to a batch's moments, for the step before it and each of its own.
const step_moments: [Terms; batch_size + 1] = all_step_moments()

fn all_step_moments() -> [Terms; batch_size + 1] {
  var moments = [polynomial.zeros; batch_size + 1]
  for cell in 0..batch_size {
    for at, rise in polynomial.nodes_between(0.0, 1.0) {
      y = 1.0 - 2.0 * (F64(cell) + rise) / F64(batch_size)
      for power in 0..size {
        share = polynomial.mean_weights[at] * y.powi(power) / F64(batch_size)
        moments[cell][power] += (1.0 - rise) * share
        moments[cell + 1][power] += rise * share
      }
    }
  }

  moments
}

inline fn moments_of(before: F64, responses: Batch) -> Terms {
  var parts = [polynomial.zeros; rows]
  for row in 0..rows {
    for lane in 0..lanes {
      for at in 0..size {
        term = step_moments[row * lanes + lane + 1][at] * responses[row][lane]
        parts[row][at] = if lane == 0 { term } else { parts[row][at] + term }
      }
    }
  }

  polynomial.filled_by(at => {
    step_moments[0][at] * before + (parts[0][at] + parts[1][at]) + (parts[2][at] + parts[3][at])
  })
}

// Row n has the terms of ((z + 1) / 2)^n, where z is the variable in one half of a block.
fn halved_powers() -> Matrix {
  var matrix = [polynomial.zeros; size]
  matrix[0][0] = 1.0
  for power in 1..size {
    matrix[power] = polynomial.filled_by(at => {
      (matrix[power - 1][at] + if at == 0 { 0.0 } else { matrix[power - 1][at - 1] }) / 2.0
    })
  }

  matrix
}

// The powers for the later half. The earlier half's differ only in their signs.
const to_later_half: Matrix = halved_powers()

const from_later_half: Matrix =
  polynomial.matrix_by((row, column) => to_later_half[column][row] / 2.0)

// What turning a variable around does to each power, for each half of a block.
const signs = [polynomial.filled_by(power => F64(1 - 2 * (power % 2))), [1.0; size]]

// Restates a polynomial for the earlier half of its block, which is half 0, or for the later.
inline fn hand_down(powers: Terms, half: Int) -> Terms {
  var even = polynomial.zeros, odd = polynomial.zeros
  for power in 0..size {
    for row in 0..=power / lanes {
      for lane in 0..lanes {
        term = to_later_half[power][row * lanes + lane] * powers[power]
        if power % 2 == 0 {
          even[row * lanes + lane] += term
        } else {
          odd[row * lanes + lane] += term
        }
      }
    }
  }

  polynomial.filled_by(at => (even[at] + signs[half][1] * odd[at]) * signs[half][at])
}

// Returns the moments of two neighboring blocks together.
inline fn join(earlier: Terms, later: Terms) -> Terms {
  var older = polynomial.zeros, younger = polynomial.zeros
  for power in 0..size {
    for row in power / lanes..size / lanes {
      for lane in 0..lanes {
        at = row * lanes + lane
        older[at] += from_later_half[power][at] * earlier[power]
        term = from_later_half[power][at] * later[power]
        younger[at] = if power % 2 == 0 { younger[at] + term } else { younger[at] - term }
      }
    }
  }

  polynomial.filled_by(at => older[at] + signs[0][at] * younger[at])
}
