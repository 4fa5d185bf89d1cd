// Keeps the history sums for a smooth kernel, in doubling blocks that are known by their moments.
//
// A finished batch is reduced to 16 moments, and two finished blocks to those of one that's twice
// as wide. When a block begins, the links turn earlier blocks' moments into a polynomial in the
// time, which is handed down to its two halves. Only the nearest batches are summed term by term.
// So each step costs the same however many there are, and only a few blocks of each width are kept.
//
// A block stands for a stretch of time, over which the response is a straight line between steps.
//
// For the proofs, each block and each sum carries a record of what it holds. A sum only accepts the
// block that comes next, through the weights for its distance, so none is left out or added twice.

import ./batch { Batch, batch_size, lanes, rows }
import ./blocks
import ./link { Link }
import ./outline { Level }
import ./polynomial { Matrix, Terms, combine, size }
import ./ring { Ring }
import ./weights { Weights }

// The large items of each list are whole cache lines, since a vector that straddles two is slower
// to read.
pub type Summary {
  // From the narrowest blocks to the widest.
  tiers: List<Tier>,

  // For each tier, what the linked blocks of its width or more add to its current block's sums.
  inherited: List<Inherited>,

  // This many of the narrowest tiers have begun a block since they last inherited.
  stale: Size,

  // The weights between batches that are too near to be linked, by their distance.
  neighbors: List<Neighbor>,

  // The latest batches' responses. The first is a batch that ends with the response at time zero.
  latest: Ring<Recent>,
}
  claim @stale <= @tiers.size and @inherited.size == @tiers.size
  claim are_nested(@tiers) and are_counted(@tiers)
  claim every tier in @stale..@tiers.size { is_complete(@inherited[tier], @tiers, tier) }
  claim @neighbors.size == @tiers[0].nearest
    and every distance, neighbor in @neighbors { neighbor.distance == distance }
  claim @latest.count == @tiers[0].finished.count + 1 and @latest.capacity() >= @neighbors.size
  claim every at, recent in @latest.pushed { recent.number == at - 1 }

// The blocks of one width. `nearest` and `blocks` are those of its level of the outline.
type Tier { nearest: Int, blocks: Int, finished: Ring<Finished> }

// A block's width, and its number among the blocks of that width.
spec data Place { tier: Int, number: Int }

type Finished {
  // Moment n is the mean of y^n times the response.
  moments: Terms = polynomial.zeros,

  // These add up to the mean of the response's absolute value, or a little more.
  magnitudes: Parts = [0.0; lanes],
  place: ProofOnly<Place>,
}

// A polynomial for the block at `place`, which holds the first `count` blocks of the same width.
spec data Holding { place: Place, count: Int }

type Inherited {
  powers: Terms = polynomial.zeros,

  // These add up to the most that the errors of the links could come to.
  doubts: Parts = [0.0; lanes],
  holding: ProofOnly<Holding>,
}

// A total is kept as a part for each lane, so that it fills a vector.
type Parts = [F64; lanes]

type Recent { responses: Batch, number: ProofOnly<Int> }

type Neighbor {
  // The weights from the step at each place in a row, to each row from 3 before it to 3 after.
  by_age: [[[F64; lanes]; 2 * rows - 1]; lanes],

  // The weights of the response just before the batch, if it's the oldest that's summed this way.
  first: Batch,
  distance: ProofOnly<Int>,
}

// The sums of the batch numbered `target`, which hold each of the batches in `start..end` once.
pub type Sums { pub readonly values: Batch, pub readonly span: ProofOnly<Span> }
pub spec data Span { target: Int, start: Int, end: Int }

// Each tier's ring has room for all the blocks that its links reach back to.
spec fn are_nested(tiers: [Tier]) -> Bool {
  tiers.size >= 1 and every at, tier in tiers {
    tier.nearest >= 1
      and if at + 1 < tiers.size {
        tier.nearest < 2 * tiers[at + 1].nearest <= tier.finished.capacity()
          and tier.blocks == 2 * tiers[at + 1].blocks
      } else {
        max(tier.blocks, 2) <= tier.finished.capacity()
      }
  }
}

// Each ring has been given its own blocks in order, and every pair of them has been joined.
spec fn are_counted(tiers: [Tier]) -> Bool {
  every at, tier in tiers {
    is_in_order(tier.finished, at)
      and (at == 0 or tier.finished.count == tiers[at - 1].finished.count / 2)
  }
}

spec fn is_in_order(finished: Ring<Finished>, tier: Int) -> Bool {
  every number, block in finished.pushed { block.place == Place { tier, number } }
}

// It's for the tier's current block, and holds all the blocks that are far enough back to be
// linked.
spec fn is_complete(inherited: Inherited, tiers: [Tier], tier: Int) -> Bool {
  0 <= tier < tiers.size and {
    number = tiers[tier].finished.count
    inherited.holding
      == Holding { place: Place { tier, number }, count: max(number + 1 - tiers[tier].nearest, 0) }
  }
}

pub spec fn Summary.batches(self) -> Int { @latest.count - 1 }

// The most batches that its links reach across.
pub spec fn Summary.capacity(self) -> Int {
  if @tiers.is_empty() { 0 } else { @tiers[0].blocks }
}

// `weights` has to cover the batches that are nearer than the narrowest level's links.
pub fn Summary.new(levels: [Level], weights: Weights, first_response: F64) -> Summary {
  require levels.size >= 1
  proved require outline.are_nested(levels)

  claim result.batches() == 0 and result.capacity() == levels[levels.size - 1].blocks

  unset = Finished { place: proof_only(Place { tier: -1, number: -1 }) }
  tiers = List.filled_by(levels.size, tier => {
    level = levels[levels.size - 1 - tier]
    Tier {
      nearest: level.nearest,
      blocks: level.blocks,
      finished: Ring.new(level.nearest + level.links.size, unset),
    }
  })

  start = Recent { responses: [[first_response; lanes]; rows], number: proof_only(-1) }
  var latest = Ring.new(tiers[0].nearest, start)
  latest.push(start)
  Summary {
    inherited: List.filled(tiers.size, Inherited.empty(0, 0)),
    stale: tiers.size,
    neighbors: List.filled_by(tiers[0].nearest, distance => Neighbor.new(weights, distance)),
    tiers,
    latest,
  }
}

fn Neighbor.new(weights: Weights, distance: Int) -> Neighbor {
  claim result.distance == distance

  var by_age = [[[0.0; lanes]; 2 * rows - 1]; lanes]
  if distance > 0 {
    for place in 0..lanes {
      for row in 0..2 * rows - 1 {
        age = distance * batch_size + (row + 1 - rows) * lanes - place
        by_age[place][row].copy_from(weights.by_age[age..age + lanes])
      }
    }
  }

  Neighbor {
    by_age,
    first: batch.filled_by(place => weights.first[distance * batch_size + place]),
    distance: proof_only(distance),
  }
}

// The sums for the batch that will be pushed next. It needs the levels that the summary was made
// for, which may have more after them.
pub simd fn Summary.next_sums(edit self, levels: [Level]) -> Sums {
  proved require @batches() < @capacity()

  claim @batches() == (old self).batches() and @capacity() == (old self).capacity()

  // Every earlier batch is in the sums exactly once, and no other is.
  claim result.span == Span { target: @batches(), start: 0, end: @batches() }

  proof blocks_are_left(@tiers)
  for tier in reverse 0..@stale {
    invariant every wider in tier..@tiers.size { is_complete(@inherited[wider], @tiers, wider) }

    @inherited[tier] = inherit(@tiers, @inherited, tier, levels[@tiers.size - 1 - tier])
  }

  @stale = 0
  target = @latest.count - 1
  start = blocks.linked_before(target, @neighbors.size)
  var sums = Sums.after(@latest.at(start), @neighbors[target - start])
  for source in start..target {
    // Each neighbor is the batch that comes next.
    invariant sums.span == Span { target, start, end: source }

    sums = sums.with_neighbor(@latest.at(source + 1), @neighbors[target - source])
  }

  sums.with_linked(@inherited[0])
}

// Works out what a tier's current block gets from the wider block that it's in, and by its own
// links.
inline fn inherit(tiers: [Tier], all: [Inherited], tier: Int, level: Level) -> Inherited {
  proved require are_nested(tiers),
    are_counted(tiers),
    0 <= tier < tiers.size,
    all.size == tiers.size
  proved require tiers[tier].finished.count < tiers[tier].blocks
  proved require tier + 1 == tiers.size or is_complete(all[tier + 1], tiers, tier + 1)

  claim is_complete(result, tiers, tier)

  finished = tiers[tier].finished
  block = finished.count
  var inherited = Inherited.empty(tier, block), wider: Int? = none
  if tier + 1 < tiers.size {
    inherited = all[tier + 1].for_half(block % 2)
    wider = tiers[tier + 1].nearest
  }

  (start, end) = blocks.linked_to(block, tiers[tier].nearest, wider)
  for source in start..end {
    // The wider links brought in the blocks before `start`, and these carry on from there.
    invariant inherited.holding == Holding { place: Place { tier, number: block }, count: source }

    inherited.add(finished.at(source), level.link_at(block - source))
  }

  inherited
}

proof fn blocks_are_left(tiers: [Tier]) {
  require are_nested(tiers), are_counted(tiers), tiers[0].finished.count < tiers[0].blocks

  claim every at in 0..tiers.size { tiers[at].finished.count < tiers[at].blocks }
}

// How far the fit of the kernel could have put the last `next_sums` off.
pub inline fn Summary.doubt(self) -> F64 {
  // They're added in pairs, so that the additions needn't wait for each other.
  parts = @inherited[0].doubts
  ((parts[0] + parts[4]) + (parts[2] + parts[6])) + ((parts[1] + parts[5]) + (parts[3] + parts[7]))
}

pub simd fn Summary.push(edit self, responses: Batch) {
  claim @batches() == (old self).batches() + 1 and @capacity() == (old self).capacity()

  number = @latest.count - 1
  recent = Recent { responses, number: proof_only(number) }
  newest = Finished.of_batch(@latest.at(number), recent)
  @latest.push(recent)
  @stale = max(@stale, finish(edit @tiers, newest))
}

// Adds a batch to the narrowest tier, and each block that it completes to the wider ones. Returns
// how many tiers it added to.
inline fn finish(edit tiers: [Tier], batch: Finished) -> Size {
  proved require are_nested(tiers), are_counted(tiers)
  proved require batch.place == Place { tier: 0, number: tiers[0].finished.count }

  claim 1 <= result <= tiers.size and are_counted(tiers) and has_grown(tiers, old tiers, result)

  var newest = copy batch
  for at in 0..tiers.size {
    invariant has_grown(tiers, old tiers, at)
    invariant every below in 0..at { (old tiers)[below].finished.count % 2 == 1 }
    invariant at == tiers.size
      or newest.place == Place { tier: at, number: tiers[at].finished.count }

    number = copy tiers[at].finished.count
    tiers[at].finished.push(newest)
    if number % 2 == 0 { return at + 1 }

    newest = tiers[at].finished.at(number - 1).joined_to(newest)
  }

  tiers.size
}

// The first `count` tiers have their next block, and nothing else has changed.
spec fn has_grown(tiers: [Tier], before: [Tier], count: Int) -> Bool {
  tiers.size == before.size and every at, tier in tiers {
    tier.nearest == before[at].nearest
      and tier.blocks == before[at].blocks
      and tier.finished.capacity() == before[at].finished.capacity()
      and tier.finished.count == before[at].finished.count + Int(at < count)
      and is_in_order(tier.finished, at)
  }
}

inline fn Recent.last(self) -> F64 { @responses[rows - 1][lanes - 1] }

inline fn Finished.of_batch(before: Recent, recent: Recent) -> Finished {
  proved require before.number + 1 == recent.number

  claim result.place == Place { tier: 0, number: recent.number }

  var magnitudes = [before.last().abs() / F64(batch_size * lanes); lanes]
  for row in 0..rows {
    for lane in 0..lanes {
      magnitudes[lane] += recent.responses[row][lane].abs() / F64(batch_size)
    }
  }

  Finished {
    moments: moments_of(before.last(), recent.responses),
    magnitudes,
    place: proof_only(Place { tier: 0, number: recent.number }),
  }
}

inline fn Finished.joined_to(self, later: Finished) -> Finished {
  spec whole = Place { tier: @place.tier + 1, number: @place.number / 2 }

  proved require @place.number % 2 == 0,
    later.place == Place { ..@place, number: @place.number + 1 }

  claim result.place == whole

  var magnitudes = [0.0; lanes]
  for lane in 0..lanes {
    magnitudes[lane] = (@magnitudes[lane] + later.magnitudes[lane]) / 2.0
  }

  Finished { moments: join(@moments, later.moments), magnitudes, place: proof_only(whole) }
}

inline fn Inherited.empty(tier: Int, number: Int) -> Inherited {
  Inherited { holding: proof_only(Holding { place: Place { tier, number }, count: 0 }) }
}

inline fn Inherited.for_half(self, half: Int) -> Inherited {
  spec place = Place { tier: @holding.place.tier - 1, number: 2 * @holding.place.number + half }
  spec halved = Holding { place, count: 2 * @holding.count }

  claim result.holding == halved

  Inherited { powers: hand_down(@powers, half), doubts: @doubts, holding: proof_only(halved) }
}

inline fn Inherited.add(edit self, source: Finished, link: Link) {
  proved require source.place == Place { ..@holding.place, number: @holding.count }
  proved require 0 <= @holding.count < @holding.place.number <= Int.max_value()
  proved require identical(link.distance, F64(@holding.place.number - @holding.count))

  claim @holding == Holding { ..old @holding, count: old @holding.count + 1 }

  part = combine(link.terms, source.moments)
  for at in 0..size { @powers[at] += part[at] }
  for lane in 0..lanes { @doubts[lane] += link.max_error() * source.magnitudes[lane] }
  @holding = proof_only(Holding { ..@holding, count: @holding.count + 1 })
}

// Begins with the last response of `before`, from which a straight line leads into the next batch.
// `neighbor` is for the distance of that one.
inline fn Sums.after(before: Recent, neighbor: Neighbor) -> Sums {
  spec start = before.number + 1
  spec empty = Span { target: start + neighbor.distance, start, end: start }

  claim result.span == empty

  Sums {
    values: batch.filled_by(place => batch.item(neighbor.first, place) * before.last()),
    span: proof_only(empty),
  }
}

inline fn Sums.with_neighbor(self, source: Recent, neighbor: Neighbor) -> Sums {
  spec longer = Span { ..@span, end: @span.end + 1 }

  proved require source.number == @span.end, neighbor.distance == @span.target - @span.end

  claim result.span == longer

  // Two sums are kept, so that the additions needn't wait for each other.
  var even = @values, odd = batch.zeros
  for place in 0..lanes {
    for from in 0..rows {
      for row in 0..rows {
        for lane in 0..lanes {
          term = neighbor.by_age[place][rows - 1 + row - from][lane] * source.responses[from][place]
          if from % 2 == 0 { even[row][lane] += term } else { odd[row][lane] += term }
        }
      }
    }
  }

  Sums {
    values: batch.filled_by(place => batch.item(even, place) + batch.item(odd, place)),
    span: proof_only(longer),
  }
}

inline fn Sums.with_linked(self, inherited: Inherited) -> Sums {
  spec whole = Span { ..@span, start: 0 }

  proved require inherited.holding
    == Holding { place: Place { tier: 0, number: @span.target }, count: @span.start }

  claim result.span == whole

  linked = polynomial.evaluate_batch(inherited.powers, step_xs)
  Sums {
    values: batch.filled_by(place => batch.item(@values, place) + batch.item(linked, place)),
    span: proof_only(whole),
  }
}

// The x of each step in a batch.
const step_xs: Batch = batch.filled_by(place => 2.0 * F64(place + 1) / F64(batch_size) - 1.0)

// What a response of 1 adds to a batch's moments, for the step before it and each of its own.
const step_moments: [Terms; batch_size + 1] = all_step_moments()

fn all_step_moments() -> [Terms; batch_size + 1] {
  var moments = [polynomial.zeros; batch_size + 1]
  for cell in 0..batch_size {
    for at, rise in polynomial.nodes_between(0.0, 1.0) {
      y = 1.0 - 2.0 * (F64(cell) + rise) / F64(batch_size)
      for power in 0..size {
        share = polynomial.mean_weights[at] * y.powi(power) / F64(batch_size)
        moments[cell][power] += (1.0 - rise) * share
        moments[cell + 1][power] += rise * share
      }
    }
  }

  moments
}

inline fn moments_of(before: F64, responses: Batch) -> Terms {
  var parts = [polynomial.zeros; rows]
  for row in 0..rows {
    for lane in 0..lanes {
      for at in 0..size {
        term = step_moments[row * lanes + lane + 1][at] * responses[row][lane]
        parts[row][at] = if lane == 0 { term } else { parts[row][at] + term }
      }
    }
  }

  polynomial.filled_by(at => {
    step_moments[0][at] * before + (parts[0][at] + parts[1][at]) + (parts[2][at] + parts[3][at])
  })
}

// Row n has the terms of ((z + 1) / 2)^n, where z is the variable in one half of a block.
fn halved_powers() -> Matrix {
  var matrix = [polynomial.zeros; size]
  matrix[0][0] = 1.0
  for power in 1..size {
    matrix[power] = polynomial.filled_by(at => {
      (matrix[power - 1][at] + if at == 0 { 0.0 } else { matrix[power - 1][at - 1] }) / 2.0
    })
  }

  matrix
}

// The powers for the later half. The earlier half's differ only in their signs.
const to_later_half: Matrix = halved_powers()

const from_later_half: Matrix =
  polynomial.matrix_by((row, column) => to_later_half[column][row] / 2.0)

// What turning a variable around does to each power, for each half of a block.
const signs = [polynomial.filled_by(power => F64(1 - 2 * (power % 2))), [1.0; size]]

// Restates a polynomial for the earlier half of its block, which is half 0, or for the later.
pub inline fn hand_down(powers: Terms, half: Int) -> Terms {
  var even = polynomial.zeros, odd = polynomial.zeros
  for power in 0..size {
    for row in 0..=power / lanes {
      for lane in 0..lanes {
        term = to_later_half[power][row * lanes + lane] * powers[power]
        if power % 2 == 0 {
          even[row * lanes + lane] += term
        } else {
          odd[row * lanes + lane] += term
        }
      }
    }
  }

  polynomial.filled_by(at => (even[at] + signs[half][1] * odd[at]) * signs[half][at])
}

// Returns the moments of two neighboring blocks together.
inline fn join(earlier: Terms, later: Terms) -> Terms {
  var older = polynomial.zeros, younger = polynomial.zeros
  for power in 0..size {
    for row in power / lanes..size / lanes {
      for lane in 0..lanes {
        at = row * lanes + lane
        older[at] += from_later_half[power][at] * earlier[power]
        term = from_later_half[power][at] * later[power]
        younger[at] = if power % 2 == 0 { younger[at] + term } else { younger[at] - term }
      }
    }
  }

  polynomial.filled_by(at => older[at] + signs[0][at] * younger[at])
}
