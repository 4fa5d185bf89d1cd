// Describes a smooth kernel by the links between blocks of steps, at every width of block.
//
// The narrowest blocks are batches, and each level's are twice as wide as the next one's. Two
// blocks are linked at the widest level where the kernel is smooth enough between them. For a power
// of the age, that's wherever there's a block between them.
//
// A link doesn't depend on the step, so a halving keeps them all, and adds one level.

import ./batch { batch_size }
import ./link { Comb, Link }
import ./quadrature

// A kernel that needs blocks to be farther apart than this is quicker to sum by transforms.
const max_nearest = 32

// The errors of all the levels have to add up to less than the kernel's accuracy. A caller who
// allows more than the default, as for a noisy kernel, still gets close fits or none.
const share_of_accuracy = 1.0 / 25.0
const loosest_accuracy = 1e-10

// The links for blocks of one width, from the `nearest` distance on. Blocks that are farther apart
// than the last link are covered by wider ones.
pub type Level {
  pub readonly nearest: Int,
  pub readonly links: List<Link>,

  // This many blocks reach from time zero to the end, or beyond.
  pub readonly blocks: Int,
  checks: Int = 0,
}
  claim @nearest >= 2 and @links.size >= 1 and @blocks >= 1
  claim every at, link in @links { identical(link.distance, F64(@nearest + at)) }

pub inline fn Level.link_at(self, distance: Int) -> read Link {
  require @nearest <= distance < @nearest + @links.size

  claim identical(result.distance, F64(distance))

  @links[distance - @nearest]
}

// The widest level's links reach the last block. Each other level has twice the blocks of the one
// before, and its links end just where those of that one begin.
pub spec fn are_nested(levels: [Level]) -> Bool {
  every at, level in levels {
    if at == 0 {
      level.nearest + level.links.size == level.blocks
    } else {
      level.nearest + level.links.size == 2 * levels[at - 1].nearest
        and level.blocks == 2 * levels[at - 1].blocks
    }
  }
}

// The narrowest blocks reach the last step, if each has `width` steps.
pub spec fn cover(levels: [Level], steps: Int, width: Int) -> Bool {
  levels.is_empty() or steps <= levels[levels.size - 1].blocks * width
}

// The levels that a pass is using are still there, and only narrower ones have been added.
spec fn begin_with(levels: [Level], earlier: [Level]) -> Bool {
  earlier.size <= levels.size and every at, level in earlier {
    levels[at].nearest == level.nearest
      and levels[at].blocks == level.blocks
      and identical(levels[at].links, level.links)
  }
}

pub type Outline {
  until: F64,
  accuracy: F64,

  // From the widest blocks to the narrowest.
  pub readonly levels: List<Level> = [],

  // The integral of the kernel's absolute value, over the ages that the links cover.
  pub readonly magnitude: F64 = 0.0,

  // The steps that it was last extended to.
  steps: Size = 0,
}
  claim are_nested(@levels) and cover(@levels, @steps, batch_size)
  claim every method { begin_with(@levels, old @levels) }

pub fn Outline.new(until: F64, accuracy: F64) -> Outline {
  Outline { until, accuracy: min(accuracy, loosest_accuracy) * share_of_accuracy }
}

// Adds levels until the narrowest blocks are batches of this many steps. Returns false if the
// kernel is too rough. With few steps there may be no level.
pub fn Outline.extend(edit self, kernel: fn(F64) -> F64, steps: Size) -> Bool {
  require steps >= 1, if @steps == 0 { @levels.is_empty() } else { steps == 2 * @steps }

  claim if result { cover(@levels, steps, batch_size) }

  // The first call tries each width that's less than the whole, and a halving needs only one more.
  var widths = Int(steps > batch_size)
  while @steps == 0 and batch_size << widths < steps { widths += 1 }
  for tier in reverse 0..widths {
    if not @add_level(kernel, steps, batch_size << tier) { return false }
  }

  @steps = steps
  true
}

// Links blocks of `width` steps, from the farthest that aren't yet covered, for as long as they
// fit.
fn Outline.add_level(edit self, kernel: fn(F64) -> F64, steps: Size, width: Int) -> Bool {
  require steps >= 1, width >= 1
  proved require cover(@levels, steps, 2 * width),
    @steps == 0 or (width == batch_size and @steps <= steps)

  claim if result { cover(@levels, steps, width) }
  claim @steps == old @steps

  duration = @until * F64(width) / F64(steps)
  (blocks, reach) = if @levels.last() is some(wider) {
    (2 * wider.blocks, 2 * wider.nearest)
  } else {
    (steps.ceil_div(width), steps.ceil_div(width))
  }

  var nearest = reach
  var links = List<Link>()
  while nearest > 2
      and Link.fit(kernel, F64(nearest - 1), duration, @until, @accuracy) is some(fit) {
    invariant nearest + links.size == reach and (links.is_empty() or nearest >= 2)

    links.push(fit)
    nearest -= 1
    (low, high) = (F64(nearest) * duration, min(F64(nearest + 1) * duration, @until))
    @magnitude += (quadrature.measure_closely(kernel, low, high) catch _ { return false }).magnitude
  }

  if nearest > max_nearest { return false }
  if links.is_empty() { return @levels.is_empty() }

  links.reverse()
  @levels.push(Level { nearest, links, blocks })
  true
}

// Every step of a pass has its kernel looked at in places that are at most 0.224 of a step apart,
// as when each step is integrated. After a halving, half of those places have been seen already.
const fifths = [0.0, 0.2, 0.4, 0.6, 0.8]
const between_fifths = [-0.4, -0.2, 0.0, 0.2, 0.4]

// Whether the kernel follows its links at the ages of every step. It's called once for each
// `extend`.
pub fn Outline.check(edit self, kernel: fn(F64) -> F64, steps: Size) -> Bool {
  var width = batch_size << max(@levels.size - 1, 0)
  for index, edit level in @levels {
    comb = match level.checks {
      0 => Comb { cells: steps, until: @until, anchor: 0.0, offsets: quadrature.places[..6] }
      1 => Comb { cells: steps, until: @until, anchor: 0.0, offsets: fifths }
      else => Comb { cells: steps / 2, until: @until, anchor: 0.5, offsets: between_fifths }
    }

    cells_per_block = if level.checks < 2 { width } else { width / 2 }
    if not level.is_followed(kernel, comb, cells_per_block, index == 0) { return false }
    level.checks += 1
    width /= 2
  }

  true
}

// Each age is checked against the widest link that covers it.
fn Level.is_followed(
  self,
  kernel: fn(F64) -> F64,
  comb: Comb,
  width: Int,
  is_widest: Bool,
) -> Bool {
  for index, fit in @links {
    middle = (@nearest + index) * width
    is_last = index == @links.size - 1
    if is_last and not is_widest { break }
    if not fit.is_followed(kernel, :younger, comb, middle - width, middle) { return false }
    if is_last and not fit.is_followed(kernel, :older, comb, middle, comb.cells) { return false }
  }

  true
}
