// Describes a smooth kernel by the links between blocks of steps, at every width of block.
//
// The narrowest blocks are batches, and each level's are twice as wide as the next one's. Two
// blocks are linked at the widest level where the kernel is smooth enough between them. For a power
// of the age, that's wherever there's a block between them.
//
// A link doesn't depend on the step, so a halving keeps them all, and adds one level.

import ./batch { batch_size }
import ./link { Comb, Link }
import ./quadrature

// A kernel that needs blocks to be farther apart than this is quicker to sum by transforms.
const max_nearest = 32

// The errors of all the levels have to add up to less than the kernel's accuracy. A caller who
// allows more than the default, as for a noisy kernel, still gets close fits or none.
const share_of_accuracy = 1.0 / 25.0
const loosest_accuracy = 1e-10

// The links for blocks of one width, from the `nearest` distance on. Blocks that are farther apart
// than the last link are covered by wider ones.
pub type Level { pub readonly nearest: Int, pub readonly links: List<Link>, checks: Int = 0 }

pub type Outline {
  until: F64,
  accuracy: F64,

  // From the widest blocks to the narrowest.
  pub readonly levels: List<Level> = [],

  // The integral of the kernel's absolute value, over the ages that the links cover.
  pub readonly magnitude: F64 = 0.0,

  // How many equal blocks there would be at the narrowest width that's been tried. It's a fraction
  // if the last block is cut short.
  blocks: F64 = 1.0,
}

pub fn Outline.new(until: F64, accuracy: F64) -> Outline {
  Outline { until, accuracy: min(accuracy, loosest_accuracy) * share_of_accuracy }
}

// Adds levels until the narrowest blocks are batches of this many steps, which has to be twice that
// of the call before. Returns false if the kernel is too rough. With few steps there may be no
// level.
pub fn Outline.extend(edit self, kernel: fn(F64) -> F64, steps: Size) -> Bool {
  require steps >= 1

  var width = batch_size
  while 2 * width < steps { width *= 2 }
  while width >= batch_size {
    if F64(steps) / F64(width) > @blocks {
      if not @add_level(kernel, steps, width) { return false }
      @blocks = F64(steps) / F64(width)
    }

    width /= 2
  }

  true
}

// Links blocks of `width` steps, from the farthest that aren't yet covered, for as long as they
// fit.
fn Outline.add_level(edit self, kernel: fn(F64) -> F64, steps: Size, width: Int) -> Bool {
  require steps >= 1, width >= 1

  duration = @until * F64(width) / F64(steps)
  var nearest = if @levels.last() is some(wider) {
    2 * wider.nearest
  } else {
    steps.ceil_div(width)
  }

  var links = List<Link>()
  while nearest > 2
      and Link.fit(kernel, F64(nearest - 1), duration, @until, @accuracy) is some(fit) {
    links.push(fit)
    nearest -= 1
    (low, high) = (F64(nearest) * duration, min(F64(nearest + 1) * duration, @until))
    @magnitude += (quadrature.measure_closely(kernel, low, high) catch _ { return false }).magnitude
  }

  if nearest > max_nearest { return false }
  if links.is_empty() { return @levels.is_empty() }

  links.reverse()
  @levels.push(Level { nearest, links })
  true
}

// Every step of a pass has its kernel looked at in places that are at most 0.224 of a step apart,
// as when each step is integrated. After a halving, half of those places have been seen already.
const fifths = [0.0, 0.2, 0.4, 0.6, 0.8]
const between_fifths = [-0.4, -0.2, 0.0, 0.2, 0.4]

// Whether the kernel follows its links at the ages of every step. It's called once for each
// `extend`.
pub fn Outline.check(edit self, kernel: fn(F64) -> F64, steps: Size) -> Bool {
  var width = batch_size << max(@levels.size - 1, 0)
  for index, edit level in @levels {
    comb = match level.checks {
      0 => Comb { cells: steps, until: @until, anchor: 0.0, offsets: quadrature.places[..6] }
      1 => Comb { cells: steps, until: @until, anchor: 0.0, offsets: fifths }
      else => Comb { cells: steps / 2, until: @until, anchor: 0.5, offsets: between_fifths }
    }

    cells_per_block = if level.checks < 2 { width } else { width / 2 }
    if not level.is_followed(kernel, comb, cells_per_block, index == 0) { return false }
    level.checks += 1
    width /= 2
  }

  true
}

// Each age is checked against the widest link that covers it.
fn Level.is_followed(
  self,
  kernel: fn(F64) -> F64,
  comb: Comb,
  width: Int,
  is_widest: Bool,
) -> Bool {
  for index, fit in @links {
    middle = (@nearest + index) * width
    is_last = index == @links.size - 1
    if is_last and not is_widest { break }
    if not fit.is_followed(kernel, :younger, comb, middle - width, middle) { return false }
    if is_last and not fit.is_followed(kernel, :older, comb, middle, comb.cells) { return false }
  }

  true
}
