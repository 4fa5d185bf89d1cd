// Works out the weights for product integration.
//
// The response is taken to be a straight line between steps, and the kernel is integrated against
// those lines as accurately as it can be. So the kernel needn't be smooth, or even finite at zero.

import ./pole
import ./problem { Problem }
import ./quadrature { Piece, Rule, total_error, total_magnitude }
import ./singularity

// Enough splits to find a few hundred jumps in the kernel, and more as the steps get shorter. The
// limit keeps a noisy kernel from being split forever.
const base_splits = 20_000
const splits_per_piece = 4

// Enough to find a few jumps in one piece.
const splits_per_closer_look = 256

// The young ages are one part in this many.
const young_parts = 100.0

// A kernel's weights, for an age of 0 up to `steps - 1` steps.
pub data Weights {
  // How much the response at that age counts, unless it's the response at time zero.
  by_age: List<F64>,

  // How much the response at time zero counts at an age of one step more. It has a line on only
  // one side of it.
  first: List<F64>,

  // The integral of the kernel's absolute value over these ages.
  magnitude: F64,
}

// The time of a step. It's exactly the same as that of the matching step after a halving.
pub fn time_of(step: Int, steps: Int, until: F64) -> F64 {
  if step == steps { until } else { until * F64(step) / F64(steps) }
}

// The weights' errors add up to at most about `accuracy` times the integral of the kernel's
// absolute value. Where they can be, they're as small beside its integral up to each age.
pub fn weigh(kernel: fn(F64) -> F64, until: F64, steps: Size, accuracy: F64) -> Weights
    fails Problem {
  require steps >= 1

  claim if succeeds { result.by_age.size == steps and result.first.size == steps }
  claim succeeds or fails :too_singular | :kernel_not_finite(_) | :kernel_too_rough(_)
  claim if succeeds or fails :kernel_too_rough(_) { singularity.has_accepted() }

  var cells = measure_cells(kernel, until, steps, steps, :seven_points)
  magnitude = without_growth(kernel, until, total_magnitude(cells))
  var descent = singularity.descend(kernel, time_of(1, steps, until), magnitude, accuracy)
  refine_all(kernel, edit descent.shells, edit cells, accuracy, :seven_points)
  assemble(descent, cells)
}

// The shells of the last pass, as they were first measured and as they were refined. After a
// halving, all but the oldest are needed again.
pub type KeptShells { measured: List<Piece> = [], refined: List<Piece> = [] }

pub fn KeptShells.new() -> KeptShells { KeptShells {} }

// Returns only the weights for the first `count` ages. The kernel's magnitude at the others is
// `older_magnitude`.
pub fn weigh_youngest(
  kernel: fn(F64) -> F64,
  until: F64,
  steps: Size,
  count: Size,
  older_magnitude: F64,
  accuracy: F64,
  edit kept: KeptShells,
) -> Weights fails Problem {
  require count >= 1

  var cells = measure_cells(kernel, until, steps, count, :sixteen_points)
  step = time_of(1, steps, until)
  stale = kept.measured.find_where(shell => shell.high == step) else kept.measured.size
  magnitude = without_growth(kernel, until, older_magnitude + total_magnitude(cells))
  var descent = singularity.descend(kernel, step, magnitude, accuracy, kept.measured[stale..])

  kept.measured = descent.shells
  refined = kept.refined[stale..].first_items(descent.shells.size)
  descent.shells[..refined.size].copy_from(refined)
  kept.refined = descent.shells
  refine_all(kernel, edit kept.refined, edit cells, accuracy, :sixteen_points)
  assemble(singularity.Descent { shells: kept.refined, tail_factor: descent.tail_factor }, cells)
}

// Limits the kernel's magnitude to what it would be if it never outgrew its young ages. The tail's
// error is in every value, so the kernel's later size is no excuse for it.
pub fn without_growth(kernel: fn(F64) -> F64, until: F64, magnitude: F64) -> F64 {
  limit = young_parts * quadrature.magnitude_below(kernel, until / young_parts)
  if limit < magnitude { limit } else { magnitude }
}

// A cell is the range of ages between two steps. The first one is covered by shells instead, so
// this returns one fewer than `count`.
fn measure_cells(
  kernel: fn(F64) -> F64,
  until: F64,
  steps: Size,
  count: Size,
  rule: Rule,
) -> List<Piece> fails Problem {
  require count >= 1

  claim if succeeds { result.size == count - 1 }
  claim succeeds or fails :kernel_not_finite(_)

  var cells = List<Piece>()
  for cell in 1..count {
    (low, high) = (time_of(cell, steps, until), time_of(cell + 1, steps, until))
    cells.push(rule.measure(kernel, low, high) catch e { fail :kernel_not_finite(e.age) })
  }

  cells
}

fn assemble(descent: singularity.Descent, cells: [Piece]) -> Weights {
  claim result.by_age.size == cells.size + 1 and result.first.size == cells.size + 1

  count = cells.size + 1
  (mass, moment) = join(descent)
  var by_age = List.filled(count, mass - moment), first = List.filled(count, moment)
  for at, cell in cells {
    by_age[at + 1] = first[at] + (cell.mass - cell.moment)
    first[at + 1] = cell.moment
  }

  youngest = max(mass.abs(), total_magnitude(descent.shells))
  Weights { by_age, first, magnitude: youngest + total_magnitude(cells) }
}

// Shares the allowed error among the pieces, and splits those that exceed their share.
fn refine_all(
  kernel: fn(F64) -> F64,
  edit shells: [Piece],
  edit cells: [Piece],
  accuracy: F64,
  rule: Rule,
) fails Problem {
  claim succeeds or fails :kernel_not_finite(_) | :kernel_too_rough(_)

  pieces = shells.size + cells.size

  // The share leaves room for the parts that splitting adds.
  goal = accuracy * (total_magnitude(shells) + total_magnitude(cells)) / (16.0 * F64(pieces))
  var splits = base_splits + splits_per_piece * pieces
  {
    for edit shell in shells {
      shell = quadrature.refine(kernel, shell, goal, edit splits, rule)
    }

    for edit cell in cells {
      cell = quadrature.refine(kernel, cell, goal, edit splits, rule)
    }

    refine_for_early_times(kernel, edit shells, edit cells, accuracy, rule)
  } catch e {
    fail :kernel_not_finite(e.age)
  }

  // This is each piece's goal for a kernel whose mean size is 1.
  share = accuracy * (cells.last()?.high else shells[0].high) / (16.0 * F64(pieces))
  pole.rule_out(kernel, shells, cells, accuracy, share) catch found {
    if not kernel(found.age).is_finite() { fail :kernel_not_finite(found.age) }
    fail :kernel_too_rough(found.age)
  }

  // The magnitude is added up again, since a pole or a spike makes the first estimate far too
  // large.
  if not (total_error(shells) + total_error(cells)
      <= accuracy * (total_magnitude(shells) + total_magnitude(cells))) {
    worst = (shells + cells).max_by(piece => piece.error) else panic("there's always a shell")
    fail Problem.kernel_too_rough((worst.low + worst.high) / 2.0)
  }
}

// An early value rests on the young ages alone. So if the kernel grows, a share of the whole error
// is too much for those, and each piece is held to the magnitude up to the end of the next cell.
fn refine_for_early_times(
  kernel: fn(F64) -> F64,
  edit shells: [Piece],
  edit cells: [Piece],
  accuracy: F64,
  rule: Rule,
) fails quadrature.NotFinite {
  var inspector = Inspector { rule }
  var magnitude = total_magnitude(shells) + total_magnitude(cells.first_items(1))
  for edit shell in shells {
    inspector.look_closer(kernel, edit shell, accuracy * magnitude)
  }

  for at in 0..cells.size {
    if at + 1 < cells.size { magnitude += cells[at + 1].magnitude }
    inspector.look_closer(kernel, edit cells[at], accuracy * magnitude)
  }
}

// `noise` is the last error that splitting didn't mend. Every later value has that error anyway.
type Inspector { rule: Rule, splits: Int = base_splits, noise: F64 = 0.0 }

// Brings a piece's error within `allowed`, or leaves it as it is. A formula such as 1 - cos(age) is
// mostly noise while it's small, and mustn't be refused for that.
fn Inspector.look_closer(edit self, kernel: fn(F64) -> F64, edit piece: Piece, allowed: F64)
    fails quadrature.NotFinite {
  if piece.error <= max(allowed, 4.0 * @noise) or @splits <= 0 { return }

  var left = splits_per_closer_look
  closer = quadrature.refine(kernel, piece, allowed / 16.0, edit left, @rule)
  @splits -= splits_per_closer_look - left
  if closer.error <= allowed { piece = closer } else { @noise = piece.error }
}

// Returns the mass and the moment of the first cell.
fn join(descent: singularity.Descent) -> (F64, F64) {
  youngest = descent.shells.last() else panic("there's always a shell")

  // The tail is so young that it has no moment to speak of.
  var mass = descent.tail_factor * youngest.mass, moment = 0.0
  for shell in reverse descent.shells {
    mass += shell.mass
    moment = (moment + shell.mass + shell.moment) / 2.0
  }

  (mass, moment)
}
