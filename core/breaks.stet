// Finds the ages at which a kernel jumps or turns a corner.
//
// Such a break brings each switch back that much later, as a jump or a corner in y. If that fell
// inside a step, two passes could give the echo of a pulse the same wrong width.

import ./quadrature { NotFinite, Piece, measure_closely }

// Each break adds legs for every switch, so only this many of the sharpest are kept, and only this
// many jumps are followed a second time.
const max_breaks = 16
const max_repeated = 4

// The first step's ages are cut into this many shells, each half as old as the last.
const shells = 32

// The older cells begin at this share of a step, so that no round age is on the edge of one.
const first_edge = 0.5.sqrt()

// A cell is halved up to this many times, to tell its breaks apart.
const rough_halvings = 3

// A float has no more digits than this to find.
const max_halvings = 64

// This many halvings leave a jump as far from a polynomial as ever, and a corner far nearer than
// this share.
const telling_halvings = 8
const jump_share = 1.0 / 16.0

// A piece is smooth if a halving leaves this share of its error. Its edge may then reach this many
// times its width.
const smooth_share = 1.0 / 256.0
const edge_widths = 2.0

pub data Break { age: F64, is_jump: Bool = false }

// `until` takes this many steps. A kernel that isn't finite has none, since it's going to be
// refused.
pub fn find(kernel: fn(F64) -> F64, until: F64, steps: Size, accuracy: F64) -> List<Break> {
  {
    cells = measure_cells(kernel, until, steps)
    noise = accuracy * quadrature.total_magnitude(cells)
    var parts = List<Piece>()
    for cell in cells { add_rough_parts(kernel, cell, noise, 0, edit parts) }
    parts.sort_by(part => -part.error)

    // A crowd of smooth edges is a ring, which the equal steps have to follow anyway.
    var found = List<Break>()
    for part in parts.first_items(max_breaks) {
      around = close_in(kernel, part)
      if around.size == 1 or parts.size <= max_breaks { found.extend(around) }
    }

    found + repeats_of(found.filter(one => one.is_jump).first_items(max_repeated))
  } catch _ {
    []
  }
}

// What one jump has brought back, any other brings back again, as a corner would.
fn repeats_of(jumps: [Break]) -> List<Break> {
  var repeats = List<Break>()
  for at, first in jumps {
    for second in jumps[at..] { repeats.push(Break { age: first.age + second.age }) }
  }

  repeats
}

fn measure_cells(kernel: fn(F64) -> F64, until: F64, steps: Size) -> List<Piece> fails NotFinite {
  step = until / F64(steps)
  var cells = List<Piece>(), low = first_edge * step * 0.5.powi(shells)
  for number in -shells..steps {
    high = if number < 0 { 2.0 * low } else { min((first_edge + F64(number + 1)) * step, until) }
    cells.push(measure_closely(kernel, low, high))
    low = high
  }

  cells
}

// Adds the narrowest parts of a piece that no polynomial fits, unless that's just the whole cell.
fn add_rough_parts(
  kernel: fn(F64) -> F64,
  piece: Piece,
  noise: F64,
  halvings: Int,
  edit parts: List<Piece>,
) fails NotFinite {
  decreases rough_halvings - halvings

  if not (piece.error > noise) { return }

  count = copy parts.size
  if halvings < rough_halvings {
    for half in halves_of(kernel, piece) {
      // allow(deep-input): it goes only `rough_halvings` deep.
      add_rough_parts(kernel, half, noise, halvings + 1, edit parts)
    }
  }

  if halvings > 0 and parts.size == count { parts.push(piece) }
}

fn halves_of(kernel: fn(F64) -> F64, piece: Piece) -> [Piece; 2] fails NotFinite {
  middle = piece.low + (piece.high - piece.low) / 2.0
  [measure_closely(kernel, piece.low, middle), measure_closely(kernel, middle, piece.high)]
}

// Keeps taking the rougher half. An edge that turns out to be smooth, though steep, counts as a
// corner on each side of it.
fn close_in(kernel: fn(F64) -> F64, rough: Piece) -> List<Break> fails NotFinite {
  var piece = copy rough, is_jump = false
  for count in 0..max_halvings {
    [younger, older] = halves_of(kernel, piece)
    if not (younger.low < younger.high < older.high) { break }

    if max(younger.error, older.error) < smooth_share * piece.error {
      reach = edge_widths * (piece.high - piece.low)
      return [
        Break { age: max(older.low - reach, older.low / 2.0) },
        Break { age: older.low + reach },
      ]
    }

    piece = if younger.error > older.error { younger } else { older }
    if count < telling_halvings { is_jump = misfit(piece) > jump_share * misfit(rough) }
  }

  [Break { age: piece.high, is_jump }]
}

fn misfit(piece: Piece) -> F64 { piece.error / (piece.high - piece.low) }
