// Finds a pole of the kernel at an age above zero, however large the kernel is at later ages.
//
// The error that's allowed in the weights is a share of the whole integral, which later growth can
// make so large that a pole goes unnoticed. Here each age is judged by the younger ones alone. An
// error that's too large may be only noise or a jump, so it's followed down to a few floats, to see
// whether the kernel still rises there.

import ./quadrature { Piece }

// A part is split until its width is this share of its age, which takes fewer than `max_depth`
// halvings.
const least_width = 64.0 * F64.epsilon()
const max_depth = 48

// If more parts than this are rough at any one depth, that's noise.
const max_breadth = 8

// A part with this many times the magnitude of all the younger ages is cut in two before it's
// searched, so that its growth can't distract from its start. The cuts can cross all the floats.
const max_growth = 1000.0
const max_cuts = 2000

// Below this, floats lose their digits, and are slow.
const least_error = F64.smallest_normal() / F64.epsilon()

pub data Pole { age: F64 }

// Fails with the first pole in these pieces. The errors in a kernel that doesn't grow are at most
// `allowed` times its mean size, so only a piece that has more is searched.
pub fn rule_out(
  kernel: fn(F64) -> F64,
  shells: [Piece],
  cells: [Piece],
  accuracy: F64,
  allowed: F64,
) fails Pole {
  var younger = 0.0, noise = least_error
  for at in 0..shells.size + cells.size {
    piece = if at < shells.size { shells[shells.size - 1 - at] } else { cells[at - shells.size] }
    if at > 0 and piece.error > 4.0 * noise and piece.error > allowed * (younger / piece.low) {
      // The like isn't searched again, as far as it's noise or within the accuracy.
      harmless = search(kernel, Part { piece, younger }, allowed) + accuracy * younger
      noise = max(noise, min(piece.error, harmless))
    }

    younger += piece.magnitude
  }
}

// A piece, the kernel's magnitude before it, and how often it has been halved.
data Part { piece: Piece, younger: F64, depth: Int = 0 }

fn Part.middle(self) -> F64 { @piece.low + (@piece.high - @piece.low) / 2.0 }
fn Part.is_narrow(self) -> Bool { @piece.high - @piece.low <= least_width * @piece.high }

// Searches a piece from its young end on. Returns the error that's due to noise.
fn search(kernel: fn(F64) -> F64, whole: Part, allowed: F64) -> F64 fails Pole {
  var waiting: List<Part> = [whole], noise = 0.0
  for _ in 0..max_cuts {
    part = waiting.pop() else break
    if part.piece.magnitude > max_growth * part.younger and not part.is_narrow() {
      waiting.append(part.rough_halves(kernel, allowed, whole.piece.high).reversed())
    } else {
      noise += follow(kernel, Part { ..part, depth: 0 }, allowed, whole.piece.high)
    }
  }

  noise
}

// Keeps splitting the part with the largest error. Halving doesn't make a pole's error any smaller,
// so that soon comes first. Returns the error that's left if it gives up because of noise.
fn follow(kernel: fn(F64) -> F64, whole: Part, allowed: F64, oldest: F64) -> F64 fails Pole {
  var parts: List<Part> = [whole], breadths = [0; max_depth]
  for _ in 0..max_depth * max_breadth {
    part = parts.swap_remove(parts.find_max_by(one => one.piece.error) else break)
    if part.is_narrow() {
      if rises_toward(kernel, part.middle(), oldest) { fail Pole { age: part.middle() } }
      continue
    }

    breadths[part.depth] += 1
    if breadths[part.depth] > max_breadth { break }
    parts.append(part.rough_halves(kernel, allowed, oldest))
  }

  parts.sum(part => part.piece.error)
}

// The halves that could hold a pole, from the younger on.
fn Part.rough_halves(self, kernel: fn(F64) -> F64, allowed: F64, oldest: F64) -> List<Part>
    fails Pole {
  var halves = List<Part>(), younger = @younger
  for (low, high) in [(@piece.low, @middle()), (@middle(), @piece.high)] {
    piece = quadrature.measure_closely(kernel, low, high) catch e {
      if rises_toward(kernel, e.age, oldest) { fail Pole { age: e.age } }
      continue
    }

    // The ages themselves are rounded, which makes a steep kernel look rough.
    rounding = least_error + piece.magnitude * (F64.epsilon() / 8.0 * high / (high - low))
    if piece.error > rounding + allowed * ((younger + piece.magnitude) / high) {
      halves.push(Part { piece, younger, depth: @depth + 1 })
    }

    younger += piece.magnitude
  }

  halves
}

// Whether the kernel keeps rising as it comes to this age, from either side. A peak is flat this
// close, and so is each side of a jump.
fn rises_toward(kernel: fn(F64) -> F64, age: F64, oldest: F64) -> Bool {
  [-1.0, 1.0].any(side => {
    sizes = [2.0, 8.0, 32.0, 128.0].map(widths => {
      kernel(min(age * (1.0 + side * widths * least_width), oldest)).abs()
    })

    sizes[3] > 0.0 and every at in 0..3 { sizes[at] >= 1.6 * sizes[at + 1] }
  })
}
