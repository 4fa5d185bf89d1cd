// A fast Fourier transform that's arranged for convolving real numbers.
//
// It treats n complex numbers as a polynomial modulo x^n - i, and evaluates that at its n roots by
// splitting x^n - r into x^(n/2) - √r and x^(n/2) + √r, again and again. Since x^n = i, a real
// polynomial of 2n terms fits in n complex ones, with its upper half as the imaginary parts.
// Products don't care what order the roots come in, so nothing is ever reordered.

import math { pi }

// A list of complex numbers. The parts are kept apart so that loops over them can be vectorized.
pub data Signal { real: List<F64>, imaginary: List<F64> }

pub fn Signal.zeros(size: Size) -> Signal {
  Signal { real: List.filled(size, 0.0), imaginary: List.filled(size, 0.0) }
}

// Multiplies each number by the one in the same place in `other`.
pub fn Signal.multiply(edit self, other: Signal) {
  multiply_parts(edit @real, edit @imaginary, other.real, other.imaginary)
}

// The typical size of the numbers. They're scaled first, so that no square overflows or vanishes.
pub simd fn Signal.root_mean_square(self) -> F64 {
  share = 1.0 / F64(@real.size)
  mean = math.sum_of(@real, x => x.abs() * share) + math.sum_of(@imaginary, x => x.abs() * share)
  if not (mean >= F64.smallest_normal()) { return mean }

  scale = 1.0 / mean
  squares =
    math.sum_of(@real, x => (x * scale).powi(2)) + math.sum_of(@imaginary, x => (x * scale).powi(2))
  mean * (squares * share).sqrt()
}

// The splits form a binary tree, in which split 1 is first and split k leads to 2k and 2k + 1.
// This holds √r for each.
pub type Transform { roots: List<Root> }

data Root { real: F64, imaginary: F64 }

// Prepares for signals whose size is a power of two, up to `max_size`.
pub fn Transform.new(max_size: Size) -> Transform {
  // The angles are binary fractions of π, so they're exact until they're used.
  var angles = List.filled(max(max_size, 2), 0.25)
  for split in 2..max_size {
    angles[split] = angles[split / 2] / 2.0 + F64(split % 2) / 2.0
  }

  Transform {
    roots: angles.map(angle => Root { real: (pi * angle).cos(), imaginary: (pi * angle).sin() }),
  }
}

pub fn Transform.forward(self, edit signal: Signal) {
  split_all(edit signal.real, edit signal.imaginary, @roots, 1)
}

// Undoes `forward`, except that it leaves each number multiplied by the signal's size.
pub fn Transform.backward(self, edit signal: Signal) {
  join_all(edit signal.real, edit signal.imaginary, @roots, 1)
}

// Going depth first keeps the small splits in the cache.
simd fn split_all(edit real: [F64], edit imaginary: [F64], roots: [Root], split: Int) {
  require real.size == imaginary.size
  decreases real.size

  half = real.size / 2
  if half == 0 { return }

  root = roots[split]
  for low in 0..half {
    high = low + half
    turned_real = real[high] * root.real - imaginary[high] * root.imaginary
    turned_imaginary = real[high] * root.imaginary + imaginary[high] * root.real
    (real[low], real[high]) = (real[low] + turned_real, real[low] - turned_real)
    (imaginary[low], imaginary[high]) =
      (imaginary[low] + turned_imaginary, imaginary[low] - turned_imaginary)
  }

  if half == 1 { return }
  split_all(edit real[..half], edit imaginary[..half], roots, 2 * split)
  split_all(edit real[half..], edit imaginary[half..], roots, 2 * split + 1)
}

simd fn join_all(edit real: [F64], edit imaginary: [F64], roots: [Root], split: Int) {
  require real.size == imaginary.size
  decreases real.size

  half = real.size / 2
  if half == 0 { return }

  if half > 1 {
    join_all(edit real[..half], edit imaginary[..half], roots, 2 * split)
    join_all(edit real[half..], edit imaginary[half..], roots, 2 * split + 1)
  }

  root = roots[split]
  for low in 0..half {
    high = low + half
    turned_real = real[low] - real[high]
    turned_imaginary = imaginary[low] - imaginary[high]
    real[low] += real[high]
    imaginary[low] += imaginary[high]
    real[high] = turned_real * root.real + turned_imaginary * root.imaginary
    imaginary[high] = turned_imaginary * root.real - turned_real * root.imaginary
  }
}

simd fn multiply_parts(
  edit real: [F64],
  edit imaginary: [F64],
  by_real: [F64],
  by_imaginary: [F64],
) {
  require imaginary.size == real.size, by_real.size == real.size, by_imaginary.size == real.size

  for i in 0..real.size {
    product_real = real[i] * by_real[i] - imaginary[i] * by_imaginary[i]
    imaginary[i] = real[i] * by_imaginary[i] + imaginary[i] * by_real[i]
    real[i] = product_real
  }
}
