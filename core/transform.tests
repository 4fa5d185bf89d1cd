import random

fn random_signal(edit rng: random.Rng, size: Size) -> Signal {
  real = List.filled_by(size, _ => rng.float() - 0.5)
  imaginary = List.filled_by(size, _ => rng.float() - 0.5)
  Signal { real, imaginary }
}

// Multiplies two polynomials term by term, and replaces x^n with i.
fn plain_product(a: Signal, b: Signal) -> Signal {
  size = a.real.size
  var product = Signal.zeros(size)
  for i in 0..size {
    for j in 0..size {
      real = a.real[i] * b.real[j] - a.imaginary[i] * b.imaginary[j]
      imaginary = a.real[i] * b.imaginary[j] + a.imaginary[i] * b.real[j]
      product.real[(i + j) % size] += if i + j < size { real } else { -imaginary }
      product.imaginary[(i + j) % size] += if i + j < size { imaginary } else { real }
    }
  }

  product
}

test "multiplying transforms multiplies polynomials" {
  size = each(1, 2, 4, 8, 16, 64, 256)
  var rng = random.new(7)
  var a = random_signal(edit rng, size), b = random_signal(edit rng, size)
  expected = plain_product(a, b)

  transform = Transform.new(each(size, 512))
  transform.forward(edit a)
  transform.forward(edit b)
  a.multiply(b)
  transform.backward(edit a)

  for i in 0..size {
    expect (a.real[i] / F64(size)).is_near(expected.real[i], 1e-14)
    expect (a.imaginary[i] / F64(size)).is_near(expected.imaginary[i], 1e-14)
  }
}
