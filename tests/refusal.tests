// Tests of which kernels are refused, on generated ones and through the calls that a user makes.

import volterra { Options, solve, solve_fractional, solve_with_steps }

// What a power of the age is multiplied by. None of them changes whether it has an integral.
type Shape = flat | decay | swing | window | logarithm

fn Shape.at(self, age: F64) -> F64 {
  match self {
    :flat => 1.0
    :decay => (-3.0 * age).exp()
    :swing => (7.0 * age).cos()
    :window => if age < 0.3 { 1.0 } else { 0.0 }
    :logarithm => 1.0 - age.ln()
  }
}

// What's added to it, which has an integral.
type Tame = nothing | constant | root | jump

fn Tame.at(self, age: F64) -> F64 {
  match self {
    :nothing => 0.0
    :constant => 1000.0
    :root => -1.0 / age.sqrt()
    :jump => if age < 0.6 { 1.0 } else { 2.0 }
  }
}

type Decades = Int where -12 <= it <= 12
type Steps = Int where 1 <= it <= 700
type Digits = Int where 4 <= it <= 12

test "a power of -1 or below is refused before the equation is touched" (
  excess: u8,
  shape: Shape,
  tame: Tame,
  size: Decades,
  is_negative: Bool,
  length: Decades,
  steps: Steps,
  digits: Digits,
) {
  // From -1 itself, through -1 less 1e-15, to -11.
  power = if excess == 0 { -1.0 } else { -1.0 - 10.0.pow(F64(excess) / 16.0 - 15.0) }
  (scale, until) = (10.0.powi(size) * if is_negative { -1.0 } else { 1.0 }, 10.0.powi(length))
  accuracy = 1.0 / 10.0.powi(digits)
  expect solve_with_steps(
    _ => panic("forcing"),
    age => tame.at(age / until) + scale * (age / until).pow(power) * shape.at(age / until),
    (_, _) => panic("response"),
    until,
    steps,
    accuracy,
  ) fails :too_singular

  expect solve(
    _ => panic("forcing"),
    age => tame.at(age / until) + scale * (age / until).pow(power) * shape.at(age / until),
    (_, _) => panic("response"),
    until,
    Options { intervals: 1, min_steps: steps, max_steps: 3000, kernel_accuracy: accuracy },
  ) fails :too_singular
}

// A long run of the test above found this. The weak part overflows near the smallest float.
test "a weak part with no integral is refused, though the rest has one" {
  expect solve_with_steps(
    _ => 0.0,
    age => 1.0 / (age / 10.0).sqrt() + 1e-12 * (age / 10.0).pow(-1.0) * (1.0 - (age / 10.0).ln()),
    (_, _) => 1.0,
    10.0,
    1,
    1e-11,
  ) fails :too_singular
}

type Breakdown = Int where 60 <= it <= 300

test "a formula that breaks down isn't excused for the ages before, where it had no integral" (
  power: u8,
  breakdown: Breakdown,
  digits: Digits,
) {
  // The part that has no integral is about as faint as the accuracy.
  accuracy = 1.0 / 10.0.powi(digits)
  (faintness, logarithms) = (accuracy * 0.5.powi(each(0..12)), each(0..3))
  expect solve_with_steps(
    _ => 0.0,
    age => if age < 0.1.powi(breakdown) {
      F64.infinity()
    } else {
      age.pow(F64(power) / 255.0 - 0.5) + faintness * (1.0 - age.ln()).powi(logarithms) / age
    },
    (_, _) => 1.0,
    1.0,
    1,
    accuracy,
  ) fails :too_singular
}

test "a power above -1 is accepted, and has its integral" (
  room: u8,
  size: Decades,
  constant: i8,
  length: Decades,
  steps: Steps,
) {
  // From -1 plus 1e-5, to about 9.
  order = 10.0.pow(F64(room) / 43.0 - 5.0)
  power = order - 1.0
  (scale, until) = (10.0.powi(size), 10.0.powi(length))
  values = solve_with_steps(
    _ => 0.0,
    age => scale * (F64(constant) + (age / until).pow(power)),
    (_, _) => 1.0,
    until,
    steps,
  )

  magnitude = F64(constant).abs() + 1.0 / (power + 1.0)
  expect (values[steps] / scale / until).is_near(
    F64(constant) + 1.0 / (power + 1.0),
    1e-9 * magnitude,
  )
}

test "a pole at any other age is never solved" (place: u16, steps: Steps, order: u8) {
  (pole, power) = ((F64(place) + 1.0) / 65_537.0, -1.0 - F64(order % 3) / 2.0)
  expect solve_with_steps(
    _ => 1.0,
    age => (age - pole).abs().pow(power),
    (_, y) => -y,
    1.0,
    steps,
  ) fails :too_singular | :kernel_not_finite(_) | :kernel_too_rough(_)
}

test "a fractional order of zero or less is refused" (order: F64, initial: [F64]) {
  if order.is_finite() {
    expect solve_fractional(
      -order.abs(),
      initial,
      (_, _) => panic("response"),
      1.0,
    ) fails :too_singular
  }
}
