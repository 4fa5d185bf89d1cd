// Kernels with a pole at some age above zero, which later growth mustn't hide.

import volterra { Options, Problem, solve, solve_with_steps }

fn expect_refused_near(pole: F64, reach: F64, solving: fn() fails Problem) {
  solving() catch reason {
    expect reason is :kernel_too_rough(age) | :kernel_not_finite(age) and age.is_near(pole, reach)
    return
  }

  expect false
}

test "a pole is refused in a long run as in a short one" {
  until = each(30.0, 38.0, 40.0, 50.0)
  expect_refused_near(0.3123, 0.01, () => {
    _ = solve(_ => 1.0, age => age.exp() / (age - 0.3123).abs(), (_, _) => 1.0, until)
  })
}

test "a tall but finite peak in its place is accepted" {
  solution = solve(_ => 1.0, age => age.exp() / (0.001 + (age - 0.3123).abs()), (_, _) => 1.0, 38.0)
  expect solution.values[1].is_near(14.334_389, 4e-5)
}

// Each is infinite at a distance of zero, and has no integral there.
type Pole = even | odd | double | before | after

fn Pole.at(self, distance: F64) -> F64 {
  match self {
    :even => 1.0 / distance.abs()
    :odd => 1.0 / distance
    :double => 1e-3 / (distance * distance)
    :before => if distance < 0.0 { -1.0 / distance } else { 0.0 }
    :after => if distance > 0.0 { 1.0 / distance } else { 0.0 }
  }
}

// What the rest of the kernel does, for ages up to 1. The last three wait until `start`.
type Growth = exponential | power | noisy | cliff | ramp | surge

fn Growth.at(self, start: F64, age: F64) -> F64 {
  later = max(age - start, 0.0)
  match self {
    :exponential => (age / start).exp().min_ignoring_nan(1e100)
    :power => 1.0 + (age / start).powi(14)
    :noisy => (1.0 - (1e-3 * age / start).cos()) * 1e6 + 1e30 * later
    :cliff => if age < start { 1.0 } else { 1e40 }
    :ramp => 1.0 + 1e30 * later * later
    :surge => (3000.0 * later).exp().min_ignoring_nan(1e60)
  }
}

type Steps = Int where 1 <= it <= 2000
type Faintness = Int where 0 <= it <= 8

// The pole is at an age from 0.0003 to 0.3. The growth may begin within the same step.
fn ages_for(place: u16, wait: u8) -> (F64, F64) {
  pole = 0.3 * 0.001.pow(F64(place) / 65_536.0)
  (pole, pole * (1.0 + 0.5.pow(F64(wait) / 32.0)))
}

test "a pole is refused, however the kernel grows afterward" (
  kind: Pole,
  growth: Growth,
  place: u16,
  wait: u8,
  faintness: Faintness,
  steps: Steps,
) {
  (pole, start) = ages_for(place, wait)
  strength = pole * 0.1.powi(faintness)
  expect_refused_near(pole, 0.01 * pole, () => {
    _ = solve_with_steps(
      _ => 1.0,
      age => strength * kind.at(age - pole) + growth.at(start, age),
      (_, _) => 1.0,
      1.0,
      steps,
    )
  })
}

// A far sharper one is refused in any run, since the rounding of the ages makes it noisy.
test "a finite peak is accepted, however the kernel grows afterward" (
  growth: Growth,
  place: u16,
  wait: u8,
  sharpness: Faintness,
  steps: Steps,
) {
  (peak, start) = ages_for(place, wait)
  expect solve_with_steps(
    _ => 1.0,
    age => peak / (peak * 0.4.powi(sharpness) + (age - peak).abs()) + growth.at(start, age),
    (_, _) => 1.0,
    1.0,
    steps,
  ) succeeds
}
