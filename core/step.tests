import math

fn root(known: F64, weight: F64, guess: F64, response: fn(F64) -> F64) -> F64 {
  (Step { known, weight }.solve(response, guess) else panic("there's no root")).value
}

test "a linear step is solved at any scale and stiffness" {
  known = each(1.0, -3.0, 1e-200, 1e200)
  rate = each(0.0, 0.5, 0.999, -1.0, -1e6, -1e15)
  guess = known * each(0.0, 1.0, -7.0)
  expect (root(known, 1.0, guess, y => rate * y) * (1.0 - rate) / known).is_near(1.0, 1e-11)
}

test "a steep response is solved from far away" {
  y = root(0.0, 1.0, each(-50.0, 0.0, 300.0), y => -y.exp())
  expect y.is_near(-0.567_143_290_409_784, 1e-15)
}

test "of several roots, the one beside the guess is chosen" {
  expect root(0.9, 0.1, 1.0, y => y * y).is_near(1.0, 1e-15)
  expect root(1.6, 0.1, 1.0, y => y * y).is_near(2.0, 1e-14)
  expect root(7.0, 1e9, 7.0, y => -y.sin()).is_near(6.283_185_307, 1e-8)
}

test "a step past a blow-up has no root, though one lies on the far side" {
  expect Step { known: 3.0, weight: 0.1 }.solve(y => y * y, 3.0) is none
  expect Step { known: 3.0, weight: 0.1 }.solve(y => y * y * y, 3.0) is none
  expect Step { known: 1.0, weight: 1.0 }.solve(y => 2.0 * y, 1.0) is none
}

test "the search stays inside the response's domain" {
  expect root(1e-6 + 1e-3, 1.0, each(1.0, -1.0), y => -y.sqrt()).is_near(1e-6, 1e-18)
  expect Step { known: -1.0, weight: 1.0 }.solve(y => -y.sqrt(), 1.0) is none
  expect Step { known: 1.0, weight: 1.0 }.solve(_ => F64.nan(), 1.0) is none
}

test "a search that's stopped by the domain ends on its last float" (edge: i16, decades: Decades) {
  (place, side) = (F64(edge) / 7.0, each(1.0, -1.0))
  found = Step { known: place - side * 0.01.powi(decades / 2), weight: 1.0 }.search(
    y => -side * (side * (y - place)).sqrt(),
    place + side * each(0.0, 3.0, -0.5),
    0.0,
  )

  expect found is some(:edge(trial)) and trial.value == place
}

test "a response that overflows has no edge" {
  expect Step { known: 3.0, weight: 0.1 }.search(y => y.exp(), 3.0, 0.0) is none
}

test "a jump holds the value, with the response that it takes" {
  held = Step { known: 2.25, weight: 1.0 }.solve(y => if y < 2.0 { 1.0 } else { -1.0 }, 3.0)
  expect held is some(trial)
    and trial.value.is_near(2.0, 1e-14)
    and trial.response.is_near(-0.25, 1e-14)
}

test "a root is found across zero, though the response is NaN there" (known: i8, guess: i8) {
  y = root((F64(known) + 0.5) / 100.0, 1.0, F64(guess) + 0.5, y => -y.powi(4) / y)
  expect (y + y * y * y).is_near((F64(known) + 0.5) / 100.0, 1e-14)
}

test "a pole isn't a root" {
  expect Step { known: 2.1, weight: 1.0 }.solve(y => -1.0 / (y - 2.0), 2.3) is none

  // No float is at this pole, so every trial is finite.
  expect Step { known: 1.5, weight: 1.0 }.solve(y => -1.0 / (y * y - 2.0), 1.7) is none
}

test "a smooth step takes only a few trials" {
  var trials = 0
  found = Step { known: 1.0, weight: 1e-3 }.solve(
    y => {
      trials += 1
      -y * y * y
    },
    0.999,
    pace_of([1.001, 1.0, 0.999]),
  )

  expect found is not none and trials <= 5
}

test "one long move doesn't set the pace" {
  expect pace_of([]) == 0.0 and pace_of([1.0, 9.0]) == 0.0
  expect pace_of([5.0, 1.0, 2.0, 9.0]) == 0.5 and pace_of([9.0, 2.0, 1.0]) == 0.5
}

test "a falling response always has its root found" (known: i16, guess: i16, stiffness: u16) {
  y = root(F64(known), F64(stiffness), F64(guess), y => -y * y * y)
  expect (y + F64(stiffness) * y * y * y).is_near(F64(known), 1e-10)
}

type Decades = Int where 0 <= it <= 9

// The roots are about `spacing` apart, and the guess is nearer to the one at `rest` than to any
// other that rises.
test "the nearest root is taken, wherever the roots lie and however stiff the step is" (
  rest: i16,
  closeness: Decades,
  stiffness: Decades,
  offset: i8,
  pull: i8,
) {
  spacing = 0.5.powi(closeness)
  weight = spacing * 10.0.powi(stiffness + 1)
  y = root(
    F64(rest) + weight * F64(pull) / 1000.0,
    weight,
    F64(rest) + 0.4 * spacing * F64(offset) / 128.0,
    y => -(math.tau * (y - F64(rest)) / spacing).sin(),
  )

  expect y.is_near(F64(rest), spacing / 4.0)
}
