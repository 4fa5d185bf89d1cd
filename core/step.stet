// Solves for one new value, which appears on both sides of y = known + weight * response(y).
//
// Only a root where y - known - weight * response(y) rises through zero is looked for. That's the
// kind that tends to `known` as the step shrinks. The others are artifacts of a step that's too
// long, and would carry a solution on past the time at which it blows up.

// Enough to cross the whole range of floats and back by doubling and halving.
const max_trials = 10_000

// A move that may have passed a root or a barrier is looked at in this many equal parts.
pub const move_parts = 64

// The smallest float above zero. At zero itself, a response such as sin y / y is NaN.
const beside_zero = F64.epsilon() * F64.smallest_normal()

pub data Step { known: F64, weight: F64 }

// A value that's been tried, with its response and how far it is from solving the step.
pub data Trial { value: F64, response: F64, residual: F64 }

// A search ends at a root, or at the last float of the response's domain on the way to one.
pub type Found = root(Trial) | edge(Trial)

pub fn Step.solve(self, response: fn(F64) -> F64, guess: F64, pace: F64 = 0.0) -> Trial? {
  claim if result is some(root) { root.value.is_finite() }

  if @search(response, guess, pace) is some(:root(trial)) { trial } else { none }
}

// Looks for the root beside `guess`. `pace` is how far the value has lately been moving in a step.
//
// The search starts within that pace, and its strides at most double. Nothing else says how far
// apart the roots are, and a longer stride could leap over the nearest. Even these could, if the
// residual has to climb a hill first, as it does where y slips out of a well.
pub fn Step.search(self, response: fn(F64) -> F64, guess: F64, pace: F64) -> Found? {
  claim if result is some(:root(trial) | :edge(trial)) { trial.value.is_finite() }

  first = try @first_trial(response, guess, pace)
  if @is_solved_by(first) { return :root(first) }

  var here = copy first, has_climbed = false
  var stride = max(min(here.residual.abs(), pace), resolution(here.value)).copysign(-here.residual)
  for _ in 0..max_trials {
    next = @try_value(response, here.value + stride) else {
      // The stride left the response's domain.
      if stride.abs() <= @least_stride(here) {
        return @approach_edge(response, here, here.value + stride)
      }

      stride /= 2.0
      continue
    }

    if @has_passed_root(here, next) {
      if has_climbed { return :root(try @first_root_between(response, first, next)) }
      return :root(try @root_up_to(response, here, next))
    }

    has_climbed = has_climbed or next.residual / first.residual > 1.01

    // Follow the secant if it leads on toward zero, and otherwise look farther.
    left = next.residual / here.residual
    stride *= if left < 1.0 { min(left / (1.0 - left), 2.0) } else { 2.0 }
    stride = max(stride.abs(), @least_stride(next)).copysign(stride)
    here = next
  }

  none
}

// If the domain has moved since the last step, the guess may be outside it.
fn Step.first_trial(self, response: fn(F64) -> F64, guess: F64, pace: F64) -> Trial? {
  claim if result is some(trial) { trial.value.is_finite() }

  if (@try_value(response, guess) else @try_value(response, @known)) is some(trial) { return trial }

  var reach = max(max(pace, (@known - guess).abs()), resolution(guess))
  for _ in 0..max_trials {
    if not reach.is_finite() { break }
    beside = @try_value(response, guess + reach) else @try_value(response, guess - reach)
    if beside is not none { return beside }
    reach *= 2.0
  }

  none
}

// Closes in on the edge between a trial and a value that's outside the domain, unless a root comes
// first. It halves the count of floats between them, since near zero that's far quicker.
fn Step.approach_edge(self, response: fn(F64) -> F64, from: Trial, to: F64) -> Found? {
  require from.value.is_finite()

  claim if result is some(:root(trial) | :edge(trial)) { trial.value.is_finite() }

  var inside = copy from, outside = to
  for _ in 0..64 {
    (near, far) = (inside.value.ordered_bits(), outside.ordered_bits())
    gap = max(near, far) - min(near, far)
    if gap <= 1 { break }

    middle = F64.from_ordered_bits(min(near, far) + gap / 2)
    next = @try_value(response, middle) else {
      outside = middle
      continue
    }

    if @has_passed_root(inside, next) { return :root(try @root_up_to(response, inside, next)) }
    inside = next
  }

  // A response that only overflows has blown up.
  if outside.is_finite() and response(outside).is_nan() { :edge(inside) } else { none }
}

fn Step.has_passed_root(self, here: Trial, next: Trial) -> Bool {
  @is_solved_by(next) or (here.residual < 0.0) != (next.residual < 0.0)
}

fn Step.root_up_to(self, response: fn(F64) -> F64, here: Trial, next: Trial) -> Trial? {
  claim if result is some(root) and next.value.is_finite() { root.value.is_finite() }

  if @is_solved_by(next) { return next }
  if here.residual < 0.0 { @narrow(response, here, next) } else { @narrow(response, next, here) }
}

// Goes over the way between two trials again, in even strides. The second has passed a root.
fn Step.first_root_between(self, response: fn(F64) -> F64, from: Trial, to: Trial) -> Trial? {
  claim if result is some(root) and to.value.is_finite() { root.value.is_finite() }

  stride = (to.value - from.value) / F64(move_parts)
  var here = copy from
  for part in 1..move_parts {
    next = @try_value(response, from.value + F64(part) * stride) else continue
    if @has_passed_root(here, next) { return @root_up_to(response, here, next) }
    here = next
  }

  @root_up_to(response, here, to)
}

// Half the smaller of the last two moves, since one alone may have been a jump.
pub fn pace_of(values: [F64]) -> F64 {
  [.., a, b, c] = values else return 0.0
  min((b - a).abs(), (c - b).abs()) / 2.0
}

// Closes in on a root that lies between two trials. It uses false position, and bisects whenever
// two trials haven't halved the gap. It tries beside zero too, which is a thousand halvings away.
fn Step.narrow(self, response: fn(F64) -> F64, below: Trial, above: Trial) -> Trial? {
  claim if result is some(root) { root.value.is_finite() }

  var low = copy below, high = copy above, checked_gap = F64.infinity()
  for count in 0..max_trials {
    gap = high.value - low.value
    margin = resolution(max(low.value.abs(), high.value.abs()))
    if gap <= 2.0 * margin {
      // The residual changes sign at a pole too, but there it grows as the gap closes.
      largest = max(-below.residual, above.residual) + @known.abs()
      root = blend(low, high)
      is_root = min(-low.residual, high.residual) <= 2.0 * largest and root.value.is_finite()
      return if is_root { root } else { none }
    }

    is_slow = count % 3 == 2 and gap > checked_gap / 2.0
    if count % 3 == 0 { checked_gap = gap }
    proposed = if count % 3 == 1 and low.value <= beside_zero <= high.value {
      beside_zero
    } else if is_slow {
      low.value + gap / 2.0
    } else {
      blend(low, high).value
    }

    next = try @try_value(response, min(max(proposed, low.value + margin), high.value - margin))
    if @is_solved_by(next) { return next }
    if next.residual < 0.0 { low = next } else { high = next }
  }

  none
}

// The point on the line between two trials where the residual is zero. If the response jumps
// between them, as dry friction does, this gives the response that holds the value at the jump.
fn blend(low: Trial, high: Trial) -> Trial {
  share = 1.0 / (1.0 - high.residual / low.residual)
  Trial {
    value: low.value + share * (high.value - low.value),
    response: low.response + share * (high.response - low.response),
    residual: 0.0,
  }
}

fn Step.try_value(self, response: fn(F64) -> F64, value: F64) -> Trial? {
  claim if result is some(trial) { trial.value.is_finite() }

  if not value.is_finite() { return none }
  answer = response(value)
  residual = value - @known - @weight * answer
  if residual.is_finite() { Trial { value, response: answer, residual } } else { none }
}

// Whether the residual is no more than the rounding in its own terms.
fn Step.is_solved_by(self, trial: Trial) -> Bool {
  trial.residual.abs() <= 2.0 * resolution(max(trial.value.abs(), @known.abs()))
}

// Near zero, the rounding in the known part stands in for the value's size, or a search from there
// would have to double its stride a thousand times.
fn Step.least_stride(self, from: Trial) -> F64 {
  resolution(max(from.value.abs(), resolution(@known)))
}

// A distance that's just large enough to move this value to another float.
fn resolution(value: F64) -> F64 { F64.epsilon() * max(value.abs(), F64.smallest_normal()) }
