// Later forcing never affects earlier values, whichever way the history is summed or a step is
// solved.

import volterra { Options, Problem, Solution }
import ../core/march { Pass }
import ../core/memory { Memory }
import ../core/weights { time_of }
import ./equations { Equation, Forcing, Kernel, Response, Steps, odd_end, on }

// What's added to the forcing after some time.
table Shock | size: F64 | rate: F64 {
  nudge     | 1e-9      | 0.0
  jump      | -0.7      | 0.0
  shake     | 0.5       | 300.0
  blow      | 1e200     | 0.0
}

fn Shock.added_to(self, calm: F64, time: F64, start: F64) -> F64 {
  if time <= start { calm } else { calm + @size * (@rate * time).cos() }
}

fn is_bit_for_bit(values: [F64], expected: [F64]) -> Bool {
  values.map(value => value.bits()) == expected.map(value => value.bits())
}

// The values that a pass finds before it stops, if it's taken on `stage` steps at a time.
fn found(equation: Equation, forcing: fn(F64) -> F64, steps: Size, stage: Size) -> List<F64> {
  var memory = Memory.new(odd_end, 1e-10)
  plan = memory.plan(age => equation.kernel.at(equation.parameter, age), steps) catch _ {
    return []
  }

  var pass = Pass.start(forcing, (time, y) => equation.response.at(time, y), memory, plan)
  for goal in 0..steps + stage by stage {
    pass.reach(forcing, (time, y) => equation.response.at(time, y), memory, min(goal, steps))
  }

  pass.values
}

test "a shock changes no bit of a pass before it, however the pass is taken on" (
  forcing: Forcing,
  kernel: Kernel,
  parameter: u8,
  response: Response,
  steps: Steps,
  stage: Steps,
  place: u16,
) {
  equation = Equation { forcing, kernel, parameter: F64(parameter) / 255.0, response }
  last_calm = place % steps
  start = time_of(last_calm, steps, odd_end)
  calm = found(equation, time => forcing.at(time), steps, steps).first_items(last_calm + 1)
  for shock in Shock.all {
    shocked = found(equation, time => shock.added_to(forcing.at(time), time, start), steps, stage)
    expect is_bit_for_bit(shocked.first_items(last_calm + 1), calm)
  }
}

// The values that are settled, even if the budget then runs out. Other failures return no values.
fn settled(solving: fn() -> Solution fails Problem, options: Options) -> List<F64> {
  solution = solving() catch reason {
    :out_of_budget(best) = reason else return []
    best
  }

  for at, value in solution.values {
    if not (solution.errors[at] <= options.tolerance_at(value)) { return solution.values[..at] }
  }

  solution.values
}

test "a shock changes no bit of a solution before it" (
  forcing: Forcing,
  kernel: Kernel,
  parameter: u8,
  response: Response,
  shock: Shock,
  place: u8,
) {
  options = Options { intervals: 10, absolute_tolerance: 1e-3, min_steps: 100, max_steps: 1300 }
  last_calm = place % 10
  start = time_of(last_calm, 10, odd_end)
  [calm, shocked] = [F64.infinity(), start].map(
    from => settled(
      () => volterra.solve(
        time => shock.added_to(forcing.at(time), time, from),
        age => kernel.at(F64(parameter) / 255.0, age),
        (time, y) => response.at(time, y),
        odd_end,
        options,
      ),
      options,
    )
  ) else panic("there are two")

  count = min(last_calm + 1, min(calm.size, shocked.size))
  expect is_bit_for_bit(shocked[..count], calm[..count])
}

// Without the later forcing, the last values are so small that the fit of the kernel is given up.
test "nor does a later value's doubt, which changes how the history is summed" {
  options = Options { absolute_tolerance: 0.0, relative_tolerance: 1e-4, min_steps: 6400 }
  last_calm = each(10, 40, 60)
  [faded, lifted] = [0.0, 1.0].map(
    lift => volterra.solve(
      time => if time <= time_of(last_calm, 100, 24.0) { 0.0 } else { lift },
      age => (-age).exp(),
      (time, _) => (-5.0 * time).exp(),
      24.0,
      options,
    )
  ) else panic("there are two")

  expect is_bit_for_bit(lifted.values[..=last_calm], faded.values[..=last_calm])
}

// The kernel jumps, so a switch has echoes. In the long run it's brief, so layers get legs too.
test "nor does a later load on a count of renewals, whether or not it's listed" (place: u8) {
  (until, is_listed) = (each(2000.0, 20.0), each(false, true))
  start = until * (F64(place) + 30.0) / 300.0
  options = Options { intervals: 10, absolute_tolerance: 1e-2, min_steps: 20, max_steps: 1300 }
  [calm, shocked] = [F64.infinity(), start].map(
    from => settled(
      () => volterra.solve(
        time => min(time, 1.0) + if time > from { 3.0 } else { 0.0 },
        age => on(age, 0.0, 1.0),
        (_, y) => y,
        until,
        Options { ..options, switches: if is_listed and from < until { [from] } else { [] } },
      ),
      options,
    )
  ) else panic("there are two")

  count = min((Int(place) + 29) / 30 + 1, shocked.size)
  expect calm.size == 11 and is_bit_for_bit(shocked[..count], calm[..count])
}
