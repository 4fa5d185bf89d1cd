fn pass_of(
  forcing: fn(F64) -> F64,
  kernel: fn(F64) -> F64,
  edit memory: Memory,
  steps: Size,
) -> Pass {
  plan = memory.plan(kernel, steps)
  expect plan.is_outlined()
  var pass = Pass.start(forcing, (_, y) => y, memory, plan)
  pass.finish(forcing, (_, y) => y, memory)
  pass
}

// Returns the agreed values that come before any doubtful one.
fn trusted(
  forcing: fn(F64) -> F64,
  kernel: fn(F64) -> F64,
  until: F64,
  options: Options,
) -> List<F64> {
  var memory = Memory.new(until, options.kernel_accuracy)
  coarse = pass_of(forcing, kernel, edit memory, 400)
  fine = pass_of(forcing, kernel, edit memory, 800)
  marks = List.filled_by(options.intervals + 1, at => at * 400 / options.intervals)
  estimates = agreement.compare(coarse.values, fine.values, marks)
  agreed = estimates.find_where(estimate => not estimate.is_agreed(options)) else estimates.size
  count = first_doubtful(forcing, (_, y) => y, memory, coarse, fine, marks, 0, agreed, options)?.at
    else agreed
  estimates[..count].map(estimate => estimate.value)
}

// In both equations the forcing holds y at 1, and the least slip from there grows exponentially.
test "no value is trusted once an unstable equation has magnified the fit's error" (length: u8) {
  options = Options { intervals: each(1, 100) }
  stretch = 1.0 + F64(length) / 255.0
  values = trusted(t => 2.0 * (-t).exp() - 1.0, age => 2.0 * (-age).exp(), 18.0 * stretch, options)
    + trusted(t => 1.0 - 1.2 * t.atan(), age => 1.2 / (1.0 + age * age), 32.0 * stretch, options)

  for value in values { expect value.is_near(1.0, 1e-7) }
}

test "every value is trusted if the equation damps a slip" {
  values = trusted(t => 3.0 - 2.0 * (-t).exp(), age => -2.0 * (-age).exp(), 30.0, Options {})
  expect values.size == 101
}
