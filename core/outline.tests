fn outline_of(kernel: fn(F64) -> F64, until: F64, steps: Size) -> Outline? {
  var outline = Outline.new(until, 1e-10)
  if outline.extend(kernel, steps) and outline.check(kernel, steps) { outline } else { none }
}

test "a power of the age is linked wherever there's a block between" {
  power = each(-0.999, -0.8, -0.5, -0.05, 0.7)
  steps = each(400, 2048, 2049)
  outline = outline_of(age => age.pow(power), each(1e-200, 7.0, 1e100), steps)
  expect outline?.levels is some(levels) and levels.last()?.nearest == 2
}

test "a steep kernel needs its blocks farther apart" {
  outline = outline_of(age => age.powi(3) * (-age.powi(4)).exp(), 20.0, 1600)
  expect outline?.levels is some(levels) and levels.any(level => level.nearest > 2)
}

test "each level's blocks are half as wide as those before, down to a batch" (first_steps: u16) {
  steps = first_steps % 3000 + 1
  var outline = Outline.new(F64(steps), 1e-10)
  for halvings in 0..4 {
    expect outline.extend(age => age.sqrt(), steps << halvings)
    for at, level in outline.levels {
      width = F64(batch_size << (outline.levels.size - 1 - at)) * 0.5.powi(halvings)
      expect level.links.all(link => link.width == width)
    }
  }

  expect steps < batch_size or not outline.levels.is_empty()
}

test "the magnitude covers the linked ages" {
  outline = outline_of(_ => -1.0, 1000.0, 1000) else panic("a constant is smooth")
  expect outline.magnitude.is_near(1000.0 - 64.0, 1e-9)
}

test "a kernel with a jump, a kink, a pole or noise has no outline" {
  expect outline_of(age => if age < 0.7 { 1.0 } else { 1.000_000_001 }, 1.0, 4000) is none
  expect outline_of(age => (age - 0.7).abs(), 1.0, 4000) is none
  expect outline_of(age => 1.0 / (age - 0.7), 1.0, 4000) is none
  expect outline_of(age => F64(F32(age.exp())), 1.0, 4000) is none
}

test "the linked ages are looked at as closely as integrating each step would, in every pass" {
  first_steps = each(161, 400, 1024)
  var outline = Outline.new(1.0, 1e-10), ages = List<F64>()
  for halvings in 0..4 {
    steps = first_steps << halvings
    expect outline.extend(age => age, steps)
    expect outline.check(age => {
      ages.push(age * F64(first_steps))
      age
    }, steps)

    ages.sort_by(age => age)
    step = 0.5.powi(halvings)
    expect ages[0] <= 32.001 * step
      and F64(first_steps) - 0.224 * step <= ages[ages.size - 1] <= F64(first_steps)
    for at in 1..ages.size { expect ages[at] - ages[at - 1] <= 0.224 * step }
  }
}

test "a spike that's a quarter of a step wide is found wherever it is" (place: u16) {
  start = 32.0 + F64(place) / 65_536.0 * 1967.0
  kernel_at = each(1.0, F64.nan())
  outline = outline_of(
    age => if start <= age <= start + 0.25 { kernel_at } else { 1.0 / age },
    2000.0,
    2000,
  )

  // The steps that are nearer than any link are integrated one by one.
  expect outline is none
    or (outline?.levels.last()?.nearest is some(nearest) and start < F64(32 * (nearest - 1)))
}
