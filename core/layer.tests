fn layer_of(kernel: fn(F64) -> F64) -> Layer? { Layer.find(kernel, 400.0, 1.0, 1e-10) }

test "a power of the age is never brief, and nor is a memory that outlasts the step" {
  power = each(-1.5, -0.999, -0.5, 0.0, 2.0)
  expect layer_of(age => age.pow(power)) is none
  expect layer_of(age => (-age / 2.0).exp()) is none
}

test "a brief memory's layer is kept only if the feedback would outlast the step" {
  layer = layer_of(age => 1e4 * (-1e4 * age).exp()) else panic("it's brief")
  expect 1e-4 < layer.age < 4e-4 and layer.is_convex
  expect layer.is_kept(_ => 1.0, (_, y) => 0.999 * y, 0.0)
  expect not layer.is_kept(_ => 1.0, (_, y) => 0.9 * y, 0.0)
}

test "a window or a peak isn't convex" {
  expect layer_of(age => if age < 0.01 { 1.0 } else { 0.0 })?.is_convex == false
  expect layer_of(age => age * (-100.0 * age).exp())?.is_convex == false
}
