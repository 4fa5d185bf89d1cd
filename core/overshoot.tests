fn ends_of(kernel: fn(F64) -> F64) -> Ends { Ends.of(weights.weigh(kernel, 4.0, 4, 1e-10)) }

test "only a memory that's over within the step keeps a layer, and only if it's fed back whole" {
  brief = ends_of(age => 100.0 * (-100.0 * age).exp())
  expect brief.keeps_layers(1.0) and not brief.keeps_layers(each(0.9, -1.0, 1.1))
  expect not ends_of(_ => 1.0).keeps_layers(1.0)
}
