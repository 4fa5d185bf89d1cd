type Limit = Int where 2 <= it <= 5000

fn has_no_factor(number: Int) -> Bool {
  for divisor in 2..number {
    if number % divisor == 0 { return false }
  }

  true
}

test "the stride is the largest prime within the limit" (limit: Limit) {
  prime = prime_up_to(limit)
  expect prime <= limit and has_no_factor(prime)
  for larger in prime + 1..=limit { expect not has_no_factor(larger) }
}
