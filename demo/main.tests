fn expect_within_errors(solution: Solution, exact: fn(F64) -> F64) {
  for at, time in solution.times {
    expect solution.values[at].is_near(exact(time), solution.errors[at] + 1e-10)
  }
}

test "the bar creeps, and then recovers" {
  expect_within_errors(
    creep(),
    hours => load(hours) + (hours.pow(0.3) - max(hours - 5.0, 0.0).pow(0.3)) / 3.0,
  )
}

test "its strain peaks as it's let go, and the instant part comes back at once" {
  [release] = creep().switches else panic("there's one switch")
  expect release.before.is_near(1.0 + 5.0.pow(0.3) / 3.0, release.error + 1e-10)
  expect release.after.is_near(5.0.pow(0.3) / 3.0, release.error + 1e-10)
}

test "the gel's dye follows the closed form" {
  expect_within_errors(diffusion(), days => days.exp() * days.sqrt().erfc())
}

// This is Smith and Leadbetter's series for Weibull renewals (1963).
fn expected_replacements(years: F64) -> F64 {
  moments = List.filled_by(61, n => (F64(n) / 2.0 + 1.0).gamma() / F64(n + 1).gamma())
  var terms = copy moments, sum = 0.0
  for n in 1..=60 {
    for earlier in 1..n { terms[n] -= moments[earlier] * terms[n - earlier] }
    sum -= terms[n] * (-years.sqrt()).powi(n) / (F64(n) / 2.0 + 1.0).gamma()
  }

  sum
}

test "the pump's replacements follow the known series" {
  expect_within_errors(renewals(), expected_replacements)
}
