# Notes

## Open questions
- **Which equation?** SPEC.md names three functions and gives no formula. We take it to mean one
  unknown, in an equation of the second kind:
  `y(t) = forcing(t) + ∫₀ᵗ kernel(t - s) · response(s, y(s)) ds`. Fractional derivatives are
  Caputo's. Systems of equations, and equations of the first kind, aren't covered.
- **Where must two solutions agree?** We compare them at the times that the caller asks for, and
  return only those. With a singular kernel the first few steps of any grid converge very slowly, so
  comparing every step would spend the budget on values that nobody asked for.
- **May later forcing change earlier values by causing more halvings?** We say no. Each value is
  kept from the first halving at which it and all the earlier ones agreed.

## Rules that must always hold
1. Every earlier step enters each history sum exactly once.
2. Later forcing never affects earlier values beyond rounding.
3. A kernel that's too singular to integrate is refused.
4. I only get a solution if two step sizes agreed on it, within my tolerance.
5. The step keeps halving until then, and never past my budget. If the budget runs out, I'm told.
6. I never get an infinity or a NaN as a value.
