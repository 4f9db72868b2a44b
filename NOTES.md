# Notes

## Open questions about the spec
- **What does "exact" mean for a formula that rounds on purpose?** `round(x, 2, half_up)` goes into a
  field of two places as it is, but something was rounded. We take the stricter reading: such a
  target can be *safe*, but it's *exact* only if no rounding, at the store or before it, changes it.
- **Is a store that has to round a failure?** We say yes. Rounding points are explicit, so a result
  with more places than its field is a failure, like an overflow.
- **What are "conditions"?** We read them as `if … then … else …` inside formulas. There's no way to
  declare that some combinations of inputs never occur. Every combination is valid.
- **What is the rounding error measured against, when a rounded value decides a condition?** Against
  the same formula with no rounding, along the branches that the real calculation takes.

## Rules that must always hold
1. For valid inputs, every actual result lies within its derived range, and is a multiple of its step.
2. No result is further from the unrounded one than its worst rounding error says.
3. A target called safe never overflows, needs rounding or divides by zero.
4. A target called exact never needs rounding.
5. A target that's shown to fail comes with valid inputs that make it fail in that way.
6. The field size that's recommended holds every result.
7. Nothing is computed in floating point.

## Other rules
