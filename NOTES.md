# Notes

## Open questions about the spec
None.

## Rules that must always hold
Inputs are valid if each is in its field and every requirement is true, with any rounding done as
written. A condition that divides by zero isn't true. A report speaks of valid inputs only.

1. For valid inputs, every actual result lies within any range that's reported for it, and is a
   multiple of its step.
2. No result is further from the unrounded one than its worst rounding error says.
3. A target called safe never overflows, needs rounding or divides by zero.
4. A target called exact never needs rounding, and gives what it would with every `round` taken out.
5. A target that's shown to fail comes with valid inputs that make it fail in that way.
6. Any field size that's recommended holds every result.
7. Nothing is computed in floating point.
8. A run refuses inputs only if they aren't valid, or a number in it is longer than `max_digits`. A
   value is unbounded only if a number in a derived range is.
9. A report is safe only if it has a target.
10. Every model that can be read gets a report.
11. A target whose value is unbounded is never safe, and has no recommended size.
12. A run refuses all inputs that aren't valid.
13. Every example that's given meets every requirement.
14. Nothing is called safe or exact unless some valid inputs are known to exist.
15. An example lists every input that its target depends on, and none that has no bearing on its
    failure.
16. Lines that share no input with a target or its requirements don't cost it its verdict, so long as
    their own requirements are met and a run isn't too long.
17. A printed result fails in the way that its line says.

## Other rules
- A target whose formula rounds on purpose can be *safe*, but it's *exact* only if no rounding, at
  the store or before it, changes it. Turning a number into a division by zero, as in
  `1 / round(0.5, 0, down)`, counts as a change.
- Rounding points are explicit, so a result with more places than its field is a failure, like an
  overflow.
- The spec's "conditions" are `if … then … else …` inside formulas, and requirements.
- `require NAME: CONDITION` applies to the whole model, even to lines above it. Its name must be
  unused, and no formula can read it. `require` isn't reserved, so it can still be a name.
- The error for an unknown statement offers `input`, `let`, `require` and `target`, in every model.
- A run reports an input that's unknown, missing or outside its field first, then a number that's
  too long, and then the first requirement that's broken, with its name and line.
- An example of a failure lists each input that its target depends on, and each that's tied to one
  of those, in the order that they're declared. Two inputs are tied if one requirement depends on
  both, and ties carry along a chain. Sharing a value that reads no input, such as
  `let cap = 12 * 500`, ties nothing. What a formula depends on goes by how it's written, so `0 * a`
  depends on `a`.
- An example of a failure still meets the requirements on the inputs that it leaves out, which their
  lowest values might break. It keeps values for them that only `replay` reads. So an Example that a
  caller builds from the listed inputs alone may be refused.
- The example that meets the requirements lists the inputs that they depend on, and has no result.
- Unless inputs were found that meet the requirements and replay, every hazard of every target is
  left as possible. If it's established that there are none, the values are described from the
  inputs' fields alone.
- The values that a requirement works out, such as `paid + credit`, are listed like any others. Its
  condition is reported whole, on one line.
- A rounding error is measured against the same formula with no rounding, along the branches that the
  real calculation takes.
- From the tightest to the loosest, operators bind as: a sign; `*` and `/`; `+` and `-`; comparisons;
  `not`; `and`; `or`. Equal ones group from the left, and an `else` takes in all that follows it.
- Only the branch that's taken is worked out, and `and` and `or` skip a side that they don't need. A
  value inside a branch is described for the inputs that take that branch.
- A division by zero spoils only what uses its result, as in a spreadsheet. So a `let` that may
  divide by zero doesn't fail a target that uses it only when it didn't. The `let` is flagged, and
  `Report.is_safe()` is false. Flagged values are searched in order, like targets, until one stays
  flagged, and then likewise those that share an input with each open target. So a later flag may be
  a false alarm, which goes once the first is mended.
- A model with no targets is read, and its values are reported. The printed report ends with the line
  "no targets to check".
- A formula that names an earlier target reads that target's formula's result, even if it didn't fit.
  So each target is judged by itself, and `round(1 / rate, 0, up)` can be safe though the target
  `rate`, itself shown to fail, would be stored as 0.00.
- A result just past a field's end, such as 99.994 in `decimal(4, 2)`, is an overflow, though rounding
  might bring it back.
- A range and a recommended size cover the runs that give a number, and leave out divisions by zero.
- A recommended size is a signed decimal, and never has fewer places than the target's own field.
  It can have more digits than `max_digits`, which then has to be raised to declare it.
- A part that's written twice in one formula is listed once, if it's already been worked out there.
  An `if` is listed each time.
- A printed report rounds ranges outward and errors upward, to 12 places, and shows `-` for a step
  that has more. An error of more than about 30 digits is rounded up in the Report itself.
- An example's result is printed in full up to about 30 digits. A longer one is rounded to the nearest
  at 12 places, or at the fewest beyond that with which it still fails. It's called "about" unless
  nothing was lost.
- A run that needs a number of more than about `max_digits` digits fails with `TooManyDigits`.
- A value whose range has an end that long is unbounded, and loses both ends. So is a quotient whose
  divisor comes near zero with a step that's too long to keep. Any other step or error that long is
  reported as unknown. A search may still find ends for an unbounded value, by cutting the inputs.
- What reads an unbounded value is usually unbounded too, even through `min` or `max`. Its step, its
  error and whether it may divide by zero are still derived. Its printed row has `-` for each end,
  and says "unbounded".
- An example has to replay through the whole model, with the lowest value for each input that
  neither its target nor a requirement depends on. If an unbounded value makes every such run too
  long, a failing target is only possibly unsafe, even one that doesn't read that value.
- An unbounded value that no target depends on doesn't make a report unsafe, unless it may divide by
  zero.
- A model may have up to a few thousand failing targets. Each example is run through the whole model,
  so that `replay` can't refuse it, and that takes quadratic time.
- Brackets, calls, signs and `else if` may nest about 500 deep, so a longer table is refused.
- Names are ASCII letters, digits and `_`, and are case-sensitive. A number needs a digit on both
  sides of its point, and has no exponent or separators.
- A comment runs from `#` to the end of its line. A line ends with LF, CR LF or CR, or with Unicode's
  NEL, line separator or paragraph separator.
