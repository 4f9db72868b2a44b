# Notes

## Open questions about the spec
None.

## Rules that must always hold
They speak of valid inputs only, which README.md defines. A requirement's condition is worked out
with any rounding done as written.

1. Every actual result lies within any range that's reported for it, is a multiple of its step, and
   is no further from the unrounded one than its worst rounding error says.
2. A target called safe never overflows, needs rounding or divides by zero.
3. A target called exact never needs rounding, and gives what it would with every `round` taken out.
4. Nothing is called safe or exact unless some valid inputs are known to exist, and a report is safe
   only if it has a target.
5. Every example meets every requirement. A target that's shown to fail comes with one that makes it
   fail in that way, and so does the result that's printed for it.
6. An example lists every input that its target depends on, and none that has no bearing on its
   failure.
7. Any field size that's recommended holds every result.
8. A run refuses all inputs that aren't valid, and refuses others only if a number in it is longer
   than `max_digits`.
9. A value is unbounded only if a number in a derived range is longer than `max_digits`. A target
   whose value is unbounded is never safe, and has no recommended size.
10. Every model that can be read gets a report.
11. Lines that share no input with a target or its requirements don't cost it its verdict, so long
    as their own requirements are met and a run isn't too long.
12. Nothing is computed in floating point.

## Other rules
These are the ones that neither SPEC.md nor README.md gives.

### Reading a model
- Names are ASCII letters, digits and `_`, and are case-sensitive. A number needs a digit on both
  sides of its point, and has no exponent or separators.
- A requirement's name must be unused, and no formula can read it. `require` isn't reserved, so it
  can be a name.
- A comment runs from `#` to the end of its line. A line ends with LF, CR LF or CR, or with Unicode's
  NEL, line separator or paragraph separator.
- From the tightest to the loosest, operators bind as: a sign; `*` and `/`; `+` and `-`; comparisons;
  `not`; `and`; `or`. Equal ones group from the left, and an `else` takes in all that follows it.
- Brackets, calls, signs and `else if` may nest about 500 deep, so a longer table is refused.
- The error for an unknown statement offers `input`, `let`, `require` and `target`.

### Running it
- Only the branch that's taken is worked out, and `and` and `or` skip a side that they don't need.
- A division by zero spoils only what uses its result, as in a spreadsheet. So a `let` that may
  divide by zero doesn't fail a target that uses it only when it didn't, though the `let` is flagged.
- A result just past a field's end, such as 99.994 in `decimal(4, 2)`, is an overflow, though rounding
  might bring it back.
- A run reports an input that's unknown, missing or outside its field first, then a number that's
  too long, and then a broken requirement.

### What a report has
- A part that's written twice in one formula is listed once, if it's already been worked out there.
  An `if` is listed each time. The values that a requirement works out are listed like any others.
- A value inside a branch is described for the inputs that take that branch.
- A range and a recommended size cover the runs that give a number, and leave out divisions by zero.
- A recommended size is a signed decimal, and never has fewer places than the target's own field.
  It can have more digits than `max_digits`, which then has to be raised to declare it.
- An error of more than about 30 digits is rounded up.
- Flagged values are searched in order, like targets, until one stays flagged, and then likewise
  those that share an input with each open target. So a later flag may be a false alarm, which goes
  once the first is mended.
- What a formula depends on goes by how it's written, so an example for `0 * a` lists `a`.
- The example that meets the requirements lists the inputs that they depend on, and has no result.
  Without one, every hazard of every target is left as possible. If it's established that there's
  none, the values are described from the inputs' fields alone.

### Long numbers
- A quotient is unbounded if its divisor comes near zero with a step that's too long to keep. Any
  other step or error that's longer than `max_digits` is reported as unknown.
- What reads an unbounded value is usually unbounded too, even through `min` or `max`. Its error and
  whether it may divide by zero are still derived.
- An unbounded value that no target depends on doesn't make a report unsafe, unless it may divide by
  zero.
- An example is replayed with the lowest value for each input that neither its target nor a
  requirement depends on. If an unbounded value makes every such run too long, a failing target is
  only possibly unsafe, even one that doesn't read that value.

### Printing
- A printed report rounds ranges outward and errors upward, to 12 places, and shows `-` for a step
  that has more. An unbounded value's row has `-` for each end, and says "unbounded".
- An example's result is printed in full up to about 30 digits. A longer one is rounded to the nearest
  at 12 places, or at the fewest beyond that with which it still fails. It's called "about" unless
  nothing was lost.
- A requirement's condition is reported whole, on one line.
- A model with no targets has its values reported, and then the line "no targets to check".
