# willfit

Will the result fit? When data moves between systems, a price with four decimal places times a
quantity may have to go into a field with only two. This Stet package tells you beforehand whether
such a result can overflow its field, need rounding or divide by zero.

You describe the source fields, the formulas and the target fields in a short text, which is called
a model. The package derives a range, a step and a worst rounding error for every intermediate
value. It labels each target as safe, possibly unsafe or shown to fail, gives inputs that cause each
failure, and recommends a field size. It uses exact fractions, and no floating point.

## Checking a model

In your own Stet project, run `stet add PATH/TO/THIS/FOLDER local/willfit`. Put this program in
src/main.stet, and start it with `stet run src/main.stet`.

```stet
import local/willfit

fn main() -> u8 {
  report = willfit.analyze("""
    input price: 0 to 999.9999 scale 4
    input quantity: 1 to 500 scale 0
    target total: decimal(7, 2) = price * quantity
    target fixed: decimal(8, 2) = round(price * quantity, 2, half_up)
    """)

  Console.print("{report}")
  if report.is_safe() { 0 } else { 1 }
}
```

It prints this report, and exits with 1 because `total` can fail.

```text
line  value               low       high    step  error
   1  price                 0   999.9999  0.0001      0
   2  quantity              1        500       1      0
   3  total                 0  499999.95  0.0001      0
   4    price * quantity    0  499999.95  0.0001      0
   4  fixed                 0  499999.95    0.01  0.005

total (-99999.99 to 99999.99 scale 2): shown to fail
  overflows when price = 999.9999, quantity = 500, giving 499999.95
  needs rounding when price = 0.0001, quantity = 1, giving 0.0001
  decimal(10, 4) holds every result, or decimal(8, 2) once it's rounded

fixed (-999999.99 to 999999.99 scale 2): safe
  decimal(8, 2) holds every result
```

The table has a row for each value. Every result of that value is from `low` to `high` and is a
multiple of `step`, and `error` is its worst rounding error. Each target then has its label, an
example of each failure that was found, and a field size that would do.

For a longer example, with a condition and a division, run `stet run demo/main.stet` in this folder.

## What you can rely on

These are proved for every model that can be read, and for all inputs that it allows:

- Every result lies within the range that's reported for it.
- A target that's called safe never overflows, needs rounding or divides by zero.
- A target that's called exact is never changed by rounding.
- A recommended field size holds every result.

A target that's shown to fail comes with inputs that make it fail. That's checked on every call, by
running them before they're reported.

It's only tested that a model's text is read correctly, that a report is printed correctly, that no
call panics or runs forever, and that the answers aren't needlessly cautious. The last section,
[What's proved, and what's tested](#whats-proved-and-whats-tested), has the fine print.

## Writing a model

```text
input rate: 0 to 0.25 scale 4        # a range, and its decimal places
input amount: decimal(7, 2)          # as in SQL: -99999.99 to 99999.99
let fee = if amount > 0 and rate != 0 then max(amount * rate, 0.5) else 0
target charged: 0 to 99999.99 scale 2 = round(fee, 2, half_even)
```

An `input` is a source field, a `let` names an intermediate value, and a `target` stores a formula's
result in a field.

- Formulas have `+ - * /`, brackets, `abs(x)`, `min(a, b)`, `max(a, b)` and `if … then … else …`.
  Conditions have `< <= == != >= >`, `and`, `or` and `not`. A formula can use any name above it, and
  can run over several lines.
- Arithmetic is exact. Only `round(x, places, mode)` rounds, and its mode is `half_up`, `half_down`,
  `half_even`, `up` (away from zero), `down` (toward zero), `ceiling` or `floor`. If your system
  cuts off an intermediate value, write that as a `round`. To check that one needs no cutting, make
  it a target of its own. Later formulas read its result as it is, even if it didn't fit, so each
  target is judged by itself.
- A value that reads no input, such as `let vat = 21 / 100`, counts as its number would, however
  many records read it.

### Requirements

```text
input billed: 0.01 to 99999.99 scale 2
input paid: 0 to 99999.99 scale 2
require covered: paid <= billed
target due: 0 to 99999.99 scale 2 = billed - paid
```

`require NAME: CONDITION` says how fields are related. The condition is any that an `if` takes, and
it applies to the whole model, even to the lines above it. Inputs are **valid** if each is in its
field and every requirement is true. A condition that divides by zero isn't true. A report speaks of
valid inputs only, every example meets every requirement, and a run refuses all other inputs.

**A requirement is taken on trust.** Nothing here checks that your records meet it, and a report
says nothing of a record that doesn't.

These kinds of requirement are put to use, however wide the fields are:

- A limit on a value or a formula, such as `price * count <= 5000`. It may apply to only some
  records, as in `kind != 1 or amount <= 500`.
- A comparison of two values. It limits their difference, and one as a share or a percentage of the
  other, as in `100 * paid / billed`.
- Comparisons of sums, with their terms in any order and on either side, and what follows from
  several together. So `paid + credit <= billed` and `refunded <= paid` limit `billed - refunded`.
  The default effort is enough for sums of about 300 terms, or chains of about 20 comparisons. It
  also shows that a term of such a sum overflows, wherever the term stands.
- An equation, such as `gross == net + tax`, which examples are made to meet.
- A divisor that's kept from zero, by `end - start != 0` or by a division that a requirement needs.
  It's known not to be zero wherever it's written in the same way, whatever its formula.

Other kinds are left to a search through the inputs, and may leave a target possibly unsafe. A
comparison isn't followed into `round`, `abs`, `min` or `max`, so write
`paid <= billed and paid <= cap` rather than `paid <= min(billed, cap)`. A requirement on a formula
doesn't always reach another that's equal to it but is written differently, so give that formula a
name.

## Reading a report

### The labels

A target fails if its result is outside its field's range, has more places than the field, or
divides by zero. Those three are called hazards.

- **Safe:** none of those happens, for any valid inputs.
- **Shown to fail:** one does, and the report has inputs that cause it.
- **Possibly unsafe:** one was neither ruled out nor shown. Ranges forget how values are related, so
  they can be wider than the truth. The package cuts the inputs' ranges into parts to make up for
  that, and more `effort` settles more. A formula that just touches its limit along a whole line of
  inputs can stay open, such as `a / (a + b)` in a field that ends at 1. Using each value once, or
  adding a `min`, usually settles it.
- **Exact,** which is a separate label: no rounding changes the result, either in the formula or
  when it's stored. That includes rounding that could change which branch is taken
  (`may_change_branch`), or turn a divisor into zero (`may_zero_a_divisor`). So a target that rounds
  on purpose can be safe without being exact.

Lines that share no input with a target or its requirements don't cost it its verdict, so long as
their own requirements are met and a run isn't too long.

### Whether the requirements can be met

A printed report lists the requirements, and then one of these:

- `met when billed = 99999.99, paid = 99999.99`: valid inputs were found, and they replay.
- `no inputs meet the requirements`: that's been established, as for `a < b` with `b < a`.
- `no inputs were found that meet the requirements`: it's still open, and more `effort` may settle
  it.

Unless valid inputs were found, every target is possibly unsafe, and none is exact.

### Examples of a failure

An example lists each input that its target depends on, and each that's **tied** to one of those, in
the order that they're declared. Two inputs are tied if one requirement depends on both, even
through other values, and ties carry along a chain. Sharing a value that reads no input ties
nothing. So with the requirement `paid <= billed`, an overflow of `paid` would list `billed` too,
and one of `price * quantity` would list neither.

The other inputs make no difference to the failure, though they still have to meet their own
requirements. The example keeps values that do in `unlisted`, which only `replay` can read. So an
Example that you build from the listed inputs alone may be refused. To try other values, replay
`Example { ..example, inputs }`.

### Rounding errors

A value's rounding error is measured against the same formula with no rounding, along the branches
that the real calculation takes. It can be "unknown" (`rounding_error` is none) after a division by
a rounded value, as in `amount / round(weight / capacity, 0, up)`.

### Unbounded values

Ranges can grow far beyond the real results. A value whose range can't be derived within `max_digits`
is **unbounded**: its range's `low`, `high` and `whole_digits()` are none, though it may have a
`step`. (A value that never gives a number has no `range` at all.) A target whose value is unbounded
is never safe, and both of its recommended sizes are none. More `effort` may find its ends. If it
divides by a long sum of quotients, you can also `round` that sum first. If it's in a chain that
feeds a value back into itself, limit each step with `min` and `max`.

## The calls

| Call | What it gives |
|-|-|
| `Model.parse(text, max_digits: 10_000)` | A model, or a `ParseError` with a line and a column |
| `model.analyze(effort: 1_000_000)` | A `Report`, for any model. `willfit.analyze(text)` parses and analyzes |
| `report.values`, `report.value(name)` | Each `Value`: its `range` (`low`, `high`, `step`, `whole_digits()`, `places()`), `is_unbounded()`, `rounding_error`, `may_divide_by_zero`, `may_change_branch` and `may_zero_a_divisor` |
| `report.targets`, `report.target(name)` | Each `Target`: its `verdict()`, `is_exact()`, `recommended` and `recommended_if_rounded` |
| `target.overflow`, `.rounding`, `.division_by_zero` | `:ruled_out`, `:possible` or `:shown(example)` |
| `report.requirements` | Each `Requirement`: its `name`, `line` and `condition` |
| `report.feasibility` | `:met(example)`, `:impossible` or `:open`, or none if there are no requirements |
| `report.is_safe()` | Whether there are targets, each is safe, and no value may divide by zero |
| `model.run(inputs)`, `model.replay(example)` | Every value's exact result, for a Map of names to Numbers such as `Number.read("2.50")`. Inputs that aren't valid are refused with an `InvalidInput`, such as `:breaks_requirement(name, line)` |

`max_digits` limits how long a number may be. A run that needs a number of more than about that many
digits fails with `TooManyDigits`.

## Effort and time

`effort` is about how many operations the package may spend on each question that ranges alone don't
settle, such as whether one target can overflow. Nothing limits a whole report, so one with many
open questions can take minutes.

- An open question takes about 0.2 s at the default effort, or a few seconds with very long numbers
  or conditions.
- A sum of 50,000 fields takes about half a second.
- A model may have up to a few thousand failing targets. Each example is run through the whole
  model, so time grows with the square of their number: 1,000 take a second, and 4,000 take 25 s.
- Time also grows with the square of the number of comparisons in one condition, of which 1,000 take
  1.5 s.
- Requirements add to those times. 5,000 simple ones take 3 s, and one that touches a sum of 50,000
  fields takes about 10 s.

## What's proved, and what's tested

`stet prove` checks the proofs, and `stet test --scripts` runs the tests.

### Proved

These hold for every parsed model, effort and valid input. Their claims are in proved.stet,
willfit.stet and analysis/analyzer.stet.

- `model.analyze` can't fail, as its type says.
- A run follows the rules of exact fractions in formulas/meaning.stet, gives every number that it
  works out, and lists just the hazards that occur.
- Each result lies between any ends that are reported for it, is a multiple of its step, and has no
  more digits than the range's `whole_digits()` and `places()`.
- If a value has a `rounding_error`, each result is that close to what the same branches would give
  with no rounding. Unless `may_change_branch` is set, it's as close to what the model would give
  with every `round` taken out.
- What's ruled out never happens, so a safe target's field holds every result. If `is_safe()` is
  true, there's at least one target, every target is safe, and no value divides by zero.
- The inputs that an example lists are enough to cause its failure. Every run that's accepted with
  those values fails in that way, whatever the other inputs are.
- A target whose value is unbounded isn't safe, and has no recommended size. Every other target has
  a `recommended_if_rounded`.
- If a model has requirements and they aren't reported as met, every target is possibly unsafe, none
  is exact, and the report isn't safe. They're only called impossible if no inputs meet them.
- If they're met, or there are none, a hazard isn't left as `:possible` when the target's reported
  range, step or `may_divide_by_zero` rules it out.
- A target that's called exact never needs rounding when it's stored. It gives the same number as
  it would with every `round` taken out, and divides by zero for just the same inputs.
- The `field()` of `recommended` holds every result. That of `recommended_if_rounded` holds every
  result once it's rounded to the target's places, in any mode. Each holds just the numbers with its
  places and digits, as `decimal(…)` does in SQL.
- `run` reports an unknown name, a missing input or one outside its field if and only if there is
  one. Unless it fails with `TooManyDigits`, it refuses other inputs if and only if they break a
  requirement, and gives the name and line of the first.
- `replay` only accepts an example whose listed inputs are part of some valid inputs.
- `run` doesn't fail with `TooManyDigits` if every formula is short, including those in
  requirements. To tell, write a formula's names out in full, and count its numbers and inputs, with
  two more for each `round`. Multiply that by one more than the digits of the longest number, input
  value or rounding step. It's short if that's at most `max_digits`. So the default allows 500
  numbers of up to 19 digits.
- No value is unbounded if every formula is short, taking each input at the ends of its range. This
  is only for a model that has no `require`, `if`, `min` or `max`, and divides only by numbers other
  than zero that are written out.

### Where the proofs stop

The proofs start from the parsed model. Of the parser, it's only proved that a number or a part
that's written twice is shared safely. They match a value to its results by its place in
`report.values`, and not by its name. They say nothing of a call that panics or never ends. They
rely on the claims of Stet's `big` library.

### Checked on every call

An example is run, on inputs that have passed as valid, before it's reported, so `replay` accepts it
and gives the same failure. The inputs that are said to meet the requirements are run first too. A
greatest common divisor is checked to divide both numbers, and one that didn't would panic.

### Only tested

These have tests, but no proof:

- Reading a model's text and `Number.read`, including that the text `decimal(8, 2)` gives that
  size's `field()`. Random models are written with few brackets and any spacing, and are compared
  with a plain evaluator on every valid input. They have several targets, which read each other,
  and some have requirements.
- Printing. The rows and examples of random reports are read back and compared in the same way. It's
  proved that the number which a long result is shortened to still fails in the same way, but writing
  that number on the right line is only tested.
- That no call panics or runs forever, and that ordinary models beyond those above have no
  unbounded value and no run that's refused for its digits.
- That the answers aren't needlessly cautious: how tight the ranges and recommended sizes are, and
  that a target is called safe, exact or shown to fail when it should be. None of the small random
  models may be left open, and `is_safe()` has to be true of each that has a target and in which
  nothing goes wrong.
- That an unbounded value keeps what's still known of it, such as the step of a `round`, and isn't
  flagged for a division that it doesn't have. Random models with a `max_digits` of 3 are compared
  with the plain evaluator, which has no limit.
- That an example lists just its target's inputs and those tied to them, in the model's order. Random
  models are compared with a plain account of ties. Also that the inputs it leaves out can't change
  its result, or break a requirement that depends on one that it lists.
- That the kinds of requirement above are put to use, that valid inputs are found or ruled out when
  they should be, and that `report.requirements` is as the model wrote them.
- That unrelated lines, or naming a value that reads no input, cost no verdict. Random models are
  compared with and without them.
- That Numbers are in lowest terms, which `==` on them relies on.
- That there's no floating point, by a script that searches the source.
