# Reviews

## 2027-01-09, at 8742720

No wrong range, wrong "safe" or "exact", bad example or panic was found. The bugs below are two
kinds of requirement that README.md promises and that leave a target open, and two small ones.

MONEY stands for `0 to 99999.99 scale 2`. Each piece of a model is on a line of its own, and the
effort and `max_digits` are the defaults unless they're given.

### What was tried
- About 100,000 random models, against a separate evaluator: 87,000 small ones on every input, half
  of those with a `max_digits` of 3 to 5 and efforts from 0, and 16,000 wide ones on sampled inputs.
  It checked named values' ranges and steps, findings, feasibility, and each example's result and
  listed inputs. It didn't check rounding errors or sizes. Two models were left open needlessly.
- By hand: each kind of requirement that README.md lists; loans, annuities, ledgers, weighted means
  and code tables; up to 5,000 requirements; 10,000-digit fields; 500 and 100,000 brackets; a byte
  order mark, odd spaces and signs, and names like keywords; and odd text for `Number.read`.

### Bugs, worst first
**1. A requirement that keeps a divisor from zero isn't used, if the divisor is a difference.**

```text
input amount: 0 to 99999.99 scale 2
input start: 1 to 366 scale 0
input end: 1 to 366 scale 0
require r: end - start != 0
target daily: decimal(7, 2) = round(amount / (end - start), 2, half_up)
```

- Right: safe. README.md says that "a limit on a value or a formula" is put to use "however wide the
  fields are", and the formula is written the same way in both places.
- Got: "possibly unsafe", "may divide by zero, but no example was found", and `is_safe()` is false.
- The same happens with `require r: amount / (end - start) <= 500`, though README.md lists "a
  division that a requirement needs, whose divisor then isn't zero".
- It's safe with `end != start`, with `let days = end - start`, or with ten times the effort. With
  MONEY inputs, `require r: a - b != 0` and `decimal(9, 2) = round(100 / (a - b), 2, half_up)` is
  still open at 100 times the effort, after a minute.

**2. A plain overflow is missed, once its input is in a required sum of 75 terms.**
The inputs `x0` to `x99` and `total` are MONEY, with `require adds_up: total == x0 + … + x99` and
`target t: decimal(6, 2) = x99`.

- Right: shown to fail. `run` accepts `x99 = 10000`, `total = 10000` and the rest 0, and lists the
  overflow. README.md says that examples are made to meet an equation, and that the default effort
  "is enough for sums of about 300 terms".
- Got: "possibly unsafe", "may overflow, but no example was found".
- With such a target for every term, 0 of 52 are left open, 20 of 75, 68 of 100 and 297 of 300. The
  300 take 51 s, against under 0.1 s with no requirement, and 1,000 were stopped after 150 s.
  `total >= …` gives about the same counts at 75 and 100. Ten times the effort settles the last
  term of 100, but not of 300.

**3. A printed example can give a result that contradicts its failure.**
`input amount: 0 to 999 scale 18`, `input rate: 0 to 1 scale 18` and
`target fee: decimal(38, 18) = amount * rate`.

- Right: a result that shows why it needs rounding, which here is 10^-36. The field itself keeps 18
  places.
- Got: "needs rounding when amount = 0.000000000000000001, rate = 0.000000000000000001, giving about
  0". An overflow can likewise print "giving about 1" for a field of 0 to 1. The Example that a
  caller reads is right.

**4. README.md called a rule proved that's false of a model with requirements.** It said that no
value is unbounded in short arithmetic with no `if`, `min`, `max` or varying divisor. With
`input a: 0 to 9 scale 4000` and `require r: a > 0 and a*a*a < 500`, the value `a*a*a` is
"unbounded". The claim leaves out every model with a requirement. Few users would meet this, so
README.md is corrected in the next commit, and the code needs no change.

### For the owner to decide
These are documented, or may be meant. Each was tried.

- **One true requirement can turn a second into a minute, and answers into open questions.** Take the
  360-month schedule of test/large.stet, with `decimal(9, 2)` targets. It takes 0.7 s, and none is
  open. Add `require covers: payment >= interest0`, so that no balance can grow. It takes 64 s, and
  74 targets are possibly unsafe. Effort is per question, and nothing limits a whole report.
- **One requirement that stays open hides every verdict.** With MONEY inputs and
  `require r: a * b == 12345.6789 and a > 1 and b > 1`, both `decimal(3, 2) = c` and
  `decimal(7, 2) = c` are possibly unsafe. Each "may divide by zero", with no division in the model.
- **An example that's saved as its listed inputs may not replay.** With `require o: start < end` on
  inputs that it leaves out, `Example { inputs, result }` is refused with "the inputs break the
  requirement o". A caller that stores or sends examples has no way to read `unlisted`.
- **A target can be safe because it reads a value that its field couldn't keep.** With
  `input rate: 0.0001 to 1 scale 4` and `target kept: decimal(3, 2) = rate`, the target
  `decimal(5, 0) = round(1 / kept, 0, up)` is safe, though a stored `kept` can be 0.00. The report
  as a whole isn't safe.
- **An error of 0 can stand beside a result that rounding moves by a million.** That's so for
  `if round(a, 0, half_up) > 100 then 1000000 else 0`. Only `may_change_branch` warns of it, so a
  caller that reads `rounding_error` alone is misled.
- **A value that's too long hides a failure that doesn't read it.** Beside 16 squarings of an input
  from 2 to 9, `target t: decimal(1, 0) = 10` is only possibly unsafe.

## 2027-01-09, at de43f40

This review looked where the one above didn't: at rounding errors, recommended sizes, parts of a
model that should have no effect on each other, and the size of a printed report. The code is the
same, so bugs 1 to 3 above are still open.

No wrong range, error, size, "safe" or "exact" was found, and no panic. The first two bugs below
turn safe targets into possibly unsafe ones. MONEY and the defaults are as above.

### What was tried
- About 116,000 random models, against a separate evaluator: 106,000 small ones on every input, and
  10,000 wide ones on sampled inputs. Each target's rounding error, both sizes and "exact" were
  right. No failure that the evaluator met was left open. Declaring a recommended size always ruled
  out overflow and rounding, and the default effort left nothing open that a tenth of it settled.
- About 700 sets of unrelated random models with requirements, each alone, then joined, and then
  beside a value with no bound. Joining them lost no answer. The unbounded value led to bug 1.
- By hand: failures planted behind exact codes and narrow bands; sums of up to 3,000 quotients;
  daily indexes, moving averages, average costs and Newton's method; open questions under 400
  brackets or codes; slips in a model's text; and `max_digits` and efforts from 0 to 2^56.

### Bugs, worst first
Bugs 1 and 2 start from this model. As it stands, `t` is safe and exact, and so is the report.

```text
input net0: 10.01 to 9999.99 scale 2
input gross0: 0 to 99999.99 scale 2
require taxed0: gross0 == net0 * 1.0825
input net1: 10.01 to 9999.99 scale 2
input gross1: 0 to 99999.99 scale 2
require taxed1: gross1 == net1 * 1.0825
target t: decimal(7, 2) = net0
```

**1. An unbounded value that nothing reads can cost every target its verdict.** Add
`input b0: 0 to 1 scale 4`, then `let b1 = round(3.5 * b0 * (1 - b0), 4, down)` and so on up to `b20`.

- Right: as before. NOTES.md says that "an unbounded value that no target depends on doesn't make a
  report unsafe, unless it may divide by zero". These lines have no division, no requirement reads
  them, and each is rounded to four places, so no run is too long.
- Got: "no inputs were found that meet the requirements". `t` is possibly unsafe in all three ways,
  and `is_safe()` is false. Ten times the effort gives the same.
- The 120-month present value model (case 1 of the ticket at 7a003e8) does it too. By itself it's
  safe, and its report has no unbounded value. Put the two safe models in one text, and all three
  targets are possibly unsafe. With 70 months, or with just one of the requirements, all are safe.

**2. Naming a rate that's worked out from plain numbers turns safe targets into open ones.** Add
`let rate = 1 + 8.25 / 100` at the top, and write `rate` for each 1.0825.

- Right: as before, since it's the same number. The comment on `Model.analyze` gives the effort to
  "each group of requirements that share inputs", and these two share none. NOTES.md says that a
  value that reads no input "ties nothing".
- Got: "no inputs were found that meet the requirements", and `t` is possibly unsafe. It takes 100
  times the effort, and 36 s, to get the answer back. With `let rate = 1.0825`, or with
  `(1 + 8.25 / 100)` written out in both places, it's safe in 0.1 s.
- It also happens when the requirements are met. Take `let vat = 21 / 100`, and four copies of
  `input net: 1 to 99999.99 scale 2`, `input tax: MONEY`,
  `require taxed: tax == round(net * vat, 2, half_up)` and `target rest: MONEY = net - tax`, each
  with its own names. All four targets are possibly unsafe. With 300 copies all are, after 57 s, and
  1,000 were stopped after 200 s. With `let vat = 0.21`, all are safe: 300 in 0.7 s, 1,000 in 10 s.

**3. A few long ranges make the whole printed table unreadable.** Take the lines `b0` to `b20` of
bug 1, with `target last: 0 to 1 scale 4 = b20`. That's from case 4 of the ticket at 7a003e8.

- Right: a table that a person can read. Printing already shortens long formulas, places and steps.
- Got: 1.3 MB for a model of 22 lines. Every row is over 16,000 characters wide, and that of `b0`
  has about 5,400 spaces before each of its low, its high and its error. Beside a sum of 5,000
  fields, the report is 254 MB. The Report that a caller reads is right.

### For the owner to decide
These are cautious answers, and may be meant. Each was tried.

- **An ordinary division by a rounded value can have no rounding error.** With
  `input weight: 0.01 to 9999.99 scale 2`, `input capacity: 1 to 500 scale 0` and
  `let boxes = round(weight / capacity, 0, up)`, the error of `amount / boxes` is "unknown", even at
  100 times the effort. The unrounded divisor is reported as at least 0.00002, so a bound exists.
  SPEC.md asks for one for every value, and NOTES.md gives only length as a reason for "unknown".
- **A field that would hold every result isn't always recommended.** With MONEY for `amount` and
  `input n: 1 to 2 scale 0`, `decimal(7, 2) = amount / n` has no `recommended`, and is only told to
  round. Yet `decimal(8, 3)` is safe and exact once it's declared. Dividing by 1, 10 or 100 according
  to a unit code is the same.
- **A plain overflow of a long sum is missed, with no requirement.** Sum 300 lines of
  `round(price * quantity * (1 - discount), 2, half_up)` into `decimal(9, 2)`, with their own prices
  from 0 to 999.99, quantities from 1 to 100 and discounts from 0 to 1. It can reach three times the
  field's end, and each input is used once, but it's only possibly unsafe. It's shown to fail with
  250 lines, or with ten times the effort.
- **Some everyday formulas stay open on MONEY inputs,** though they can't fail:
  `MONEY = a - min(a, b)`, even at 100 times the effort; `decimal(2, 2) = a - round(a, 0, down)`;
  `MONEY = if a >= b + c then a - b - c else 0`; and a division by `a - b` under `if abs(a - b) > 0`.
