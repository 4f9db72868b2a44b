# Reviews

## 2027-01-09, at 8742720

No wrong range, wrong "safe" or "exact", bad example or panic was found. The bugs below are two
kinds of requirement that README.md promises and that leave a target open, and two small ones.

MONEY stands for `0 to 99999.99 scale 2`. Each piece of a model is on a line of its own, and the
effort and `max_digits` are the defaults unless they're given.

### What was tried
- About 100,000 random models, against a separate evaluator: 87,000 small ones on every input, half
  of those with a `max_digits` of 3 to 5 and efforts from 0, and 16,000 wide ones on sampled inputs.
  It checked named values' ranges and steps, findings, feasibility, and each example's result and
  listed inputs. It didn't check rounding errors or sizes. Two models were left open needlessly.
- By hand: each kind of requirement that README.md lists; loans, annuities, ledgers, weighted means
  and code tables; up to 5,000 requirements; 10,000-digit fields; 500 and 100,000 brackets; a byte
  order mark, odd spaces and signs, and names like keywords; and odd text for `Number.read`.

### Bugs, worst first
**1. A requirement that keeps a divisor from zero isn't used, if the divisor is a difference.**

```text
input amount: 0 to 99999.99 scale 2
input start: 1 to 366 scale 0
input end: 1 to 366 scale 0
require r: end - start != 0
target daily: decimal(7, 2) = round(amount / (end - start), 2, half_up)
```

- Right: safe. README.md says that "a limit on a value or a formula" is put to use "however wide the
  fields are", and the formula is written the same way in both places.
- Got: "possibly unsafe", "may divide by zero, but no example was found", and `is_safe()` is false.
- The same happens with `require r: amount / (end - start) <= 500`, though README.md lists "a
  division that a requirement needs, whose divisor then isn't zero".
- It's safe with `end != start`, with `let days = end - start`, or with ten times the effort. With
  MONEY inputs, `require r: a - b != 0` and `decimal(9, 2) = round(100 / (a - b), 2, half_up)` is
  still open at 100 times the effort, after a minute.

**2. A plain overflow is missed, once its input is in a required sum of 75 terms.**
The inputs `x0` to `x99` and `total` are MONEY, with `require adds_up: total == x0 + … + x99` and
`target t: decimal(6, 2) = x99`.

- Right: shown to fail. `run` accepts `x99 = 10000`, `total = 10000` and the rest 0, and lists the
  overflow. README.md says that examples are made to meet an equation, and that the default effort
  "is enough for sums of about 300 terms".
- Got: "possibly unsafe", "may overflow, but no example was found".
- With such a target for every term, 0 of 52 are left open, 20 of 75, 68 of 100 and 297 of 300. The
  300 take 51 s, against under 0.1 s with no requirement, and 1,000 were stopped after 150 s.
  `total >= …` gives about the same counts at 75 and 100. Ten times the effort settles the last
  term of 100, but not of 300.

**3. A printed example can give a result that contradicts its failure.**
`input amount: 0 to 999 scale 18`, `input rate: 0 to 1 scale 18` and
`target fee: decimal(38, 18) = amount * rate`.

- Right: a result that shows why it needs rounding, which here is 10^-36. The field itself keeps 18
  places.
- Got: "needs rounding when amount = 0.000000000000000001, rate = 0.000000000000000001, giving about
  0". An overflow can likewise print "giving about 1" for a field of 0 to 1. The Example that a
  caller reads is right.

**4. README.md called a rule proved that's false of a model with requirements.** It said that no
value is unbounded in short arithmetic with no `if`, `min`, `max` or varying divisor. With
`input a: 0 to 9 scale 4000` and `require r: a > 0 and a*a*a < 500`, the value `a*a*a` is
"unbounded". The claim leaves out every model with a requirement. Few users would meet this, so
README.md is corrected in the next commit, and the code needs no change.

### For the owner to decide
These are documented, or may be meant. Each was tried.

- **One true requirement can turn a second into a minute, and answers into open questions.** Take the
  360-month schedule of test/large.stet, with `decimal(9, 2)` targets. It takes 0.7 s, and none is
  open. Add `require covers: payment >= interest0`, so that no balance can grow. It takes 64 s, and
  74 targets are possibly unsafe. Effort is per question, and nothing limits a whole report.
- **One requirement that stays open hides every verdict.** With MONEY inputs and
  `require r: a * b == 12345.6789 and a > 1 and b > 1`, both `decimal(3, 2) = c` and
  `decimal(7, 2) = c` are possibly unsafe. Each "may divide by zero", with no division in the model.
- **An example that's saved as its listed inputs may not replay.** With `require o: start < end` on
  inputs that it leaves out, `Example { inputs, result }` is refused with "the inputs break the
  requirement o". A caller that stores or sends examples has no way to read `unlisted`.
- **A target can be safe because it reads a value that its field couldn't keep.** With
  `input rate: 0.0001 to 1 scale 4` and `target kept: decimal(3, 2) = rate`, the target
  `decimal(5, 0) = round(1 / kept, 0, up)` is safe, though a stored `kept` can be 0.00. The report
  as a whole isn't safe.
- **An error of 0 can stand beside a result that rounding moves by a million.** That's so for
  `if round(a, 0, half_up) > 100 then 1000000 else 0`. Only `may_change_branch` warns of it, so a
  caller that reads `rounding_error` alone is misled.
- **A value that's too long hides a failure that doesn't read it.** Beside 16 squarings of an input
  from 2 to 9, `target t: decimal(1, 0) = 10` is only possibly unsafe.
