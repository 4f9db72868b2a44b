// Tries the rules in NOTES.md on small random models, with every valid input of each.

import willfit { Example, FieldSize, Hazard, InvalidInput, Model, Number, Stored }

import ./common { has_ends_around }
import ./plain { Formula, Sample, Statement }
import ./writer { source_of }

fn small(seed: u32) -> Sample { each(Sample.of(seed), Sample.feasible(seed)) }

test "a run gives what the plain evaluator gives" (seed: u32) {
  sample = small(seed)
  model = Model.parse(sample.source())
  values = model.analyze(effort: 0).values
  targets = sample.targets()
  expect values.filter_map(value => value.name)
    == ["a", "b"] + sample.statements.map(statement => statement.name)

  for inputs in sample.valid_inputs() {
    (results, expected) = (model.run(inputs), sample.results(inputs))
    for at, value in values {
      expect value.name is not some(name) or results.values[at] == expected[name].actual
    }

    expect results.targets == targets.map(target => Stored {
      name: target.name,
      value: expected[target.name].actual,
      hazards: Hazard.all.filter(hazard => sample.suffers(target, hazard, inputs)),
    })
  }
}

test "every actual result lies within its derived range" (seed: u32) {
  sample = small(seed)
  model = Model.parse(sample.source())
  report = model.analyze()
  for inputs in sample.valid_inputs() {
    results = model.run(inputs)
    for at, value in report.values {
      expect results.values[at] is not some(result) or has_ends_around(value, result)
      expect results.values[at] is not none or value.name is none or value.may_divide_by_zero
    }
  }
}

test "no result is further from the unrounded one than its worst rounding error" (seed: u32) {
  sample = small(seed)
  report = willfit.analyze(sample.source())
  for inputs in sample.valid_inputs() {
    for name, worked in sample.results(inputs) {
      error = (report.value(name) else panic("it's defined")).rounding_error else continue
      actual = worked.actual else continue
      expect worked.unrounded is some(unrounded) and actual.sub(unrounded).abs().is_at_most(error)
    }
  }
}

fn agree(example: Example, inputs: Map<Text, Number>) -> Bool {
  example.inputs.all((name, value) => inputs[name] == value)
}

test "a run refuses just the inputs that break a requirement, and names the first" (seed: u32) {
  sample = Sample.of(seed).with_rules()
  model = Model.parse(each(sample.source(), source_of(sample)))
  requirements = model.analyze(effort: 0).requirements
  for inputs in sample.inputs_in_fields() {
    at = sample.first_broken(inputs) else {
      _ = model.run(inputs)
      continue
    }

    (name, line) = (sample.rules[at].name, requirements[at].line)
    expect model.run(inputs) fails InvalidInput.breaks_requirement(name, line)
  }
}

test "a small model's requirements are met, or else it's established that they can't be" (
  seed: u32,
) {
  sample = Sample.of(seed).with_rules()
  model = Model.parse(sample.source())
  report = model.analyze()
  if sample.valid_inputs().is_empty() {
    expect report.feasibility == :impossible and not report.is_safe()
    expect report.targets.all(own => own.verdict() is :possibly_unsafe and not own.is_exact())
    return
  }

  some(:met(example)) = report.feasibility else panic("a model this small is always settled")
  _ = model.replay(example)
  matching = sample.inputs_in_fields().filter(inputs => agree(example, inputs))
  expect not matching.is_empty() and matching.all(inputs => sample.first_broken(inputs) is none)
}

test "what's ruled out never happens, and an example makes it happen" (seed: u32) {
  sample = small(seed)
  model = Model.parse(sample.source())
  report = model.analyze()
  (valid, in_fields) = (sample.valid_inputs(), sample.inputs_in_fields())
  for at, target in sample.targets() {
    for hazard in Hazard.all {
      match report.targets[at].finding(hazard) {
        :ruled_out => expect not valid.any(inputs => sample.suffers(target, hazard, inputs))
        :possible => panic("a model this small is always settled")
        :shown(example) => {
          // The inputs that the example leaves out may have any value, and can then only break a
          // requirement that depends on nothing that's listed.
          matching = in_fields.filter(inputs => agree(example, inputs))
          own = sample.with_rules_on(example.inputs.keys())
          expect valid.any(inputs => agree(example, inputs))
          expect matching.all(inputs => own.first_broken(inputs) is none)
          expect matching.all(inputs => sample.suffers(target, hazard, inputs))
          expect matching.all(inputs => example.result == sample.actual(target.name, inputs))
          expect model.replay(example).targets[at].hazards.has(hazard)
        }
      }
    }
  }
}

test "a small model is called safe if and only if nothing goes wrong in it" (seed: u32) {
  // Few random targets are safe, so they're also tried as lets, and as lets that divide by
  // something that's never zero, in a way that ranges alone don't show. One more target always
  // fits.
  whole = small(seed)
  lets = whole.statements.map(own => Statement { ..own, field: none })
  quotients = lets.map(own => Statement { ..own, formula: over_square_plus_one(own.formula) })
  fitting = Statement { name: "fitting", formula: :name("a"), field: whole.a }
  sample = Sample { ..whole, statements: each(whole.statements, lets, quotients) + [fitting] }

  valid = sample.valid_inputs()
  goes_wrong = valid.any(inputs => {
    sample.results(inputs).any((_, worked) => worked.actual is none)
      or sample.targets().any(target => Hazard.all.any(h => sample.suffers(target, h, inputs)))
  })

  expect willfit.analyze(sample.source()).is_safe() == (not goes_wrong and not valid.is_empty())
}

fn over_square_plus_one(x: Formula) -> Formula {
  :pair("/", :literal("1"), :pair("+", :pair("*", x, x), :literal("1")))
}

test "an exact target stores the unrounded result" (seed: u32) {
  sample = small(seed)
  report = willfit.analyze(sample.source())
  for at, target in sample.targets() {
    if not report.targets[at].is_exact() { continue }
    for inputs in sample.valid_inputs() {
      worked = sample.results(inputs)[target.name]
      expect not sample.suffers(target, :rounding, inputs)
      expect worked.actual is none or worked.actual == worked.unrounded
    }
  }
}

test "an exact target gives what it would with every round taken out" (seed: u32) {
  sample = small(seed)
  unrounded = sample.without_rounding()
  for target in willfit.analyze(sample.source()).targets {
    if not target.is_exact() { continue }
    for inputs in sample.valid_inputs() {
      expect sample.actual(target.name, inputs) == unrounded.actual(target.name, inputs)
    }
  }
}

test "unless a value is flagged, its error holds with every round taken out" (seed: u32) {
  sample = small(seed)
  unrounded = sample.without_rounding()
  report = willfit.analyze(sample.source())
  for inputs in sample.valid_inputs() {
    (results, ideals) = (sample.results(inputs), unrounded.results(inputs))
    for name, worked in results {
      value = report.value(name) else panic("it's defined")
      if value.may_change_branch { continue }
      ideal = ideals[name].actual
      if worked.actual is some(actual) {
        error = value.rounding_error else continue
        expect ideal is some(exact) and actual.sub(exact).abs().is_at_most(error)
      } else {
        expect ideal is none or value.may_zero_a_divisor
      }
    }
  }
}

test "the recommended fields hold every result" (seed: u32, mode: Round) {
  sample = small(seed)
  for target in willfit.analyze(sample.source()).targets {
    for inputs in sample.valid_inputs() {
      actual = sample.actual(target.name, inputs) else continue
      expect target.recommended is not some(size) or fits(actual, size)
      rounded = actual.round_to(Number.unit(target.field.scale), mode)
      expect target.recommended_if_rounded is some(size) and fits(rounded, size)
    }
  }
}

// Counts the digits as they're printed.
fn fits(result: Number, size: FieldSize) -> Bool {
  text = "{result.abs()}"
  (whole, fraction) = text.cut('.')
  not text.has('/')
    and whole.trim_prefix("0").size <= size.digits - size.scale
    and (fraction else "").size <= size.scale
}

test "with wide inputs, examples replay and their runs are in range" (seed: u32) {
  sample = each(Sample.wide(seed), Sample.wide(seed).with_rules())
  model = Model.parse(sample.source())
  report = model.analyze(effort: 10_000)
  for index, target in sample.targets() {
    for hazard in Hazard.all {
      :shown(example) = report.targets[index].finding(hazard) else continue
      var inputs = copy example.inputs
      _ = inputs.get_or_insert("a", sample.a.at(sample.a.high))
      _ = inputs.get_or_insert("b", sample.b.at(sample.b.high))
      expect sample.suffers(target, hazard, inputs)
      expect sample.with_rules_on(example.inputs.keys()).first_broken(inputs) is none
      results = model.replay(example)
      [some(a), some(b), ..] = results.values else panic("the inputs come first")
      expect sample.first_broken(Map.of_pairs([("a", a), ("b", b)])) is none
      expect results.targets[index].hazards.has(hazard)
      for at, value in report.values {
        expect results.values[at] is not some(result) or has_ends_around(value, result)
      }
    }
  }
}
