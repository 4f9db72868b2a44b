// Every proof starts from the parsed model, so these try the parser on random ones.

import random

import willfit { Model }

import ./plain { Sample, pick }
import ./writer { source_of }

test "a model means the same with few brackets, and with any spacing" (seed: u32) {
  sample = each(Sample.of(seed), Sample.feasible(seed))
  model = Model.parse(source_of(sample))
  report = model.analyze(effort: 0)
  for inputs in sample.valid_inputs() {
    (results, expected) = (model.run(inputs), sample.results(inputs))
    for at, value in report.values {
      expect value.name is not some(name) or results.values[at] == expected[name].actual
    }
  }
}

test "each field is read as it's written" (seed: u32) {
  sample = each(Sample.of(seed), Sample.wide(seed))
  report = Model.parse(source_of(sample)).analyze(effort: 0)
  expect report.targets.map(target => target.name) == sample.targets().map(target => target.name)
  for at, target in sample.targets() {
    span = target.field else panic("it's a target")
    field = report.targets[at].field
    expect field.low == span.at(span.low) and field.high == span.at(span.high)
    expect field.scale == span.scale
  }

  for (name, span) in [("a", sample.a), ("b", sample.b)] {
    range = report.value(name)?.range else panic("an input has a range")
    expect range.low == span.at(span.low) and range.high == span.at(span.high)
    expect span.low == span.high or range.step == span.at(1)
  }
}

test "an intermediate value is the one that its label spells" (seed: u32) {
  sample = Sample.of(seed)
  source = source_of(sample)
  values = Model.parse(source).analyze(effort: 0).values

  // Each label that's whole is read again, as a target of its own.
  var positions = List<Size>(), again = ""
  for at, value in values {
    if value.formula.contains("...") { continue }
    positions.push(at)
    again.add("\ntarget again{at}: decimal(1, 0) = {value.formula}")
  }

  model = Model.parse(source + again)
  for inputs in sample.valid_inputs() {
    results = model.run(inputs)
    for index, stored in results.targets.last_items(positions.size) {
      expect results.values[positions[index]] is not some(result) or stored.value == result
    }
  }
}

test "a model that's cut off or has a piece missing is read or refused" (seed: u32, a: u16, b: u8) {
  source = source_of(each(Sample.of(seed), Sample.of(seed).with_rules()))
  start = a % source.size
  damaged =
    source.first_bytes(start) + source.last_bytes(each(0, max(source.size - start - b % 9, 0)))
  model = Model.parse(damaged) catch e {
    // A cut may part a CR from its LF, and then it ends a line by itself.
    bare_returns = damaged.count("\r") - damaged.count("\r\n")
    expect 1 <= e.line <= damaged.count("\n") + bare_returns + 1
    return
  }

  _ = "{model.analyze(effort: 1000)}"
}

test "a comment doesn't hide the lines after it, if they end with a bare CR" {
  report = willfit.analyze("input a: 0 to 999 scale 0 # amount\rtarget t: decimal(1, 0) = a\r")
  expect report.target("t")?.verdict() == :shown_to_fail and not report.is_safe()
}

// What Unicode counts as the end of a line. NEL is what a mainframe's line ends are converted to.
const line_ends: List<Text> = ["\n", "\r\n", "\r", "\u{85}", "\u{2028}", "\u{2029}"]

test "a report is the same however its model's lines end, and whatever comments they have" (
  seed: u32,
  remark: Text,
) {
  var comment = "#{remark}"
  for end in line_ends { comment = comment.replace(end, " ") }

  source = Sample.of(seed).source()
  var rng = random.new(seed), text = ""
  for line in source.lines() {
    text.add("{line}{pick(edit rng, ["", comment])}{pick(edit rng, line_ends)}")
  }

  (plain, varied) = (Model.parse(source), Model.parse(text))
  expect "{varied.analyze(effort: 0)}" == "{plain.analyze(effort: 0)}"
}
