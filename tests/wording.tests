import random

import willfit { Example, Hazard, Model, Number }

import ../numbers/helpers { number }
import ./plain { Sample, pick }

test "a report lists each value, and then each target" {
  report = willfit.analyze("""
    input a: -1 to 2 scale 0
    input unused: 5 to 6 scale 0
    target third: decimal(3, 2) = a / 3
    target same: decimal(1, 0) = if a > 5 then a * 2 else a
    target odd: decimal(1, 0) = if round(third, 0, up) > 0 then 1 / 0 else 1
    """)

  expect "{report}" == """
    line  value                              low            high  step           error
       1  a                                   -1               2     1               0
       2  unused                               5               6     1               0
       3  third                  -0.333333333334  0.666666666667     -               0
       4    a * 2                              -               -     -               -  never reached
       4  same                                -1               2     1               0
       5    round(third, 0, up)               -1               1     1  0.666666666667
       5    1 / 0                              -               -     -               -  may divide by zero, rounding may change a branch
       5  odd                                  1               1     1               0  may divide by zero, rounding may change a branch

    third (-9.99 to 9.99 scale 2): shown to fail
      needs rounding when a = 2, giving 2/3
      decimal(2, 2) holds every result, once it's rounded

    same (-9 to 9 scale 0): safe and exact
      decimal(1, 0) holds every result

    odd (-9 to 9 scale 0): shown to fail
      divides by zero when a = 2
      decimal(1, 0) holds every result

    """
}

test "an unbounded value is told from one that never gives a number" {
  model = Model.parse(
    """
      input a: 1 to 99 scale 0
      target cube: decimal(3, 0) = a * a * a
      target z: decimal(3, 0) = a / 0
      """,
    max_digits: 4,
  )

  expect "{model.analyze(effort: 0)}" == """
    line  value    low  high  step  error
       1  a          1    99     1      0
       2    a * a    1  9801     1      0
       2  cube       -     -     1      0  unbounded
       3  z          -     -     -      -  may divide by zero

    cube (-999 to 999 scale 0): possibly unsafe
      may overflow, but no example was found
      no size can be recommended

    z (-999 to 999 scale 0): possibly unsafe
      may divide by zero, but no example was found
      decimal(1, 0) holds every result

    """
}

test "a target that always divides by zero is printed with its example" {
  expect "{willfit.analyze("input a: 1 to 9 scale 0\ntarget z: decimal(3, 0) = a / 0")}" == """
    line  value  low  high  step  error
       1  a        1     9     1      0
       2  z        -     -     -      -  may divide by zero

    z (-999 to 999 scale 0): shown to fail
      divides by zero when a = 9
      decimal(1, 0) holds every result

    """
}

test "a target that's left open says so" {
  model = Model.parse("input a: 0 to 9 scale 0\ntarget t: decimal(1, 0) = 10 / a")
  expect "{model.analyze(effort: 0).targets[0]}" == """
    t (-9 to 9 scale 0): possibly unsafe
      may overflow, but no example was found
      may need rounding, but no example was found
      may divide by zero, but no example was found
      decimal(2, 0) holds every result, once it's rounded

    """
}

test "an example's result is shortened if it has very many places" {
  report =
    willfit.analyze("input a: 1 to 1 scale 0\ntarget t: decimal(3, 2) = a{" * 1.01".repeat(50)}")
  expect "{report.targets[0]}".contains("needs rounding when a = 1, giving about 1.644631821844\n")
}

test "a shortened result keeps the places that make it fail" {
  tiny = "0.000000000000000001"
  fee = willfit.analyze("""
    input amount: 0 to 999 scale 18
    input rate: 0 to 1 scale 18
    target fee: decimal(38, 18) = amount * rate
    """)

  expect "{fee}".contains(
    "needs rounding when amount = {tiny}, rate = {tiny}, giving 0.{"0".repeat(35)}1\n"
  )

  sum = willfit.analyze("""
    input a: 0 to 1 scale 2
    input tiny: 0 to {tiny} scale 18
    target t: 0 to 1 scale 36 = a + tiny * tiny
    """)

  expect "{sum}".contains("overflows when a = 1, tiny = {tiny}, giving 1.{"0".repeat(35)}1\n")
}

test "a printed row is true of every result" (seed: u32) {
  sample = Sample.of(seed)
  lines = "{willfit.analyze(sample.source())}".lines().map(line => "{line}")
  for statement in sample.statements {
    // The formula in an unnamed row is indented, and may begin with a name too.
    row = lines.first_where(line => line.get(6) != ' ' and line.words().get(1) == statement.name)
      else panic("each name has a row")
    cells = row.words().list()
    (low, high, step, error) = (cells[2], cells[3], cells[4], cells[5])
    for inputs in sample.valid_inputs() {
      worked = sample.results(inputs)[statement.name]
      expect worked.actual is not none or row.contains("may divide by zero")
      actual = worked.actual else continue
      expect number(low).is_at_most(actual) and actual.is_at_most(number(high))
      expect step == "-" or actual.is_multiple_of(number(step))
      expect error == "unknown"
        or (worked.unrounded is some(exact) and actual.sub(exact).abs().is_at_most(number(error)))
    }
  }
}

test "a printed target has its verdict and its sizes, and examples that fail as they say" (
  seed: u32,
) {
  sample = Sample.wide(seed)
  report = Model.parse(sample.source()).analyze(effort: each(0, 1000))
  for at, target in report.targets {
    text = "{target}"
    verdict = target.verdict().name.replace("_", " ")
    exact = if target.verdict() is :safe and target.is_exact() { " and exact" } else { "" }
    expect text.lines()[0].ends_with("): {verdict}{exact}")
    rounded = target.recommended_if_rounded else panic("it's bounded")
    expect text.contains("  {target.recommended else rounded} holds")
    expect text.contains("once it's rounded")
      == (target.recommended != target.recommended_if_rounded)

    for hazard in Hazard.all {
      line = text.lines().first_where(line => line.starts_with(phrase_for(hazard)))
      expect (line is not none) == (target.finding(hazard) is :shown(_))
      var inputs: Map<Text, Number> =
        Map.of_pairs([("a", sample.a.at(sample.a.low)), ("b", sample.b.at(sample.b.low))])
      causes = (line else continue).cut_text(", giving").0.cut_text(" when ").1 else ""
      for cause in causes.split(',') {
        if cause.words().list() is [name, "=", value] { inputs[name] = number(value) }
      }

      expect sample.suffers(sample.targets()[at], hazard, inputs)
    }
  }
}

fn phrase_for(hazard: Hazard) -> Str {
  match hazard {
    :overflow => "  overflows"
    :rounding => "  needs rounding"
    :division_by_zero => "  divides by zero"
  }
}

// Returns so many decimal places, with long runs of the digits that rounding turns on.
fn any_places(edit rng: random.Rng, count: Size) -> Text {
  var digits = ""
  while digits.size < count {
    digits.add(pick(edit rng, ["0", "0", "9", "4", "5", "7"]).repeat(pick(edit rng, [1, 1, 5, 20])))
  }

  digits[..count]
}

test "a printed result fails as its line says, with no more places than that takes" (seed: u32) {
  var rng = random.new(seed)
  scale = rng.between(1, 40)
  end = number("1.{any_places(edit rng, scale)}")
  beyond = "0.{"0".repeat(rng.below(50))}{any_places(edit rng, rng.below(40))}1"
  sign = pick(edit rng, ["", "-"])
  formula = "{sign}({end} + {beyond} / {pick(edit rng, [1, 3])})"
  target = willfit.analyze("target t: -{end} to {end} scale {scale} = {formula}").targets[0]
  for hazard in Hazard.all {
    :shown(Example { result: some(result), .. }) = target.finding(hazard) else continue
    var expected = copy result
    if result.length() > 30 {
      var places = 12
      while not is_failing(result.round_to(Number.unit(places), :half_even), hazard, end, scale) {
        places += 1
      }

      expected = result.round_to(Number.unit(places), :half_even)
    }

    about = if expected == result { "" } else { "about " }
    expect "{target}".contains("{phrase_for(hazard)}, giving {about}{expected}\n")
  }
}

// The field is from -end to end.
fn is_failing(x: Number, hazard: Hazard, end: Number, scale: Size) -> Bool {
  if hazard is :overflow { end.is_below(x.abs()) } else { ("{x}".cut('.').1 else "").size > scale }
}
