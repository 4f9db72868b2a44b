// Small random models, and a plain evaluator for them that's written from README.md. It shares only
// Number with the package.

import random

import willfit { Hazard, Number }

pub type Formula =
  | literal(Text)
  | name(Text)
  | call(Text, Formula)           // "-" or "abs"
  | pair(Text, Formula, Formula)  // an operator, "min" or "max"
  | rounded(Formula, Size, Round)
  | choice(Condition, Formula, Formula)

pub type Condition =
  | compared(Text, Formula, Formula)
  | negated(Condition)
  | joined(Text, Condition, Condition)

// A field's ends are counted in its own steps.
pub data Span { low: Int, high: Int, scale: Size }

// A `let`, or with a field, a target.
pub data Statement { name: Text, formula: Formula, field: Span? }

// A requirement, which is written after so many statements.
pub data Rule { name: Text, condition: Condition, after: Size }

// It has the inputs a and b, and then a few statements, of which the last is a target.
pub data Sample { seed: u32, a: Span, b: Span, statements: List<Statement>, rules: List<Rule> = [] }

pub fn Sample.of(seed: u32) -> Sample {
  var rng = random.new(seed)
  Sample {
    seed,
    a: any_span(edit rng, 4, 1),
    b: any_span(edit rng, 4, 1),
    statements: any_statements(edit rng, 400, 2),
  }
}

// The same kind of formulas, with far too many inputs to try them all.
pub fn Sample.wide(seed: u32) -> Sample {
  var rng = random.new(seed)
  Sample {
    seed,
    a: any_span(edit rng, 100_000_000, 4),
    b: any_span(edit rng, 5000, 2),
    statements: any_statements(edit rng, 100_000_000, 4),
  }
}

// Sample.long's models can be read with this `max_digits`, but many of their values are longer.
pub const few_digits = 3

// A small model whose formulas can also read two long values. One is only short where b is zero,
// and the other is always short, though its range isn't.
pub fn Sample.long(seed: u32) -> Sample {
  var rng = random.new(seed)
  (a, b, factor) = (Formula.name("a"), Formula.name("b"), Formula.literal("997"))
  nothing = Formula.pair("-", a, a)
  given = [("large", b), ("wild", nothing)].map(((name, x)) => Statement {
    name,
    formula: :pair("+", :pair("*", :pair("*", x, factor), factor), a),
    field: none,
  })

  Sample {
    seed,
    a: any_span(edit rng, 4, 1),
    b: any_span(edit rng, 4, 1),
    statements: any_statements(edit rng, 400, 2, given),
  }
}

// The same model with a few requirements, which may leave it no valid inputs.
pub fn Sample.with_rules(self) -> Sample {
  var rng = random.stream(@seed, 1), rules = List<Rule>(), after = 0
  for at in 0..rng.between(1, 3) {
    after = rng.between(after, @statements.size)
    above = @statements[..after].map(statement => statement.name)

    // A requirement often repeats a formula, from above it or below.
    var stock = Stock { names: ["a", "b"] + above }
    stock.parts.extend(@statements.first_items(after + 1).map(statement => statement.formula))
    condition = any_condition(edit rng, edit stock, rng.below(3))
    rules.push(Rule { name: "rule{at}", condition, after })
  }

  Sample { ..self, rules }
}

// A small model, with those of its requirements that leave it some valid inputs.
pub fn Sample.feasible(seed: u32) -> Sample {
  var sample = Sample.of(seed)
  for rule in sample.with_rules().rules {
    sample.rules.push(rule)
    if sample.valid_inputs().is_empty() { _ = sample.rules.pop() }
  }

  sample
}

pub fn Sample.targets(self) -> List<Statement> {
  @statements.filter(statement => statement.field is not none)
}

// These begin like keywords, or are words that the language uses without reserving them.
const names: List<Text> = ["order", "iffy", "notes", "scale", "min", "letter", "then_2", "A"]

fn any_statements(
  edit rng: random.Rng,
  reach: Int,
  max_scale: Size,
  given: [Statement] = [],
) -> List<Statement> {
  var statements = copy given, unused = copy names
  var stock = Stock { names: ["a", "b"] + given.map(statement => statement.name) }
  count = rng.between(2, 4)
  for at in 0..count {
    is_last = at == count - 1
    name = unused.remove(rng.below(unused.size))
    formula = any_formula(edit rng, edit stock, if is_last { 3 } else { 2 })
    field = if is_last or rng.below(2) == 0 {
      some(any_span(edit rng, reach, max_scale))
    } else {
      none
    }

    statements.push(Statement { name, formula, field })
    stock.names.extend([name, name])
  }

  statements
}

// What a formula can be made from. A part is often used again, in its own branch or in another,
// since the parser shares those that it can.
type Stock { names: List<Text>, parts: List<Formula> = [] }

fn any_span(edit rng: random.Rng, reach: Int, max_scale: Size) -> Span {
  scale = rng.between(0, max_scale)
  if rng.below(8) == 0 {
    nines = Int(10).pow("{reach}".size) - 1  // This one can be written as a `decimal`.
    return Span { low: -nines, high: nines, scale }
  }

  low = rng.between(-reach, reach / 4)
  Span { low, high: low + rng.below(2 * reach), scale }
}

fn any_formula(edit rng: random.Rng, edit stock: Stock, depth: Int) -> Formula {
  if not stock.parts.is_empty() and rng.below(5) == 0 {
    return pick(edit rng, stock.parts.last_items(3))
  }

  formula = new_formula(edit rng, edit stock, depth)
  if depth == 1 { stock.parts.push(formula) }
  formula
}

fn new_formula(edit rng: random.Rng, edit stock: Stock, depth: Int) -> Formula {
  inner = depth - 1
  match if depth == 0 { rng.below(3) } else { rng.between(2, 11) } {
    0 => :literal(pick(edit rng, ["0", "1", "2", "3", "-1", "0.1", "0.25", "-0.15"]))
    1 | 2 => :name(pick(edit rng, stock.names))
    3 => :call(pick(edit rng, ["-", "abs"]), any_formula(edit rng, edit stock, inner))
    4 | 5 =>
      :rounded(any_formula(edit rng, edit stock, inner), rng.below(3), pick(edit rng, Round.all))
    6 | 7 => :choice(
      any_condition(edit rng, edit stock, inner),
      any_formula(edit rng, edit stock, inner),
      any_formula(edit rng, edit stock, inner),
    )
    else => :pair(
      pick(edit rng, ["+", "-", "-", "*", "*", "/", "/", "min", "max"]),
      any_formula(edit rng, edit stock, inner),
      any_formula(edit rng, edit stock, inner),
    )
  }
}

fn any_condition(edit rng: random.Rng, edit stock: Stock, depth: Int) -> Condition {
  match if depth == 0 { 2 } else { rng.below(4) } {
    0 => :negated(any_condition(edit rng, edit stock, depth - 1))
    1 => :joined(
      pick(edit rng, ["and", "or"]),
      any_condition(edit rng, edit stock, depth - 1),
      any_condition(edit rng, edit stock, depth - 1),
    )
    else => :compared(
      pick(edit rng, ["<", "<=", "==", "!=", ">=", ">"]),
      any_formula(edit rng, edit stock, rng.below(2)),
      any_formula(edit rng, edit stock, rng.below(2)),
    )
  }
}

pub fn pick<T: Copy>(edit rng: random.Rng, choices: [T]) -> T { choices[rng.below(choices.size)] }

// Writes the model with brackets around everything. writer.tests writes it with few.
pub fn Sample.source(self) -> Text {
  var lines: List<Text> = ["input a: {@a.source()}", "input b: {@b.source()}"]
  for at in 0..=@statements.size {
    for rule in @rules_after(at) { lines.push("require {rule.name}: {rule.condition.source()}") }
    if @statements.get(at) is some(statement) { lines.push(statement.source()) }
  }

  lines.join("\n")
}

pub fn Sample.rules_after(self, count: Size) -> List<Rule> {
  @rules.filter(rule => rule.after == count)
}

fn Statement.source(self) -> Text {
  field = @field else return "let {@name} = {@formula.source()}"
  "target {@name}: {field.source()} = {@formula.source()}"
}

fn Span.source(self) -> Text { "{@at(@low)} to {@at(@high)} scale {@scale}" }

pub fn Span.at(self, count: Int) -> Number { Number.from_int(count).mul(Number.unit(@scale)) }

fn Formula.source(self) -> Text {
  match self {
    :literal(text) | :name(text) => text
    :call(function, a) => "{function}({a.source()})"
    :pair(function, a, b) if function.size > 1 => "{function}({a.source()}, {b.source()})"
    :pair(symbol, a, b) => "({a.source()} {symbol} {b.source()})"
    :rounded(a, places, mode) => "round({a.source()}, {places}, {mode.name})"
    :choice(condition, a, b) => "(if {condition.source()} then {a.source()} else {b.source()})"
  }
}

fn Condition.source(self) -> Text {
  match self {
    :compared(symbol, a, b) => "{a.source()} {symbol} {b.source()}"
    :negated(a) => "not ({a.source()})"
    :joined(word, a, b) => "({a.source()} {word} {b.source()})"
  }
}

pub fn Sample.valid_inputs(self) -> List<Map<Text, Number>> {
  @inputs_in_fields().filter(inputs => @rules.is_empty() or @first_broken(inputs) is none)
}

// Returns the position of the first requirement that isn't true.
pub fn Sample.first_broken(self, inputs: Map<Text, Number>) -> Size? {
  known = @results(inputs)
  @rules.find_where(rule => rule.condition.result(known) != true)
}

// The same model with just the requirements that depend on one of these inputs.
pub fn Sample.with_rules_on(self, inputs: [Text]) -> Sample {
  var readers = Set.of(inputs)
  for statement in @statements {
    if statement.formula.names_any(readers) { readers.add(statement.name) }
  }

  Sample { ..self, rules: @rules.filter(rule => rule.condition.names_any(readers)) }
}

fn Formula.names_any(self, wanted: Set<Text>) -> Bool {
  match self {
    :literal(_) => false
    :name(name) => wanted.has(name)
    :call(_, a) | :rounded(a, _, _) => a.names_any(wanted)
    :pair(_, a, b) => a.names_any(wanted) or b.names_any(wanted)
    :choice(condition, a, b) =>
      condition.names_any(wanted) or a.names_any(wanted) or b.names_any(wanted)
  }
}

fn Condition.names_any(self, wanted: Set<Text>) -> Bool {
  match self {
    :compared(_, a, b) => a.names_any(wanted) or b.names_any(wanted)
    :negated(a) => a.names_any(wanted)
    :joined(_, a, b) => a.names_any(wanted) or b.names_any(wanted)
  }
}

pub fn Sample.inputs_in_fields(self) -> List<Map<Text, Number>> {
  var all = List<Map<Text, Number>>()
  for a in @a.low..=@a.high {
    for b in @b.low..=@b.high { all.push(Map.of_pairs([("a", @a.at(a)), ("b", @b.at(b))])) }
  }

  all
}

// The same model with every `round` taken out, even from its conditions.
pub fn Sample.without_rounding(self) -> Sample {
  statements = @statements.map(own => Statement { ..own, formula: own.formula.without_rounding() })
  Sample { ..self, statements }
}

fn Formula.without_rounding(self) -> Formula {
  match self {
    :literal(_) | :name(_) => self
    :call(function, a) => :call(function, a.without_rounding())
    :pair(symbol, a, b) => :pair(symbol, a.without_rounding(), b.without_rounding())
    :rounded(a, _, _) => a.without_rounding()
    :choice(condition, a, b) =>
      :choice(condition.without_rounding(), a.without_rounding(), b.without_rounding())
  }
}

fn Condition.without_rounding(self) -> Condition {
  match self {
    :compared(symbol, a, b) => :compared(symbol, a.without_rounding(), b.without_rounding())
    :negated(a) => :negated(a.without_rounding())
    :joined(word, a, b) => :joined(word, a.without_rounding(), b.without_rounding())
  }
}

// A formula's result, and what it would be with no rounding along the same branches. None is a
// division by zero.
pub data Worked { actual: Number?, unrounded: Number? }

// Returns the result of each input and statement, by its name.
pub fn Sample.results(self, inputs: Map<Text, Number>) -> Map<Text, Worked> {
  var known = Map<Text, Worked>()
  for name, value in inputs { known[name] = Worked { actual: value, unrounded: value } }
  for statement in @statements { known[statement.name] = statement.formula.result(known) }
  known
}

pub fn Sample.actual(self, name: Str, inputs: Map<Text, Number>) -> Number? {
  @results(inputs)[name].actual
}

pub fn Sample.suffers(self, target: Statement, hazard: Hazard, inputs: Map<Text, Number>) -> Bool {
  field = target.field else panic("it's a target")
  actual = @actual(target.name, inputs) else return hazard is :division_by_zero
  match hazard {
    :overflow => actual.is_below(field.at(field.low)) or field.at(field.high).is_below(actual)
    :rounding => actual.round_to(Number.unit(field.scale), :down) != actual
    :division_by_zero => false
  }
}

fn Formula.result(self, known: Map<Text, Worked>) -> Worked {
  match self {
    :literal(text) => Worked { actual: Number.read(text), unrounded: Number.read(text) }
    :name(name) => known.get(name) else panic("it's defined")
    :call(function, a) => {
      x = a.result(known)
      Worked { actual: called(function, x.actual), unrounded: called(function, x.unrounded) }
    }
    :pair(symbol, a, b) => {
      (x, y) = (a.result(known), b.result(known))
      Worked {
        actual: paired(symbol, x.actual, y.actual),
        unrounded: paired(symbol, x.unrounded, y.unrounded),
      }
    }
    :rounded(a, places, mode) => {
      x = a.result(known)
      Worked { ..x, actual: x.actual.map(value => value.round_to(Number.unit(places), mode)) }
    }
    :choice(condition, a, b) => {
      is_true = condition.result(known) else return Worked { actual: none, unrounded: none }
      if is_true { a.result(known) } else { b.result(known) }
    }
  }
}

fn called(function: Str, x: Number?) -> Number? {
  if function == "-" { (try x).neg() } else { (try x).abs() }
}

fn paired(symbol: Str, left: Number?, right: Number?) -> Number? {
  (x, y) = (try left, try right)
  match symbol {
    "+" => x.add(y)
    "-" => x.sub(y)
    "*" => x.mul(y)
    "/" => x.div(y)
    "min" => x.min(y)
    else => x.max(y)
  }
}

fn Condition.result(self, known: Map<Text, Worked>) -> Bool? {
  match self {
    :compared(symbol, a, b) => {
      sign = (try a.result(known).actual).sub(try b.result(known).actual).sign()
      match symbol {
        "<" => sign < 0
        "<=" => sign <= 0
        "==" => sign == 0
        "!=" => sign != 0
        ">=" => sign >= 0
        else => sign > 0
      }
    }
    :negated(a) => not (try a.result(known))
    :joined("and", a, b) => (try a.result(known)) and (try b.result(known))
    :joined(_, a, b) => (try a.result(known)) or (try b.result(known))
  }
}
