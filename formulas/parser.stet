// Reads the text of a model. README.md describes the language.

import scan

import ../numbers/field { Field }
import ../numbers/number { Number }
import ./meaning { is_met, is_run }
import ./program {
  Outcome, Binary, Guard, Input, Node, NodeId, Operation, Program, Relation, Requirement,
}

// An input or an intermediate value, as its author wrote it. Only an input, a `let` or a target has
// a name. A long formula is shortened in the middle.
pub data Label { name: Text?, formula: Text, line: Int, node: NodeId }

pub data Target { name: Text, field: Field, label: Label }

pub data Definition { program: Program, labels: List<Label>, targets: List<Target> }

pub data ParseError { line: Int, column: Int, message: Text }

pub ParseError is Shown {
  fn text(self) -> Text { "line {@line}, column {@column}: {@message}" }
}

const name_bytes = ascii_set_where(c => c is 'a'..='z' | 'A'..='Z' | '0'..='9' | '_')
const number_bytes = ascii_set("0123456789.")

// `require` isn't among these, so that it can still be a name.
const keywords: List<Text> = ["input", "let", "target", "if", "then", "else", "and", "or", "not"]
const label_bytes = 72

type Parser {
  source: scan.Scanner,
  lines: scan.LineIndex,
  definition: Definition,
  names: Map<Text, NodeId> = Map(),
  // A number or a part of a formula that's written twice gets one node, so that what a condition
  // says about `a * b` applies to the `a * b` in its branch.
  constants: Map<Number, NodeId> = Map(),
  parts: Map<(Operation, Guard?), NodeId> = Map(),  // only those of the current formula
  guard: Guard? = none,                             // that of the branch that's being read
}
  claim every value, id in @constants { has_node(@definition.program, id, :constant(value), none) }
  claim every part, id in @parts { has_node(@definition.program, id, part.0, part.1) }

spec fn has_node(program: Program, id: NodeId, operation: Operation, guard: Guard?) -> Bool {
  id < program.nodes.size
    and program.nodes[id].operation == operation
    and program.nodes[id].guard == guard
}

// A part of a formula, and the offset where it starts.
type Term { node: NodeId, start: Size }

pub fn parse(text: Str, max_digits: Size) -> Definition fails ParseError {
  // Comments go first, so that they don't turn up in labels.
  code = with_plain_line_ends(text).lines().map(line => line.cut('#').0).join("\n")
  var parser = Parser {
    source: scan.new(code),
    lines: scan.LineIndex.new(code),
    definition: Definition { program: Program.new(max_digits), labels: [], targets: [] },
  }

  while parser.source.skip_to_token() is not none {
    parser.statement() catch TooDeep(_) { fail parser.error("this is nested more than 500 deep") }
  }

  take parser.definition
}

// A comment that ran past any of these would hide targets that an editor shows on other lines.
const other_line_ends: List<Text> = ["\r\n", "\r", "\u{85}", "\u{2028}", "\u{2029}"]

fn with_plain_line_ends(text: Str) -> Text {
  var plain: Text = text
  for end in other_line_ends { plain = plain.replace(end, "\n") }
  plain
}

fn Parser.statement(edit self) {
  start = @next_offset()
  line = @lines.line_at(start)
  keyword = @source.eat_word(name_bytes)
  if keyword is not ("input" | "let" | "target" | "require") {
    fail @error_at(start, "expected an operator, or input, let, require or target")
  }

  name = @new_name()
  if keyword == "let" {
    _ = @named_formula(name, line)
    return
  }

  @expect_symbol(":")
  if keyword == "require" {
    @requirement(name, line)
    return
  }

  field = @field()
  if keyword == "target" {
    label = @named_formula(name, line)
    @definition.targets.push(Target { name, field, label })
  } else {
    node = @definition.program.add_input(Input { name, field }, line)
    @definition.labels.push(Label { name, formula: name, line, node })
    @names[name] = node
  }
}

fn Parser.new_name(edit self) -> Text {
  start = @next_offset()
  name: Text = @source.eat_word(name_bytes)
  if name.is_empty() or name[0].is_digit() { fail @error_at(start, "expected a name") }
  if keywords.has(name) {
    fail @error_at(start, "{name} is a keyword, so it can't be a name")
  }

  if @names.has(name) { fail @error_at(start, "{name} is already defined") }
  name
}

fn Parser.named_formula(edit self, name: Str, line: Int) -> Label {
  @expect_symbol("=")
  @parts.clear()
  term = @number_term()
  if @definition.labels.last() is some(last) and last.node == term.node and last.name is none {
    _ = @definition.labels.pop()
  }

  label = Label { name, formula: @text_of(term), line, node: term.node }
  @definition.labels.push(label)
  @names[name] = term.node
  label
}

fn Parser.requirement(edit self, name: Str, line: Int) {
  @parts.clear()
  term = @expression(0)
  node = @as_condition(term)
  condition = on_one_line(@source.text_since(term.start))
  @definition.program.add_requirement(Requirement { name, line, condition, node })
  @names[name] = node
}

fn Parser.field(edit self) -> Field {
  start = @next_offset()
  if @eat_keyword("decimal") {
    @expect_symbol("(")
    digits = @digit_count()
    @expect_symbol(",")
    scale = @digit_count()
    @expect_symbol(")")
    if digits < max(scale, 1) {
      fail @error_at(start, "a decimal needs a digit, and no fewer digits than places")
    }

    return Field.decimal(digits, scale)
  }

  low = @literal()
  @expect_keyword("to")
  high = @literal()
  @expect_keyword("scale")
  scale = @digit_count()
  if high.is_below(low) { fail @error_at(start, "the range ends before it starts") }
  Field.between(low, high, scale)
    else fail @error_at(start, "an end has more places than the scale")
}

fn Parser.literal(edit self) -> Number {
  start = @next_offset()
  is_negative = @source.eat_token("-")
  digits = @source.eat_word(number_bytes)
  if digits.size - digits.count(".") > @definition.program.max_digits { fail @too_long(start) }
  value = Number.read(digits) else fail @error_at(start, "expected a number, such as 12 or 0.5")
  if is_negative { value.neg() } else { value }
}

fn Parser.digit_count(edit self) -> Size {
  start = @next_offset()
  value = @literal()
  if value.sign() < 0 or value.places() != 0 {
    fail @error_at(start, "expected a whole number that isn't negative")
  }

  count = "{value}".to_int() else fail @too_long(start)
  if count > @definition.program.max_digits { fail @too_long(start) }
  count
}

// Reads a formula that gives a number.
fn Parser.number_term(edit self) -> Term {
  term = @expression(0)
  Term { node: @as_number(term), start: term.start }
}

type Meaning = either | both | compare(Relation) | binary(Binary)

// An operator of a higher level binds more tightly. The first symbol that matches is taken.
table Operator | symbol: Str | level: Int | meaning: Meaning {
  either       | "or"        | 1          | :either
  both         | "and"       | 2          | :both
  equal        | "=="        | 4          | :compare(Relation { equal: true })
  unequal      | "!="        | 4          | :compare(Relation { below: true, above: true })
  at_most      | "<="        | 4          | :compare(Relation { below: true, equal: true })
  at_least     | ">="        | 4          | :compare(Relation { above: true, equal: true })
  below        | "<"         | 4          | :compare(Relation { below: true })
  above        | ">"         | 4          | :compare(Relation { above: true })
  plus         | "+"         | 5          | :binary(:add)
  minus        | "-"         | 5          | :binary(:subtract)
  times        | "*"         | 6          | :binary(:multiply)
  over         | "/"         | 6          | :binary(:divide)
}

const not_level = 3
const sign_level = 7

// Reads operators whose level is at least `level`, and what they join.
fn Parser.expression(edit self, level: Int) -> Term {
  max_depth 500

  var left = @operand()
  while @eat_operator(level) is some(operator) { left = @joined(left, operator) }
  left
}

fn Parser.eat_operator(edit self, level: Int) -> Operator? {
  for operator in Operator.all {
    if operator.level < level { continue }
    symbol = operator.symbol
    is_next = if symbol[0].is_letter() { @eat_keyword(symbol) } else { @source.eat_token(symbol) }
    if is_next { return operator }
  }

  none
}

// Reads an operator's right side, and joins it to the left.
fn Parser.joined(edit self, left: Term, operator: Operator) -> Term {
  level = operator.level + 1
  start = left.start
  match operator.meaning {
    :binary(binary) => {
      @labeled(:binary(binary, @as_number(left), @as_number(@expression(level))), start)
    }
    :compare(relation) => {
      @emit(:compare(relation, @as_number(left), @as_number(@expression(level))), start)
    }
    :both => {
      a = @as_condition(left)
      b = @as_condition(@branch(Guard { condition: a, is_true: true }, level))
      @emit(:both(a, b), start)
    }
    // `a or b` is `not (not a and not b)`.
    :either => {
      not_a = @emit(:opposite(@as_condition(left)), start).node
      guard = Guard { condition: not_a, is_true: true }
      b = @as_condition(@branch(guard, level))
      not_b = @definition.program.add(Node {
        operation: :opposite(b),
        guard,
        line: @lines.line_at(start),
      })

      @emit(:opposite(@emit(:both(not_a, not_b), start).node), start)
    }
  }
}

fn Parser.operand(edit self) -> Term {
  start = @next_offset()
  if @source.rest.trim_prefix("-").trim_start().get(0) is some(first) and first.is_digit() {
    return @constant(@literal(), start)
  }

  if @source.eat("-") {
    return @labeled(:unary(:negate, @as_number(@expression(sign_level))), start)
  }

  if @source.eat("(") {
    inner = @expression(0)
    @expect_symbol(")")
    return Term { node: inner.node, start }
  }

  if @eat_keyword("not") {
    return @emit(:opposite(@as_condition(@expression(not_level))), start)
  }

  if @eat_keyword("if") { return @choice(start) }
  word: Text = @source.eat_word(name_bytes)
  if word.is_empty() or keywords.has(word) { fail @error_at(start, "expected a value") }
  if @source.eat_token("(") { return @call(word, start) }
  node = @names.get(word) else fail @error_at(start, "{word} isn't defined above")
  term = Term { node, start }
  if @is_condition(term) {
    fail @error_at(start, "{word} is a requirement, so a formula can't read it")
  }

  term
}

// Reads what follows `if`.
fn Parser.choice(edit self, start: Size) -> Term {
  condition = @as_condition(@expression(0))
  @expect_keyword("then")
  if_true = @as_number(@branch(Guard { condition, is_true: true }, 0))
  @expect_keyword("else")
  if_false = @as_number(@branch(Guard { condition, is_true: false }, 0))
  @labeled(:choose(condition, if_true, if_false), start)
}

// Reads an expression that's only worked out when the guard is met.
fn Parser.branch(edit self, guard: Guard, level: Int) -> Term {
  outer = replace(edit @guard, guard)
  term = @expression(level)
  @guard = outer
  term
}

// Reads what follows the opening bracket of a call.
fn Parser.call(edit self, function: Str, start: Size) -> Term {
  operation: Operation = match function {
    "abs" => :unary(:abs, @number_term().node)
    "min" => :binary(:min, @argument(), @number_term().node)
    "max" => :binary(:max, @argument(), @number_term().node)
    "round" => {
      value = @argument()
      step = Number.unit(@digit_count())
      :unary(:round(step, @rounding_mode()), value)
    }
    else => fail @error_at(start, "the functions are round, abs, min and max")
  }

  @expect_symbol(")")
  @labeled(operation, start)
}

// Reads an argument that isn't the last, with its comma.
fn Parser.argument(edit self) -> NodeId {
  term = @number_term()
  @expect_symbol(",")
  term.node
}

// There's no default, since systems differ in how they round.
fn Parser.rounding_mode(edit self) -> Round {
  has_comma = @source.eat_token(",")
  start = @next_offset()
  if has_comma and Round.from_name(@source.eat_word(name_bytes)) is some(mode) { return mode }
  fail @error_at(start, "expected a rounding mode: {Round.all.map(mode => mode.name).join(", ")}")
}

fn Parser.as_number(self, term: Term) -> NodeId {
  if @is_condition(term) {
    fail @error_at(term.start, "expected a number, and not a condition")
  }

  term.node
}

fn Parser.as_condition(self, term: Term) -> NodeId {
  if not @is_condition(term) {
    fail @error_at(term.start, "expected a condition, such as a < b")
  }

  term.node
}

fn Parser.is_condition(self, term: Term) -> Bool {
  @definition.program.nodes[term.node].operation is :compare(_, _, _) | :opposite(_) | :both(_, _)
}

fn Parser.emit(edit self, take operation: Operation, start: Size) -> Term {
  node = @definition.program.add(Node { operation, guard: @guard, line: @lines.line_at(start) })
  Term { node, start }
}

// Adds an operation whose result is reported as an intermediate value.
fn Parser.labeled(edit self, take operation: Operation, start: Size) -> Term {
  if @worked_out(operation) is some(node) { return Term { node, start } }
  term = @emit(operation, start)
  @parts[(operation, @guard)] = term.node
  label = Label {
    name: none,
    formula: @text_of(term),
    line: @lines.line_at(start),
    node: term.node,
  }

  @definition.labels.push(label)
  term
}

// Finds a node for this operation that has a value wherever the current branch is taken.
fn Parser.worked_out(self, operation: Operation) -> NodeId? {
  spec nodes = @definition.program.nodes

  // A part that's shared does the same operation, and is never one that a run has skipped.
  claim if result is some(id) {
    id < nodes.size and nodes[id].operation == operation and every run: List<Outcome> {
      if is_run(@definition.program, run) and is_met(@guard, run) { is_met(nodes[id].guard, run) }
    }
  }

  for guard in @definition.program.implied_guards(@guard) {
    if @parts.get((operation, guard)) is some(node) { return node }
  }

  @parts.get((operation, none))
}

fn Parser.constant(edit self, value: Number, start: Size) -> Term {
  claim has_node(@definition.program, result.node, :constant(value), none)

  if @constants.get(value) is some(node) { return Term { node, start } }
  node = @definition.program.add(Node {
    operation: :constant(value),
    guard: none,
    line: @lines.line_at(start),
  })

  @constants[value] = node
  Term { node, start }
}

// Returns the text of the term that was just read, on one line. Keeping all of it would take
// quadratic space for a long sum, each of whose partial sums has a label.
fn Parser.text_of(self, term: Term) -> Text {
  text = @source.text_since(term.start).trim_end()
  if text.size <= label_bytes { return on_one_line(text) }
  half = label_bytes / 2
  "{on_one_line(text.first_bytes(half))} ... {on_one_line(text.last_bytes(half))}"
}

fn on_one_line(text: Str) -> Text { text.words().list().join(" ") }

fn Parser.next_offset(edit self) -> Size {
  _ = @source.skip_to_token()
  @source.offset()
}

fn Parser.eat_keyword(edit self, keyword: Str) -> Bool { @source.eat_keyword(keyword, name_bytes) }

fn Parser.expect_keyword(edit self, keyword: Str) {
  if not @eat_keyword(keyword) { fail @error("expected {keyword}") }
}

fn Parser.expect_symbol(edit self, symbol: Str) {
  if not @source.eat_token(symbol) { fail @error("expected {symbol}") }
}

fn Parser.too_long(self, start: Size) -> ParseError {
  @error_at(start, "this needs more digits than max_digits ({@definition.program.max_digits})")
}

fn Parser.error(self, message: Str) -> ParseError { @error_at(@source.offset(), message) }

fn Parser.error_at(self, offset: Size, message: Str) -> ParseError {
  position = @lines.position(offset)
  ParseError { line: position.line, column: position.column, message }
}
