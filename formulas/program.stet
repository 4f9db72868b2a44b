// Formulas as a flat list of operations, and what those give for one set of inputs.
//
// Each node reads only earlier ones, so a formula of any length is run or analyzed by one loop.

import ../numbers/field { Field }
import ../numbers/number { Number }
import ../numbers/ratio { Ratio }
import ./digits { has_written_length, have_written_lengths, is_modest, is_short }
import ./ideal { includes, starts_from }
import ./likeness { Forms }
import ./meaning { are_met, follows, is_met, is_run, is_valid_run, meets, relates }

// A node's position in its program.
pub type NodeId = Size

pub type Unary = negate | abs | round(Number, Round)  // `round` holds the step to round to.
pub type Binary = add | subtract | multiply | divide | min | max

// Which orders of its two sides make a comparison true. So `<=` accepts `below` and `equal`.
pub data Relation { below: Bool = false, equal: Bool = false, above: Bool = false }

// Returns the relation that's true whenever this one is false.
pub fn Relation.opposite(self) -> Relation {
  claim every x: Ratio, y: Ratio { relates(x, result, y) == not relates(x, self, y) }

  Relation { below: not @below, equal: not @equal, above: not @above }
}

// Returns the same relation, for its two sides swapped.
pub fn Relation.mirrored(self) -> Relation {
  claim every x: Ratio, y: Ratio { relates(y, result, x) == relates(x, self, y) }

  Relation { below: @above, equal: @equal, above: @below }
}

pub type Operation =
  | input(Size)  // a position in the program's inputs
  | constant(Number)
  | unary(Unary, NodeId)
  | binary(Binary, NodeId, NodeId)
  | compare(Relation, NodeId, NodeId)
  | opposite(NodeId)
  | both(NodeId, NodeId)
  | choose(NodeId, NodeId, NodeId)  // if, then and else

// A node in a branch is worked out only if the branch's condition came out this way.
pub data Guard { condition: NodeId, is_true: Bool }

pub data Node { operation: Operation, guard: Guard?, line: Int }

pub data Input { name: Text, field: Field }

// Inputs are only valid if the node, which is in no branch, comes out true.
pub data Requirement { name: Text, line: Int, condition: Text, node: NodeId }

// What a node gave in one run. Whatever reads a division by zero is a division by zero too.
pub type Outcome = number(Number) | truth(Bool) | divided_by_zero | skipped

// A few lines that each square the last would fill any memory, so numbers have a longest length.
pub data TooManyDigits { line: Int, max_digits: Size }

pub TooManyDigits is Shown {
  fn text(self) -> Text {
    "line {@line} needs a number longer than max_digits ({@max_digits})"
  }
}

// The first three hold the name of the input, and the last a requirement's name and line.
pub type InvalidInput =
  | missing(Text)
  | unknown(Text)
  | outside_its_field(Text)
  | breaks_requirement(Text, Int)

pub InvalidInput is Shown {
  fn text(self) -> Text {
    match self {
      :missing(name) => "the input {name} has no value"
      :unknown(name) => "there's no input called {name}"
      :outside_its_field(name) => "the value of {name} doesn't fit its field"
      :breaks_requirement(name, line) => "the inputs break the requirement {name} on line {line}"
    }
  }
}

pub type Program {
  pub readonly inputs: List<Input>,
  pub readonly nodes: List<Node>,
  pub readonly requirements: List<Requirement>,
  pub readonly max_digits: Size,
  pub readonly forms: Forms = Forms {},
  fixed: List<Bool> = [],  // for each node
}
  claim every id, node in @nodes { node.reads_below(id) }
  claim @forms.are_of(@nodes)

pub fn Program.new(max_digits: Size) -> Program {
  Program { inputs: [], nodes: [], requirements: [], max_digits }
}

pub fn Program.add_input(edit self, take input: Input, line: Int) -> NodeId {
  @inputs.push(input)
  @add(Node { operation: :input(@inputs.size - 1), guard: none, line })
}

pub fn Program.add_requirement(edit self, take requirement: Requirement) {
  @requirements.push(requirement)
}

pub fn Program.add(edit self, take node: Node) -> NodeId {
  require node.reads_below(@nodes.size)

  @fixed.push(node.operation is not :input(_) and node.sources().all(source => @fixed[source]))
  @forms.add(node)
  @nodes.push(node)
  @nodes.size - 1
}

// Whether a node depends on no input, as with a number or `let cap = 12 * 500`.
// analysis/fixed.stet says what follows from that.
pub fn Program.is_fixed(self, id: NodeId) -> Bool { @fixed[id] }

// Whether all the nodes that this one reads come before `id`.
pub fn Node.reads_below(self, id: Int) -> Bool {
  (@guard is not some(guard) or guard.condition < id) and match @operation {
    :input(_) | :constant(_) => true
    :unary(_, a) | :opposite(a) => a < id
    :binary(_, a, b) | :compare(_, a, b) | :both(a, b) => a < id and b < id
    :choose(condition, a, b) => condition < id and a < id and b < id
  }
}

pub spec fn Node.reads(self, id: NodeId) -> Bool {
  (@guard is some(guard) and guard.condition == id) or match @operation {
    :input(_) | :constant(_) => false
    :unary(_, a) | :opposite(a) => a == id
    :binary(_, a, b) | :compare(_, a, b) | :both(a, b) => a == id or b == id
    :choose(condition, a, b) => condition == id or a == id or b == id
  }
}

// Whether these nodes read only each other.
pub spec fn Program.is_self_contained(self, part: [NodeId]) -> Bool {
  every id: NodeId, source: NodeId {
    if part.has(id) and @nodes.get(id) is some(node) and node.reads(source) { part.has(source) }
  }
}

// Whether a value is given for each input among these nodes.
pub spec fn Program.has_inputs_of(self, given: Map<Text, Number>, part: [NodeId]) -> Bool {
  every id in part {
    if @nodes.get(id) is some(node) and node.operation is :input(position) {
      @inputs.get(position) is some(input) and given.has(input.name)
    }
  }
}

// Returns the nodes that this one reads, including its guard's condition.
pub fn Node.sources(self) -> List<NodeId> {
  claim every id: NodeId { result.has(id) == @reads(id) }

  var sources: List<NodeId> = match @operation {
    :input(_) | :constant(_) => []
    :unary(_, a) | :opposite(a) => [a]
    :binary(_, a, b) | :compare(_, a, b) | :both(a, b) => [a, b]
    :choose(condition, a, b) => [condition, a, b]
  }

  if @guard is some(guard) { sources.push(guard.condition) }
  sources
}

// Returns the guards that are met whenever this one is: itself, those of the branches around it,
// and the parts of their conditions. The innermost come first.
pub fn Program.implied_guards(self, innermost: Guard?) -> List<Guard> {
  claim every run: List<Outcome> {
    if is_run(self, run) and is_met(innermost, run) { are_met(result, run) }
  }

  claim if innermost is none { result.is_empty() }

  var implied = List<Guard>(), next = innermost
  while next is some(guard) {
    invariant every run: List<Outcome> {
      if is_run(self, run) and is_met(innermost, run) {
        is_met(next, run) and are_met(implied, run)
      }
    }

    @add_with_parts(guard, edit implied)
    next = @nodes[guard.condition].guard
  }

  implied
}

fn Program.add_with_parts(self, whole: Guard, edit implied: List<Guard>) {
  claim every run: List<Outcome> {
    if is_run(self, run) and is_met(whole, run) and are_met(old implied, run) {
      are_met(implied, run)
    }
  }

  var pending: List<Guard> = [whole]
  while pending.pop() is some(guard) {
    invariant every run: List<Outcome> {
      if is_run(self, run) and is_met(whole, run) and are_met(old implied, run) {
        are_met(pending, run) and are_met(implied, run)
      }
    }

    implied.push(guard)
    match @nodes[guard.condition].operation {
      :opposite(a) => pending.push(Guard { condition: a, is_true: not guard.is_true })
      :both(a, b) if guard.is_true => {
        pending.push(Guard { condition: a, is_true: true })
        pending.push(Guard { condition: b, is_true: true })
      }
      else => {}
    }
  }
}

// Whether each name is that of an input, and each input has a value that its field holds.
pub spec fn Program.are_in_fields(self, inputs: Map<Text, Number>) -> Bool {
  (every name, _ in inputs {
    any input in @inputs { input.name == name }
  })
    and every input in @inputs {
      inputs.get(input.name) is some(value) and input.field.has(value.value())
    }
}

// Whether the inputs are in their fields, and make every requirement true.
pub spec fn Program.are_valid(self, inputs: Map<Text, Number>) -> Bool {
  @are_in_fields(inputs) and every at in 0..@requirements.size { @is_met_by(at, inputs) }
}

// Whether the requirement at this position is true, when the program is run on these inputs.
pub spec fn Program.is_met_by(self, at: Int, inputs: Map<Text, Number>) -> Bool {
  requirement = @requirements.get(at) else return true
  every run: List<Outcome> {
    if is_run(self, run) and starts_from(self, inputs, run) { meets(requirement, run) }
  }
}

// Whether this is the name and line of the first requirement that the inputs break.
pub spec fn Program.is_first_broken(
  self,
  name: Text,
  line: Int,
  inputs: Map<Text, Number>,
) -> Bool {
  any at, requirement in @requirements {
    requirement.name == name
      and requirement.line == line
      and not @is_met_by(at, inputs)
      and every earlier in 0..at { @is_met_by(earlier, inputs) }
  }
}

// Whether some valid inputs have these values among them.
pub spec fn Program.is_part_of_valid(self, given: Map<Text, Number>) -> Bool {
  any inputs: Map<Text, Number> { @are_valid(inputs) and includes(inputs, given) }
}

// Does what `run_on` does. An input that isn't given has its value in `spare`, or else its field's
// lowest.
pub fn Program.run_on_some(
  self,
  given: Map<Text, Number>,
  spare: Map<Text, Number>,
) -> List<Outcome> fails InvalidInput | TooManyDigits {
  claim if succeeds { is_valid_run(self, result) and @is_part_of_valid(given) }
  claim if succeeds {
    any inputs: Map<Text, Number> {
      includes(inputs, given) and starts_from(self, inputs, result)
    }
  }

  claim if succeeds {
    every input in @inputs {
      given.get(input.name) is not some(value) or input.field.has(value.value())
    }
  }

  @run_on(@completed(given, spare))
}

fn Program.completed(
  self,
  given: Map<Text, Number>,
  spare: Map<Text, Number>,
) -> Map<Text, Number> {
  claim every name: Text {
    if given.has(name) { result.get(name) == given.get(name) }
  }

  var all = copy given
  for input in @inputs {
    if not all.has(input.name) { all[input.name] = spare.get(input.name) else input.field.low }
  }

  all
}

// Returns each node's outcome, given valid inputs by their names.
pub fn Program.run_on(self, inputs: Map<Text, Number>) -> List<Outcome>
    fails InvalidInput | TooManyDigits {
  claim if succeeds {
    is_valid_run(self, result) and starts_from(self, inputs, result)
  }

  claim (fails TooManyDigits) or (fails InvalidInput) == not @are_valid(inputs)
  claim (fails InvalidInput.missing(_)
      | InvalidInput.unknown(_)
      | InvalidInput.outside_its_field(_))
    == not @are_in_fields(inputs)
  claim if fails InvalidInput.breaks_requirement(name, line) {
    @is_first_broken(name, line, inputs)
  }

  claim every longest: Size {
    if is_modest(self, longest) and every _, x in inputs { is_short(x, longest) } {
      never fails TooManyDigits
    }
  }

  claim if succeeds {
    every id, node in @nodes {
      if node.operation is :input(position) and result[id] is :number(value) {
        position < @inputs.size and inputs.get(@inputs[position].name) == value
      }
    }
  }

  outcomes = @run(@in_order(inputs))
  prove every at, requirement in @requirements {
    @is_met_by(at, inputs) == meets(requirement, outcomes)
  } by {
    prove every run: List<Outcome> {
      if is_run(self, run) and starts_from(self, inputs, run) {
        meets(requirement, run) == meets(requirement, outcomes)
      }
    } by {
      ideal.runs_agree(self, inputs, run, outcomes, requirement.node)
    }
  }

  for requirement in @requirements {
    if not requirement.is_met(outcomes) {
      fail InvalidInput.breaks_requirement(requirement.name, requirement.line)
    }
  }

  outcomes
}

pub fn Requirement.is_met(self, outcomes: [Outcome]) -> Bool { outcomes[@node] is :truth(true) }

fn Program.in_order(self, inputs: Map<Text, Number>) -> List<Number> fails InvalidInput {
  claim succeeds == @are_in_fields(inputs)
  claim if succeeds {
    @accepts(result) and every at, input in @inputs { inputs.get(input.name) == result[at] }
  }

  names = Set.of(@inputs.map(input => input.name))
  for name, _ in inputs {
    if not names.has(name) { fail :unknown(name) }
  }

  var values = List<Number>()
  for at, input in @inputs {
    invariant values.size == at
    invariant every done in 0..at {
      @inputs[done].field.has(values[done].value())
        and inputs.get(@inputs[done].name) == values[done]
    }

    value = inputs.get(input.name) else fail :missing(input.name)
    if not input.field.holds(value) { fail :outside_its_field(input.name) }
    values.push(value)
  }

  values
}

spec fn Program.accepts(self, values: [Number]) -> Bool {
  values.size == @inputs.size and every at, input in @inputs { input.field.has(values[at].value()) }
}

// If the node is an input or a constant, its number is the one that was given for it.
spec fn is_fed(node: Node, inputs: [Number], outcome: Outcome) -> Bool {
  outcome is not :number(value) or match node.operation {
    :input(position) => inputs.get(position) == value
    :constant(written) => written == value
    else => true
  }
}

// Returns each node's outcome, given a value for each input.
pub fn Program.run(self, inputs: [Number]) -> List<Outcome> fails TooManyDigits {
  claim if succeeds and @accepts(inputs) { is_run(self, result) }
  claim if succeeds {
    result.size == @nodes.size and every id, node in @nodes { is_fed(node, inputs, result[id]) }
  }

  claim every longest: Size {
    if is_modest(self, longest) and every x in inputs { is_short(x, longest) } { succeeds }
  }

  var outcomes = List<Outcome>()
  for id in 0..@nodes.size {
    invariant every longest: Size {
      if is_modest(self, longest) and every x in inputs { is_short(x, longest) } {
        have_written_lengths(self, longest, outcomes)
      }
    }

    outcome = @outcome_of(id, inputs, outcomes)
    spec after = outcomes + [outcome]
    prove every done in 0..=id {
      if @accepts(inputs) { follows(self, done, after, after[done]) }
    } by {
      meaning.later_outcomes_are_ignored(self, done, outcomes, outcome, after[done])
    }

    outcomes.push(outcome)
  }

  outcomes
}

// Works out one node. `outcomes` has to hold those of its sources.
pub fn Program.outcome_of(self, id: NodeId, inputs: [Number], outcomes: [Outcome]) -> Outcome
    fails TooManyDigits {
  claim if succeeds and @accepts(inputs) { follows(self, id, outcomes, result) }
  claim if succeeds { id < @nodes.size and is_fed(@nodes[id], inputs, result) }
  claim every longest: Size {
    if is_modest(self, longest)
        and (every x in inputs { is_short(x, longest) })
        and have_written_lengths(self, longest, outcomes) {
      succeeds and has_written_length(self, longest, id, result)
    }
  }

  node = @nodes[id]
  if node.guard is some(guard) and not guard.is_met(outcomes) { return :skipped }
  outcome = node.operation.apply(inputs, outcomes) else :divided_by_zero
  proof if outcome is :number(value) { digits.step_is_short(self, id, inputs, outcomes, value) }
  if outcome is :number(value) and value.length() > @max_digits { fail @too_many_digits(id) }
  outcome
}

fn Program.too_many_digits(self, id: NodeId) -> TooManyDigits {
  TooManyDigits { line: @nodes[id].line, max_digits: @max_digits }
}

fn Guard.is_met(self, outcomes: [Outcome]) -> Bool {
  outcomes[@condition] is :truth(is_true) and is_true == @is_true
}

// Returns none for a division by zero.
fn Operation.apply(self, inputs: [Number], outcomes: [Outcome]) -> Outcome? {
  claim if result is some(:number(x)) { digits.is_built_from(self, inputs, outcomes, x) }

  match self {
    :input(position) => :number(inputs[position])
    :constant(value) => :number(value)
    :unary(unary, a) => :number(unary.apply(try outcomes[a].as_number()))
    :binary(binary, a, b) =>
      :number(try binary.apply(try outcomes[a].as_number(), try outcomes[b].as_number()))
    :compare(relation, a, b) =>
      :truth(relation.apply(try outcomes[a].as_number(), try outcomes[b].as_number()))
    :opposite(a) => :truth(not (try outcomes[a].as_truth()))
    :both(a, b) => :truth((try outcomes[a].as_truth()) and (try outcomes[b].as_truth()))
    :choose(condition, a, b) => {
      chosen = if try outcomes[condition].as_truth() { a } else { b }
      :number(try outcomes[chosen].as_number())
    }
  }
}

fn Unary.apply(self, x: Number) -> Number {
  claim result.value().equal_to(meaning.unary_value(self, x.value()))

  match self {
    :negate => x.neg()
    :abs => x.abs()
    :round(step, mode) => x.round_to(step, mode)
  }
}

fn Binary.apply(self, x: Number, y: Number) -> Number? {
  claim match meaning.binary_value(self, x.value(), y.value()) {
    some(exact) => result is some(value) and value.value().equal_to(exact)
    none => result is none
  }

  claim result is not some(value) or value.height() <= 2 * x.height() * y.height()

  match self {
    :add => x.add(y)
    :subtract => x.sub(y)
    :multiply => x.mul(y)
    :divide => x.div(y)
    :min => x.min(y)
    :max => x.max(y)
  }
}

pub fn Relation.apply(self, x: Number, y: Number) -> Bool {
  claim result == meaning.relates(x.value(), self, y.value())

  if x.is_below(y) { @below } else if y.is_below(x) { @above } else { @equal }
}

// Returns none for a division by zero.
pub fn Outcome.as_number(self) -> Number? {
  match self {
    :number(value) => value
    :divided_by_zero => none
    :truth(_) | :skipped => panic("a number is only read from a node that worked one out")
  }
}

fn Outcome.as_truth(self) -> Bool? {
  match self {
    :truth(is_true) => is_true
    :divided_by_zero => none
    :number(_) | :skipped => panic("a truth is only read from a condition that was worked out")
  }
}
