// The values that a search is trying for a scope's inputs, and what its nodes give for them.

import random

import ../formulas/program { NodeId, Outcome }
import ../numbers/number { Number }
import ../numbers/range { Range }
import ./context { Context }
import ./scope { Scope }
import ./table { Table }

// Its methods take an input by its place in `inputs`.
pub type Trial {
  pub readonly context: read Context,
  pub readonly scope: Scope,
  pub readonly inputs: List<TrialInput>,  // those in the scope
  values: List<Number>,                   // for all of the program's inputs
  pub readonly outcomes: List<Outcome>,   // as they were last worked out
  rng: random.Rng = random.new(1),
}

// `position` is in the program's inputs.
pub data TrialInput { node: NodeId, position: Size, step: Number }

// Starts from the values in `known`, and the lowest values of the other inputs.
pub fn Trial.new(context: Context, take scope: Scope, known: Map<Text, Number>) -> Trial {
  from context

  program = context.program
  var inputs = List<TrialInput>()
  for node in scope.nodes {
    :input(position) = program.nodes[node].operation else continue
    inputs.push(TrialInput { node, position, step: program.inputs[position].field.step() })
  }

  values = program.inputs.map(input => {
    if not known.is_empty() and known.get(input.name) is some(value) {
      value
    } else {
      input.field.low
    }
  })

  outcomes = List.filled(scope.nodes[scope.nodes.size - 1] + 1, Outcome.skipped)
  Trial { context, scope, inputs, values, outcomes }
}

// Sets the value of each of the scope's inputs, by its name.
pub fn Trial.save_values(self, edit named: Map<Text, Number>) {
  for input in @inputs {
    named[@context.program.inputs[input.position].name] = @values[input.position]
  }
}

// Returns the places of those of these nodes that are inputs.
pub fn Trial.inputs_among(self, nodes: [NodeId]) -> List<Size> {
  nodes
    .filter(node => @context.program.nodes[node].operation is :input(_))
    .map(node => @inputs.partition_point(input => input.node < node))
}

pub fn Trial.value(self, at: Size) -> read Number { @values[@inputs[at].position] }

pub fn Trial.set(edit self, at: Size, take value: Number) { @values[@inputs[at].position] = value }

// A whole search draws from one sequence, so that a model always gets the same report.
pub fn Trial.random_below(edit self, limit: Int) -> Int { @rng.below(limit) }

pub type Spot = high | low | zero | just_above_zero | just_below_zero | anywhere

// Moves an input to a spot in the range that the table has for it.
pub fn Trial.move(edit self, table: Table, at: Size, spot: Spot) {
  input = @inputs[at]
  range = table.input_range(input.node)
  @values[input.position] = match spot {
    :high => range.high
    :low => range.low
    :zero => clamped(Number.from_int(0), range)
    :just_above_zero => clamped(input.step, range)
    :just_below_zero => clamped(input.step.neg(), range)
    :anywhere => {
      share = Number.from_int(@rng.between(0, 1_000_000_000)).mul(Number.unit(9))
      range.low.add(range.high.sub(range.low).mul(share)).round_to(input.step, :half_even)
    }
  }
}

// Moves every input to the same spot, or with none, each to a spot of its own.
pub fn Trial.move_all(edit self, table: Table, spot: Spot?) {
  for at in 0..@inputs.size {
    @move(table, at, spot else Spot.all[@rng.below(Spot.all.size)])
  }
}

pub fn clamped(value: Number, range: Range) -> Number { value.max(range.low).min(range.high) }

// Works out these nodes, which are in order and may be outside the scope. It fails if a number is
// too long.
pub fn Trial.work_out(edit self, nodes: [NodeId]) {
  if nodes.last() is some(last) { @outcomes.grow_to(last + 1, :skipped) }
  for node in nodes { @outcomes[node] = @outcome_of(node) }
}

pub fn Trial.work_out_scope(edit self) {
  for node in @scope.nodes { @outcomes[node] = @outcome_of(node) }
}

fn Trial.outcome_of(self, node: NodeId) -> Outcome {
  @context.fixed_outcomes.outcome_of(@context.program, node, @values, @outcomes)
}
