// What a program would give with every `round` taken out, which is what "exact" is measured
// against.
//
// Unlike `meaning.unrounded`, this looks at no run, and decides each condition for itself. None of
// this is compiled.

import ../numbers/number { Number }
import ../numbers/ratio { Ratio }
import ./meaning { at, is_run, number_at, relates, unrounded_binary, unrounded_unary }
import ./program { NodeId, Outcome, Program, Relation }

// Both are none for a division by zero.
pub spec data Ideal { number: Ratio? = none, truth: Bool? = none }

pub spec fn ideal_of(program: Program, inputs: Map<Text, Number>, id: NodeId) -> Ideal {
  opaque

  decreases id

  node = program.nodes.get(id) else return Ideal {}
  if not node.reads_below(id) { return Ideal {} }
  match node.operation {
    :input(position) => Ideal { number: input_value(program, inputs, position) }
    :constant(x) => Ideal { number: x.value() }
    :unary(unary, a) => Ideal {
      number: unrounded_unary(unary, ideal_of(program, inputs, a).number),
    }
    :binary(binary, a, b) => Ideal {
      number: unrounded_binary(
        binary,
        ideal_of(program, inputs, a).number,
        ideal_of(program, inputs, b).number,
      ),
    }
    :compare(relation, a, b) => Ideal {
      truth: compared(
        ideal_of(program, inputs, a).number,
        relation,
        ideal_of(program, inputs, b).number,
      ),
    }
    :opposite(a) => {
      is_true = ideal_of(program, inputs, a).truth else return Ideal {}
      Ideal { truth: not is_true }
    }
    :both(a, b) => {
      first = ideal_of(program, inputs, a).truth else return Ideal {}
      if first {
        Ideal { truth: ideal_of(program, inputs, b).truth }
      } else {
        Ideal { truth: false }
      }
    }
    :choose(condition, a, b) => {
      is_true = ideal_of(program, inputs, condition).truth else return Ideal {}
      Ideal { number: ideal_of(program, inputs, if is_true { a } else { b }).number }
    }
  }
}

pub spec fn input_value(program: Program, inputs: Map<Text, Number>, position: Size) -> Ratio? {
  (try inputs.get((try program.inputs.get(position)).name)).value()
}

pub spec fn compared(x: Ratio?, relation: Relation, y: Ratio?) -> Bool? {
  relates(try x, relation, try y)
}

// Whether a run started from these inputs, and from the program's constants as they're written.
pub spec fn starts_from(program: Program, inputs: Map<Text, Number>, run: [Outcome]) -> Bool {
  opaque

  every id, node in program.nodes {
    at(run, id) is not :number(x) or match node.operation {
      :input(position) => input_value(program, inputs, position) == x.value()
      :constant(written) => written.value() == x.value()
      else => true
    }
  }
}

// Two runs from the same inputs give the same outcomes, though a number may be spelled differently.
pub proof fn runs_agree(
  program: Program,
  inputs: Map<Text, Number>,
  one: [Outcome],
  other: [Outcome],
  id: NodeId,
) {
  require is_run(program, one), starts_from(program, inputs, one)
  require is_run(program, other), starts_from(program, inputs, other)
  decreases id
  claim is_same(at(one, id), at(other, id))

  node = program.nodes.get(id) else return
  prove every source: NodeId {
    if node.reads(source) { is_same(at(one, source), at(other, source)) }
  } by {
    if node.reads(source) { runs_agree(program, inputs, one, other, source) }
  }

  step_agrees(program, inputs, one, inputs, other, id)
}

// So do two runs from different inputs, for a part of the program whose own inputs are the same.
pub proof fn parts_agree(
  program: Program,
  part: [NodeId],
  given: Map<Text, Number>,
  inputs: Map<Text, Number>,
  one: [Outcome],
  other_inputs: Map<Text, Number>,
  other: [Outcome],
  id: NodeId,
) {
  require is_run(program, one), starts_from(program, inputs, one), includes(inputs, given)
  require is_run(program, other),
    starts_from(program, other_inputs, other),
    includes(other_inputs, given)
  require program.is_self_contained(part), program.has_inputs_of(given, part), part.has(id)
  decreases id
  claim is_same(at(one, id), at(other, id))

  node = program.nodes.get(id) else return
  prove every source: NodeId {
    if node.reads(source) { is_same(at(one, source), at(other, source)) }
  } by {
    if node.reads(source) {
      parts_agree(program, part, given, inputs, one, other_inputs, other, source)
    }
  }

  step_agrees(program, inputs, one, other_inputs, other, id)
}

// Whether the inputs have these values among them.
pub spec fn includes(inputs: Map<Text, Number>, given: Map<Text, Number>) -> Bool {
  every name: Text { not given.has(name) or inputs.get(name) == given.get(name) }
}

// A node has the same outcome in two runs, if all that it reads does.
proof fn step_agrees(
  program: Program,
  inputs: Map<Text, Number>,
  one: [Outcome],
  other_inputs: Map<Text, Number>,
  other: [Outcome],
  id: NodeId,
) {
  require is_run(program, one), starts_from(program, inputs, one)
  require is_run(program, other), starts_from(program, other_inputs, other)
  require id < program.nodes.size
  require program.nodes[id].operation is not :input(position)
    or input_value(program, inputs, position) == input_value(program, other_inputs, position)
  require every source: NodeId {
    if program.nodes[id].reads(source) { is_same(at(one, source), at(other, source)) }
  }

  claim is_same(at(one, id), at(other, id))

  meaning.step_of_run(program, one, id)
  meaning.step_of_run(program, other, id)
  match program.nodes[id].operation {
    :unary(unary, a) => meaning.unary_keeps_equals(unary, number_at(one, a), number_at(other, a))
    :binary(binary, a, b) => meaning.binary_keeps_equals(
      binary,
      number_at(one, a),
      number_at(one, b),
      number_at(other, a),
      number_at(other, b),
    )
    else => {}
  }
}

pub spec fn is_same(a: Outcome, b: Outcome) -> Bool {
  if a is :number(x) { meaning.is_number(b, x.value()) } else { a == b }
}
