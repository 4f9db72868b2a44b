// Which programs are sure to stay within `max_digits`, judged only by how they're written. None of
// this is compiled.

import big

import ../numbers/number { Number }
import ./meaning { at }
import ./program { NodeId, Operation, Outcome, Program }

// Whether neither half of the fraction is above 10^digits, as for any decimal of so many digits.
pub spec fn is_short(x: Number, digits: Int) -> Bool { x.height() <= big.power(10, digits) }

// The length of a node's formula with every name written out in full, if each number takes `digits`
// and one more. A `round` counts as two more numbers, and an `if` as its longer branch.
pub spec fn written_length(program: Program, digits: Size, id: NodeId) -> Int {
  opaque

  decreases id
  claim result > digits

  each = digits + 1
  node = program.nodes.get(id) else return each
  if not node.reads_below(id) { return each }
  match node.operation {
    :input(_) | :constant(_) | :compare(_, _, _) | :opposite(_) | :both(_, _) => each
    :unary(:round(_, _), a) => written_length(program, digits, a) + 2 * each
    :unary(_, a) => written_length(program, digits, a)
    :binary(_, a, b) => written_length(program, digits, a) + written_length(program, digits, b)
    :choose(_, a, b) => max(written_length(program, digits, a), written_length(program, digits, b))
  }
}

// Whether the program's constants and rounding steps are short, and no formula is longer than
// `max_digits` when it's written out.
pub spec fn is_modest(program: Program, digits: Size) -> Bool {
  every id, node in program.nodes {
    written_length(program, digits, id) <= program.max_digits and match node.operation {
      :constant(x) | :unary(:round(x, _), _) => is_short(x, digits)
      else => true
    }
  }
}

// Whether a modest program's inputs have short ends, and its formulas only add, subtract, multiply,
// round, change signs and divide by constants other than zero. The ends of its ranges are then as
// short as its results. Elsewhere an end may come from a step, which can be longer.
pub spec fn is_modest_arithmetic(program: Program, digits: Size) -> Bool {
  is_modest(program, digits)
    and (every input in program.inputs {
      is_short(input.field.low, digits) and is_short(input.field.high, digits)
    })
    and every node in program.nodes {
      node.guard is none and is_arithmetic(program, node.operation)
    }
}

pub spec fn is_arithmetic(program: Program, operation: Operation) -> Bool {
  match operation {
    :input(_) | :constant(_) | :unary(_, _) | :binary(:add | :subtract | :multiply, _, _) => true
    :binary(:divide, _, b) => program.nodes.get(b) is some(divisor)
      and divisor.operation is :constant(x)
      and x.value().top != 0
    else => false
  }
}

// A factor of two is kept spare, so that a sum's length is within that of its operands together.
pub spec fn has_length(height: Int, length: Int) -> Bool { 2 * height <= big.power(10, length) }

pub spec fn has_written_length(
  program: Program,
  digits: Size,
  id: NodeId,
  outcome: Outcome,
) -> Bool {
  outcome is not :number(x) or has_length(x.height(), written_length(program, digits, id))
}

pub spec fn have_written_lengths(program: Program, digits: Size, outcomes: [Outcome]) -> Bool {
  every id, outcome in outcomes { has_written_length(program, digits, id, outcome) }
}

// Whether x is no longer than an operation's result can be, given its operands.
pub spec fn is_built_from(
  operation: Operation,
  inputs: [Number],
  outcomes: [Outcome],
  x: Number,
) -> Bool {
  match operation {
    :input(position) => inputs.get(position) == x
    :constant(written) => written == x
    :unary(:round(step, _), a) =>
      at(outcomes, a) is :number(y) and x.height() <= 2 * y.height() * step.height() * step.height()
    :unary(_, a) => at(outcomes, a) is :number(y) and x.height() == y.height()
    :binary(_, a, b) => at(outcomes, a) is :number(y)
      and at(outcomes, b) is :number(z)
      and x.height() <= 2 * y.height() * z.height()
    :choose(_, a, b) => at(outcomes, a) == :number(x) or at(outcomes, b) == :number(x)
    :compare(_, _, _) | :opposite(_) | :both(_, _) => false
  }
}

pub proof fn step_is_short(
  program: Program,
  id: NodeId,
  inputs: [Number],
  outcomes: [Outcome],
  x: Number,
) {
  require id < program.nodes.size, is_built_from(program.nodes[id].operation, inputs, outcomes, x)
  claim every digits: Size {
    if is_modest(program, digits)
        and (every input in inputs { is_short(input, digits) })
        and have_written_lengths(program, digits, outcomes) {
      has_length(x.height(), written_length(program, digits, id))
        and is_short(x, program.max_digits)
    }
  } by {
    length = written_length(program, digits, id)
    longer_is_enough(length, program.max_digits)
    match program.nodes[id].operation {
      :unary(:round(step, _), a) => if at(outcomes, a) is :number(y) {
        rounding_adds_two_steps(y.height(), written_length(program, digits, a), step, digits)
      }
      :binary(_, a, b) => if at(outcomes, a) is :number(y) and at(outcomes, b) is :number(z) {
        lengths_add(
          y.height(),
          written_length(program, digits, a),
          z.height(),
          written_length(program, digits, b),
        )
      }
      :choose(_, a, b) => {
        longer_is_enough(written_length(program, digits, a), length)
        longer_is_enough(written_length(program, digits, b), length)
      }
      else => {}
    }
  }
}

pub proof fn lengths_add(a: Int, m: Int, b: Int, n: Int) {
  require m >= 0, n >= 0, a >= 0, b >= 0, has_length(a, m), has_length(b, n)
  claim has_length(2 * a * b, m + n)

  big.exponents_add(10, m, n)
}

pub proof fn rounding_adds_two_steps(a: Int, m: Int, step: Number, digits: Int) {
  require m >= 0, digits >= 0, a >= 0, has_length(a, m), is_short(step, digits)
  claim has_length(2 * a * step.height() * step.height(), m + 2 * (digits + 1))

  lengths_add(a, m, step.height(), digits + 1)
  lengths_add(2 * a * step.height(), m + digits + 1, step.height(), digits + 1)
}

pub proof fn longer_is_enough(length: Int, longer: Int) {
  require 0 <= length <= longer
  claim big.power(10, length) <= big.power(10, longer)
}
