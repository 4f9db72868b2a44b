// Why the ranges of modest arithmetic stay within `max_digits`.

part of table

spec fn Table.is_short(self, program: Program, longest: Size) -> Bool {
  every id, row in @rows { is_short_row(row, program, longest, id) }
}

// A constant's range is just itself, which is what keeps a division by it short.
spec fn is_short_row(bounds: Bounds, program: Program, longest: Size, id: NodeId) -> Bool {
  bounds.number is some(x)
    and x.extent is :bounded(range)
    and has_length(range.height(), written_length(program, longest, id))
    and program.nodes.get(id) is some(node)
    and (node.operation is not :constant(value) or range.is_just(value))
}

// Operands within their written lengths give a result within the node's.
proof fn range_stays_short(program: Program, longest: Size, id: NodeId) {
  require id < program.nodes.size, is_modest_arithmetic(program, longest)

  spec length = written_length(program, longest, id)

  claim every x: Range {
    if program.nodes[id].operation is :unary(:round(step, _), a)
        and has_length(x.height(), written_length(program, longest, a)) {
      has_length(2 * x.height() * step.height() * step.height(), length)
    }
  } by {
    if program.nodes[id].operation is :unary(:round(step, _), a) {
      digits.rounding_adds_two_steps(x.height(), written_length(program, longest, a), step, longest)
    }
  }

  claim every x: Range, y: Range {
    if program.nodes[id].operation is :binary(_, a, b)
        and has_length(x.height(), written_length(program, longest, a))
        and has_length(y.height(), written_length(program, longest, b)) {
      has_length(2 * x.height() * y.height(), length)
    }
  } by {
    if program.nodes[id].operation is :binary(_, a, b) {
      digits.lengths_add(
        x.height(),
        written_length(program, longest, a),
        y.height(),
        written_length(program, longest, b),
      )
    }
  }
}
