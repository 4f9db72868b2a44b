// Derives the bounds of every node in a program.

import ../formulas/program { Guard, NodeId, Program, TooManyDigits }
import ../numbers/range { Range, Unbounded }
import ./bounds { Bounds }

// The bounds of each node, by its id.
pub data Table { rows: List<Bounds> }

// Returns a table that covers every run on valid inputs.
pub fn Table.of(program: Program) -> Table fails TooManyDigits {
  var table = Table { rows: [] }
  for id in 0..program.nodes.size { table.rows.push(table.derive(program, id)) }
  table
}

// Works out one node's bounds from those of its sources.
fn Table.derive(self, program: Program, id: NodeId) -> Bounds fails TooManyDigits {
  if program.nodes[id].guard is some(guard) and not @may_meet(guard) { return Bounds {} }

  // A quotient is only unbounded once its divisor's grain has been dropped for its length.
  var bounds = @apply(program, id) catch Unbounded(_) { fail program.too_many_digits(id) }
  if bounds.range is some(range) {
    bounds.range = shortened(range, program) else fail program.too_many_digits(id)
  }

  bounds
}

fn Table.apply(self, program: Program, id: NodeId) -> Bounds fails Unbounded {
  match program.nodes[id].operation {
    :input(position) => Bounds { range: Range.of_field(program.inputs[position].field) }
    :constant(value) => Bounds { range: Range.point(value) }
    :unary(unary, a) => @rows[a].unary(unary)
    :binary(binary, a, b) => @rows[a].binary(binary, @rows[b])
    :compare(relation, a, b) => @rows[a].compare(relation, @rows[b])
    :opposite(a) => @rows[a].opposite()
    :both(a, b) => @rows[a].both(@rows[b])
    :choose(condition, a, b) => {
      if_true = @branch(Guard { condition, is_true: true }, a)
      if_false = @branch(Guard { condition, is_true: false }, b)
      if_true
        .join(if_false)
        .join(Bounds { may_divide_by_zero: @rows[condition].may_divide_by_zero })
    }
  }
}

fn Table.branch(self, guard: Guard, id: NodeId) -> Bounds {
  if @may_meet(guard) { @rows[id] } else { Bounds {} }
}

fn Table.may_meet(self, guard: Guard) -> Bool { @rows[guard.condition].may_be(guard.is_true) }

// Drops a grain that's too long to keep. Returns none if the range's ends are too long.
fn shortened(range: Range, program: Program) -> Range? {
  if program.is_too_long(range.low) or program.is_too_long(range.high) { return none }
  is_too_fine = range.grain is some(grain) and grain.length() > program.max_digits
  (if is_too_fine { Range { ..range, grain: none } } else { range }).sharpened()
}
