// Recognizes a formula that's written twice, as in a requirement on `price * quantity` and a target
// that works it out again. The parser only shares the parts of one formula.

import ../numbers/ratio { Ratio }
import ./meaning { at, binary_value, is_run, number_at }
import ./program { Binary, Node, NodeId, Operation, Outcome, Program }

// Gives each of a program's nodes a form, which is the first node that's written like it.
pub data Forms { of_nodes: List<NodeId> = [], by_shape: Map<Operation, NodeId> = Map() }

// Whether each node is its own form, or has the shape of an earlier one that is.
pub spec fn Forms.are_of(self, nodes: [Node]) -> Bool {
  opaque

  @of_nodes.size == nodes.size
    and (every id, form in @of_nodes {
      form == id or (form < id and has_same_shape(@of_nodes, nodes[id], nodes[form]))
    })
    and every shape, id in @by_shape {
      id < nodes.size and shape_of(@of_nodes, nodes[id].operation) == shape
    }
}

spec fn has_same_shape(forms: [NodeId], one: Node, other: Node) -> Bool {
  shape_of(forms, one.operation) is some(shape) and shape_of(forms, other.operation) == shape
}

// Adds the form of a program's next node.
pub fn Forms.add(edit self, node: Node) {
  claim every nodes: List<Node> {
    if (old self).are_of(nodes)
        and (every id, own in nodes { own.reads_below(id) })
        and node.reads_below(nodes.size) {
      @are_of(nodes + [node])
    }
  }

  id = @of_nodes.size
  shape = shape_of(@of_nodes, node.operation)
  @of_nodes.push(if shape is some(known) { @by_shape.get_or_insert(known, id) } else { id })
}

// Returns an operation on the forms of its operands, which are in order if theirs doesn't matter.
// It's none for an input or a number, which only ever has one node.
fn shape_of(forms: [NodeId], operation: Operation) -> Operation? {
  match operation {
    :input(_) | :constant(_) => none
    :unary(f, a) => :unary(f, try forms.get(a))
    :binary(f, a, b) => {
      (x, y) = (try forms.get(a), try forms.get(b))
      if f is :add | :multiply | :min | :max and y < x {
        :binary(f, y, x)
      } else {
        :binary(f, x, y)
      }
    }
    :compare(f, a, b) => :compare(f, try forms.get(a), try forms.get(b))
    :opposite(a) => :opposite(try forms.get(a))
    :both(a, b) => :both(try forms.get(a), try forms.get(b))
    :choose(c, a, b) => :choose(try forms.get(c), try forms.get(a), try forms.get(b))
  }
}

// Nodes of one form give the same outcome, in any run that works out both.
pub fn form_of(program: Program, id: NodeId) -> NodeId { program.forms.of_nodes[id] }

pub fn are_alike(program: Program, a: NodeId, b: NodeId) -> Bool {
  claim every run: List<Outcome> {
    if result and is_run(program, run) { agree(at(run, a), at(run, b)) }
  } by {
    if result and is_run(program, run) { forms_agree(program, run, a, b) }
  }

  form_of(program, a) == form_of(program, b)
}

// Whether the second gives the first's number or truth, unless it's skipped.
pub spec fn agree(a: Outcome, b: Outcome) -> Bool {
  b is :skipped or match a {
    :number(x) => meaning.is_number(b, x.value())
    :truth(p) => meaning.is_truth(b, p)
    :divided_by_zero | :skipped => true
  }
}

proof fn forms_agree(program: Program, run: [Outcome], one: NodeId, other: NodeId) {
  require is_run(program, run), one < program.nodes.size, other < program.nodes.size

  spec has_one_form = program.forms.of_nodes.get(one) == program.forms.of_nodes.get(other)

  claim if has_one_form { agree(at(run, one), at(run, other)) }

  decreases one

  if one == other or not has_one_form { return }
  meaning.step_of_run(program, run, one)
  meaning.step_of_run(program, run, other)
  match (program.nodes[one].operation, program.nodes[other].operation) {
    (:unary(f, a), :unary(_, x)) => {
      forms_agree(program, run, a, x)
      meaning.unary_keeps_equals(f, number_at(run, a), number_at(run, x))
    }
    (:binary(f, a, b), :binary(_, x, y)) => {
      forms_agree(program, run, a, x)
      forms_agree(program, run, a, y)
      forms_agree(program, run, b, x)
      forms_agree(program, run, b, y)
      operands_swap(f, number_at(run, a), number_at(run, b), number_at(run, x), number_at(run, y))
    }
    (:compare(_, a, b), :compare(_, x, y)) | (:both(a, b), :both(x, y)) => {
      forms_agree(program, run, a, x)
      forms_agree(program, run, b, y)
    }
    (:opposite(a), :opposite(x)) => forms_agree(program, run, a, x)
    (:choose(c, a, b), :choose(d, x, y)) => {
      forms_agree(program, run, c, d)
      forms_agree(program, run, a, x)
      forms_agree(program, run, b, y)
    }
    else => {}
  }
}

proof fn operands_swap(binary: Binary, a: Ratio, b: Ratio, x: Ratio, y: Ratio) {
  spec may_swap = binary is :add | :multiply | :min | :max

  claim if (a.equal_to(x) and b.equal_to(y)) or (may_swap and a.equal_to(y) and b.equal_to(x)) {
    binary_value(binary, a, b) is not some(one)
      or (binary_value(binary, x, y) is some(other) and one.equal_to(other))
  }

  meaning.binary_keeps_equals(binary, a, b, x, y)
  meaning.binary_keeps_equals(binary, a, b, y, x)
  ratio.sum_commutes(x, y)
}
