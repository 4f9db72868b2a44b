// Tries to rule out the divisions by zero that the targets' searches left flagged in named values.

part of investigator

// A flag that stays makes the report unsafe whatever the rest do. But the rest may still settle an
// open target, so those that share an input with one get a turn of their own.
pub fn Investigator.clear_flags(
  self,
  edit table: Table,
  definition: Definition,
  findings: [Findings],
) {
  claim every run: List<Outcome> {
    if (old table).covers(@context.program, run) { table.covers(@context.program, run) }
  }

  claim table.keeps_ends_of(old table)

  program = @context.program
  var flags = Flags.of(definition.labels)
  @clear_until_one_stays(edit table, edit flags, List.filled_by(program.nodes.size, id => id))
  if flags.stayed.is_empty() { return }
  for at, target in definition.targets {
    if not findings[at].are_open() { continue }
    node = target.label.node
    near =
      with_readers(program, @context.scope_of([node]).nodes, @context.sections.around(node).nodes)
    @clear_until_one_stays(edit table, edit flags, near)
  }
}

type Flags {
  named: Set<NodeId>,           // the nodes that are worth a search
  stayed: Set<NodeId> = Set(),  // those that had one, and are still flagged
}

fn Flags.of(labels: [Label]) -> Flags {
  Flags { named: Set.of(labels.filter(label => label.name is not none).map(label => label.node)) }
}

// Going on past a flag that stays would repeat its search for each value that reads it.
fn Investigator.clear_until_one_stays(self, edit table: Table, edit flags: Flags, nodes: [NodeId]) {
  claim every run: List<Outcome> {
    if (old table).covers(@context.program, run) { table.covers(@context.program, run) }
  }

  claim table.keeps_ends_of(old table)

  for node in nodes {
    if flags.stayed.has(node) { return }
    if not table.rows[node].may_divide_by_zero { continue }
    table.update(@context.program, node)
    if not flags.named.has(node) { continue }
    if @judge(edit table, Goal { node, failure: :division_by_zero }) is not :ruled_out {
      flags.stayed.add(node)
      return
    }
  }
}
