// Decides whether a target can fail in one way.

import ../formulas/hazard { Hazard, occurs, suffers }
import ../formulas/ideal { includes, starts_from }
import ../formulas/meaning { at, is_run }
import ../formulas/parser { Label, Target }
import ../formulas/program { NodeId, Outcome, Program }
import ../numbers/field { Field }
import ../numbers/number { Number }
import ./assuming { assume_requirements }
import ./choices { narrow_every_if }
import ./context { Context }
import ./fixed { with_all_sources, with_readers }
import ./search { Goal, Search }
import ./splitting { tighten }
import ./table { Table }

pub type Finding =
  | ruled_out  // No valid inputs cause it.
  | possible   // It was neither ruled out nor shown, with the effort that was allowed.
  | shown(Example)

pub data Example {
  // A value for each input that the target depends on, and each that's tied to one of those.
  inputs: Map<Text, Number>,
  result: Number?,  // what the target's formula gives, or none if it divides by zero
  unlisted: Unlisted = Unlisted {},
}

// Values that meet the requirements on the inputs that an example leaves out, as their lowest
// values might not. Only a replay reads them.
pub type Unlisted { values: Map<Text, Number> = Map() }

pub Unlisted is Equal

// A printed Example only says how many there are.
pub Unlisted is Shown {
  fn text(self) -> Text { "{@values.size}" }
}

pub fn replay(example: Example, program: Program) -> List<Outcome> {
  program.run_on_some(example.inputs, example.unlisted.values)
}

// Whether a run on the example's inputs is accepted, and has the hazard and the example's result.
pub spec fn shows(example: Example, program: Program, target: Target, hazard: Hazard) -> Bool {
  replay(example, program) returns run
    and suffers(hazard, target.field, at(run, target.label.node))
    and example.result
      == if at(run, target.label.node) is :number(value) { some(value) } else { none }
    and is_caused_by(example.inputs, program, target, hazard)
}

// Whether every run from these values has the hazard, whatever the other inputs are.
pub spec fn is_caused_by(
  given: Map<Text, Number>,
  program: Program,
  target: Target,
  hazard: Hazard,
) -> Bool {
  opaque

  every inputs: Map<Text, Number>, run: List<Outcome> {
    if is_run(program, run) and starts_from(program, inputs, run) and includes(inputs, given) {
      suffers(hazard, target.field, at(run, target.label.node))
    }
  }
}

pub data Findings { overflow: Finding, rounding: Finding, division_by_zero: Finding }

pub fn Findings.are_open(self) -> Bool {
  @overflow is :possible or @rounding is :possible or @division_by_zero is :possible
}

pub spec fn Findings.allow(self, target: Target, run: [Outcome]) -> Bool {
  outcome = at(run, target.label.node)
  (@overflow is not :ruled_out or not suffers(:overflow, target.field, outcome))
    and (@rounding is not :ruled_out or not suffers(:rounding, target.field, outcome))
    and (@division_by_zero is not :ruled_out
      or not suffers(:division_by_zero, target.field, outcome))
}

pub spec fn Findings.are_borne_out(self, program: Program, target: Target) -> Bool {
  (@overflow is not :shown(example) or shows(example, program, target, :overflow))
    and (@rounding is not :shown(example) or shows(example, program, target, :rounding))
    and (@division_by_zero is not :shown(example)
      or shows(example, program, target, :division_by_zero))
}

// What this learns about the targets' formulas is kept in the table. Each search starts from
// `known`, which meets the requirements.
pub fn investigate_all(
  context: Context,
  known: Map<Text, Number>,
  edit table: Table,
  targets: [Target],
) -> List<Findings> {
  claim result.size == targets.size
    and every i, target in targets { result[i].are_borne_out(context.program, target) }
  claim every run: List<Outcome> {
    if (old table).covers(context.program, run) {
      table.covers(context.program, run)
        and every i, target in targets { result[i].allow(target, run) }
    }
  }

  claim table.keeps_ends_of(old table)
  claim every i, target in targets {
    result[i].overflow is not :ruled_out or not table.is_unbounded_at(target.label.node)
  }

  var all = List<Findings>()
  for done, target in targets {
    invariant all.size == done
      and every i in 0..done { all[i].are_borne_out(context.program, targets[i]) }

    overflow = investigate(context, known, edit table, target, :overflow)
    rounding = investigate(context, known, edit table, target, :rounding)
    division_by_zero = investigate(context, known, edit table, target, :division_by_zero)
    all.push(Findings { overflow, rounding, division_by_zero })
  }

  all
}

// Tries to rule out the divisions by zero that the targets' searches left in named values. One that
// stays makes the report unsafe whatever the rest do. But the rest may still settle an open target,
// so those that share an input with one get a turn of their own.
pub fn investigate_divisions(
  context: Context,
  known: Map<Text, Number>,
  edit table: Table,
  labels: [Label],
  open: [NodeId],
) {
  claim every run: List<Outcome> {
    if (old table).covers(context.program, run) { table.covers(context.program, run) }
  }

  claim table.keeps_ends_of(old table)

  named = Map.of(labels.filter(label => label.name is not none), label => (label.node, label))
  var stayed = Set<NodeId>()
  all: List<NodeId> = List.filled_by(context.program.nodes.size, id => id)
  clear_flags(context, known, edit table, named, all, edit stayed)
  if stayed.is_empty() { return }
  for node in open {
    near = with_readers(
      context.program,
      context.scope_of([node]).nodes,
      context.sections.around(node).nodes,
    )
    clear_flags(context, known, edit table, named, near, edit stayed)
  }
}

// It stops at the first flag that stays, since going on would repeat that search for each value
// that reads it.
fn clear_flags(
  context: Context,
  known: Map<Text, Number>,
  edit table: Table,
  named: Map<NodeId, Label>,
  nodes: [NodeId],
  edit stayed: Set<NodeId>,
) {
  claim every run: List<Outcome> {
    if (old table).covers(context.program, run) { table.covers(context.program, run) }
  }

  claim table.keeps_ends_of(old table)

  for id in nodes {
    if stayed.has(id) { return }
    if not table.rows[id].may_divide_by_zero { continue }
    table.update(context.program, id)
    label = named.get(id) else continue

    // No field makes a difference to a division by zero.
    stand_in = Target { name: "", field: Field.decimal(1, 0), label }
    if investigate(context, known, edit table, stand_in, :division_by_zero) is not :ruled_out {
      stayed.add(id)
      return
    }
  }
}

fn investigate(
  context: Context,
  known: Map<Text, Number>,
  edit table: Table,
  target: Target,
  hazard: Hazard,
) -> Finding {
  claim every run: List<Outcome> {
    if (old table).covers(context.program, run) { table.covers(context.program, run) }
  }

  claim every run: List<Outcome> {
    if result is :ruled_out and (old table).covers(context.program, run) {
      not suffers(hazard, target.field, at(run, target.label.node))
    }
  }

  claim if result is :shown(example) { shows(example, context.program, target, hazard) }
  claim table.keeps_ends_of(old table)
  claim if hazard is :overflow and result is :ruled_out {
    not table.is_unbounded_at(target.label.node)
  }

  if table.rows[target.label.node].rules_out(hazard, target.field) { return :ruled_out }
  goal = Goal { node: target.label.node, field: target.field, hazard }
  if inputs_for(context, known, edit table, goal) is some(found) {
    tied = with_all_sources(context.program, context.scope_of([goal.node]).nodes)
    guess = example_of(context.program, tied, found, known)
    if confirmed(context.program, target, hazard, tied, guess) is some(example) {
      return :shown(example)
    }
  }

  if table.rows[target.label.node].rules_out(hazard, target.field) { return :ruled_out }
  narrow_alone(context, edit table, goal.node)
  if table.rows[target.label.node].rules_out(hazard, target.field) { :ruled_out } else { :possible }
}

// A section's nodes were narrowed with one effort between them. If most have no bearing on this
// one, its own scope gets another.
fn narrow_alone(context: Context, edit table: Table, node: NodeId) {
  claim every run: List<Outcome> {
    if (old table).covers(context.program, run) { table.covers(context.program, run) }
  }

  claim table.keeps_ends_of(old table)

  scope = context.scope_of([node])
  is_minor = 2 * scope.nodes.size <= context.sections.around(node).nodes.size
  if scope.requirements.is_empty() or not is_minor { return }
  if assume_requirements(edit table, context.program, scope, :repeated(context.effort)) {
    narrow_every_if(edit table, context, scope.nodes)
  }
}

// Searches for inputs that reach a goal, and keeps what that shows in the table.
fn inputs_for(
  context: Context,
  known: Map<Text, Number>,
  edit table: Table,
  goal: Goal,
) -> Map<Text, Number>? {
  claim every run: List<Outcome> {
    if (old table).covers(context.program, run) { table.covers(context.program, run) }
  }

  claim table.keeps_ends_of(old table)

  var scope = context.scope_of([goal.node])
  loop {
    var search = Search.new(context, table, scope, goal, known, context.expects_long_runs)
    search.probe(table)
    tighten(edit table, context.program, edit search)
    if search.is_found { return search.latest_inputs() }

    // The values that were kept for other requirements may be what made those runs too long.
    section = context.sections.around(goal.node)
    if not search.was_refused or search.scope.requirements.size >= section.requirements.size {
      return none
    }

    scope = context.scope_of([goal.node] + section.conditions(context.program))
  }
}

// Returns an example with no result yet, which lists what was found for the inputs among these
// nodes. It keeps the rest of what was found unlisted, with what was known for any other inputs.
fn example_of(
  program: Program,
  nodes: [NodeId],
  found: Map<Text, Number>,
  known: Map<Text, Number>,
) -> Example {
  claim program.has_inputs_of(result.inputs, nodes)

  var inputs = Map<Text, Number>(), values = copy known
  for name, value in found { values[name] = value }
  for id in nodes {
    :input(position) = program.nodes[id].operation else continue
    name = program.inputs[position].name
    inputs[name] = values.swap_remove(name) else panic("a search has each input in its scope")
  }

  Example { inputs, result: none, unlisted: Unlisted { values } }
}

// Gives an example its result, if its inputs are valid and a run of the whole program shows the
// hazard.
fn confirmed(
  program: Program,
  target: Target,
  hazard: Hazard,
  tied: [NodeId],
  take guess: Example,
) -> Example? {
  proved require tied.has(target.label.node) and program.is_self_contained(tied)
  proved require program.has_inputs_of(guess.inputs, tied)
  claim if result is some(example) { shows(example, program, target, hazard) }

  outcomes = replay(guess, program) catch _ { return none }
  outcome = outcomes[target.label.node]
  if not occurs(hazard, target.field, outcome) { return none }
  prove every inputs: Map<Text, Number>, own: Map<Text, Number>, run: List<Outcome> {
    if is_run(program, run)
        and starts_from(program, inputs, run)
        and includes(inputs, guess.inputs)
        and starts_from(program, own, outcomes)
        and includes(own, guess.inputs) {
      suffers(hazard, target.field, at(run, target.label.node))
    }
  } by {
    ideal.parts_agree(program, tied, guess.inputs, own, outcomes, inputs, run, target.label.node)
  }

  Example { ..guess, result: outcome.as_number() }
}
