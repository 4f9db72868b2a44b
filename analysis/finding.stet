// Decides whether a target can fail in one way.

import ../formulas/hazard { Hazard, occurs, suffers }
import ../formulas/meaning { at }
import ../formulas/parser { Label, Target }
import ../formulas/program { Outcome, Program }
import ../numbers/field { Field }
import ../numbers/number { Number }
import ./scope { Links }
import ./search { Goal, Search }
import ./splitting { tighten }
import ./table { Table }

pub type Finding =
  | ruled_out  // No valid inputs cause it.
  | possible   // It was neither ruled out nor shown, with the effort that was allowed.
  | shown(Example)

pub data Example {
  inputs: Map<Text, Number>,  // a value for each input that the target or a requirement depends on
  result: Number?,            // what the target's formula gives, or none if it divides by zero
}

// Whether a run on the example's inputs is accepted, and has the hazard and the example's result.
pub spec fn shows(example: Example, program: Program, target: Target, hazard: Hazard) -> Bool {
  program.run_on_some(example.inputs) returns run
    and suffers(hazard, target.field, at(run, target.label.node))
    and example.result
      == if at(run, target.label.node) is :number(value) { some(value) } else { none }
}

pub data Findings { overflow: Finding, rounding: Finding, division_by_zero: Finding }

pub spec fn Findings.allow(self, target: Target, run: [Outcome]) -> Bool {
  outcome = at(run, target.label.node)
  (@overflow is not :ruled_out or not suffers(:overflow, target.field, outcome))
    and (@rounding is not :ruled_out or not suffers(:rounding, target.field, outcome))
    and (@division_by_zero is not :ruled_out
      or not suffers(:division_by_zero, target.field, outcome))
}

pub spec fn Findings.are_borne_out(self, program: Program, target: Target) -> Bool {
  (@overflow is not :shown(example) or shows(example, program, target, :overflow))
    and (@rounding is not :shown(example) or shows(example, program, target, :rounding))
    and (@division_by_zero is not :shown(example)
      or shows(example, program, target, :division_by_zero))
}

// What every search for a failure starts from.
pub data Start {
  links: Links,
  inputs: Map<Text, Number>,  // values that meet the requirements, for the inputs that they read
}

// What this learns about the targets' formulas is kept in the table.
pub fn investigate_all(
  program: Program,
  start: Start,
  edit table: Table,
  targets: [Target],
  effort: Size,
) -> List<Findings> {
  claim result.size == targets.size
    and every i, target in targets { result[i].are_borne_out(program, target) }
  claim every run: List<Outcome> {
    if (old table).covers(program, run) {
      table.covers(program, run) and every i, target in targets { result[i].allow(target, run) }
    }
  }

  claim table.keeps_ends_of(old table)
  claim every i, target in targets {
    result[i].overflow is not :ruled_out or not table.rows[target.label.node].is_unbounded()
  }

  var all = List<Findings>()
  for done, target in targets {
    invariant all.size == done and every i in 0..done { all[i].are_borne_out(program, targets[i]) }

    overflow = investigate(program, start, edit table, target, :overflow, effort)
    rounding = investigate(program, start, edit table, target, :rounding, effort)
    division_by_zero = investigate(program, start, edit table, target, :division_by_zero, effort)
    all.push(Findings { overflow, rounding, division_by_zero })
  }

  all
}

// Tries to rule out the divisions by zero that the targets' searches left in named values. It stops
// at the first that stays, which makes the report unsafe whatever the rest do. Going on would
// repeat that search for each value that reads it.
pub fn investigate_divisions(
  program: Program,
  start: Start,
  edit table: Table,
  labels: [Label],
  effort: Size,
) {
  claim every run: List<Outcome> {
    if (old table).covers(program, run) { table.covers(program, run) }
  }

  claim table.keeps_ends_of(old table)

  named = Map.of(labels.filter(label => label.name is not none), label => (label.node, label))
  for id in 0..program.nodes.size {
    if not table.rows[id].may_divide_by_zero { continue }
    table.update(program, id)
    label = named.get(id) else continue

    // No field makes a difference to a division by zero.
    stand_in = Target { name: "", field: Field.decimal(1, 0), label }
    if investigate(program, start, edit table, stand_in, :division_by_zero, effort)
        is not :ruled_out {
      return
    }
  }
}

fn investigate(
  program: Program,
  start: Start,
  edit table: Table,
  target: Target,
  hazard: Hazard,
  effort: Size,
) -> Finding {
  claim every run: List<Outcome> {
    if (old table).covers(program, run) { table.covers(program, run) }
  }

  claim every run: List<Outcome> {
    if result is :ruled_out and (old table).covers(program, run) {
      not suffers(hazard, target.field, at(run, target.label.node))
    }
  }

  claim if result is :shown(example) { shows(example, program, target, hazard) }
  claim table.keeps_ends_of(old table)
  claim if hazard is :overflow and result is :ruled_out {
    not table.rows[target.label.node].is_unbounded()
  }

  if table.rows[target.label.node].rules_out(hazard, target.field) { return :ruled_out }
  goal = Goal { node: target.label.node, field: target.field, hazard }
  scope = start.links.scope_of(program, [goal.node])
  var search = Search.new(program, table, scope, goal, start.inputs, effort)
  search.probe(table)
  tighten(edit table, program, edit search)
  if search.is_found {
    var inputs = search.latest_inputs()
    if not start.inputs.is_empty() { inputs = listed(program, inputs, start.inputs) }
    if confirmed(program, target, hazard, inputs) is some(example) { return :shown(example) }
  }

  if table.rows[target.label.node].rules_out(hazard, target.field) { :ruled_out } else { :possible }
}

// Returns the values that were found, and those that were known for any other inputs, in the order
// that the model declares them.
pub fn listed(
  program: Program,
  found: Map<Text, Number>,
  known: Map<Text, Number>,
) -> Map<Text, Number> {
  var inputs = Map<Text, Number>()
  for input in program.inputs {
    if (found.get(input.name) else known.get(input.name)) is some(value) {
      inputs[input.name] = value
    }
  }

  inputs
}

// Returns an example, if these inputs are valid and a run of the whole program shows the hazard.
fn confirmed(
  program: Program,
  target: Target,
  hazard: Hazard,
  take inputs: Map<Text, Number>,
) -> Example? {
  claim if result is some(example) { shows(example, program, target, hazard) }

  outcomes = program.run_on_some(inputs) catch _ { return none }
  outcome = outcomes[target.label.node]
  if not occurs(hazard, target.field, outcome) { return none }
  Example { inputs, result: outcome.as_number() }
}
