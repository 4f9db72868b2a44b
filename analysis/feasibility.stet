// Decides whether any inputs meet a model's requirements.

import ../formulas/program { Outcome, Program, TooManyDigits }
import ../numbers/number { Number }
import ./assuming { Pass, assume_requirements }
import ./choices { narrow_every_if }
import ./context { Context }
import ./example { Example, replay }
import ./search { Search }
import ./splitting { tighten }
import ./table { Table }

pub type Feasibility =
  | met(Example)  // It lists each input that a requirement depends on, and has no result.
  | impossible    // No inputs meet the requirements.
  | open          // None were found that do, with the effort that was allowed.

// What this learns about the values is kept in the table, unless there are no valid inputs.
pub fn investigate_requirements(context: Context, edit table: Table) -> Feasibility {
  claim every run: List<Outcome> {
    if (old table).covers(context.program, run) {
      table.covers(context.program, run) and result is not :impossible
    }
  }

  claim if result is :met(example) { replay(example, context.program) returns _ }
  claim table.keeps_ends_of(old table)

  var narrowed = copy table
  for _, section in context.sections.by_first_node {
    if section.requirements.is_empty() { continue }
    pass = Pass.thorough(context.effort)
    if not assume_requirements(edit narrowed, context.program, section.as_scope(), pass) {
      return :impossible
    }

    narrow_every_if(edit narrowed, context, section.nodes)
  }

  var found = Map<Text, Number>()
  for scope in context.links.requirement_scopes(context.program) {
    search = Search.new(context, narrowed, scope, none, Map(), checks_length: false)
    if not look_into(context.program, edit narrowed, search, edit found) { return :impossible }
  }

  // One scope's inputs may decide whether a run on another's is too long.
  if is_too_long(context.program, found) {
    for _, section in context.sections.by_first_node {
      if section.requirements.is_empty() { continue }
      scope = context.scope_of(section.conditions(context.program))
      var search = Search.new(context, narrowed, scope, none, found, checks_length: true)
      search.try_known(narrowed)
      if not look_into(context.program, edit narrowed, search, edit found) { return :impossible }
    }
  }

  table = narrowed
  example = Example { inputs: as_declared(context.program, found), result: none }
  _ = replay(example, context.program) catch _ { return :open }
  :met(example)
}

// Adds a search's last inputs to `found`. Returns false if none can meet its requirements.
fn look_into(
  program: Program,
  edit table: Table,
  take search: Search,
  edit found: Map<Text, Number>,
) -> Bool {
  claim every run: List<Outcome> {
    if (old table).covers(program, run) { table.covers(program, run) and result }
  }

  claim table.keeps_ends_of(old table)

  search.probe(table)
  if not search.is_found { tighten(edit table, program, edit search) }
  for name, value in search.trial.named_values() { found[name] = value }
  not table.is_void(program, search.trial.scope)
}

fn is_too_long(program: Program, inputs: Map<Text, Number>) -> Bool {
  _ = program.run_on_some(inputs, Map()) catch e { return e is TooManyDigits(_) }
  false
}

// Puts values in the order that the model declares their inputs.
fn as_declared(program: Program, found: Map<Text, Number>) -> Map<Text, Number> {
  var inputs = Map<Text, Number>()
  for input in program.inputs {
    if found.get(input.name) is some(value) { inputs[input.name] = value }
  }

  inputs
}
