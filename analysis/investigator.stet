// Decides whether each target can fail, and in which ways. Each step keeps what it learns in the
// table, so that the later ones have less to do.

part flags

import ../formulas/parser { Definition, Label, Target }
import ../formulas/program { NodeId, Outcome }
import ../numbers/number { Number }
import ./assuming { assume_requirements }
import ./choices { narrow_every_if }
import ./context { Context }
import ./example { Example, example_of, shows }
import ./finding { Finding, Findings }
import ./fixed { with_all_sources, with_readers }
import ./goal { Goal }
import ./long_runs { LengthCheck, retry_in_section }
import ./scope { Scope }
import ./search { Search }
import ./splitting { pursue }
import ./table { Table }
import ./trial { Trial }

pub data Investigator {
  context: read Context,
  // Values that meet the requirements, for the inputs that they read. Each search starts from them.
  known: Map<Text, Number>,
}

pub fn Investigator.judge_targets(self, edit table: Table, targets: [Target]) -> List<Findings> {
  spec program = @context.program

  claim result.size == targets.size
    and every i, target in targets { result[i].are_borne_out(program, target) }
  claim every run: List<Outcome> {
    if (old table).covers(program, run) {
      table.covers(program, run) and every i, target in targets { result[i].allow(target, run) }
    }
  }

  claim table.keeps_ends_of(old table)
  claim every i, target in targets {
    result[i].overflow is not :ruled_out or not table.is_unbounded_at(target.label.node)
  }

  var all = List<Findings>()
  for done, target in targets {
    invariant all.size == done and every i in 0..done { all[i].are_borne_out(program, targets[i]) }

    overflow = @judge(edit table, Goal.of(target, :overflow))
    rounding = @judge(edit table, Goal.of(target, :rounding))
    division_by_zero = @judge(edit table, Goal.of(target, :division_by_zero))
    all.push(Findings { overflow, rounding, division_by_zero })
  }

  all
}

// What's done about a goal, in order, for as long as the table doesn't rule it out.
type Step = search | narrow | give_up

fn Investigator.judge(self, edit table: Table, goal: Goal) -> Finding {
  claim every run: List<Outcome> {
    if (old table).covers(@context.program, run) { table.covers(@context.program, run) }
  }

  claim table.keeps_ends_of(old table)
  claim every run: List<Outcome> {
    if result is :ruled_out and (old table).covers(@context.program, run) {
      not goal.is_reached_in(run)
    }
  }

  claim if result is :shown(example) { shows(example, @context.program, goal) }
  claim if goal.failure is :overflow(_) and result is :ruled_out {
    not table.is_unbounded_at(goal.node)
  }

  for step in Step.all {
    if goal.is_ruled_out_by(table) { return :ruled_out }
    match step {
      :search => if @find_example(edit table, goal) is some(example) { return :shown(example) }
      :narrow => @narrow_alone(edit table, goal.node)
      :give_up => break
    }
  }

  :possible
}

fn Investigator.find_example(self, edit table: Table, goal: Goal) -> Example? {
  claim every run: List<Outcome> {
    if (old table).covers(@context.program, run) { table.covers(@context.program, run) }
  }

  claim table.keeps_ends_of(old table)
  claim if result is some(example) { shows(example, @context.program, goal) }

  scope = @context.scope_of([goal.node])
  values = try @inputs_for(edit table, scope, goal)
  example_of(@context.program, goal, with_all_sources(@context.program, scope.nodes), values)
}

// Searches for inputs that reach a goal. Returns them with the known values of any others.
fn Investigator.inputs_for(
  self,
  edit table: Table,
  scope: Scope,
  goal: Goal,
) -> Map<Text, Number>? {
  claim every run: List<Outcome> {
    if (old table).covers(@context.program, run) { table.covers(@context.program, run) }
  }

  claim table.keeps_ends_of(old table)

  section = @context.sections.around(goal.node)
  check = if @context.expects_long_runs {
    some(LengthCheck.of(section, table, scope))
  } else {
    none
  }

  var search = Search.new(table, Trial.new(@context, scope, @known), goal, check)
  pursue(edit table, @context.program, edit search)
  if search.progress is :too_long and scope.requirements.size < section.requirements.size {
    search = retry_in_section(@context, edit table, section, goal, @known)
  }

  if not search.is_found() { return none }
  var values = copy @known
  search.trial.save_values(edit values)
  values
}

// A section's nodes were narrowed with one effort between them. If most have no bearing on this
// one, its own scope gets another.
fn Investigator.narrow_alone(self, edit table: Table, node: NodeId) {
  claim every run: List<Outcome> {
    if (old table).covers(@context.program, run) { table.covers(@context.program, run) }
  }

  claim table.keeps_ends_of(old table)

  scope = @context.scope_of([node])
  is_minor = 2 * scope.nodes.size <= @context.sections.around(node).nodes.size
  if scope.requirements.is_empty() or not is_minor { return }
  if assume_requirements(edit table, @context.program, scope, :repeated(@context.effort)) {
    narrow_every_if(edit table, @context, scope.nodes)
  }
}
