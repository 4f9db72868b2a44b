// The steps of an analysis, in order, and all that's claimed of its report.

import ../formulas/digits { is_modest_arithmetic }
import ../formulas/ideal { ideal_of, starts_from }
import ../formulas/meaning { at, is_valid_run, unrounded }
import ../formulas/parser { Definition }
import ../formulas/program { Outcome }
import ../numbers/number { Number }
import ./context { Context }
import ./describing { report_of }
import ./example { replay }
import ./feasibility { Feasibility, investigate_requirements }
import ./finding { Findings }
import ./investigator { Investigator }
import ./promises {
  are_doubts_grounded, are_sizes_usable, describes, is_borne_out, is_near_ideal, is_true_of,
  is_undecided,
}
import ./report { Report }
import ./table { Table }

pub fn analyze(definition: Definition, effort: Size) -> Report {
  claim result.values.size == definition.labels.size
    and result.targets.size == definition.targets.size

  claim every run: List<Outcome> {
    if is_valid_run(definition.program, run) {
      every i, label in definition.labels {
        describes(
          result.values[i],
          at(run, label.node),
          unrounded(definition.program, run, label.node),
        )
      }
    }
  }

  claim every run: List<Outcome> {
    if is_valid_run(definition.program, run) {
      every i, target in definition.targets {
        is_true_of(result.targets[i], target, definition.program, run)
      }
    }
  }

  claim every inputs: Map<Text, Number>, run: List<Outcome> {
    if is_valid_run(definition.program, run) and starts_from(definition.program, inputs, run) {
      (every i, label in definition.labels {
        is_near_ideal(
          result.values[i],
          at(run, label.node),
          ideal_of(definition.program, inputs, label.node).number,
        )
      })
        and every i, target in definition.targets {
          is_near_ideal(
            result.targets[i].value,
            at(run, target.label.node),
            ideal_of(definition.program, inputs, target.label.node).number,
          )
        }
    }
  }

  claim every i, target in definition.targets {
    is_borne_out(result.targets[i], target, definition.program)
  }

  claim (result.feasibility is none) == definition.program.requirements.is_empty()
  claim if result.feasibility is some(:met(example)) {
    replay(example, definition.program) returns _
  }

  claim every run: List<Outcome> {
    if is_valid_run(definition.program, run) { result.feasibility is not some(:impossible) }
  }

  claim every target in result.targets { are_sizes_usable(target) }
  claim every target in result.targets {
    if result.has_valid_inputs() { are_doubts_grounded(target) } else { is_undecided(target) }
  }

  claim every target in result.targets {
    target.overflow is not :ruled_out or not target.value.is_unbounded()
  }

  claim every longest: Size {
    if is_modest_arithmetic(definition.program, longest) { result.is_bounded() }
  }

  // Each step narrows the table, which starts from the inputs' fields alone.
  program = definition.program
  var table = Table.of(program)
  context = Context.of(program, table, effort)
  var feasibility: Feasibility? = none
  if not program.requirements.is_empty() {
    feasibility = investigate_requirements(context, edit table)
  }

  // Anything would be true of no inputs at all, so nothing is looked into until some are known.
  var findings: List<Findings>? = none
  if valid_inputs(feasibility) is some(known) {
    investigator = Investigator { context, known }
    all = investigator.judge_targets(edit table, definition.targets)
    investigator.clear_flags(edit table, definition, all)
    findings = all
  }

  table.update_all(program)
  report_of(definition, table, findings, feasibility)
}

// Returns values that meet the requirements, if any are known. With none to meet, none are needed.
fn valid_inputs(feasibility: Feasibility?) -> Map<Text, Number>? {
  match feasibility {
    none => Map<Text, Number>()
    some(:met(example)) => example.inputs
    some(:impossible | :open) => none
  }
}
