// The package's rules, in terms of what its users call. This file is only here for its proofs.
//
// Each is about any model, any effort, and any inputs that `Model.run` accepts. The rule about
// rounding errors along the same branches needs the whole run, which no call returns, so it's a
// claim of `analyzer.analyze`.

import big

import ./analysis/estimate { is_within }
import ./numbers/number { unit_of }
import ./numbers/ratio { whole }
import ./willfit { Field, Hazard, Model, Number, Stored }

pub proof fn results_lie_in_their_ranges(model: Model, effort: Size, inputs: Map<Text, Number>) {
  claim if model.analyze(effort) returns report and model.run(inputs) returns results {
    results.values.size == report.values.size and every at, value in report.values {
      results.values[at] is not some(x) or (value.range is some(range) and range.has(x.value()))
    }
  }
}

pub proof fn results_have_no_more_digits_than_their_ranges(
  model: Model,
  effort: Size,
  inputs: Map<Text, Number>,
  at: Size,
) {
  claim if model.analyze(effort) returns report
      and model.run(inputs) returns results
      and at < report.values.size
      and results.values[at] is some(x)
      and report.values[at].range is some(range) {
    (range.whole_digits() is not some(digits)
        or x.value().abs().below(whole(big.power(10, digits))))
      and (range.places() is not some(places) or x.value().is_multiple_of(unit_of(places)))
  }
}

pub proof fn what_is_ruled_out_never_happens(
  model: Model,
  effort: Size,
  inputs: Map<Text, Number>,
  hazard: Hazard,
) {
  claim if model.analyze(effort) returns report and model.run(inputs) returns results {
    results.targets.size == report.targets.size and every at, target in report.targets {
      target.finding(hazard) is not :ruled_out or not results.targets[at].hazards.has(hazard)
    }
  }
}

pub proof fn a_safe_target_holds_every_result(
  model: Model,
  effort: Size,
  inputs: Map<Text, Number>,
) {
  claim if model.analyze(effort) returns report and model.run(inputs) returns results {
    every at, target in report.targets {
      target.verdict() is not :safe
        or (results.targets[at].value is some(x) and target.field.has(x.value()))
    }
  }
}

// This is what a program that exits by `is_safe()` relies on.
pub proof fn nothing_goes_wrong_in_a_safe_report(
  model: Model,
  effort: Size,
  inputs: Map<Text, Number>,
) {
  claim if model.analyze(effort) returns report
      and report.is_safe()
      and model.run(inputs) returns results {
    every at, target in report.targets {
      results.targets[at].hazards.is_empty()
        and results.targets[at].value is some(x)
        and target.field.has(x.value())
    }
  }
}

// That rule says nothing of a model that stores nothing.
pub proof fn a_safe_report_has_a_target(model: Model, effort: Size) {
  claim if model.analyze(effort) returns report and report.is_safe() {
    not report.targets.is_empty()
  }
}

// Nor does any rule say anything of a model whose requirements no inputs meet.
pub proof fn nothing_is_safe_or_exact_without_valid_inputs(model: Model, effort: Size) {
  claim if model.analyze(effort) returns report
      and model.has_requirements()
      and report.feasibility is not some(:met(_)) {
    not report.is_safe() and every target in report.targets {
      target.verdict() is :possibly_unsafe and not target.is_exact()
    }
  }
}

pub proof fn inputs_that_meet_the_requirements_are_never_refused(model: Model, effort: Size) {
  claim if model.analyze(effort) returns report and report.feasibility is some(:met(example)) {
    model.replay(example) never fails
  }
}

pub proof fn no_run_meets_impossible_requirements(
  model: Model,
  effort: Size,
  inputs: Map<Text, Number>,
) {
  claim if model.analyze(effort) returns report and model.run(inputs) returns _ {
    report.feasibility is not some(:impossible)
  }
}

pub proof fn an_unbounded_target_is_never_safe_and_has_no_size(model: Model, effort: Size) {
  claim if model.analyze(effort) returns report {
    every target in report.targets {
      if target.value.is_unbounded() {
        target.verdict() is not :safe
          and target.recommended is none
          and target.recommended_if_rounded is none
      } else {
        target.recommended_if_rounded is not none
      }
    }
  }
}

// The rules above would be empty if a run kept quiet about a hazard.
pub proof fn a_run_lists_just_the_hazards_that_occur(
  model: Model,
  effort: Size,
  inputs: Map<Text, Number>,
) {
  claim if model.analyze(effort) returns report and model.run(inputs) returns results {
    every at, target in report.targets {
      results.targets[at].name == target.name and lists_hazards(results.targets[at], target.field)
    }
  }
}

spec fn lists_hazards(stored: Stored, field: Field) -> Bool {
  x = stored.value else return stored.hazards == [:division_by_zero]
  stored.hazards.has(:overflow) == not field.has_in_range(x.value())
    and stored.hazards.has(:rounding) == not field.has_on_scale(x.value())
    and not stored.hazards.has(:division_by_zero)
}

pub proof fn an_exact_target_never_needs_rounding(
  model: Model,
  effort: Size,
  inputs: Map<Text, Number>,
) {
  claim if model.analyze(effort) returns report and model.run(inputs) returns results {
    every at, target in report.targets {
      not target.is_exact()
        or results.targets[at].value is not some(x)
        or target.field.has_on_scale(x.value())
    }
  }
}

// It gives the same number as the model would with every `round` taken out, and divides by zero for
// just the same inputs.
pub proof fn no_rounding_changes_an_exact_target(
  model: Model,
  effort: Size,
  inputs: Map<Text, Number>,
  at: Size,
) {
  claim if model.analyze(effort) returns report
      and model.run(inputs) returns results
      and at < report.targets.size
      and report.targets[at].is_exact() {
    match results.targets[at].value {
      some(x) => model.ideal_result(inputs, at) is some(ideal) and ideal.equal_to(x.value())
      none => model.ideal_result(inputs, at) is none
    }
  } by {
    if model.run(inputs) returns ran
        and ran.targets[at].value is some(x)
        and model.ideal_result(inputs, at) is some(ideal) {
      ratio.difference_has_sign(x.value(), ideal)
    }
  }
}

pub proof fn an_error_is_the_whole_error_unless_a_branch_may_change(
  model: Model,
  effort: Size,
  inputs: Map<Text, Number>,
) {
  claim if model.analyze(effort) returns report and model.run(inputs) returns results {
    every at, value in report.values {
      value.may_change_branch
        or results.values[at] is not some(x)
        or is_within(x.value(), model.ideal_value(inputs, at), value.rounding_error)
    }
  }
}

pub proof fn a_failure_has_an_example(model: Model, effort: Size) {
  claim if model.analyze(effort) returns report {
    every target in report.targets {
      target.verdict() is not :shown_to_fail
        or target.overflow is :shown(_)
        or target.rounding is :shown(_)
        or target.division_by_zero is :shown(_)
    }
  }
}

pub proof fn an_example_is_never_refused(model: Model, effort: Size, at: Size, hazard: Hazard) {
  claim if model.analyze(effort) returns report
      and at < report.targets.size
      and report.targets[at].finding(hazard) is :shown(example) {
    model.replay(example) never fails
  }
}

pub proof fn an_example_causes_its_failure(model: Model, effort: Size, at: Size, hazard: Hazard) {
  claim if model.analyze(effort) returns report
      and at < report.targets.size
      and report.targets[at].finding(hazard) is :shown(example)
      and model.replay(example) returns results {
    results.targets[at].hazards.has(hazard) and results.targets[at].value == example.result
  }
}

// It's the listed inputs that cause it, and not what an example keeps for the others.
pub proof fn the_inputs_that_an_example_leaves_out_make_no_difference(
  model: Model,
  effort: Size,
  at: Size,
  hazard: Hazard,
  inputs: Map<Text, Number>,
) {
  claim if model.analyze(effort) returns report
      and at < report.targets.size
      and report.targets[at].finding(hazard) is :shown(example)
      and (every name, value in example.inputs { inputs.get(name) == value })
      and model.run(inputs) returns results {
    results.targets[at].hazards.has(hazard)
  }
}

pub proof fn a_recommended_field_suffices(
  model: Model,
  effort: Size,
  inputs: Map<Text, Number>,
  mode: Round,
) {
  claim if model.analyze(effort) returns report and model.run(inputs) returns results {
    every at, target in report.targets {
      results.targets[at].value is not some(x)
        or ((target.recommended is not some(size) or size.has(x.value()))
          and (target.recommended_if_rounded is not some(size)
            or size.has(x.value().rounded(unit_of(target.field.scale), mode))))
    }
  }
}

// The same, of the fields that those sizes stand for.
pub proof fn a_recommended_field_holds_every_result(
  model: Model,
  effort: Size,
  inputs: Map<Text, Number>,
  at: Size,
  mode: Round,
) {
  claim if model.analyze(effort) returns report
      and model.run(inputs) returns results
      and at < report.targets.size
      and results.targets[at].value is some(x)
      and report.targets[at].recommended is some(size)
      and size.field() returns field {
    field.has(x.value())
  }

  claim if model.analyze(effort) returns report
      and model.run(inputs) returns results
      and at < report.targets.size
      and results.targets[at].value is some(x)
      and report.targets[at].recommended_if_rounded is some(size)
      and size.field() returns field {
    field.scale == report.targets[at].field.scale
      and field.has(x.value().rounded(unit_of(field.scale), mode))
  }

  a_recommended_field_suffices(model, effort, inputs, mode)
}
