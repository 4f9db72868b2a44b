// What was found out about each way that a target can fail.

import ../formulas/hazard { suffers }
import ../formulas/meaning { at }
import ../formulas/parser { Target }
import ../formulas/program { Outcome, Program }
import ./example { Example, shows }
import ./goal { Goal }

pub type Finding =
  | ruled_out  // No valid inputs cause it.
  | possible   // It was neither ruled out nor shown, with the effort that was allowed.
  | shown(Example)

pub data Findings { overflow: Finding, rounding: Finding, division_by_zero: Finding }

pub fn Findings.are_open(self) -> Bool {
  @overflow is :possible or @rounding is :possible or @division_by_zero is :possible
}

pub spec fn Findings.allow(self, target: Target, run: [Outcome]) -> Bool {
  outcome = at(run, target.label.node)
  (@overflow is not :ruled_out or not suffers(:overflow, target.field, outcome))
    and (@rounding is not :ruled_out or not suffers(:rounding, target.field, outcome))
    and (@division_by_zero is not :ruled_out
      or not suffers(:division_by_zero, target.field, outcome))
}

pub spec fn Findings.are_borne_out(self, program: Program, target: Target) -> Bool {
  (@overflow is not :shown(example) or shows(example, program, Goal.of(target, :overflow)))
    and (@rounding is not :shown(example) or shows(example, program, Goal.of(target, :rounding)))
    and (@division_by_zero is not :shown(example)
      or shows(example, program, Goal.of(target, :division_by_zero)))
}
