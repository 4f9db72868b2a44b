// What a search tries to reach, or else to rule out.

import ../formulas/hazard { Hazard, occurs, suffers }
import ../formulas/meaning { at }
import ../formulas/parser { Target }
import ../formulas/program { NodeId, Outcome, Program }
import ../numbers/field { Field }
import ./table { Table }

// That a node's result goes wrong in one way.
pub data Goal { node: NodeId, failure: Failure }

// A hazard, with the field that it's about. No field makes a difference to a division by zero.
pub type Failure = overflow(Field) | rounding(Field) | division_by_zero

pub spec fn Goal.is_reached_in(self, run: [Outcome]) -> Bool {
  match @failure {
    :overflow(field) => suffers(:overflow, field, at(run, @node))
    :rounding(field) => suffers(:rounding, field, at(run, @node))
    :division_by_zero => at(run, @node) is :divided_by_zero
  }
}

pub fn Goal.of(target: Target, hazard: Hazard) -> Goal {
  claim result.node == target.label.node
  claim every run: List<Outcome> {
    result.is_reached_in(run) == suffers(hazard, target.field, at(run, target.label.node))
  }

  failure: Failure = match hazard {
    :overflow => :overflow(target.field)
    :rounding => :rounding(target.field)
    :division_by_zero => :division_by_zero
  }

  Goal { node: target.label.node, failure }
}

pub fn Goal.is_reached_by(self, outcomes: [Outcome]) -> Bool {
  claim result == @is_reached_in(outcomes)

  match @failure {
    :overflow(field) => occurs(:overflow, field, outcomes[@node])
    :rounding(field) => occurs(:rounding, field, outcomes[@node])
    :division_by_zero => outcomes[@node] is :divided_by_zero
  }
}

pub fn Goal.is_ruled_out_by(self, table: Table) -> Bool {
  claim every program: Program, run: List<Outcome> {
    if result and table.covers(program, run) { not @is_reached_in(run) }
  }

  claim if result and @failure is :overflow(_) { not table.is_unbounded_at(@node) }

  row = table.rows[@node]
  match @failure {
    :overflow(field) => row.rules_out(:overflow, field)
    :rounding(field) => row.rules_out(:rounding, field)
    :division_by_zero => not row.may_divide_by_zero
  }
}

// Whether the goal is an overflow, and the node's range passes the field's high end, or with a
// `direction` of -1, its low end.
pub fn Goal.may_overflow(self, table: Table, direction: Int) -> Bool {
  :overflow(field) = @failure else return false
  x = table.rows[@node].number else return false
  :bounded(range) = x.extent else return true
  if direction > 0 { field.high.is_below(range.high) } else { range.low.is_below(field.low) }
}
