// Inputs that show a failure, or that meet a model's requirements.

import ../formulas/ideal { includes, starts_from }
import ../formulas/meaning { at, is_run }
import ../formulas/program { NodeId, Outcome, Program }
import ../numbers/number { Number }
import ./goal { Goal }

pub data Example {
  // A value for each input that the target depends on, and each that's tied to one of those.
  inputs: Map<Text, Number>,
  // What the target's formula gives. It's none if that divides by zero, and in the example that
  // meets the requirements, which has no target.
  result: Number?,
  unlisted: Unlisted = Unlisted {},
}

// Values that meet the requirements on the inputs that an example leaves out, as their lowest
// values might not. Only a replay reads them.
pub type Unlisted { values: Map<Text, Number> = Map() }

pub Unlisted is Equal

// A printed Example only says how many there are.
pub Unlisted is Shown {
  fn text(self) -> Text { "{@values.size}" }
}

pub fn replay(example: Example, program: Program) -> List<Outcome> {
  program.run_on_some(example.inputs, example.unlisted.values)
}

// Whether a run on the example's inputs is accepted, reaches the goal and has the example's result.
pub spec fn shows(example: Example, program: Program, goal: Goal) -> Bool {
  replay(example, program) returns run
    and goal.is_reached_in(run)
    and example.result == if at(run, goal.node) is :number(value) { some(value) } else { none }
    and is_caused_by(example.inputs, program, goal)
}

// Whether every run from these values reaches the goal, whatever the other inputs are.
pub spec fn is_caused_by(given: Map<Text, Number>, program: Program, goal: Goal) -> Bool {
  opaque

  every inputs: Map<Text, Number>, run: List<Outcome> {
    if is_run(program, run) and starts_from(program, inputs, run) and includes(inputs, given) {
      goal.is_reached_in(run)
    }
  }
}

// Returns an example that lists the values of the inputs among the `tied` nodes, and keeps the rest
// unlisted. It's none unless they're valid, and a run of the whole program reaches the goal.
pub fn example_of(
  program: Program,
  goal: Goal,
  tied: [NodeId],
  take values: Map<Text, Number>,
) -> Example? {
  proved require tied.has(goal.node) and program.is_self_contained(tied)
  claim if result is some(example) { shows(example, program, goal) }

  listed = remove_inputs(edit values, program, tied)
  outcomes = program.run_on_some(listed, values) catch _ { return none }
  if not goal.is_reached_by(outcomes) { return none }
  prove every inputs: Map<Text, Number>, own: Map<Text, Number>, run: List<Outcome> {
    if is_run(program, run)
        and starts_from(program, inputs, run)
        and includes(inputs, listed)
        and starts_from(program, own, outcomes)
        and includes(own, listed) {
      goal.is_reached_in(run)
    }
  } by {
    ideal.parts_agree(program, tied, listed, own, outcomes, inputs, run, goal.node)
  }

  Example { inputs: listed, result: outcomes[goal.node].as_number(), unlisted: Unlisted { values } }
}

// Takes out the values of the inputs among these nodes, and returns them in the nodes' order.
fn remove_inputs(
  edit values: Map<Text, Number>,
  program: Program,
  nodes: [NodeId],
) -> Map<Text, Number> {
  claim program.has_inputs_of(result, nodes)

  var removed = Map<Text, Number>()
  for id in nodes {
    :input(position) = program.nodes[id].operation else continue
    name = program.inputs[position].name
    removed[name] = values.swap_remove(name) else panic("a search has each input in its scope")
  }

  removed
}
