// How a walk through a program treats a fixed node, which is one that reads no input, such as a
// number or `let cap = 12 * 500`.
//
// A fixed node counts as its number would, however it's written. That gives two rules:
// - A walk toward the inputs stops there, so a long way of working out a rate costs no effort.
// - A walk toward the readers never starts there, as two formulas aren't related by sharing a rate.
//
// What a fixed node reads is hidden from those walks, and so isn't in a scope or a section.
// `Table.within` and `with_all_sources` add it back, and each says why.

import ../formulas/program { NodeId, Outcome, Program }
import ../numbers/number { Number }

// Returns the sources that a walk toward the inputs goes on to.
pub fn needed_sources(program: Program, id: NodeId) -> List<NodeId> {
  if program.is_fixed(id) { [] } else { program.nodes[id].sources() }
}

// Returns the sources that such a walk leaves out.
pub fn hidden_sources(program: Program, id: NodeId) -> List<NodeId> {
  if program.is_fixed(id) { program.nodes[id].sources() } else { [] }
}

// Returns those of these nodes that depend on an input, and so relate the formulas that read them.
pub fn varying(program: Program, take nodes: List<NodeId>) -> List<NodeId> {
  nodes.retain(id => not program.is_fixed(id))
  nodes
}

// Returns the nodes that have to be worked out for these, in order, and including them.
pub fn needed_for(program: Program, wanted: [NodeId]) -> List<NodeId> {
  var needed = Set.of(wanted), pending = copy wanted
  while pending.pop() is some(id) {
    for source in needed_sources(program, id) {
      if needed.has(source) { continue }
      needed.add(source)
      pending.push(source)
    }
  }

  needed.keys().sorted()
}

// Returns, in order, the nodes in `first` that vary, and those of `nodes` that depend on one.
pub fn with_readers(program: Program, take first: List<NodeId>, nodes: [NodeId]) -> List<NodeId> {
  var found = Set.of(varying(program, first))
  for id in nodes {
    if program.nodes[id].sources().any(source => found.has(source)) { found.add(id) }
  }

  found.keys().sorted()
}

// Returns, in order, these nodes and all that they depend on, hidden or not. The proof that an
// example's inputs cause its failure needs a part of the program that reads nothing else.
pub fn with_all_sources(program: Program, nodes: [NodeId]) -> List<NodeId> {
  claim every id in nodes { result.has(id) }
  claim program.is_self_contained(result)

  var found = Set.of(nodes), pending = copy nodes
  while pending.pop() is some(id) {
    invariant every start in nodes { found.has(start) }
    invariant every done: NodeId, source: NodeId {
      if found.has(done) and program.nodes.get(done) is some(node) and node.reads(source) {
        pending.has(done) or found.has(source)
      }
    }

    sources = program.nodes[id].sources()
    for next, own in sources {
      invariant every other in sources[..next] { found.has(other) }
      invariant every start in nodes { found.has(start) }
      invariant every done: NodeId, source: NodeId {
        if found.has(done) and program.nodes.get(done) is some(node) and node.reads(source) {
          done == id or pending.has(done) or found.has(source)
        }
      }

      if found.has(own) { continue }
      found.add(own)
      pending.push(own)
    }
  }

  found.keys().sorted()
}

// What each fixed node gives in every run. A search looks that up, as it doesn't work out the nodes
// that are hidden.
pub type FixedOutcomes { by_node: Map<NodeId, Outcome> }

// It stops at one that's too long, since every run would.
pub fn FixedOutcomes.of(program: Program) -> FixedOutcomes {
  var by_node = Map<NodeId, Outcome>(), outcomes = List.filled(program.nodes.size, Outcome.skipped)
  for id in 0..program.nodes.size {
    if not program.is_fixed(id) { continue }
    outcomes[id] = program.outcome_of(id, [], outcomes) catch _ { break }
    by_node[id] = outcomes[id]
  }

  FixedOutcomes { by_node }
}

pub data AlwaysTooLong {}

// Does what `Program.outcome_of` does, but only needs the outcomes of the needed sources.
pub fn FixedOutcomes.outcome_of(
  self,
  program: Program,
  id: NodeId,
  inputs: [Number],
  outcomes: [Outcome],
) -> Outcome {
  if program.is_fixed(id) { return @by_node.get(id) else fail AlwaysTooLong {} }
  program.outcome_of(id, inputs, outcomes)
}
