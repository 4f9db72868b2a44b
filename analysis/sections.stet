// Divides a model into sections, which have no input in common.
//
// Any line that reads two inputs puts them in one section, where only a requirement puts them in
// one scope. So a section has every node that its inputs could affect. No search's effort may
// depend on what's outside its section, or unrelated lines could cost a target its verdict.

import graph { UnionFind }

import ../formulas/program { NodeId, Program }
import ./fixed { needed_sources, varying }
import ./scope { Scope }

pub data Section {
  nodes: List<NodeId> = [],       // in order, with the fixed nodes that they read
  requirements: List<Size> = [],  // positions in the program's requirements, in order
}

// Returns the nodes that have to be true.
pub fn Section.conditions(self, program: Program) -> List<NodeId> {
  @requirements.map(at => program.requirements[at].node)
}

// Returns the scope of a question about all of the section's nodes.
pub fn Section.as_scope(self) -> Scope { Scope { nodes: @nodes, requirements: @requirements } }

pub type Sections {
  // A fixed node has a section of its own, as well as being listed in those that read it.
  by_first_node: Map<NodeId, Section>,
  first_nodes: List<NodeId>,  // the first node of each node's section
}

pub fn Sections.of(program: Program) -> Sections {
  first_nodes = first_nodes_of(program)
  var by_first_node = Map<NodeId, Section>()
  for id in 0..program.nodes.size {
    edit section = by_first_node.get_or_insert(first_nodes[id], Section {})
    section.nodes.extend(needed_sources(program, id))
    section.nodes.push(id)
  }

  for at, own in program.requirements { by_first_node[first_nodes[own.node]].requirements.push(at) }
  for _, edit section in by_first_node {
    section.nodes.sort()
    section.nodes.dedup()
  }

  Sections { by_first_node, first_nodes }
}

fn first_nodes_of(program: Program) -> List<NodeId> {
  var joined = UnionFind.new()
  for id, node in program.nodes {
    for source in varying(program, node.sources()) { _ = joined.union(source, id) }
  }

  joined.labels(program.nodes.size)
}

pub fn Sections.around(self, id: NodeId) -> read Section { @by_first_node[@first_nodes[id]] }

// Lists the sections that have a requirement, in the order that they start.
pub fn Sections.with_requirements(self) -> List<read Section> {
  var found = List<read Section>()
  for _, section in @by_first_node {
    if not section.requirements.is_empty() { found.push(section) }
  }

  found
}
