// Finds the requirements that bear on a value: those that share an input with it, those that share
// one with them, and so on. The others can be met whatever its inputs are.
//
// It's only proved that nothing a value depends on is missed. Missing a requirement can only leave
// a question open, or an input out of an example that's run before it's reported.

import graph { UnionFind }

import ../formulas/program { NodeId, Outcome, Program }
import ./fixed { needed_sources, varying, with_all_sources, with_readers }

// The part of a program that one question is about.
pub data Scope {
  // In order, and with all that they read. A fixed node stands for its outcome, like a number
  // that's written out, so what it reads may be left out.
  nodes: List<NodeId>,
  requirements: List<Size>,  // positions in the program's requirements, in order
}

// Returns the nodes that have to be true.
pub fn Scope.conditions(self, program: Program) -> List<NodeId> {
  @requirements.map(at => program.requirements[at].node)
}

// Returns how many of the scope's nodes read each node.
pub fn Scope.readers(self, program: Program) -> Map<NodeId, Int> {
  var readers = Map<NodeId, Int>()
  for node in @nodes {
    for source in program.nodes[node].sources() { readers.increment(source) }
  }

  readers
}

pub type Links {
  readers: Map<NodeId, List<NodeId>>,  // only among the nodes that a requirement depends on
  positions: Map<NodeId, Size>,        // of the requirement whose condition each node is
  fixed_outcomes: Map<NodeId, Outcome>,
  // The model's sections, which have no input in common. A line that reads two inputs puts them in
  // the same one. Each fixed node has its own, and is also listed in those that read it.
  pub readonly sections: Map<NodeId, Scope>,  // by their first nodes
  section_starts: List<NodeId>,               // the first node of each node's section
}

pub fn Links.of(program: Program) -> Links {
  section_starts = section_starts_of(program)
  var links = Links {
    readers: Map(),
    positions: Map(),
    fixed_outcomes: fixed_outcomes_of(program),
    sections: sections_of(program, section_starts),
    section_starts,
  }

  for at, requirement in program.requirements { links.positions[requirement.node] = at }
  for id in reverse 0..program.nodes.size {
    if not links.positions.has(id) and not links.readers.has(id) { continue }
    for source in varying(program, program.nodes[id].sources()) {
      links.readers.get_or_insert(source, []).push(id)
    }
  }

  links
}

// It stops at one that's too long, since every run would.
fn fixed_outcomes_of(program: Program) -> Map<NodeId, Outcome> {
  var found = Map<NodeId, Outcome>(), outcomes = List.filled(program.nodes.size, Outcome.skipped)
  for id in 0..program.nodes.size {
    if not program.is_fixed(id) { continue }
    outcomes[id] = program.outcome_of(id, [], outcomes) catch _ { break }
    found[id] = outcomes[id]
  }

  found
}

// Returns what a fixed node gives in every run, or none if they're all too long.
pub fn Links.fixed_outcome(self, id: NodeId) -> Outcome? { @fixed_outcomes.get(id) }

fn section_starts_of(program: Program) -> List<NodeId> {
  var joined = UnionFind.new()
  for id, node in program.nodes {
    for source in varying(program, node.sources()) { _ = joined.union(source, id) }
  }

  joined.labels(program.nodes.size)
}

fn sections_of(program: Program, starts: [NodeId]) -> Map<NodeId, Scope> {
  var sections = Map<NodeId, Scope>()
  for id in 0..program.nodes.size {
    edit section = sections.get_or_insert(starts[id], Scope { nodes: [], requirements: [] })
    section.nodes.extend(needed_sources(program, id))
    section.nodes.push(id)
  }

  for at, own in program.requirements { sections[starts[own.node]].requirements.push(at) }
  for _, edit section in sections {
    section.nodes.sort()
    section.nodes.dedup()
  }

  sections
}

pub fn Links.section_of(self, id: NodeId) -> read Scope { @sections[@section_starts[id]] }

// Goes from each node to its sources, and to the parts of requirements that read it.
pub fn Links.scope_of(self, program: Program, nodes: [NodeId]) -> Scope {
  claim every id in nodes { result.nodes.has(id) }

  var found = Set.of(nodes), pending = copy nodes, requirements = List<Size>()
  while pending.pop() is some(id) {
    if @positions.get(id) is some(at) { requirements.push(at) }
    var neighbors = needed_sources(program, id)
    if @readers.get(id) is some(readers) { neighbors.extend(readers) }
    for neighbor in neighbors {
      if found.has(neighbor) { continue }
      found.add(neighbor)
      pending.push(neighbor)
    }
  }

  Scope { nodes: found.keys().sorted(), requirements: requirements.sorted() }
}

// Lists, in order, the nodes that depend on an input in this one's scope.
pub fn Links.sharing_inputs_with(self, program: Program, node: NodeId) -> List<NodeId> {
  with_readers(program, @scope_of(program, [node]).nodes, @section_of(node).nodes)
}

// Returns, in order, the nodes that this one depends on, and those of the requirements that tie
// other inputs to its own. That's its scope, with what the fixed nodes there read.
pub fn Links.tied_to(self, program: Program, node: NodeId) -> List<NodeId> {
  claim result.has(node) and program.is_self_contained(result)

  with_all_sources(program, @scope_of(program, [node]).nodes)
}

// Divides the requirements into groups that share no input.
pub fn Links.groups(self, program: Program) -> List<Scope> {
  var groups = List<Scope>(), done = Set<Size>()
  for at, requirement in program.requirements {
    if done.has(at) { continue }
    group = @scope_of(program, [requirement.node])
    done.extend(group.requirements)
    groups.push(group)
  }

  groups
}
