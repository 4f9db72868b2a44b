// Finds the requirements that bear on a value: those that share an input with it, those that share
// one with them, and so on. The others can be met whatever its inputs are.
//
// It's only proved that nothing a value depends on is missed. Missing a requirement can only leave
// a question open, or an input out of an example that's run before it's reported.

import graph { UnionFind }

import ../formulas/program { NodeId, Outcome, Program }

// The part of a program that one question is about.
pub data Scope {
  // In order, and with all that they read. A fixed node stands for its outcome, like a number
  // that's written out, so what it reads may be left out.
  nodes: List<NodeId>,
  requirements: List<Size>,  // positions in the program's requirements, in order
}

// Returns the nodes that have to be true.
pub fn Scope.conditions(self, program: Program) -> List<NodeId> {
  @requirements.map(at => program.requirements[at].node)
}

// Returns how many of the scope's nodes read each node.
pub fn Scope.readers(self, program: Program) -> Map<NodeId, Int> {
  var readers = Map<NodeId, Int>()
  for node in @nodes {
    for source in program.nodes[node].sources() { readers.increment(source) }
  }

  readers
}

pub type Links {
  readers: Map<NodeId, List<NodeId>>,  // only among the nodes that a requirement depends on
  positions: Map<NodeId, Size>,        // of the requirement whose condition each node is
  fixed_outcomes: Map<NodeId, Outcome>,
  // The model's sections, which have no input in common. A line that reads two inputs puts them in
  // the same one. Each fixed node has its own, and is also listed in those that read it.
  pub readonly sections: Map<NodeId, Scope>,  // by their first nodes
  section_starts: List<NodeId>,               // the first node of each node's section
}

pub fn Links.of(program: Program) -> Links {
  section_starts = section_starts_of(program)
  var links = Links {
    readers: Map(),
    positions: Map(),
    fixed_outcomes: fixed_outcomes_of(program),
    sections: sections_of(program, section_starts),
    section_starts,
  }

  for at, requirement in program.requirements { links.positions[requirement.node] = at }
  for id in reverse 0..program.nodes.size {
    if not links.positions.has(id) and not links.readers.has(id) { continue }
    for source in program.nodes[id].sources() {
      // Two formulas aren't related by having the same number in them.
      if program.is_fixed(source) { continue }
      links.readers.get_or_insert(source, []).push(id)
    }
  }

  links
}

// It stops at one that's too long, since every run would.
fn fixed_outcomes_of(program: Program) -> Map<NodeId, Outcome> {
  var found = Map<NodeId, Outcome>(), outcomes = List.filled(program.nodes.size, Outcome.skipped)
  for id in 0..program.nodes.size {
    if not program.is_fixed(id) { continue }
    outcomes[id] = program.outcome_of(id, [], outcomes) catch _ { break }
    found[id] = outcomes[id]
  }

  found
}

// Returns what a fixed node gives in every run, or none if they're all too long.
pub fn Links.fixed_outcome(self, id: NodeId) -> Outcome? { @fixed_outcomes.get(id) }

fn section_starts_of(program: Program) -> List<NodeId> {
  var joined = UnionFind.new()
  for id, node in program.nodes {
    for source in node.sources() {
      if not program.is_fixed(source) { _ = joined.union(source, id) }
    }
  }

  joined.labels(program.nodes.size)
}

fn sections_of(program: Program, starts: [NodeId]) -> Map<NodeId, Scope> {
  var sections = Map<NodeId, Scope>()
  for id, node in program.nodes {
    edit section = sections.get_or_insert(starts[id], Scope { nodes: [], requirements: [] })
    section.nodes.push(id)
    if program.is_fixed(id) { continue }
    section.nodes.extend(node.sources().filter(source => program.is_fixed(source)))
  }

  for at, own in program.requirements { sections[starts[own.node]].requirements.push(at) }
  for _, edit section in sections {
    section.nodes.sort()
    section.nodes.dedup()
  }

  sections
}

pub fn Links.section_of(self, id: NodeId) -> read Scope { @sections[@section_starts[id]] }

pub fn Links.scope_of(self, program: Program, nodes: [NodeId]) -> Scope {
  @reached_from(program, nodes, false)
}

// Lists, in order, the nodes that depend on an input in this one's scope.
pub fn Links.sharing_inputs_with(self, program: Program, node: NodeId) -> List<NodeId> {
  program.with_readers(@scope_of(program, [node]).nodes, @section_of(node).nodes)
}

// Returns, in order, the nodes that this one depends on, and those of the requirements that tie
// other inputs to its own. That's its scope, with what the fixed nodes there read.
pub fn Links.tied_to(self, program: Program, node: NodeId) -> List<NodeId> {
  claim result.has(node) and program.is_self_contained(result)

  @reached_from(program, [node], true).nodes
}

// Goes from each node to its readers and its sources.
fn Links.reached_from(self, program: Program, nodes: [NodeId], enters_fixed: Bool) -> Scope {
  claim every id in nodes { result.nodes.has(id) }
  claim if enters_fixed { program.is_self_contained(result.nodes) }

  var found = Set.of(nodes), pending = copy nodes, requirements = List<Size>()
  while pending.pop() is some(id) {
    invariant every start in nodes { found.has(start) }
    invariant every done: NodeId, source: NodeId {
      if enters_fixed
          and found.has(done)
          and program.nodes.get(done) is some(node)
          and node.reads(source) {
        pending.has(done) or found.has(source)
      }
    }

    if @positions.get(id) is some(at) { requirements.push(at) }
    if program.is_fixed(id) and not enters_fixed { continue }
    var neighbors = program.nodes[id].sources()
    if @readers.get(id) is some(readers) { neighbors.extend(readers) }

    for next, neighbor in neighbors {
      invariant every other in neighbors[..next] { found.has(other) }
      invariant every start in nodes { found.has(start) }
      invariant every done: NodeId, source: NodeId {
        if enters_fixed
            and found.has(done)
            and program.nodes.get(done) is some(node)
            and node.reads(source) {
          done == id or pending.has(done) or found.has(source)
        }
      }

      if found.has(neighbor) { continue }
      found.add(neighbor)
      pending.push(neighbor)
    }
  }

  Scope { nodes: found.keys().sorted(), requirements: requirements.sorted() }
}

// Divides the requirements into groups that share no input.
pub fn Links.groups(self, program: Program) -> List<Scope> {
  var groups = List<Scope>(), done = Set<Size>()
  for at, requirement in program.requirements {
    if done.has(at) { continue }
    group = @scope_of(program, [requirement.node])
    done.extend(group.requirements)
    groups.push(group)
  }

  groups
}
