// Finds the requirements that bear on a value: those that share an input with it, those that share
// one with them, and so on. The others can be met whatever its inputs are.
//
// This needs no proof, since leaving a requirement out can only leave a question open.

import ../formulas/program { NodeId, Program }

// The part of a program that one question is about.
pub data Scope {
  nodes: List<NodeId>,       // in order, and with all that they read
  requirements: List<Size>,  // positions in the program's requirements, in order
}

pub fn Scope.whole(program: Program) -> Scope {
  Scope {
    nodes: List.filled_by(program.nodes.size, id => id),
    requirements: List.filled_by(program.requirements.size, at => at),
  }
}

// Returns how many of the scope's nodes read each node.
pub fn Scope.readers(self, program: Program) -> Map<NodeId, Int> {
  var readers = Map<NodeId, Int>()
  for node in @nodes {
    for source in program.nodes[node].sources() { readers.increment(source) }
  }

  readers
}

pub type Links {
  readers: Map<NodeId, List<NodeId>>,  // only among the nodes that a requirement depends on
  positions: Map<NodeId, Size>,        // of the requirement whose condition each node is
}

pub fn Links.of(program: Program) -> Links {
  var links = Links { readers: Map(), positions: Map() }
  for at, requirement in program.requirements { links.positions[requirement.node] = at }
  for id in reverse 0..program.nodes.size {
    if not links.positions.has(id) and not links.readers.has(id) { continue }
    for source in program.nodes[id].sources() {
      // Two formulas aren't related by having the same number in them.
      if program.nodes[source].operation is :constant(_) { continue }
      links.readers.get_or_insert(source, []).push(id)
    }
  }

  links
}

pub fn Links.scope_of(self, program: Program, nodes: [NodeId]) -> Scope {
  var found = Set.of(nodes), pending = copy nodes, requirements = List<Size>()
  while pending.pop() is some(id) {
    if @positions.get(id) is some(at) { requirements.push(at) }
    var neighbors = program.nodes[id].sources()
    if @readers.get(id) is some(readers) { neighbors.extend(readers) }
    for neighbor in neighbors {
      if found.has(neighbor) { continue }
      found.add(neighbor)
      pending.push(neighbor)
    }
  }

  Scope { nodes: found.keys().sorted(), requirements: requirements.sorted() }
}

// Divides the requirements into groups that share no input.
pub fn Links.groups(self, program: Program) -> List<Scope> {
  var groups = List<Scope>(), done = Set<Size>()
  for at, requirement in program.requirements {
    if done.has(at) { continue }
    group = @scope_of(program, [requirement.node])
    done.extend(group.requirements)
    groups.push(group)
  }

  groups
}
