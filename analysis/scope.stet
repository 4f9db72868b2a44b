// Finds a value's scope, which has the requirements that bear on it: those that share an input with
// it, those that share one with them, and so on. The others can be met whatever its inputs are. So
// requirements that share an input have one scope, and are met together. A section is wider, and is
// in sections.stet.
//
// That a scope misses no requirement isn't proved. Missing one can only leave a question open, or
// an input out of an example that's run before it's reported.

import ../formulas/program { NodeId, Program }
import ./fixed { needed_sources, varying }

// The part of a program that one question is about.
pub data Scope {
  nodes: List<NodeId>,       // in order, and with all that they need
  requirements: List<Size>,  // positions in the program's requirements, in order
}

// Returns how many of the scope's nodes read each node.
pub fn Scope.readers(self, program: Program) -> Map<NodeId, Int> {
  var readers = Map<NodeId, Int>()
  for node in @nodes {
    for source in program.nodes[node].sources() { readers.increment(source) }
  }

  readers
}

// The way up from a node to the requirements that depend on it.
pub type Links {
  readers: Map<NodeId, List<NodeId>>,  // only among the nodes that a requirement depends on
  positions: Map<NodeId, Size>,        // of the requirement whose condition each node is
}

pub fn Links.of(program: Program) -> Links {
  var links = Links { readers: Map(), positions: Map() }
  for at, requirement in program.requirements { links.positions[requirement.node] = at }
  for id in reverse 0..program.nodes.size {
    if not links.positions.has(id) and not links.readers.has(id) { continue }
    for source in varying(program, program.nodes[id].sources()) {
      links.readers.get_or_insert(source, []).push(id)
    }
  }

  links
}

// Goes from each node to its sources, and to the parts of requirements that read it.
pub fn Links.scope_of(self, program: Program, nodes: [NodeId]) -> Scope {
  claim every id in nodes { result.nodes.has(id) }

  var found = Set.of(nodes), pending = copy nodes, requirements = List<Size>()
  while pending.pop() is some(id) {
    invariant every start in nodes { found.has(start) }

    if @positions.get(id) is some(at) { requirements.push(at) }
    var neighbors = needed_sources(program, id)
    if @readers.get(id) is some(readers) { neighbors.extend(readers) }
    for neighbor in neighbors {
      invariant every start in nodes { found.has(start) }

      if found.has(neighbor) { continue }
      found.add(neighbor)
      pending.push(neighbor)
    }
  }

  Scope { nodes: found.keys().sorted(), requirements: requirements.sorted() }
}

// Returns the scopes of all the requirements. Those that share an input have the same one, which is
// only listed once.
pub fn Links.requirement_scopes(self, program: Program) -> List<Scope> {
  var scopes = List<Scope>(), done = Set<Size>()
  for at, requirement in program.requirements {
    if done.has(at) { continue }
    scope = @scope_of(program, [requirement.node])
    done.extend(scope.requirements)
    scopes.push(scope)
  }

  scopes
}
