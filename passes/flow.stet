// Works out which values can reach each node of a flow graph. The graph grows as it goes: when a
// function reaches a call, its body's edges are added, and so are edges from the call's arguments
// and to the call's output. So a function that's never called sends nothing anywhere.
import ../target { Tag }

// A place that values can reach, such as a parameter.
pub type Node = Size

// All values that aren't functions are treated as one.
pub type Value = plain | function(Tag)

pub data Edge { from: Node, to: Node }
pub data Function { parameters: List<Node>, output: Node, edges: List<Edge> }
pub data Call { arguments: List<Node>, output: Node }

pub data Graph {
  node_count: Size = 0,
  seeds: List<(Node, Value)> = [],
  // The edges of the code that's outside every function.
  edges: List<Edge> = [],
  // By tag.
  functions: List<Function> = [],
  // By the node whose values are called.
  calls: Map<Node, Call> = Map(),
}

// The values are by node, and is_called is by tag.
pub data Solution { values: List<Set<Value>>, is_called: List<Bool> }

// Sends each value along each edge at most twice.
pub fn solve(graph: Graph) -> Solution {
  claim is_closed(graph, result)

  var network = Network {
    values: List.filled(graph.node_count, Set<Value>()),
    successors: List.filled(graph.node_count, Set<Node>()),
  }

  var is_called = List.filled(graph.functions.size, false)
  for (node, value) in graph.seeds { network.add(node, value) }
  network.connect_all(graph.edges)

  while network.pending.pop() is some((node, value)) {
    invariant is_called.size == graph.functions.size
    invariant network.is_on_its_way()
    invariant every seed in graph.seeds { holds(network.values, seed.0, seed.1) }
    invariant network.has_edges(graph.edges)
    invariant every tag, function in graph.functions {
      if is_called[tag] { network.has_edges(function.edges) }
    }

    invariant every callee, call in graph.calls {
      every tag, function in graph.functions {
        if holds(network.values, callee, :function(tag)) and fits(call, function) {
          network.pending.has((callee, :function(tag)))
            or (is_called[tag] and network.has_link(call, function))
        }
      }
    }

    network.forward(node, value)
    :function(tag) = value else continue
    call = graph.calls.get(node) else continue
    function = graph.functions[tag]
    if function.parameters.size != call.arguments.size { continue }
    network.link(call, function)
    if not is_called[tag] {
      is_called[tag] = true
      network.connect_all(function.edges)
    }
  }

  Solution { values: network.values, is_called }
}

// The edges that have been added so far, and the values that have come along them.
type Network {
  values: List<Set<Value>>,
  successors: List<Set<Node>>,
  // Values that have reached a node, and haven't been sent on from it yet.
  pending: List<(Node, Value)> = [],
}

fn Network.add(edit self, node: Node, value: Value) {
  claim grew(old self, self) and holds(@values, node, value)
  claim identical(@successors, old @successors)

  if @values[node].add(value) { @pending.push((node, value)) }
}

fn Network.forward(edit self, node: Node, value: Value) {
  claim grew(old self, self) and identical(@successors, old @successors)
  claim every to: Node {
    if @has_edge(node, to) { holds(@values, to, value) }
  }

  successors = @successors[node].keys()
  for at, to in successors {
    invariant grew(old self, self) and identical(@successors, old @successors)
    invariant every i in 0..at { holds(@values, successors[i], value) }

    @add(to, value)
  }
}

fn Network.connect(edit self, from: Node, to: Node) {
  claim grew(old self, self) and @has_edge(from, to)

  // Many bodies may have the same edge, and sending a large set along it each time would be slow.
  if not @successors[from].add(to) { return }
  spec connected = self
  arrived = @values[from].keys()
  for at, value in arrived {
    invariant grew(connected, self) and identical(@successors, connected.successors)
    invariant every i in 0..at { holds(@values, to, arrived[i]) }

    @add(to, value)
  }
}

fn Network.connect_all(edit self, edges: [Edge]) {
  claim grew(old self, self) and @has_edges(edges)

  for at, edge in edges {
    invariant grew(old self, self) and @has_edges(edges[..at])

    @connect(edge.from, edge.to)
  }
}

fn Network.link(edit self, call: Call, function: Function) {
  require function.parameters.size == call.arguments.size
  claim grew(old self, self) and @has_link(call, function)

  for at, argument in call.arguments {
    invariant grew(old self, self)
    invariant every i in 0..at { @has_edge(call.arguments[i], function.parameters[i]) }

    @connect(argument, function.parameters[at])
  }

  @connect(function.output, call.output)
}

// The claims above are written in terms of these definitions.

// Whether a solution has followed every value everywhere that the graph can take it.
pub spec fn is_closed(graph: Graph, solution: Solution) -> Bool {
  (every seed in graph.seeds { holds(solution.values, seed.0, seed.1) })
    and (every edge in graph.edges { carries(solution.values, edge.from, edge.to) })
    and every callee, call in graph.calls {
      every tag, function in graph.functions {
        if holds(solution.values, callee, :function(tag)) and fits(call, function) {
          solution.is_called.get(tag) == true and runs(solution.values, call, function)
        }
      }
    }
}

spec fn runs(values: [Set<Value>], call: Call, function: Function) -> Bool {
  fits(call, function)
    and (every i, argument in call.arguments { carries(values, argument, function.parameters[i]) })
    and (every edge in function.edges { carries(values, edge.from, edge.to) })
    and carries(values, function.output, call.output)
}

pub spec fn fits(call: Call, function: Function) -> Bool {
  call.arguments.size == function.parameters.size
}

pub spec fn holds(values: [Set<Value>], node: Node, value: Value) -> Bool {
  node < values.size and values[node].has(value)
}

spec fn carries(values: [Set<Value>], from: Node, to: Node) -> Bool {
  every value: Value {
    if holds(values, from, value) { holds(values, to, value) }
  }
}

spec fn Network.has_edge(self, from: Node, to: Node) -> Bool {
  from < @successors.size and @successors[from].has(to)
}

spec fn Network.has_edges(self, edges: [Edge]) -> Bool {
  every edge in edges { @has_edge(edge.from, edge.to) }
}

spec fn Network.has_link(self, call: Call, function: Function) -> Bool {
  fits(call, function)
    and (every i, argument in call.arguments { @has_edge(argument, function.parameters[i]) })
    and @has_edge(function.output, call.output)
}

// Whether each value at the start of an edge has gone along it, or is waiting to.
spec fn Network.is_served(self, from: Node, to: Node) -> Bool {
  every value: Value {
    if holds(@values, from, value) { holds(@values, to, value) or @pending.has((from, value)) }
  }
}

spec fn Network.is_on_its_way(self) -> Bool {
  every from: Node {
    every to: Node {
      if @has_edge(from, to) { @is_served(from, to) }
    }
  }
}

// Nothing was lost, each new value is pending, and each new edge is served.
spec fn grew(before: Network, after: Network) -> Bool {
  (every node: Node {
    every value: Value {
      (if holds(before.values, node, value) { holds(after.values, node, value) })
        and (if before.pending.has((node, value)) { after.pending.has((node, value)) })
        and if holds(after.values, node, value) {
          holds(before.values, node, value) or after.pending.has((node, value))
        }
    }
  })
    and every from: Node {
      every to: Node {
        if before.has_edge(from, to) {
          after.has_edge(from, to)
        } else if after.has_edge(from, to) {
          after.is_served(from, to)
        }
      }
    }
}
