// Works out which values can reach each node of a flow graph. The graph grows as it goes: when a
// function reaches a call, its body's edges are added, and so are edges from the call's arguments
// and to the call's output. So a function that's never called sends nothing anywhere.
import ../target { Tag }

part claims/flow_proof

// A place that values can reach, such as a parameter.
pub type Node = Size

// All values that aren't functions are treated as one.
pub type Value = plain | function(Tag)

pub data Edge { from: Node, to: Node }
pub data Function { parameters: List<Node>, output: Node, edges: List<Edge> }
pub data Call { arguments: List<Node>, output: Node }

pub data Graph {
  node_count: Size = 0,
  seeds: List<(Node, Value)> = [],
  // The edges of the code that's outside every function.
  edges: List<Edge> = [],
  // By tag.
  functions: List<Function> = [],
  // By the node whose values are called.
  calls: Map<Node, Call> = Map(),
}

// The values are by node, and is_called is by tag.
pub data Solution { values: List<Set<Value>>, is_called: List<Bool> }

// Sends each value along each edge at most twice.
pub fn solve(graph: Graph) -> Solution {
  // Nothing is missed, and nothing is there that could have been left out.
  claim is_closed(graph, result)
  claim every other: Solution {
    if is_closed(graph, other) { is_subset(result.values, other.values) }
  }

  // The same goes for the functions that are marked as called.
  claim follows_bodies(graph, result)
  claim marks_only_called(graph, result.is_called)

  var network = Network {
    values: List.filled(graph.node_count, Set<Value>()),
    successors: List.filled(graph.node_count, Set<Node>()),
  }

  var is_called = List.filled(graph.functions.size, false)
  spec empty = network
  for at, (node, value) in graph.seeds {
    invariant grew(empty, network) and network.is_needed(graph)
    invariant every i in 0..at { holds(network.values, graph.seeds[i].0, graph.seeds[i].1) }

    network.add(node, value)
  }

  network.connect_all(graph.edges)

  while network.pending.pop() is some((node, value)) {
    invariant network.is_on_its_way() and network.is_needed(graph)
    invariant every seed in graph.seeds { holds(network.values, seed.0, seed.1) }
    invariant network.has_edges(graph.edges)
    invariant network.has_bodies(graph, is_called) and network.has_links(graph, is_called)
    invariant marks_only_called(graph, is_called)

    network.forward(node, value)
    :function(tag) = value else continue
    call = graph.calls.get(node) else continue
    function = graph.functions[tag]
    if function.parameters.size != call.arguments.size { continue }
    network.link(call, function)
    if not is_called[tag] {
      is_called[tag] = true
      network.connect_all(function.edges)
    }
  }

  Solution { values: network.values, is_called }
}

// The edges that have been added so far, and the values that have come along them.
type Network {
  values: List<Set<Value>>,
  successors: List<Set<Node>>,
  // Values that have reached a node, and haven't been sent on from it yet.
  pending: List<(Node, Value)> = [],
}

fn Network.add(edit self, node: Node, value: Value) {
  claim grew_by_value(old self, self, node, value) and holds(@values, node, value)

  if @values[node].add(value) { @pending.push((node, value)) }
}

fn Network.forward(edit self, node: Node, value: Value) {
  claim grew_by_value(old self, self, node, value)
  claim every to: Node {
    if @has_edge(node, to) { holds(@values, to, value) }
  }

  successors = @successors[node].keys()
  for at, to in successors {
    invariant every i in 0..at { holds(@values, successors[i], value) }

    @add(to, value)
  }
}

fn Network.connect(edit self, from: Node, to: Node) {
  claim grew_by_edge(old self, self, from, to) and @has_edge(from, to)

  // Many bodies may have the same edge, and sending a large set along it each time would be slow.
  if not @successors[from].add(to) { return }
  spec connected = self
  arrived = @values[from].keys()
  for at, value in arrived {
    invariant grew_by_edge(connected, self, from, to)
      and identical(@successors, connected.successors)
    invariant every i in 0..at { holds(@values, to, arrived[i]) }

    @add(to, value)
  }
}

fn Network.connect_all(edit self, edges: [Edge]) {
  claim grew_by_edges(old self, self, edges) and @has_edges(edges)

  for edge in edges { @connect(edge.from, edge.to) }
}

fn Network.link(edit self, call: Call, function: Function) {
  require function.parameters.size == call.arguments.size
  claim grew_by_call(old self, self, call, function) and @has_link(call, function)

  for at, argument in call.arguments { @connect(argument, function.parameters[at]) }

  @connect(function.output, call.output)
}

// The claims of `solve` are written in terms of these definitions.

// Whether a solution has followed every value everywhere that the graph can take it.
pub spec fn is_closed(graph: Graph, solution: Solution) -> Bool {
  (every seed in graph.seeds { holds(solution.values, seed.0, seed.1) })
    and carries_all(solution.values, graph.edges)
    and every callee, call in graph.calls {
      every tag, function in graph.functions {
        if holds(solution.values, callee, :function(tag)) and fits(call, function) {
          solution.is_called.get(tag) == true and runs(solution.values, call, function)
        }
      }
    }
}

pub spec fn follows_bodies(graph: Graph, solution: Solution) -> Bool {
  every tag, function in graph.functions {
    if solution.is_called.get(tag) == true { carries_all(solution.values, function.edges) }
  }
}

spec fn marks_only_called(graph: Graph, is_called: [Bool]) -> Bool {
  every other: Solution {
    every tag, is_marked in is_called {
      if is_marked and is_closed(graph, other) { other.is_called.get(tag) == true }
    }
  }
}

spec fn runs(values: [Set<Value>], call: Call, function: Function) -> Bool {
  fits(call, function)
    and (every i, argument in call.arguments { carries(values, argument, function.parameters[i]) })
    and carries_all(values, function.edges)
    and carries(values, function.output, call.output)
}

pub spec fn fits(call: Call, function: Function) -> Bool {
  call.arguments.size == function.parameters.size
}

pub spec fn holds(values: [Set<Value>], node: Node, value: Value) -> Bool {
  node < values.size and values[node].has(value)
}

pub spec fn carries(values: [Set<Value>], from: Node, to: Node) -> Bool {
  every value: Value {
    if holds(values, from, value) { holds(values, to, value) }
  }
}

pub spec fn carries_all(values: [Set<Value>], edges: [Edge]) -> Bool {
  every edge in edges { carries(values, edge.from, edge.to) }
}

pub spec fn is_subset(small: [Set<Value>], large: [Set<Value>]) -> Bool {
  every node: Node {
    every value: Value {
      if holds(small, node, value) { holds(large, node, value) }
    }
  }
}
