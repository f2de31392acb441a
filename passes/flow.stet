// Works out which values can reach each node of a flow graph. The graph grows as it goes: when a
// function reaches a call, its body's edges are added, and so are edges from the call's arguments
// and to the call's output. So a function that's never called sends nothing anywhere.
import ../target { Tag }

// A place that values can reach, such as a parameter.
pub type Node = Size

// All values that aren't functions are treated as one.
pub type Value = plain | function(Tag)

pub data Edge { from: Node, to: Node }
pub data Function { parameters: List<Node>, output: Node, edges: List<Edge> }
pub data Call { arguments: List<Node>, output: Node }

pub data Graph {
  node_count: Size = 0,
  seeds: List<(Node, Value)> = [],
  // The edges of the code that's outside every function.
  edges: List<Edge> = [],
  // By tag.
  functions: List<Function> = [],
  // By the node whose values are called.
  calls: Map<Node, Call> = Map(),
}

// The values are by node, and is_called is by tag.
pub data Solution { values: List<Set<Value>>, is_called: List<Bool> }

// Sends each value along each edge at most twice.
pub fn solve(graph: Graph) -> Solution {
  var network = Network {
    values: List.filled(graph.node_count, Set<Value>()),
    successors: List.filled(graph.node_count, Set<Node>()),
  }

  var is_called = List.filled(graph.functions.size, false)
  for (node, value) in graph.seeds { network.add(node, value) }
  network.connect_all(graph.edges)

  while network.pending.pop() is some((node, value)) {
    network.forward(node, value)
    :function(tag) = value else continue
    call = graph.calls.get(node) else continue
    function = graph.functions[tag]
    if function.parameters.size != call.arguments.size { continue }
    network.link(call, function)
    if not is_called[tag] {
      is_called[tag] = true
      network.connect_all(function.edges)
    }
  }

  Solution { values: network.values, is_called }
}

// The edges that have been added so far, and the values that have come along them.
type Network {
  values: List<Set<Value>>,
  successors: List<Set<Node>>,
  // Values that have reached a node, and haven't been sent on from it yet.
  pending: List<(Node, Value)> = [],
}

fn Network.add(edit self, node: Node, value: Value) {
  if @values[node].add(value) { @pending.push((node, value)) }
}

fn Network.forward(edit self, node: Node, value: Value) {
  for i in 0..@successors[node].size { @add(@successors[node].key_at(i), value) }
}

fn Network.connect(edit self, from: Node, to: Node) {
  // Many bodies may have the same edge, and sending a large set along it each time would be slow.
  if not @successors[from].add(to) { return }
  for value in @values[from].keys() { @add(to, value) }
}

fn Network.connect_all(edit self, edges: [Edge]) {
  for edge in edges { @connect(edge.from, edge.to) }
}

fn Network.link(edit self, call: Call, function: Function) {
  for i, argument in call.arguments { @connect(argument, function.parameters[i]) }
  @connect(function.output, call.output)
}
