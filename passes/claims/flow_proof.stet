// What's true of the network while `solve` is at work.
part of flow

spec fn Network.has_edge(self, from: Node, to: Node) -> Bool {
  from < @successors.size and @successors[from].has(to)
}

spec fn Network.has_edges(self, edges: [Edge]) -> Bool {
  every edge in edges { @has_edge(edge.from, edge.to) }
}

spec fn Network.has_link(self, call: Call, function: Function) -> Bool {
  fits(call, function)
    and (every i, argument in call.arguments { @has_edge(argument, function.parameters[i]) })
    and @has_edge(function.output, call.output)
}

// Whether each value at the start of an edge has gone along it, or is waiting to.
spec fn Network.is_served(self, from: Node, to: Node) -> Bool {
  every value: Value {
    if holds(@values, from, value) { holds(@values, to, value) or @pending.has((from, value)) }
  }
}

spec fn Network.is_on_its_way(self) -> Bool {
  every from: Node {
    every to: Node {
      if @has_edge(from, to) { @is_served(from, to) }
    }
  }
}

// Nothing was lost, each new value is pending, and each new edge is served.
spec fn grew(before: Network, after: Network) -> Bool {
  (every node: Node {
    every value: Value {
      (if holds(before.values, node, value) { holds(after.values, node, value) })
        and (if before.pending.has((node, value)) { after.pending.has((node, value)) })
        and if holds(after.values, node, value) {
          holds(before.values, node, value) or after.pending.has((node, value))
        }
    }
  })
    and every from: Node {
      every to: Node {
        if before.has_edge(from, to) {
          after.has_edge(from, to)
        } else if after.has_edge(from, to) {
          after.is_served(from, to)
        }
      }
    }
}

spec fn Network.has_bodies(self, graph: Graph, is_called: [Bool]) -> Bool {
  every tag, function in graph.functions {
    if is_called.get(tag) == true { @has_edges(function.edges) }
  }
}

// Whether each function that has reached a call that it fits is linked to it, or is waiting to be.
spec fn Network.has_links(self, graph: Graph, is_called: [Bool]) -> Bool {
  every callee, call in graph.calls {
    every tag, function in graph.functions {
      if holds(@values, callee, :function(tag)) and fits(call, function) {
        @pending.has((callee, :function(tag)))
          or (is_called.get(tag) == true and @has_link(call, function))
      }
    }
  }
}

// Whether `other` has all that's been found so far, and all that the edges so far could add to it.
spec fn Network.is_within(self, other: Solution) -> Bool {
  is_subset(@values, other.values)
    and (every entry in @pending { holds(other.values, entry.0, entry.1) })
    and every from: Node {
      every to: Node {
        if @has_edge(from, to) { carries(other.values, from, to) }
      }
    }
}

spec fn Network.is_needed(self, graph: Graph) -> Bool {
  every other: Solution {
    if is_closed(graph, other) { @is_within(other) }
  }
}

// Each of these says that the network grew, and only by what follows from one cause.

spec fn grew_by_value(before: Network, after: Network, node: Node, value: Value) -> Bool {
  grew(before, after) and identical(after.successors, before.successors) and every other: Solution {
    if before.is_within(other) and holds(other.values, node, value) { after.is_within(other) }
  }
}

spec fn grew_by_edge(before: Network, after: Network, from: Node, to: Node) -> Bool {
  grew(before, after) and every other: Solution {
    if before.is_within(other) and carries(other.values, from, to) { after.is_within(other) }
  }
}

spec fn grew_by_edges(before: Network, after: Network, edges: [Edge]) -> Bool {
  grew(before, after) and every other: Solution {
    if before.is_within(other) and carries_all(other.values, edges) { after.is_within(other) }
  }
}

spec fn grew_by_call(before: Network, after: Network, call: Call, function: Function) -> Bool {
  grew(before, after) and every other: Solution {
    if before.is_within(other) and runs(other.values, call, function) { after.is_within(other) }
  }
}
