import random

test "a function's edges count only once it reaches a call that it fits" {
  var graph = Graph {
    node_count: 6,
    seeds: [(0, :function(0)), (0, :function(1)), (1, :plain)],
    functions: [
      Function { parameters: [2], output: 3, edges: [Edge { from: 2, to: 3 }] },
      Function { parameters: [], output: 0, edges: [Edge { from: 1, to: 5 }] },
    ],
  }

  graph.calls[0] = Call { arguments: [1], output: 4 }
  solution = solve(graph)
  expect solution.is_called == [true, false]
  expect solution.values[4].keys() == [:plain] and solution.values[5].is_empty()
}

// Applies every rule to everything, until a whole round changes nothing.
fn solve_slowly(graph: Graph) -> Solution {
  var solution = Solution {
    values: List.filled(graph.node_count, Set<Value>()),
    is_called: List.filled(graph.functions.size, false),
  }

  for (node, value) in graph.seeds { solution.values[node].add(value) }
  loop {
    before = copy solution
    var edges = copy graph.edges
    for callee, call in graph.calls {
      for tag, function in graph.functions {
        if before.values[callee].has(:function(tag))
            and call.arguments.size == function.parameters.size {
          solution.is_called[tag] = true
          edges.extend(function.edges)
          edges.push(Edge { from: function.output, to: call.output })
          for i, to in function.parameters { edges.push(Edge { from: call.arguments[i], to }) }
        }
      }
    }

    for edge in edges { solution.values[edge.to].add_all(before.values[edge.from]) }
    if solution == before { return solution }
  }
}

fn random_graph(edit rng: random.Rng) -> Graph {
  size = rng.between(1, 24)
  var graph = Graph { node_count: size, seeds: [(rng.below(size), :plain)] }
  graph.edges = random_edges(edit rng, size, rng.below(size))
  for tag in 0..rng.below(8) {
    graph.seeds.push((rng.below(size), :function(tag)))
    graph.functions.push(Function {
      parameters: List.filled_by(rng.below(3), _ => rng.below(size)),
      output: rng.below(size),
      edges: random_edges(edit rng, size, rng.below(4)),
    })
  }

  for _ in 0..rng.below(size) {
    arguments: List<Node> = List.filled_by(rng.below(3), _ => rng.below(size))
    call = Call { arguments, output: rng.below(size) }
    graph.calls.put(rng.below(size), call)
  }

  graph
}

fn random_edges(edit rng: random.Rng, node_count: Size, count: Size) -> List<Edge> {
  List.filled_by(count, _ => Edge { from: rng.below(node_count), to: rng.below(node_count) })
}

test "the worklist finds just what applying every rule repeatedly does" (seed: u64) {
  var rng = random.new(seed)
  for _ in 0..10 {
    graph = random_graph(edit rng)
    expect solve(graph) == solve_slowly(graph)
  }
}
