// Decides where each call goes, from the values that can reach it.
import ./flow { Node, Value }
import ../target { Dispatcher, Tag, Target }

// A call needs a check if something can reach it that isn't one of its targets.
pub data Plan { target: Target, needs_check: Bool }

// The calls have the same keys as the graph's.
pub data Plans { calls: Map<Node, Plan> = Map(), dispatchers: Set<Dispatcher> = Set() }

pub fn plan(graph: flow.Graph, solution: flow.Solution) -> Plans {
  var plans = Plans {}
  for node, call in graph.calls {
    arrivals = solution.values[node]
    tags = targets(arrivals, call.arguments.size, graph.functions)
    needs_check = tags.size < arrivals.size
    plans.calls[node] = Plan { target: choose(tags, edit plans.dispatchers), needs_check }
  }

  plans
}

// The functions that arrive and take this many arguments, in rising order.
fn targets(arrivals: Set<Value>, argument_count: Size, functions: [flow.Function]) -> List<Tag> {
  var tags = List<Tag>()
  for value in arrivals {
    if value is :function(tag) and functions[tag].parameters.size == argument_count {
      tags.push(tag)
    }
  }

  tags.sort()
  tags
}

fn choose(take tags: List<Tag>, edit dispatchers: Set<Dispatcher>) -> Target {
  if tags.is_empty() { return :nowhere }
  if tags.size == 1 { return :direct(tags[0]) }
  dispatcher = Dispatcher { cases: tags }
  dispatchers.add(dispatcher)
  :dispatcher(dispatchers.position(dispatcher) else panic("it was just added"))
}
