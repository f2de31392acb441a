// Decides where each call goes, from the values that can reach it.
import ./flow { Node, Value }
import ../target { Dispatcher, Tag, Target }

// A call needs a check if something can reach it that isn't one of its targets.
pub data Plan { target: Target, needs_check: Bool }

// The calls have the same keys as the graph's.
pub data Plans { calls: Map<Node, Plan> = Map(), dispatchers: Set<Dispatcher> = Set() }

pub fn plan(graph: flow.Graph, solution: flow.Solution) -> Plans {
  claim is_complete(result, graph, solution)

  var plans = Plans {}
  for node, call in graph.calls {
    invariant every done, _ in graph.calls {
      _rest.has(done) or is_planned(plans, graph, solution, done)
    }

    invariant every done, _ in plans.calls { graph.calls.has(done) }

    arrivals = solution.values[node]
    tags = targets(arrivals, call, graph.functions)
    needs_check = arrivals.any(value => as_target(value, call, graph.functions) is none)
    plans.calls[node] = Plan { target: choose(tags, edit plans.dispatchers), needs_check }
  }

  plans
}

// In rising order.
fn targets(arrivals: Set<Value>, call: flow.Call, functions: [flow.Function]) -> List<Tag> {
  claim every tag: Tag { result.has(tag) == can_run(arrivals, call, functions, tag) }
  claim every i in 1..result.size { result[i - 1] < result[i] }

  var tags = List<Tag>()
  for value in arrivals {
    invariant every tag: Tag {
      tags.has(tag) == (can_run(arrivals, call, functions, tag) and not _rest.has(:function(tag)))
    }

    invariant every tag: Tag { tags.count_of(tag) <= 1 }

    if as_target(value, call, functions) is some(tag) { tags.push(tag) }
  }

  tags.sort()
  tags
}

fn as_target(value: Value, call: flow.Call, functions: [flow.Function]) -> Tag? {
  :function(tag) = value else return none
  if functions[tag].parameters.size == call.arguments.size { tag } else { none }
}

fn choose(tags: [Tag], edit dispatchers: Set<Dispatcher>) -> Target {
  claim cases(result, dispatchers) == tags
  claim if result is :dispatcher(id) { id < dispatchers.size and tags.size >= 2 }
  claim (old dispatchers).keys().is_prefix_of(dispatchers.keys())

  if tags.is_empty() { return :nowhere }
  if tags.size == 1 { return :direct(tags[0]) }
  dispatcher = Dispatcher { cases: tags }
  dispatchers.add(dispatcher)
  :dispatcher(dispatchers.position(dispatcher) else panic("it was just added"))
}

// The claims above are written in terms of these definitions.

// Whether there's a right plan for each call, and no plan for anything else.
pub spec fn is_complete(plans: Plans, graph: flow.Graph, solution: flow.Solution) -> Bool {
  (every node, _ in graph.calls { is_planned(plans, graph, solution, node) })
    and every node, _ in plans.calls { graph.calls.has(node) }
}

spec fn is_planned(plans: Plans, graph: flow.Graph, solution: flow.Solution, node: Node) -> Bool {
  chosen = plans.calls.get(node) else return false
  call = graph.calls.get(node) else return false
  arrivals = solution.values.get(node) else return false
  tags = cases(chosen.target, plans.dispatchers)

  // The call covers each function that arrives and fits, and no other.
  (every tag: Tag {
    tags.has(tag) == can_run(arrivals, call, graph.functions, tag)
  })
    // It has a dispatcher only if there are two different ones to choose from.
    and (if chosen.target is :dispatcher(_) {
      tags.size >= 2 and every i in 1..tags.size { tags[i - 1] < tags[i] }
    })
    // It's checked just when something else can arrive.
    and chosen.needs_check
      == any value in arrivals { not (value is :function(tag) and tags.has(tag)) }
}

spec fn can_run(
  arrivals: Set<Value>,
  call: flow.Call,
  functions: [flow.Function],
  tag: Tag,
) -> Bool {
  arrivals.has(:function(tag)) and tag < functions.size and flow.fits(call, functions[tag])
}

spec fn cases(target: Target, dispatchers: Set<Dispatcher>) -> [Tag] {
  match target {
    :direct(tag) => [tag]
    :dispatcher(id) => if id < dispatchers.size { dispatchers.keys()[id].cases } else { [] }
    :nowhere => []
  }
}
