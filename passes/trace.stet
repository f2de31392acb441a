// The second pass. It describes a program as a flow graph.
//
// An expression whose values are exactly another's shares that one's node. That loses nothing, and
// it means that a thousand calls of what's in one store are analyzed once.
import ./flow { Edge, Node }
import ./resolve { Expr }
import ../source { Invalid, Route }
import ../target { Tag, VariableId }

// The graph, and the node for each part of the program.
pub data Traced {
  graph: flow.Graph = flow.Graph {},
  variables: Map<VariableId, Node> = Map(),
  // Each is a key of the graph's calls.
  sites: Map<resolve.Site, Node> = Map(),
  stores: Map<Text, Node> = Map(),
  // The value of the whole program.
  output: Node = 0,
  // The nodes that stand for a variable, a store or an expression, and so need a type.
  places: List<Node> = [],
}

pub fn trace<P: Owned>(program: resolve.Program<P>, routes: fn(P, Size) -> List<Route>) -> Traced
    fails Invalid {
  var tracer = Tracer {}
  _ = tracer.seeded(:plain)
  for tag in 0..program.functions.size { _ = tracer.seeded(:function(tag)) }
  tracer.traced.output = tracer.expression(program.main, routes)
  tracer.traced.graph.edges = replace(edit tracer.edges, [])

  // A literal comes after those around it, so the variables that it captures already have nodes.
  for function in program.functions {
    tracer.inside = function.origin.label
    parameters = function.parameters.map(parameter => tracer.new_parameter(parameter))
    body = function.body else panic("a resolved function has a body")
    output = tracer.expression(body, routes)
    edges = replace(edit tracer.edges, [])
    tracer.traced.graph.functions.push(flow.Function { parameters, output, edges })
  }

  tracer.traced
}

// The first nodes hold one value each, and no edge leads to them.
const plain_node: Node = 0

fn literal_node(tag: Tag) -> Node { tag + 1 }

type Tracer {
  traced: Traced = Traced {},
  // The edges and the label of the body that's being traced.
  edges: List<Edge> = [],
  inside: Text? = none,
  // The call that's shared by all sites with this callee and this many arguments.
  shared_calls: Map<(Node, Size), Node> = Map(),
}

fn Tracer.expression<P: Owned>(
  edit self,
  expr: Expr<P>,
  routes: fn(P, Size) -> List<Route>,
) -> Node {
  match expr {
    :variable(variable) => @traced.variables[variable]
    :primitive(primitive, arguments) => {
      nodes = arguments.map(argument => @expression(argument, routes))
      @primitive(routes(primitive, arguments.size), nodes)
    }
    :function(tag) => literal_node(tag)
    :call(site, callee, arguments) => {
      called = @expression(callee, routes)
      @call(site, called, arguments.map(argument => @expression(argument, routes)))
    }
    :branch(condition, yes, no) => {
      _ = @expression(condition, routes)
      @join(@expression(yes, routes), @expression(no, routes))
    }
    :block(statements, last) => {
      for statement in statements {
        match statement {
          :bind(variable, value) => @traced.variables[variable] = @expression(value, routes)
          :run(effect) => _ = @expression(effect, routes)
        }
      }

      @expression(last, routes)
    }
  }
}

fn Tracer.primitive(edit self, routes: [Route], arguments: [Node]) -> Node {
  var output = plain_node
  for route in routes {
    from = match route.from {
      :argument(at) => arguments.get(at)
        else fail Invalid { problem: :missing_argument(at), inside: @inside }
      :store(name) => @store(name)
    }

    match route.to {
      // A store holds plain data too, so it can stand for both.
      :returned if output == plain_node and route.from is :store(_) => output = from
      :returned => output = @join(output, from)
      :store(name) => @add_edge(from, @store(name))
    }
  }

  output
}

// The call has nodes of its own for its callee and its arguments, so that a site in a function that
// never runs adds nothing to it.
fn Tracer.call(edit self, site: resolve.Site, callee: Node, arguments: [Node]) -> Node {
  key = (callee, Size(arguments.size))
  if not @shared_calls.has(key) {
    node = @new_place()

    // The arguments of different sites only meet in a parameter, and there may be none.
    call = flow.Call { arguments: arguments.map(_ => @new_node()), output: @new_place() }
    @traced.graph.calls[node] = call
    @shared_calls[key] = node
  }

  shared = @shared_calls[key]
  @traced.sites[site] = shared
  @add_edge(callee, shared)
  for i, argument in arguments {
    @add_edge(argument, @traced.graph.calls[shared].arguments[i])
  }

  @traced.graph.calls[shared].output
}

fn Tracer.join(edit self, a: Node, b: Node) -> Node {
  if a == b { return a }
  joined = @new_place()
  @add_edge(a, joined)
  @add_edge(b, joined)
  joined
}

// Any store may hold plain data, which primitives can put there without a route.
fn Tracer.store(edit self, name: Str) -> Node {
  if not @traced.stores.has(name) { @traced.stores[name] = @seeded(:plain) }
  @traced.stores[name]
}

fn Tracer.new_parameter(edit self, variable: VariableId) -> Node {
  node = @new_place()
  @traced.variables[variable] = node
  node
}

fn Tracer.seeded(edit self, value: flow.Value) -> Node {
  node = @new_place()
  @traced.graph.seeds.push((node, value))
  node
}

fn Tracer.new_place(edit self) -> Node {
  node = @new_node()
  @traced.places.push(node)
  node
}

fn Tracer.new_node(edit self) -> Node {
  @traced.graph.node_count += 1
  @traced.graph.node_count - 1
}

fn Tracer.add_edge(edit self, from: Node, to: Node) { @edges.push(Edge { from, to }) }
