// Describes a program as a flow graph.
//
// An expression whose values are exactly another's shares that one's node, and so do choices among
// the same things. That loses nothing, and it means that a thousand calls of what's in one store
// are analyzed once.
import ./capture
import ./flow { Edge, Node, Value }
import ./found { Found }
import ./resolve { Expr, Site }
import ../source { Invalid, Route }
import ../target { Tag, VariableId }

part claims/trace_proof

// The graph, and the node for each part of the program.
pub data Traced {
  graph: flow.Graph = flow.Graph {},
  variables: Map<VariableId, Node> = Map(),
  // Each is a key of the graph's calls.
  sites: Map<Site, Node> = Map(),
  stores: Map<Text, Node> = Map(),
  // The value of the whole program.
  output: Node = 0,
  // The nodes that stand for a variable, a store or an expression, and so need a type.
  places: List<Node> = [],
}

pub fn trace<P: Owned>(program: capture.Program<P>, routes: fn(P, Size) -> List<Route>) -> Traced
    fails Invalid {
  // Any solution that misses nothing in the graph misses nothing in the program.
  claim every found: Found {
    if succeeds and identical(found.traced, result) and found.is_solved() {
      found.follows_program(program, routes)
    }
  }

  claim if succeeds { result.lists_places() }

  var tracer = Tracer.new(program.functions.size)
  tracer.main(program.main, routes)

  // A literal comes after those around it, so the variables that it captures already have nodes.
  for tag, function in program.functions {
    invariant tracer.is_valid()
      and tracer.traced.lists_outputs()
      and tracer.traced.graph.functions.size == tag
    invariant every found: Found {
      if continues(found, tracer.traced) {
        found.gives(program.main, tracer.traced.output, routes) and every done in 0..tag {
          found.follows_function(done, program.functions[done], routes)
        }
      }
    }

    tracer.function(function, routes)
  }

  tracer.traced
}

// Whether each node that the result will give a variant to is a place, and so is each callee and
// each call's output.
pub spec fn Traced.lists_places(self) -> Bool {
  @lists_outputs()
    and (every _, node in @variables { @places.has(node) })
    and (every _, node in @stores { @places.has(node) })
    and every node, call in @graph.calls { @places.has(node) and @places.has(call.output) }
}

spec fn Traced.lists_outputs(self) -> Bool {
  @places.has(@output) and every function in @graph.functions { @places.has(function.output) }
}

// The first nodes hold one value each, and no edge leads to them. This one has plain data, and the
// literals' follow it.
const plain_node: Node = 0

type Tracer {
  traced: Traced = Traced {},
  // By tag.
  literals: List<Node> = [],
  // The edges and the label of the body that's being traced.
  edges: List<Edge> = [],
  inside: Text? = none,
  // The call that's shared by all sites with this callee and this many arguments.
  shared_calls: Map<(Node, Size), Node> = Map(),
  // The node that's shared by all choices among these nodes, which are in rising order.
  shared_joins: Map<List<Node>, Node> = Map(),
}

fn Tracer.new(function_count: Size) -> Tracer {
  claim result.is_valid() and result.traced.graph.functions.is_empty()

  var tracer = Tracer {}
  _ = tracer.seeded(:plain)
  for tag in 0..function_count { tracer.literals.push(tracer.seeded(:function(tag))) }

  tracer
}

fn Tracer.main<P: Owned>(edit self, main: Expr<P>, routes: fn(P, Size) -> List<Route>) {
  spec is_ready = (old self).is_valid() and (old @traced).graph.functions.is_empty()

  claim if is_ready and succeeds {
    @is_valid() and @traced.lists_outputs() and @traced.graph.functions.is_empty()
  }

  claim every found: Found {
    if is_ready and succeeds and continues(found, @traced) {
      found.gives(main, @traced.output, routes)
    }
  }

  output = @expression(main, routes)
  spec traced = self
  @traced.output = output
  @traced.graph.edges.append(replace(edit @edges, []))
  prove every found: Found {
    if is_ready and continues(found, @traced) { traced.leads_to(found) }
  }
}

fn Tracer.function<P: Owned>(
  edit self,
  function: capture.Function<P>,
  routes: fn(P, Size) -> List<Route>,
) {
  spec tag = old @traced.graph.functions.size
  spec is_ready = (old self).is_valid() and (old @traced).lists_outputs()

  claim if is_ready and succeeds {
    @is_valid()
      and @traced.lists_outputs()
      and @traced.graph.functions.size == tag + 1
      and @traced.output == old @traced.output
  }

  claim every found: Found {
    if is_ready and succeeds and continues(found, @traced) {
      continues(found, old @traced) and found.follows_function(tag, function, routes)
    }
  }

  @inside = function.origin.label
  parameters = @new_parameters(function.parameters)
  output = @expression(function.body, routes)
  edges = replace(edit @edges, [])
  @traced.graph.functions.push(flow.Function { parameters, output, edges })
}

fn Tracer.expression<P: Owned>(
  edit self,
  expr: Expr<P>,
  routes: fn(P, Size) -> List<Route>,
) -> Node {
  spec is_ready = (old self).is_valid()

  claim if is_ready and succeeds { grew(old self, self) and @traced.places.has(result) }
  claim if is_ready and succeeds { @has_traced(expr, result, routes) }

  var sources = List<Node>()
  @gather(expr, edit sources, routes)
  @join(sources)
}

// Traces an expression, and adds the nodes that its values come from. A part of a choice gets no
// node of its own, or a choice among n functions would keep n²/2 values.
fn Tracer.gather<P: Owned>(
  edit self,
  expr: Expr<P>,
  edit sources: List<Node>,
  routes: fn(P, Size) -> List<Route>,
) {
  spec is_ready = (old self).is_valid() and (old self).are_places(old sources)

  claim if is_ready and succeeds { grew(old self, self) and @has_added(old sources, sources) }
  claim if is_ready and succeeds { @has_gathered(expr, sources, routes) }

  match expr {
    :variable(variable) => sources.push(@traced.variables[variable])
    :primitive(primitive, arguments) => {
      nodes = @expressions(arguments, routes)
      @primitive(routes(primitive, arguments.size), nodes, edit sources)
    }
    :function(tag) => sources.push(@literals[tag])
    :call(site, callee, arguments) => {
      called = @expression(callee, routes)
      sources.push(@call(site, called, @expressions(arguments, routes)))
    }
    :branch(condition, yes, no) => {
      _ = @expression(condition, routes)
      @gather(yes, edit sources, routes)
      @gather(no, edit sources, routes)
    }
    :block(statements, last) => {
      @statements(statements, routes)
      @gather(last, edit sources, routes)
    }
  }
}

fn Tracer.expressions<P: Owned>(
  edit self,
  exprs: [Expr<P>],
  routes: fn(P, Size) -> List<Route>,
) -> List<Node> {
  spec is_ready = (old self).is_valid()

  claim if is_ready and succeeds { grew(old self, self) and result.size == exprs.size }
  claim if is_ready and succeeds { @are_places(result) }
  claim if is_ready and succeeds {
    every i, node in result { @has_traced(exprs[i], node, routes) }
  }

  var nodes = List<Node>()
  for at, expr in exprs {
    invariant if is_ready { grew(old self, self) and nodes.size == at }

    nodes.push(@expression(expr, routes))
  }

  nodes
}

fn Tracer.statements<P: Owned>(
  edit self,
  statements: [resolve.Statement<P>],
  routes: fn(P, Size) -> List<Route>,
) {
  spec is_ready = (old self).is_valid()

  claim if is_ready and succeeds { grew(old self, self) }
  claim if is_ready and succeeds { @has_run(statements, routes) }

  for at, statement in statements {
    invariant if is_ready { grew(old self, self) }
    invariant if is_ready { @has_run(statements[..at], routes) }

    match statement {
      :bind(variable, value) => @bind(variable, @expression(value, routes))
      :run(effect) => _ = @expression(effect, routes)
    }
  }
}

fn Tracer.primitive(edit self, routes: [Route], arguments: [Node], edit sources: List<Node>) {
  spec is_ready = (old self).is_valid()
    and (old self).are_places(arguments)
    and (old self).are_places(old sources)

  claim if is_ready and succeeds { grew(old self, self) and @has_added(old sources, sources) }
  claim if is_ready and succeeds { @takes_routes(routes, arguments, sources) }

  sources.push(plain_node)
  for at, route in routes {
    invariant if is_ready { grew(old self, self) and @has_added(old sources, sources) }
    invariant if is_ready { @takes_routes(routes[..at], arguments, sources) }

    @route(route, arguments, edit sources)
  }
}

fn Tracer.route(edit self, route: Route, arguments: [Node], edit sources: List<Node>) {
  spec is_ready = (old self).is_valid()
    and (old self).are_places(arguments)
    and (old self).are_places(old sources)

  claim if is_ready and succeeds { grew(old self, self) and @has_added(old sources, sources) }
  claim every found: Found {
    if is_ready and succeeds and @leads_to(found) { takes_route(found, route, arguments, sources) }
  }

  from = match route.from {
    :argument(at) => arguments.get(at)
      else fail Invalid { problem: :missing_argument(at), inside: @inside }
    :store(name) => @store(name)
  }

  match route.to {
    :returned => sources.push(from)
    :store(name) => @add_edge(from, @store(name))
  }
}

fn Tracer.call(edit self, site: Site, callee: Node, arguments: [Node]) -> Node {
  spec is_ready = (old self).is_valid()

  claim if is_ready { grew(old self, self) and @traced.places.has(result) }
  claim every found: Found {
    if is_ready and @leads_to(found) { makes_call(found, site, callee, arguments, result) }
  }

  shared = @shared_call(callee, arguments.size)
  if @traced.sites.put(site, shared) is not none { panic("two calls have the same number") }
  @add_edge(callee, shared)
  for at, argument in arguments {
    invariant if is_ready { @has_call_edges(site, callee, arguments[..at]) }

    @add_edge(argument, @traced.graph.calls[shared].arguments[at])
  }

  // Without this step, the proof needs a much longer search.
  proof if is_ready { passes_through(self, site, callee, arguments) }
  @traced.graph.calls[shared].output
}

// The call has nodes of its own for its callee and its arguments, so that a site in a function that
// never runs adds nothing to it.
fn Tracer.shared_call(edit self, callee: Node, argument_count: Size) -> Node {
  spec is_ready = (old self).is_valid()

  claim if is_ready { grew(old self, self) }
  claim if is_ready {
    @traced.graph.calls.get(result) is some(call) and call.arguments.size == argument_count
  }

  if @shared_calls.get((callee, argument_count)) is some(known) { return known }
  node = @new_place()

  // The arguments of different sites only meet in a parameter, and there may be none.
  arguments = List.filled_by(argument_count, _ => {
    invariant node < @traced.graph.node_count

    @new_node()
  })

  @traced.graph.calls[node] = flow.Call { arguments, output: @new_place() }
  @shared_calls[(callee, argument_count)] = node
  node
}

// Returns a node that has all the values of these.
fn Tracer.join(edit self, sources: [Node]) -> Node {
  spec is_ready = (old self).is_valid() and (old self).are_places(sources)

  claim if is_ready { grew(old self, self) and @traced.places.has(result) }
  claim every found: Found {
    if is_ready and @leads_to(found) {
      every source in sources { flow.carries(found.solution.values, source, result) }
    }
  }

  if sources is [only] { return only }
  var key = sources.sorted()
  key.dedup()
  if not @shared_joins.has(key) { @shared_joins[key] = @new_place() }
  joined = @shared_joins[key]

  // Each body has the edges for itself, since it may be the only one that's called.
  for at, source in sources {
    invariant if is_ready { grew(old self, self) and @traced.places.has(joined) }
    invariant every from in sources[..at] { @edges.has(Edge { from, to: joined }) }

    @add_edge(source, joined)
  }

  joined
}

// Any store may hold plain data, which primitives can put there without a route.
fn Tracer.store(edit self, name: Str) -> Node {
  if not @traced.stores.has(name) {
    node = @new_place()
    @traced.graph.edges.push(Edge { from: plain_node, to: node })
    @traced.stores[name] = node
  }

  @traced.stores[name]
}

fn Tracer.new_parameters(edit self, variables: [VariableId]) -> List<Node> {
  spec is_ready = (old self).is_valid()

  claim if is_ready { grew(old self, self) and result.size == variables.size }
  claim if is_ready {
    every i, node in result { @traced.variables.get(variables[i]) == node }
  }

  var nodes = List<Node>()
  for at, variable in variables {
    invariant if is_ready { grew(old self, self) and nodes.size == at }

    node = @new_place()
    @bind(variable, node)
    nodes.push(node)
  }

  nodes
}

// A helper is bound again in each body that makes it afresh, but to the same literal.
fn Tracer.bind(edit self, variable: VariableId, node: Node) {
  spec is_ready = (old self).is_valid() and (old @traced).places.has(node)

  claim if is_ready {
    grew(old self, self) and @traced.variables.get(variable) == node
  }

  if @traced.variables.put(variable, node) is some(earlier) and earlier != node {
    panic("a variable is bound to two different things")
  }
}

fn Tracer.seeded(edit self, value: flow.Value) -> Node {
  node = @new_place()
  @traced.graph.seeds.push((node, value))
  node
}

fn Tracer.new_place(edit self) -> Node {
  node = @new_node()
  @traced.places.push(node)
  node
}

fn Tracer.new_node(edit self) -> Node {
  @traced.graph.node_count += 1
  @traced.graph.node_count - 1
}

fn Tracer.add_edge(edit self, from: Node, to: Node) { @edges.push(Edge { from, to }) }
