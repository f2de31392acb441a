// What's true of the tracer while it's at work.
part of trace

// Whether each node that the tracer may hand out again is a place, and is still as it was made.
spec fn Tracer.is_valid(self) -> Bool {
  @traced.places.has(plain_node)
    and @traced.graph.seeds.has((plain_node, :plain))
    and (every tag, node in @literals {
      @traced.places.has(node) and @traced.graph.seeds.has((node, :function(tag)))
    })
    and (every _, node in @traced.variables { @traced.places.has(node) })
    and (every _, node in @traced.stores { @traced.places.has(node) })
    and (every _, node in @shared_joins { @traced.places.has(node) })
    and (every node, call in @traced.graph.calls {
      node < @traced.graph.node_count
        and @traced.places.has(node)
        and @traced.places.has(call.output)
    })
    and every key, node in @shared_calls {
      @traced.graph.calls.get(node) is some(call) and call.arguments.size == key.1
    }
}

// Whether all that had been traced is still there.
spec fn Traced.extends(self, earlier: Traced) -> Bool {
  (every id, node in earlier.variables { @variables.get(id) == node })
    and (every site, node in earlier.sites { @sites.get(site) == node })
    and (every name, node in earlier.stores { @stores.get(name) == node })
    and (every node, call in earlier.graph.calls { @graph.calls.get(node) == call })
    and (every node in earlier.places { @places.has(node) })
    and (every edge in earlier.graph.edges { @graph.edges.has(edge) })
    and every seed in earlier.graph.seeds { @graph.seeds.has(seed) }
}

spec fn grew(before: Tracer, after: Tracer) -> Bool {
  after.is_valid()
    and after.traced.extends(before.traced)
    and after.traced.output == before.traced.output
    and after.traced.graph.functions == before.traced.graph.functions
    and every found: Found {
      if after.leads_to(found) { before.leads_to(found) }
    }
}

// Whether this might be what's found in the end.
spec fn continues(found: Found, traced: Traced) -> Bool {
  found.is_solved()
    and found.traced.extends(traced)
    and traced.graph.functions.is_prefix_of(found.traced.graph.functions)
}

// Whether this might be what's found in the end, if the body that's being traced is ever run.
spec fn Tracer.leads_to(self, found: Found) -> Bool {
  found.traced.extends(@traced)
    and flow.is_closed(found.traced.graph, found.solution)
    and flow.carries_all(found.solution.values, @edges)
}

spec fn Tracer.are_places(self, nodes: [Node]) -> Bool {
  every node in nodes { @traced.places.has(node) }
}

// Whether a list of sources has only gained places.
spec fn Tracer.has_added(self, before: [Node], after: [Node]) -> Bool {
  @are_places(after) and every node in before { after.has(node) }
}

spec fn in_sources(found: Found, sources: [Node], value: Value) -> Bool {
  any node in sources { found.in_node(node, value) }
}

spec fn starts_route(found: Found, from: source.From, arguments: [Node], value: Value) -> Bool {
  match from {
    :argument(at) => at < arguments.size and found.in_node(arguments[at], value)
    :store(name) => found.in_store(name, value)
  }
}

// Whether all that's at the start of a route is at its end too.
spec fn takes_route(found: Found, route: Route, arguments: [Node], sources: [Node]) -> Bool {
  every value: Value {
    if starts_route(found, route.from, arguments, value) {
      match route.to {
        :returned => in_sources(found, sources, value)
        :store(name) => found.in_store(name, value)
      }
    }
  }
}

spec fn Tracer.takes_routes(self, routes: [Route], arguments: [Node], sources: [Node]) -> Bool {
  sources.has(plain_node) and every found: Found {
    if @leads_to(found) {
      every route in routes { takes_route(found, route, arguments, sources) }
    }
  }
}

// Whether a call gets what's in its callee, passes its arguments to each target, and gets their
// results.
spec fn makes_call(
  found: Found,
  site: Site,
  callee: Node,
  arguments: [Node],
  output: Node,
) -> Bool {
  found.has_call(site, arguments.size)
    and (every value: Value {
      if found.in_node(callee, value) { found.at_call(site, value) }
    })
    and every tag: Tag {
      if found.is_target(site, tag) {
        found.is_called(tag) and every value: Value {
          (if found.is_returned(tag, value) { found.in_node(output, value) })
            and every i, argument in arguments {
              if found.in_node(argument, value) { found.in_parameter(tag, i, value) }
            }
        }
      }
    }
}

spec fn Tracer.has_traced<P: Owned>(
  self,
  expr: Expr<P>,
  node: Node,
  routes: fn(P, Size) -> List<Route>,
) -> Bool {
  every found: Found {
    if @leads_to(found) { found.gives(expr, node, routes) }
  }
}

spec fn Tracer.has_gathered<P: Owned>(
  self,
  expr: Expr<P>,
  sources: [Node],
  routes: fn(P, Size) -> List<Route>,
) -> Bool {
  every found: Found {
    if @leads_to(found) {
      found.follows(expr, routes) and every value: Value {
        if found.may_give(expr, value, routes) { in_sources(found, sources, value) }
      }
    }
  }
}

spec fn Tracer.has_run<P: Owned>(
  self,
  statements: [resolve.Statement<P>],
  routes: fn(P, Size) -> List<Route>,
) -> Bool {
  every found: Found {
    if @leads_to(found) {
      every statement in statements { found.follows_statement(statement, routes) }
    }
  }
}

// Whether a site has edges to its shared call, from its callee and from these first arguments.
spec fn Tracer.has_call_edges(self, site: Site, callee: Node, arguments: [Node]) -> Bool {
  shared = @traced.sites.get(site) else return false
  call = @traced.graph.calls.get(shared) else return false
  @edges.has(Edge { from: callee, to: shared })
    and arguments.size <= call.arguments.size
    and every i, from in arguments { @edges.has(Edge { from, to: call.arguments[i] }) }
}

proof fn passes_through(tracer: Tracer, site: Site, callee: Node, arguments: [Node]) {
  require tracer.has_call_edges(site, callee, arguments)

  spec call = tracer.traced.graph.calls[tracer.traced.sites[site]]

  require call.arguments.size == arguments.size

  claim every found: Found {
    if tracer.leads_to(found) { makes_call(found, site, callee, arguments, call.output) }
  }
}
