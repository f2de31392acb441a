// What the analysis found, and the rules by which values move through a program. These are the
// textbook rules of 0-CFA, stated on the tree and not on the graph.
import ./capture
import ./flow { Node, Solution, Value }
import ./resolve { Expr, Site }
import ./trace { Traced }
import ../source { Route }
import ../target { Tag, VariableId }

pub data Found { traced: Traced, solution: Solution }

pub spec fn Found.is_solved(self) -> Bool {
  flow.is_closed(@traced.graph, @solution) and flow.follows_bodies(@traced.graph, @solution)
}

// Whether nothing was missed in main, or in any function that's called.
pub spec fn Found.follows_program<P: Owned>(
  self,
  program: capture.Program<P>,
  routes: fn(P, Size) -> List<Route>,
) -> Bool {
  @gives(program.main, @traced.output, routes)
    and @traced.graph.functions.size == program.functions.size
    and every tag, function in program.functions { @follows_function(tag, function, routes) }
}

pub spec fn Found.follows_function<P: Owned>(
  self,
  tag: Tag,
  function: capture.Function<P>,
  routes: fn(P, Size) -> List<Route>,
) -> Bool {
  nodes = @traced.graph.functions.get(tag) else return false
  nodes.parameters.size == function.parameters.size
    and (every i, id in function.parameters { @traced.variables.get(id) == nodes.parameters[i] })
    and if @is_called(tag) { @gives(function.body, nodes.output, routes) }
}

// Whether nothing was missed in an expression, and a node has all that it may give.
pub spec fn Found.gives<P: Owned>(
  self,
  expr: Expr<P>,
  node: Node,
  routes: fn(P, Size) -> List<Route>,
) -> Bool {
  @follows(expr, routes) and every value: Value {
    if @may_give(expr, value, routes) { @in_node(node, value) }
  }
}

// Whether an expression may give this value, going by what was found for variables, stores and the
// results of functions.
pub spec fn Found.may_give<P: Owned>(
  self,
  expr: Expr<P>,
  value: Value,
  routes: fn(P, Size) -> List<Route>,
) -> Bool {
  match expr {
    :variable(id) => @in_variable(id, value)
    :primitive(primitive, arguments) => value is :plain
      or any route in routes(primitive, arguments.size) {
        route.to is :returned and @may_send(route.from, arguments, value, routes)
      }
    :function(tag) => value == :function(tag)
    :call(site, _, _) => any tag: Tag { @is_target(site, tag) and @is_returned(tag, value) }
    :branch(_, yes, no) => @may_give(yes, value, routes) or @may_give(no, value, routes)
    :block(_, last) => @may_give(last, value, routes)
  }
}

pub spec fn Found.may_send<P: Owned>(
  self,
  from: source.From,
  arguments: [Expr<P>],
  value: Value,
  routes: fn(P, Size) -> List<Route>,
) -> Bool {
  match from {
    :argument(at) => at < arguments.size and @may_give(arguments[at], value, routes)
    :store(name) => @in_store(name, value)
  }
}

// Whether each value that an expression may bind, store, call or pass was found there.
pub spec fn Found.follows<P: Owned>(
  self,
  expr: Expr<P>,
  routes: fn(P, Size) -> List<Route>,
) -> Bool {
  match expr {
    :variable(_) | :function(_) => true
    :primitive(primitive, arguments) => (every argument in arguments { @follows(argument, routes) })
      and every route in routes(primitive, arguments.size) {
        every value: Value {
          if route.to is :store(name) and @may_send(route.from, arguments, value, routes) {
            @in_store(name, value)
          }
        }
      }
    :call(site, callee, arguments) => @follows(callee, routes)
      and (every argument in arguments { @follows(argument, routes) })
      and @follows_call(site, callee, arguments, routes)
    :branch(condition, yes, no) =>
      @follows(condition, routes) and @follows(yes, routes) and @follows(no, routes)
    :block(statements, last) => (every statement in statements {
      @follows_statement(statement, routes)
    }) and @follows(last, routes)
  }
}

pub spec fn Found.follows_call<P: Owned>(
  self,
  site: Site,
  callee: Expr<P>,
  arguments: [Expr<P>],
  routes: fn(P, Size) -> List<Route>,
) -> Bool {
  @has_call(site, arguments.size)
    and (every value: Value {
      if @may_give(callee, value, routes) { @at_call(site, value) }
    })
    and every tag: Tag {
      if @is_target(site, tag) {
        @is_called(tag) and every i, argument in arguments {
          every value: Value {
            if @may_give(argument, value, routes) { @in_parameter(tag, i, value) }
          }
        }
      }
    }
}

pub spec fn Found.follows_statement<P: Owned>(
  self,
  statement: resolve.Statement<P>,
  routes: fn(P, Size) -> List<Route>,
) -> Bool {
  match statement {
    :bind(id, bound) => @follows(bound, routes) and every value: Value {
      if @may_give(bound, value, routes) { @in_variable(id, value) }
    }
    :run(effect) => @follows(effect, routes)
  }
}

// The rest of these look up what was found.

pub spec fn Found.in_node(self, node: Node, value: Value) -> Bool {
  flow.holds(@solution.values, node, value)
}

pub spec fn Found.in_variable(self, id: VariableId, value: Value) -> Bool {
  @traced.variables.get(id) is some(node) and @in_node(node, value)
}

pub spec fn Found.in_store(self, name: Str, value: Value) -> Bool {
  @traced.stores.get(name) is some(node) and @in_node(node, value)
}

pub spec fn Found.in_parameter(self, tag: Tag, at: Int, value: Value) -> Bool {
  @traced.graph.functions.get(tag) is some(function)
    and function.parameters.get(at) is some(node)
    and @in_node(node, value)
}

pub spec fn Found.is_returned(self, tag: Tag, value: Value) -> Bool {
  @traced.graph.functions.get(tag) is some(function) and @in_node(function.output, value)
}

pub spec fn Found.is_called(self, tag: Tag) -> Bool { @solution.is_called.get(tag) == true }

pub spec fn Found.has_call(self, site: Site, argument_count: Int) -> Bool {
  @traced.sites.get(site) is some(node)
    and @traced.graph.calls.get(node) is some(call)
    and call.arguments.size == argument_count
}

pub spec fn Found.at_call(self, site: Site, value: Value) -> Bool {
  @traced.sites.get(site) is some(node) and @in_node(node, value)
}

// Whether a function reaches a call, and takes as many arguments as that has.
pub spec fn Found.is_target(self, site: Site, tag: Tag) -> Bool {
  @at_call(site, :function(tag))
    and @traced.graph.functions.get(tag) is some(function)
    and @has_call(site, function.parameters.size)
}
