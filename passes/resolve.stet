// The first pass. It numbers the variables and the literals, lifts each literal out of the tree,
// and finds what it captures.
import ../source { Invalid, Problem, max_nesting }
import ../target { Origin, Tag, VariableId }

pub type Expr<P: Owned> =
  | variable(VariableId)
  | primitive(P, List<Expr<P>>)
  | function(Tag)
  | call(Expr<P>, List<Expr<P>>)
  | branch(Expr<P>, Expr<P>, Expr<P>)
  | block(List<Statement<P>>, Expr<P>)

pub type Statement<P: Owned> = bind(VariableId, Expr<P>) | run(Expr<P>)

pub data Function<P: Owned> {
  origin: Origin,
  // In rising order.
  captures: List<VariableId> = [],
  parameters: List<VariableId> = [],
  // This is only none while the body is being resolved.
  body: Expr<P>? = none,
}

pub data Program<P: Owned> { main: Expr<P>, functions: List<Function<P>>, names: List<Text> }

pub fn resolve<P: Owned + Copy>(program: source.Expr<P>) -> Program<P> fails Invalid {
  var resolver = Resolver<P> {}
  main = resolver.expression(program) catch TooDeep(_) { fail resolver.invalid(:too_deep) }
  Program { main, functions: resolver.functions, names: resolver.bindings.map(each => each.name) }
}

// The level is the number of literals around the binding.
type Binding { name: Text, level: Size }

// A literal whose body is being resolved.
type Open { tag: Tag, captures: Set<VariableId> = Set() }

type Resolver<P: Owned> {
  functions: List<Function<P>> = [],
  bindings: List<Binding> = [],
  // Each name's bindings that are in scope, with the innermost last.
  scope: Map<Text, List<VariableId>> = Map(),
  // The outermost is first.
  open: List<Open> = [],
}

fn Resolver.expression<P: Owned + Copy>(edit self, expr: source.Expr<P>) -> Expr<P> {
  max_depth max_nesting

  match expr {
    :variable(name) => :variable(@use_variable(name))
    :primitive(primitive, arguments) => :primitive(primitive, @expressions(arguments))
    :function(literal) => :function(@function(literal, none))
    :call(callee, arguments) => :call(@expression(callee), @expressions(arguments))
    :branch(condition, yes, no) =>
      :branch(@expression(condition), @expression(yes), @expression(no))
    :block(statements, last) => @block(statements, last)
  }
}

fn Resolver.expressions<P: Owned + Copy>(edit self, exprs: [source.Expr<P>]) -> List<Expr<P>> {
  exprs.map(expr => @expression(expr))
}

fn Resolver.block<P: Owned + Copy>(
  edit self,
  statements: [source.Statement<P>],
  last: source.Expr<P>,
) -> Expr<P> {
  var resolved = List<Statement<P>>()
  for statement in statements {
    match statement {
      :bind(name, value) => {
        bound = @expression(value)
        if bound is :function(tag) { @functions[tag].origin.name = name }
        resolved.push(:bind(@declare(name), bound))
      }
      :run(effect) => resolved.push(:run(@expression(effect)))
      :recursive(_) => panic("recursive groups aren't supported yet")
    }
  }

  value = @expression(last)
  for statement in resolved {
    if statement is :bind(variable, _) { @hide(variable) }
  }

  :block(resolved, value)
}

fn Resolver.function<P: Owned + Copy>(edit self, literal: source.Function<P>, name: Text?) -> Tag {
  tag = @functions.size
  @functions.push(Function {
    origin: Origin { label: literal.label, name, parent: @open.last()?.tag },
  })

  @open.push(Open { tag })
  parameters = @declare_all(literal.parameters)
  body = @expression(literal.body)
  for parameter in parameters { @hide(parameter) }
  closed = @open.pop() else panic("this literal is still open")

  edit function = @functions[tag]
  function.captures = closed.captures.keys().sorted()
  function.parameters = parameters
  function.body = body
  tag
}

// Finds a name's binding, and has each literal between that and this use capture it.
fn Resolver.use_variable(edit self, name: Str) -> VariableId {
  variable = @scope.get(name)?.last() else fail @invalid(:unbound_variable(name))
  for level in reverse @bindings[variable].level..@open.size {
    // If this one already captures it, so do those around it.
    if not @open[level].captures.add(variable) { break }
  }

  variable
}

fn Resolver.declare(edit self, name: Str) -> VariableId {
  variable = @bindings.size
  @bindings.push(Binding { name, level: @open.size })
  @scope.get_or_insert(name, []).push(variable)
  variable
}

// Declares names that come into scope together, so that neither of two could be said to hide the
// other.
fn Resolver.declare_all(edit self, names: [Text]) -> List<VariableId> {
  var seen = Set<Text>()
  for name in names {
    if not seen.add(name) { fail @invalid(:duplicate_name(name)) }
  }

  names.map(name => @declare(name))
}

fn Resolver.hide(edit self, variable: VariableId) { _ = @scope[@bindings[variable].name].pop() }

fn Resolver.invalid(self, take problem: Problem) -> Invalid {
  innermost = @open.last() else return Invalid { problem, inside: none }
  Invalid { problem, inside: @functions[innermost.tag].origin.label }
}
