// The first pass. It numbers the variables and the literals, lifts each literal out of the tree,
// and finds what it captures.
//
// A record can't hold itself, so the functions of a recursive group don't capture each other. Each
// one begins by making new records for those that it mentions, and captures what those need.
//
// For lean records it only lists what each literal mentions, and leaves the rest to lean.stet.
import ../source { Invalid, Problem, max_nesting }
import ../target { Origin, Tag, VariableId }

// Each call has its own number, counting from 0.
pub type Site = Size

pub type Expr<P: Owned> =
  | variable(VariableId)
  | primitive(P, List<Expr<P>>)
  | function(Tag)
  | call(Site, Expr<P>, List<Expr<P>>)
  | branch(Expr<P>, Expr<P>, Expr<P>)
  | block(List<Statement<P>>, Expr<P>)

pub type Statement<P: Owned> = bind(VariableId, Expr<P>) | run(Expr<P>)

pub data Function<P: Owned> {
  origin: Origin,
  // In rising order.
  captures: List<VariableId> = [],
  // For lean records, the outer variables that its own code names, outside any inner literal.
  mentions: Set<VariableId> = Set(),
  parameters: List<VariableId> = [],
  // This is only none while the body is being resolved.
  body: Expr<P>? = none,
}

// A helper is bound directly to the literal with this tag. Any other variable is declared in main,
// or is local to the literal with this tag.
pub type Role = helper(Tag) | in_main | local(Tag)

pub data Program<P: Owned> {
  main: Expr<P>,
  functions: List<Function<P>>,
  // These two are by variable.
  names: List<Text>,
  roles: List<Role>,
  globals: List<VariableId> = [],
}

pub fn resolve<P: Owned + Copy>(program: source.Expr<P>, is_lean: Bool = false) -> Program<P>
    fails Invalid {
  var resolver = Resolver<P> { is_lean }
  main = resolver.expression(program) catch TooDeep(_) { fail resolver.invalid(:too_deep) }
  names = resolver.bindings.map(binding => binding.name)
  roles = resolver.bindings.map(binding => binding.role)
  Program { main, functions: resolver.functions, names, roles }
}

// The level is the number of literals around the binding. A recursive group is known by its first
// variable, and its others follow that one.
type Binding { name: Text, level: Size, role: Role, group: VariableId? = none }

// A literal, and the variables from outside that it's been found to use. Its siblings are those of
// its own recursive group, which may include itself.
type Uses {
  tag: Tag,
  group: VariableId?,
  captures: Set<VariableId> = Set(),
  siblings: Set<VariableId> = Set(),
}

type Resolver<P: Owned> {
  is_lean: Bool,
  functions: List<Function<P>> = [],
  bindings: List<Binding> = [],
  site_count: Size = 0,
  // Each name's bindings that are in scope, with the innermost last.
  scope: Map<Text, List<VariableId>> = Map(),
  // The literals whose bodies are being resolved, with the outermost first.
  open: List<Uses> = [],
}

// A tree's node is as large as a primitive, and each one that this recursion handles takes stack at
// every level. Nested groups go through the most functions, so any work that they can do without is
// kept in functions of its own.
//
// allow(deep-input): programs in continuation-passing style are deep, and test/deep.stet tries each
// kind of nesting at the limit.
fn Resolver.expression<P: Owned + Copy>(edit self, expr: source.Expr<P>) -> Expr<P> {
  max_depth max_nesting

  match expr {
    :variable(name) => :variable(@use_variable(name))
    :primitive(primitive, arguments) => :primitive(primitive, @expressions(arguments))
    :function(literal) => :function(@function(literal, group: none).tag)
    :call(callee, arguments) => :call(@new_site(), @expression(callee), @expressions(arguments))
    :branch(condition, yes, no) => @branch(condition, yes, no)
    :block(statements, last) => @block(statements, last)
  }
}

fn Resolver.branch<P: Owned + Copy>(
  edit self,
  condition: source.Expr<P>,
  yes: source.Expr<P>,
  no: source.Expr<P>,
) -> Expr<P> {
  :branch(@expression(condition), @expression(yes), @expression(no))
}

fn Resolver.expressions<P: Owned + Copy>(edit self, exprs: [source.Expr<P>]) -> List<Expr<P>> {
  exprs.map(expr => @expression(expr))
}

fn Resolver.block<P: Owned + Copy>(
  edit self,
  statements: [source.Statement<P>],
  last: source.Expr<P>,
) -> Expr<P> {
  var resolved = List<Statement<P>>()
  for statement in statements {
    match statement {
      :bind(name, value) => {
        bound = @expression(value)
        variable = @declare(name)
        if bound is :function(tag) { @name_helper(variable, tag) }
        resolved.push(:bind(variable, bound))
      }
      :run(effect) => resolved.push(:run(@expression(effect)))
      :recursive(members) => resolved.append(@group(members))
    }
  }

  value = @expression(last)
  for statement in resolved {
    if statement is :bind(variable, _) { @hide(variable) }
  }

  :block(resolved, value)
}

fn Resolver.function<P: Owned + Copy>(
  edit self,
  literal: source.Function<P>,
  group: VariableId?,
) -> Uses {
  @open_function(literal.label, group)
  parameters = @declare_all(literal.parameters)
  @close_function(parameters, @expression(literal.body))
}

fn Resolver.open_function(edit self, label: Str, group: VariableId?) {
  tag = @functions.size
  origin = Origin { label, name: none, parent: @open.last()?.tag }
  @functions.push(Function { origin })
  @open.push(Uses { tag, group })
}

fn Resolver.close_function(
  edit self,
  take parameters: List<VariableId>,
  take body: Expr<P>,
) -> Uses {
  for parameter in parameters { @hide(parameter) }
  found = @open.pop() else panic("this literal is still open")

  edit function = @functions[found.tag]
  function.captures = found.captures.keys().sorted()
  function.parameters = parameters
  function.body = body
  found
}

fn Resolver.group<P: Owned + Copy>(
  edit self,
  members: [(Text, source.Function<P>)],
) -> List<Statement<P>> {
  first = @bindings.size
  for variable in @declare_all(members.map(((name, _)) => name)) {
    @bindings[variable].group = first
  }

  @close_group(members.map(((_, literal)) => @function(literal, group: first)), first)
}

// Turns a recursive group into plain bindings, none of which needs another.
fn Resolver.close_group(edit self, found: [Uses], first: VariableId) -> List<Statement<P>> {
  for i, captures in take shared_captures(found, first) {
    member = found[i]
    @name_helper(first + i, member.tag)
    edit function = @functions[member.tag]
    function.captures = captures
    if member.siblings.is_empty() { continue }
    body = function.body.take() else panic("the group's bodies have been resolved")
    function.body =
      :block(member.siblings.map(id => :bind(id, :function(found[id - first].tag))), body)
  }

  List.filled_by(found.size, i => :bind(first + i, :function(found[i].tag)))
}

// What each member of a group captures, which is all that its siblings do, and so on through
// theirs.
//
// It takes a step for each field of each sibling that's mentioned, so a step has to be cheap. The
// variables are taken in order, and so a list already has the current one only if it ends with it.
fn shared_captures(members: [Uses], first: VariableId) -> List<List<VariableId>> {
  var users = List.filled(members.size, List<Size>()), uses = List<(VariableId, Size)>()
  for i, member in members {
    for sibling in member.siblings { users[sibling - first].push(i) }
    for variable in member.captures { uses.push((variable, i)) }
  }

  uses.sort_by_int(((variable, _)) => variable)
  var captures = List.filled(members.size, List<VariableId>()), pending = List<Size>()
  for (variable, member) in uses {
    if add_last(edit captures[member], variable) { pending.push(member) }
    while pending.pop() is some(sibling) {
      for user in users[sibling] {
        if add_last(edit captures[user], variable) { pending.push(user) }
      }
    }
  }

  captures
}

// Returns false if it's already there.
fn add_last(edit captures: List<VariableId>, variable: VariableId) -> Bool {
  if captures.last() == variable { return false }
  captures.push(variable)
  true
}

fn Resolver.name_helper(edit self, variable: VariableId, tag: Tag) {
  @functions[tag].origin.name = @bindings[variable].name
  @bindings[variable].role = :helper(tag)
}

fn Resolver.new_site(edit self) -> Site {
  @site_count += 1
  @site_count - 1
}

// Finds a name's binding, and has each literal between that and this use capture it.
fn Resolver.use_variable(edit self, name: Str) -> VariableId {
  variable = @scope.get(name)?.last() else fail @invalid(:unbound_variable(name))
  Binding { level: bound_at, group, .. } = @bindings[variable]
  if @is_lean {
    if bound_at < @open.size { @functions[@open[@open.size - 1].tag].mentions.add(variable) }
    return variable
  }

  for level in reverse bound_at..@open.size {
    edit literal = @open[level]
    if group is not none and literal.group == group {
      literal.siblings.add(variable)
    } else if not literal.captures.add(variable) {
      break  // It was already known here, and so to the literals further out.
    }
  }

  variable
}

fn Resolver.declare(edit self, name: Str) -> VariableId {
  variable = @bindings.size
  role: Role = if @open.last() is some(literal) { :local(literal.tag) } else { :in_main }
  @bindings.push(Binding { name, level: @open.size, role })
  @scope.get_or_insert(name, []).push(variable)
  variable
}

// Declares names that come into scope together, so that neither of two could be said to hide the
// other.
fn Resolver.declare_all(edit self, names: [Text]) -> List<VariableId> {
  var seen = Set<Text>()
  for name in names {
    if not seen.add(name) { fail @invalid(:duplicate_name(name)) }
  }

  names.map(name => @declare(name))
}

fn Resolver.hide(edit self, variable: VariableId) { _ = @scope[@bindings[variable].name].pop() }

fn Resolver.invalid(self, take problem: Problem) -> Invalid {
  innermost = @open.last() else return Invalid { problem, inside: none }
  Invalid { problem, inside: @functions[innermost.tag].origin.label }
}
