// Numbers the variables and the literals, lifts each literal out of the tree, and lists the outer
// variables that it mentions. A recursive group becomes plain bindings.
import ../source { Invalid, Problem, max_nesting }
import ../target { Origin, Tag, VariableId }

// Each call has its own number, counting from 0.
pub type Site = Size

pub type Expr<P: Owned> =
  | variable(VariableId)
  | primitive(P, List<Expr<P>>)
  | function(Tag)
  | call(Site, Expr<P>, List<Expr<P>>)
  | branch(Expr<P>, Expr<P>, Expr<P>)
  | block(List<Statement<P>>, Expr<P>)

pub type Statement<P: Owned> = bind(VariableId, Expr<P>) | run(Expr<P>)

pub data Function<P: Owned> {
  origin: Origin,
  // The outer variables that its own code names, outside any inner literal.
  mentions: Set<VariableId> = Set(),
  // The members of its own recursive group that it names, even in an inner literal. It may be one
  // of them. Both of these are in the order of first mention.
  siblings: List<VariableId> = [],
  parameters: List<VariableId> = [],
  // This is only none while the body is being resolved.
  body: Expr<P>? = none,
}

// A helper is bound directly to the literal with this tag. Any other variable is declared in main,
// or is local to the literal with this tag.
pub type Role = helper(Tag) | in_main | local(Tag)

pub data Program<P: Owned> {
  main: Expr<P>,
  functions: List<Function<P>>,
  // These two are by variable.
  names: List<Text>,
  roles: List<Role>,
}

pub fn resolve<P: Owned + Copy>(program: source.Expr<P>) -> Program<P> fails Invalid {
  var resolver = Resolver<P> {}
  main = resolver.expression(program) catch TooDeep(_) { fail resolver.invalid(:too_deep) }
  roles = resolver.bindings.map(binding => binding.role)
  Program { main, functions: resolver.functions, names: resolver.names, roles }
}

type Binding {
  // The number of literals around it.
  level: Size,
  role: Role,
  // Its name's slot, and what was there before and will be again once its scope has ended.
  slot: Size,
  hides: VariableId?,
  // A recursive group is known by its first variable, and its others follow that one.
  group: VariableId? = none,
  // The last member of that group to have listed it as a sibling.
  listed_by: Tag? = none,
}

// A literal whose body is being resolved, and the group that it's a member of.
type Open { tag: Tag, group: VariableId? }

type Resolver<P: Owned> {
  functions: List<Function<P>> = [],
  // These two are by variable.
  names: List<Text> = [],
  bindings: List<Binding> = [],
  site_count: Size = 0,
  // Each different name has a slot in `scope`, for its innermost binding that's in scope.
  slots: Map<Text, Size> = Map(),
  scope: List<VariableId?> = [],
  // The outermost is first.
  open: List<Open> = [],
}

// A tree's node is as large as a primitive, and each one that this recursion handles takes stack at
// every level. Nested groups go through the most functions, so any work that they can do without is
// kept in functions of its own.
//
// allow(deep-input): programs in continuation-passing style are deep, and test/deep.stet tries each
// kind of nesting at the limit.
fn Resolver.expression<P: Owned + Copy>(edit self, expr: source.Expr<P>) -> Expr<P> {
  max_depth max_nesting

  match expr {
    :variable(name) => :variable(@use_variable(name))
    :primitive(primitive, arguments) => :primitive(primitive, @expressions(arguments))
    :function(literal) => :function(@function(literal, group: none))
    :call(callee, arguments) => :call(@new_site(), @expression(callee), @expressions(arguments))
    :branch(condition, yes, no) => @branch(condition, yes, no)
    :block(statements, last) => @block(statements, last)
  }
}

fn Resolver.branch<P: Owned + Copy>(
  edit self,
  condition: source.Expr<P>,
  yes: source.Expr<P>,
  no: source.Expr<P>,
) -> Expr<P> {
  :branch(@expression(condition), @expression(yes), @expression(no))
}

fn Resolver.expressions<P: Owned + Copy>(edit self, exprs: [source.Expr<P>]) -> List<Expr<P>> {
  exprs.map(expr => @expression(expr))
}

fn Resolver.block<P: Owned + Copy>(
  edit self,
  statements: [source.Statement<P>],
  last: source.Expr<P>,
) -> Expr<P> {
  var resolved = List<Statement<P>>()
  for statement in statements {
    match statement {
      :bind(name, value) => {
        bound = @expression(value)
        variable = @declare(name)
        if bound is :function(tag) { @name_helper(variable, tag) }
        resolved.push(:bind(variable, bound))
      }
      :run(effect) => resolved.push(:run(@expression(effect)))
      :recursive(members) => resolved.append(@group(members))
    }
  }

  value = @expression(last)
  for statement in reverse resolved {
    if statement is :bind(variable, _) { @end_scope(variable) }
  }

  :block(resolved, value)
}

fn Resolver.function<P: Owned + Copy>(
  edit self,
  literal: source.Function<P>,
  group: VariableId?,
) -> Tag {
  @open_function(literal.label, group)
  parameters = @declare_all(literal.parameters)
  @close_function(parameters, @expression(literal.body))
}

fn Resolver.open_function(edit self, label: Str, group: VariableId?) {
  tag = @functions.size
  origin = Origin { label, name: none, parent: @open.last()?.tag }
  @functions.push(Function { origin })
  @open.push(Open { tag, group })
}

fn Resolver.close_function(
  edit self,
  take parameters: List<VariableId>,
  take body: Expr<P>,
) -> Tag {
  for parameter in parameters { @end_scope(parameter) }
  literal = @open.pop() else panic("this literal is still open")

  edit function = @functions[literal.tag]
  function.parameters = parameters
  function.body = body
  literal.tag
}

fn Resolver.group<P: Owned + Copy>(
  edit self,
  members: [(Text, source.Function<P>)],
) -> List<Statement<P>> {
  first = @bindings.size
  for variable in @declare_all(members.map(((name, _)) => name)) {
    @bindings[variable].group = first
  }

  @close_group(members.map(((_, literal)) => @function(literal, group: first)), first)
}

fn Resolver.close_group(edit self, tags: [Tag], first: VariableId) -> List<Statement<P>> {
  for i, tag in tags { @name_helper(first + i, tag) }
  List.filled_by(tags.size, i => :bind(first + i, :function(tags[i])))
}

fn Resolver.name_helper(edit self, variable: VariableId, tag: Tag) {
  @functions[tag].origin.name = @names[variable]
  @bindings[variable].role = :helper(tag)
}

fn Resolver.new_site(edit self) -> Site {
  @site_count += 1
  @site_count - 1
}

// Finds a name's binding, and notes the mention if that's outside the nearest literal.
fn Resolver.use_variable(edit self, name: Str) -> VariableId {
  variable = @look_up(name) else fail @invalid(:unbound_variable(name))
  edit binding = @bindings[variable]
  if binding.level == @open.size { return variable }
  @functions[@open[@open.size - 1].tag].mentions.add(variable)

  // Of the literals between the binding and here, only the outermost can be in its group.
  outermost = @open[binding.level]
  is_sibling = binding.group is not none and binding.group == outermost.group
  if is_sibling and binding.listed_by != outermost.tag {
    binding.listed_by = outermost.tag
    @functions[outermost.tag].siblings.push(variable)
  }

  variable
}

fn Resolver.look_up(self, name: Str) -> VariableId? { @scope[try @slots.get(name)] }

fn Resolver.declare(edit self, name: Str) -> VariableId {
  variable = @bindings.size
  role: Role = if @open.last() is some(literal) { :local(literal.tag) } else { :in_main }
  @names.push(name)
  slot = @slots.get_or_insert(name, @scope.size)
  if slot == @scope.size { @scope.push(none) }
  hides = replace(edit @scope[slot], variable)
  @bindings.push(Binding { level: @open.size, role, slot, hides })
  variable
}

// Declares names that come into scope together, so that neither of two could be said to hide the
// other.
fn Resolver.declare_all(edit self, names: [Text]) -> List<VariableId> {
  first = @bindings.size
  names.map(name => {
    variable = @declare(name)
    if @bindings[variable].hides is some(hidden) and hidden >= first {
      fail @invalid(:duplicate_name(name))
    }

    variable
  })
}

fn Resolver.end_scope(edit self, variable: VariableId) {
  Binding { slot, hides, .. } = @bindings[variable]
  @scope[slot] = hides
}

fn Resolver.invalid(self, take problem: Problem) -> Invalid {
  innermost = @open.last() else return Invalid { problem, inside: none }
  Invalid { problem, inside: @functions[innermost.tag].origin.label }
}
