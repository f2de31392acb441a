// Compares each literal's origin and record with what a plain reading of the source gives. That
// reading works on names, and shares nothing with the package.
import ./generators/typed
import ./support/lisp { Op }
import ../source { Expr, Function }
import ../stored_functions
import ../target { Origin, Tag }

type Group = [(Text, Function<Op>)]

// The names that an expression uses and doesn't bind.
fn free_names(expr: Expr<Op>) -> Set<Text> {
  match expr {
    :variable(name) => Set.of([name])
    :primitive(_, arguments) => free_in_all(arguments)
    :function(literal) => free_in_literal(literal)
    :call(callee, arguments) => free_names(callee).union(free_in_all(arguments))
    :branch(condition, yes, no) => free_in_all([condition, yes, no])
    :block(statements, last) => {
      var names = free_names(last)
      for statement in reverse statements {
        match statement {
          :bind(name, value) => {
            names.swap_remove(name)
            names.add_all(free_names(value))
          }
          :run(effect) => names.add_all(free_names(effect))
          :recursive(members) => {
            for (_, literal) in members { names.add_all(free_in_literal(literal)) }
            for (name, _) in members { names.swap_remove(name) }
          }
        }
      }

      names
    }
  }
}

fn free_in_all(exprs: [Expr<Op>]) -> Set<Text> {
  Set.of(exprs.flat_map(expr => free_names(expr).keys()))
}

fn free_in_literal(literal: Function<Op>) -> Set<Text> {
  free_names(literal.body).difference(Set.of(literal.parameters))
}

// A member of a group needs what the members that it can reach do, but not those members.
fn needs(literal: Function<Op>, group: Group) -> Set<Text> {
  var names = free_in_literal(literal)
  for _ in group {
    for (name, member) in group {
      if names.has(name) { names.add_all(free_in_literal(member)) }
    }
  }

  names.difference(Set.of(group.map(((name, _)) => name)))
}

// The names in scope, in the order that they were declared, and the nearest literal.
type Surroundings { names: List<Text> = [], literal: Tag? = none }

fn Surroundings.declare(edit self, name: Str) {
  @names.retain(each => each != name)
  @names.push(name)
}

// Each literal's origin and the names of its fields, in the order that the literals begin.
type Reader { origins: List<Origin> = [], fields: List<List<Text>> = [] }

fn Reader.expression(edit self, expr: Expr<Op>, around: Surroundings) {
  match expr {
    :variable(_) => {}
    :primitive(_, arguments) => @expressions(arguments, around)
    :function(literal) => @literal(literal, none, [], around)
    :call(callee, arguments) => @expressions([callee] + arguments, around)
    :branch(condition, yes, no) => @expressions([condition, yes, no], around)
    :block(statements, last) => {
      var inner = copy around
      for statement in statements { @statement(statement, edit inner) }
      @expression(last, inner)
    }
  }
}

fn Reader.expressions(edit self, exprs: [Expr<Op>], around: Surroundings) {
  for expr in exprs { @expression(expr, around) }
}

fn Reader.statement(edit self, statement: source.Statement<Op>, edit around: Surroundings) {
  match statement {
    :bind(name, value) => {
      match value {
        :function(literal) => @literal(literal, name, [], around)
        else => @expression(value, around)
      }

      around.declare(name)
    }
    :run(effect) => @expression(effect, around)
    :recursive(members) => {
      for (name, _) in members { around.declare(name) }
      for (name, literal) in members { @literal(literal, name, members, around) }
    }
  }
}

fn Reader.literal(
  edit self,
  literal: Function<Op>,
  take name: Text?,
  group: Group,
  around: Surroundings,
) {
  var inner = Surroundings { names: around.names, literal: @origins.size }
  needed = needs(literal, group)
  @origins.push(Origin { label: literal.label, name, parent: around.literal })
  @fields.push(around.names.filter(each => needed.has(each)))
  for parameter in literal.parameters { inner.declare(parameter) }
  @expression(literal.body, inner)
}

fn read(program: Expr<Op>) -> Reader {
  var reader = Reader {}
  reader.expression(program, Surroundings {})
  reader
}

test "each origin has its literal's label and name, and the nearest literal around it" (seed: u64) {
  program = typed.program(seed)
  expect stored_functions.rewrite(program, lisp.routes).origins == read(program).origins
}

fn fields(program: Expr<Op>) -> List<List<Text>> {
  rewritten = stored_functions.rewrite(program, lisp.routes)
  rewritten.functions.map(each => each.captures.map(id => rewritten.variables[id].name))
}

test "a record has just the variables that its function needs, in their order" (seed: u64) {
  program = typed.program(seed)
  expect fields(program) == read(program).fields
}

// Generated groups seldom have a member that needs a variable only through two others.
test "three recursive functions capture just what they need, whichever mention each other" {
  for mentions in 0..(1 << 9) {
    members = List.filled_by(3, i => {
      siblings = [0, 1, 2].filter(j => ((mentions >> (3 * i + j)) & 1) == 1).map(j => "f{j}")
      "(f{i} () (do {siblings.join(" ")} x{i}))"
    })

    program = lisp.parse("(fn (x0 x1 x2) (do (rec {members.join(" ")}) 0))")
    expect (mentions, fields(program)) == (mentions, read(program).fields)
  }
}
