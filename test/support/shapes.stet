// Large programs of several shapes, for test/large.stet.
import ../../source { Expr, Function, Route, Statement }

pub type Op = constant | keep | fetch | switch

pub fn routes(op: Op, argument_count: Size) -> List<Route> {
  match op {
    :constant => []
    :keep => [Route { from: :argument(0), to: :store("kept") }]
    :fetch => [Route { from: :store("kept"), to: :returned }]
    :switch => List.filled_by(argument_count, at => Route { from: :argument(at), to: :returned })
  }
}

pub fn constant() -> Expr<Op> { :primitive(:constant, []) }
pub fn fetch() -> Expr<Op> { :primitive(:fetch, []) }
fn call(name: Str, take argument: Expr<Op>) -> Expr<Op> { :call(:variable(name), [argument]) }
fn function(take body: Expr<Op>) -> Function<Op> { Function { parameters: ["x"], body } }

// Each function captures and calls the one before it.
pub fn chain(count: Size) -> Expr<Op> {
  var statements: List<Statement<Op>> = [:bind("f", :function(function(:variable("x"))))]
  for _ in 1..count {
    statements.push(:bind("f", :function(function(call("f", :variable("x"))))))
  }

  :block(statements, call("f", constant()))
}

// Each maker returns a record that holds one of the next maker's, so the variants have to be
// declared from the last to the first. Maker i has tag 2i, and its record has tag 2i + 1.
pub fn holders(count: Size) -> Expr<Op> {
  maker = Expr<Op>.function(function(:function(Function { parameters: [], body: :variable("x") })))
  var statements = List.filled_by(count, i => Statement<Op>.bind("m{i}", maker))
  statements.push(:bind("held", constant()))
  for i in reverse 0..count {
    statements.push(:bind("held", call("m{i}", :variable("held"))))
  }

  :block(statements, constant())
}

// One recursive group, in which each function calls the next and only the last uses a variable.
pub fn ring(count: Size) -> Expr<Op> {
  members = List.filled_by(count, i => {
    (
      "f{i}",
      function(call("f{(i + 1) % count}", :variable(if i == count - 1 { "y" } else { "x" }))),
    )
  })

  :block([:bind("y", constant()), :recursive(members)], call("f0", constant()))
}

// One recursive group, in which function i passes a variable of its own to each j that it calls.
pub fn wide_group(count: Size, calls: fn(Size, Size) -> Bool) -> Expr<Op> {
  indexes = List.filled_by(count, i => i)
  var statements = indexes.map(i => Statement<Op>.bind("y{i}", constant()))
  members = indexes.map(i => {
    arguments = indexes.filter(j => calls(i, j)).map(j => call("f{j}", :variable("y{i}")))
    ("f{i}", function(:primitive(:constant, arguments)))
  })

  statements.push(:recursive(members))
  :block(statements, call("f0", constant()))
}

// A wide group in which each function calls just the next.
pub fn wide_ring(count: Size) -> Expr<Op> { wide_group(count, (i, j) => j == (i + 1) % count) }

// Each helper uses a different variable of the same name, and one literal mentions them all.
// That literal has the last tag.
pub fn namesakes(count: Size) -> Expr<Op> {
  var statements = List<Statement<Op>>()
  for i in 0..count {
    statements.push(:bind("y", constant()))
    statements.push(:bind("f{i}", :function(function(:variable("y")))))
  }

  calls = List.filled_by(count, i => call("f{i}", constant()))
  :block(statements, in_literal(:primitive(:constant, calls)))
}

// One helper is called through a choice that's nested this deep.
pub fn chosen_callee(depth: Size) -> Expr<Op> {
  var callee = Expr<Op>.variable("f")
  for _ in 0..depth { callee = :branch(:variable("f"), :variable("f"), callee) }
  :block([:bind("f", :function(function(:variable("x"))))], :call(callee, [constant()]))
}

// Inside a literal no variable is a global. The literal takes tag 0, and its parameter is
// variable 0.
pub fn in_literal(take body: Expr<Op>) -> Expr<Op> {
  :call(:function(function(body)), [constant()])
}

// Every function is kept in one store, and calls the callee.
pub fn handlers(count: Size, callee: Expr<Op>) -> Expr<Op> {
  fire = Expr<Op>.call(callee, [constant()])
  :block(List.filled(count, :run(:primitive(:keep, [:function(function(fire))]))), fire)
}

// One primitive may return any of the functions, and what it returns is called.
pub fn switch(count: Size) -> Expr<Op> {
  :call(:primitive(:switch, List.filled(count, :function(function(constant())))), [constant()])
}

// Every function reaches every other's parameter, and is called there. It's the worst case.
pub fn tangle(count: Size) -> Expr<Op> {
  keep = Statement<Op>.run(:primitive(:keep, [:function(function(call("x", :variable("x"))))]))
  :block(List.filled(count, keep), :call(fetch(), [fetch()]))
}
