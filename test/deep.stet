// Nests programs as deep as README.md promises, with primitives as large as it allows. A script is
// a development build, and deep_optimized.sh runs this one as the other kind. It can't be a plain
// test, since those fit more levels than a program does.
import ../source { Expr, Function, max_nesting }
import ../stored_functions

// 2 KB.
type Op = [Int; 256]

fn constant() -> Expr<Op> { :primitive([0; 256], []) }
fn function(take body: Expr<Op>) -> Function<Op> { Function { parameters: [], body } }

// Each place where one expression can be directly inside another. A level's stack depends only on
// its place, so no mixture of these needs more than the worst of them.
type Place =
  | primitive
  | literal
  | callee
  | argument
  | condition
  | yes
  | no
  | binding
  | statement
  | last
  | group

fn wrap(place: Place, take inner: Expr<Op>) -> Expr<Op> {
  match place {
    :primitive => :primitive([0; 256], [inner])
    :literal => :function(function(inner))
    :callee => :call(inner, [])
    :argument => :call(constant(), [inner])
    :condition => :branch(inner, constant(), constant())
    :yes => :branch(constant(), inner, constant())
    :no => :branch(constant(), constant(), inner)
    :binding => :block([:bind("x", inner)], :variable("x"))
    :statement => :block([:run(inner)], constant())
    :last => :block([], inner)
    :group => :block([:recursive([("g", function(inner))])], :variable("g"))
  }
}

fn nested(place: Place, wrappings: Size) -> Expr<Op> {
  var tree = constant()
  for _ in 0..wrappings { tree = wrap(place, tree) }
  tree
}

fn outcome(tree: Expr<Op>, is_lean: Bool) -> Text {
  program = stored_functions.rewrite(tree, (_, _) => [], is_lean) catch e { return "{e.problem}" }
  "{program.functions.size} functions"
}

fn check(name: Str, tree: Expr<Op>, expected: Str) {
  for is_lean in [false, true] {
    found = outcome(tree, is_lean)
    Console.print("{name}{if is_lean { ", lean" } else { "" }}: {found}")
    if found != expected { panic("the last result was wrong") }
  }
}

fn main() {
  for place in Place.all {
    for wrappings in [Size(2_999), max_nesting - 1, max_nesting, 4_999] {
      function_count = if place is :literal | :group { wrappings } else { 0 }
      expected = if wrappings < max_nesting { "{function_count} functions" } else { "too_deep" }
      check("{wrappings} of {place}", nested(place, wrappings), expected)
    }
  }
}
