// Nests programs as deep as README.md promises, with primitives as large as it allows. A script is
// a development build, and deep_optimized.sh runs this one as the other kind. It can't be a plain
// test, since those fit more levels than a program does.
import ../source { Expr, Function }
import ../stored_functions

// 2 KB.
type Op = [Int; 256]

fn constant() -> Expr<Op> { :primitive([0; 256], []) }
fn function(take body: Expr<Op>) -> Function<Op> { Function { parameters: [], body } }

fn nested_groups(wrappings: Size) -> Expr<Op> {
  var tree = constant()
  for _ in 0..wrappings {
    tree = :block([:recursive([("g", function(tree))])], :variable("g"))
  }

  tree
}

fn outcome(tree: Expr<Op>, is_lean: Bool) -> Text {
  program = stored_functions.rewrite(tree, (_, _) => [], is_lean) catch e { return "{e.problem}" }
  "{program.functions.size} functions"
}

fn check(name: Str, tree: Expr<Op>, expected: Str) {
  for is_lean in [false, true] {
    found = outcome(tree, is_lean)
    Console.print("{name}{if is_lean { ", lean" } else { "" }}: {found}")
    if found != expected { panic("the last result was wrong") }
  }
}

fn main() {
  for count in [Size(2_999), 4_095] {
    check("{count} groups", nested_groups(count), "{count} functions")
  }

  for count in [Size(4_096), 4_999] { check("{count} groups", nested_groups(count), "too_deep") }
}
