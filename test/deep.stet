// Nests programs as deep as README.md promises, with primitives as large as it allows. A script is
// a development build, and deep_optimized.sh runs this one as the other kind. It can't be a plain
// test, since those fit more levels than a program does.
import ./support/nesting { Place, nested }
import ../source { Expr, max_nesting }
import ../stored_functions

// 2 KB.
type Op = [Int; 256]

const op: Op = [0; 256]

fn outcome(tree: Expr<Op>, is_lean: Bool) -> Text {
  program = stored_functions.rewrite(tree, (_, _) => [], is_lean) catch e { return "{e.problem}" }
  "{program.functions.size} functions"
}

fn check(name: Str, tree: Expr<Op>, expected: Str) {
  for is_lean in [false, true] {
    found = outcome(tree, is_lean)
    title = "{name}{if is_lean { ", lean" } else { "" }}"
    Console.print("{title}: {found}")
    if found != expected { panic("{title}: expected {expected}") }
  }
}

fn main() {
  for place in Place.all {
    for wrappings in [Size(2_999), max_nesting - 1, max_nesting, 4_999] {
      function_count = if place is :literal | :group { wrappings } else { 0 }
      expected = if wrappings < max_nesting { "{function_count} functions" } else { "too_deep" }
      check("{wrappings} of {place}", nested(place, wrappings, leaf: op, wrapper: op), expected)
    }
  }
}
