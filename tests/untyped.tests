// Compares what's refused with what a plain reading finds wrong, and runs the programs that aren't.
import ./generators/untyped
import ./support/lisp { Op }
import ./support/source_interpreter
import ./support/target_interpreter
import ../source { Expr, Function, Invalid }
import ../stored_functions

// Every reason to refuse an expression, by a plain reading that shares nothing with the package.
fn mistakes(expr: Expr<Op>, scope: List<Text>, inside: Text?) -> List<Invalid> {
  match expr {
    :variable(name) => if scope.has(name) {
      []
    } else {
      [Invalid { problem: :unbound_variable(name), inside }]
    }
    :primitive(op, arguments) =>
      missing_arguments(op, arguments.size, inside) + mistakes_in_all(arguments, scope, inside)
    :function(literal) => mistakes_in_literal(literal, scope)
    :call(callee, arguments) => mistakes_in_all([callee] + arguments, scope, inside)
    :branch(condition, yes, no) => mistakes_in_all([condition, yes, no], scope, inside)
    :block(statements, last) => {
      var inner = copy scope, found = List<Invalid>()
      for statement in statements {
        match statement {
          :bind(name, value) => {
            found += mistakes(value, inner, inside)
            inner.push(name)
          }
          :run(effect) => found += mistakes(effect, inner, inside)
          :recursive(members) => {
            names = members.map(((name, _)) => name)
            inner.extend(names)
            found += duplicates(names, inside)
            for (_, literal) in members { found += mistakes_in_literal(literal, inner) }
          }
        }
      }

      found + mistakes(last, inner, inside)
    }
  }
}

fn mistakes_in_all(exprs: [Expr<Op>], scope: List<Text>, inside: Text?) -> List<Invalid> {
  exprs.flat_map(expr => mistakes(expr, scope, inside))
}

fn mistakes_in_literal(literal: Function<Op>, scope: List<Text>) -> List<Invalid> {
  duplicates(literal.parameters, literal.label)
    + mistakes(literal.body, scope + literal.parameters, literal.label)
}

fn duplicates(names: [Text], inside: Text?) -> List<Invalid> {
  repeated = names.filter(name => names.count(other => other == name) > 1)
  repeated.map(name => Invalid { problem: :duplicate_name(name), inside })
}

fn missing_arguments(op: Op, argument_count: Size, inside: Text?) -> List<Invalid> {
  lisp.routes(op, argument_count).filter_map(route => {
    :argument(at) = route.from else return none
    if at < argument_count { none } else { Invalid { problem: :missing_argument(at), inside } }
  })
}

fn refusal(tree: Expr<Op>, lean_records: Bool = false) -> Invalid? {
  _ = stored_functions.rewrite(tree, lisp.routes, lean_records) catch e { return e }
  none
}

test "a program is refused just when it has a mistake, and for one that it has" (seed: u64) {
  for offset in 0..10 {
    tree = untyped.program(seed +% u64(offset))
    found = mistakes(tree, [], none)
    if refusal(tree) is some(reason) { expect found.has(reason) } else { expect found == [] }
    expect refusal(tree, lean_records: true) == refusal(tree)
  }
}

test "a program with no mistake runs as it did, however many arguments its calls have" (seed: u64) {
  for offset in 0..10 {
    tree = untyped.program(seed +% u64(offset))
    if not mistakes(tree, [], none).is_empty() { continue }
    expected = source_interpreter.run(tree)
    for is_lean in [false, true] {
      expect target_interpreter.run(stored_functions.rewrite(tree, lisp.routes, is_lean))
        == expected
    }
  }
}

// Without this, a change to the generator could leave the tests above with little to compare.
test "the untyped programs have each kind of mistake, and many have none and run to their end" {
  var counts = Map<Text, Int>()
  for seed in 0..400 {
    tree = untyped.program(u64(seed))
    counts.increment(match mistakes(tree, [], none) {
      [] => if source_interpreter.run(tree).ending == "bad_call" { "stopped" } else { "ran" }
      [first, ..] => "{first.problem}".cut('(').0
    })
  }

  expect counts["ran"] >= 100
  expect ["unbound_variable", "duplicate_name", "missing_argument"].all(kind => counts[kind] >= 10)
}
