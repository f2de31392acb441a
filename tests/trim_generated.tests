// Compares what's done with empty records to a plain reading of the rules, on generated programs.
import ./generators/full_of_calls
import ./generators/typed
import ./support/lisp { Op }
import ./support/rewriting { lean }
import ./support/source_interpreter
import ./support/target_interpreter
import ./support/untrimmed
import ./support/walk { bodies, parts }
import ../passes/resolve
import ../source
import ../target { Call, Expr, Program, Statement }

// Applies a change to each expression, from the outside in.
fn changed(expr: Expr<Op>, change: fn(Expr<Op>) -> Expr<Op>) -> Expr<Op> {
  match change(expr) {
    :primitive(op, arguments) => :primitive(op, arguments.map(part => changed(part, change)))
    :call(call) => :call(Call {
      ..call,
      record: changed(call.record, change),
      arguments: call.arguments.map(part => changed(part, change)),
    })
    :branch(condition, yes, no) =>
      :branch(changed(condition, change), changed(yes, change), changed(no, change))
    :block(statements, last) => :block(
      statements.map(statement => match statement {
        :bind(id, part) => Statement<Op>.bind(id, changed(part, change))
        :run(part) => Statement<Op>.run(changed(part, change))
      }),
      changed(last, change),
    )
    other => other
  }
}

// The call, if it's a direct one of a function with no fields, and that function's record.
fn empty_call(expr: Expr<Op>, program: Program<Op>) -> (Call<Op>, Expr<Op>)? {
  :call(call) = expr else return none
  :direct(tag) = call.target else return none
  if program.functions[tag].captures == [] { (call, :record(tag, [])) } else { none }
}

fn with_new_callee(expr: Expr<Op>, program: Program<Op>) -> Expr<Op> {
  (call, record) = empty_call(expr, program) else return expr
  gives_way = call.record is :variable(_) | :record(_, _)
  if gives_way and not call.needs_check { :call(Call { ..call, record }) } else { expr }
}

// The helpers are those that the resolver found, and not those that look like one in the code.
fn plain_code(code: Expr<Op>, program: Program<Op>, roles: [resolve.Role]) -> Expr<Op> {
  called = changed(code, expr => with_new_callee(expr, program))
  all = parts(called)
  changed(called, expr => {
    :block(statements, last) = expr else return expr
    :block(
      statements.filter(statement => {
        :bind(id, _) = statement else return true
        :helper(tag) = roles[id] else return true
        program.functions[tag].captures != [] or all.has(:variable(id))
      }),
      last,
    )
  })
}

// How many blocks an expression is, each as the value of the one before.
fn blocks(expr: Expr<Op>) -> Int {
  if expr is :block(_, last) { 1 + blocks(last) } else { 0 }
}

fn source_blocks(expr: resolve.Expr<Op>) -> Int {
  if expr is :block(_, last) { 1 + source_blocks(last) } else { 0 }
}

fn plain_program(tree: source.Expr<Op>) -> Program<Op> {
  before = untrimmed.rewrite(tree)
  resolved = resolve.resolve(tree)
  var after = copy before
  after.main = plain_code(before.main, before, resolved.roles)
  for tag, edit function in after.functions {
    body = plain_code(function.body else continue, before, resolved.roles)
    written = resolved.functions[tag].body else panic("a resolved function has a body")
    is_added = blocks(body) > source_blocks(written)
    function.body = if is_added and body is :block([], last) { last } else { body }
  }

  after
}

fn trees(seed: u64) -> List<source.Expr<Op>> { [typed.program(seed), full_of_calls.program(seed)] }

test "the callees, bindings and blocks are as a plain reading gives, and nothing else changes" (
  seed: u64,
) {
  for tree in trees(seed) { expect lean(tree) == plain_program(tree) }
}

test "a program that's full of calls runs the same primitives and ends the same way" (seed: u64) {
  for offset in 0..5 {
    tree = full_of_calls.program(seed +% u64(offset))
    expect target_interpreter.run(lean(tree)) == source_interpreter.run(tree)
  }
}

// Without this, a change to the generator could leave the tests above with little to compare.
test "the generated programs call functions with no fields through each kind of callee" {
  var counts = Map<Text, Int>()
  for seed in 0..200 {
    program = untrimmed.rewrite(full_of_calls.program(u64(seed)))
    for expr in bodies(program).flat_map(parts) {
      (call, _) = empty_call(expr, program) else continue
      kind = match call.record {
        :variable(_) => "variable"
        :record(_, _) => "record"
        :primitive(_, _) => "primitive"
        :call(_) => "call"
        :branch(_, _, _) => "branch"
        :block(_, _) => "block"
      }

      fate = if call.needs_check {
        "checked"
      } else if with_new_callee(expr, program) == expr {
        "kept"
      } else {
        "replaced"
      }

      counts.increment("{fate} {kind}")
    }
  }

  for kind in [
    "replaced variable", "kept branch", "kept call", "kept block",
    "checked variable", "checked branch",
  ] {
    expect (kind, (counts.get(kind) else 0) >= 5) == (kind, true)
  }
}
