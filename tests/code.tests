// Reads all of a rewritten program's code, including the parts that no run reaches.
import ./generators/typed
import ./support/lisp { Op }
import ./support/untrimmed
import ../stored_functions
import ../target { DispatcherId, Expr, Program, VariableId }

// What one body does. A variable is stray if it's used where it isn't in scope.
type Survey {
  bound: List<VariableId> = [],
  used: Set<VariableId> = Set(),
  stray: List<VariableId> = [],
  dispatchers: Set<DispatcherId> = Set(),
}

fn survey(body: Expr<Op>, given: List<VariableId>) -> Survey {
  var found = Survey { bound: given }
  found.expression(body, given)
  found
}

fn Survey.use_variable(edit self, id: VariableId, scope: [VariableId]) {
  @used.add(id)
  if not scope.has(id) { @stray.push(id) }
}

fn Survey.expression(edit self, expr: Expr<Op>, scope: [VariableId]) {
  match expr {
    :variable(id) => @use_variable(id, scope)
    :primitive(_, arguments) => for argument in arguments { @expression(argument, scope) }
    :record(_, fields) => for id in fields { @use_variable(id, scope) }
    :call(call) => {
      if call.target is :dispatcher(id) { @dispatchers.add(id) }
      for part in [call.record] + call.arguments { @expression(part, scope) }
    }
    :branch(condition, yes, no) => for part in [condition, yes, no] { @expression(part, scope) }
    :block(statements, last) => {
      var inner = copy scope
      for statement in statements {
        match statement {
          :bind(id, value) => {
            @expression(value, inner)
            @bound.push(id)
            inner.push(id)
          }
          :run(effect) => @expression(effect, inner)
        }
      }

      @expression(last, inner)
    }
  }
}

fn surveys(program: Program<Op>) -> List<Survey> {
  [survey(program.main, [])] + program.functions.filter_map(function => {
    survey(try function.body, program.globals + function.captures + function.parameters)
  })
}

test "a body uses only what's in scope, and binds nothing twice" (seed: u64, is_lean: Bool) {
  for body in surveys(stored_functions.rewrite(typed.program(seed), lisp.routes, is_lean)) {
    expect body.stray == []
    expect Set.of(body.bound).size == body.bound.size
  }
}

// A lean record keeps a field whose only use was in a callee that has been replaced.
test "a body uses every field of its record" (seed: u64, is_lean: Bool) {
  tree = typed.program(seed)
  program = if is_lean {
    untrimmed.rewrite(tree)
  } else {
    stored_functions.rewrite(tree, lisp.routes)
  }

  for function in program.functions {
    body = function.body else continue
    expect survey(body, []).used.has_all(Set.of(function.captures))
  }
}

test "each dispatcher is called, and no two have the same cases" (seed: u64) {
  program = stored_functions.rewrite(typed.program(seed), lisp.routes)
  called = Set.of(surveys(program).flat_map(body => body.dispatchers.keys()))
  expect called == Set.of(List.filled_by(program.dispatchers.size, id => Size(id)))
  expect Set.of(program.dispatchers).size == program.dispatchers.size
}
