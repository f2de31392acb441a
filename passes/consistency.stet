// What a backend takes for granted about a rewritten program. This looks at that program alone, and
// knows nothing of how it was made.
import ./found { Found }
import ./promises { Context }
import ./resolve
import ../source { Route }
import ../target { Call, Expr, Program }

part consistency_proof

pub spec fn is_consistent<P: Owned>(program: Program<P>) -> Bool {
  can_compile(program, program.main) and every function in program.functions {
    if function.body is some(body) { can_compile(program, body) }
  }
}

// Whether each record has its function's captures, and each call can enter any of its targets.
spec fn can_compile<P: Owned>(program: Program<P>, expr: Expr<P>) -> Bool {
  match expr {
    :variable(_) => true
    :primitive(_, arguments) => every argument in arguments { can_compile(program, argument) }
    :record(tag, fields) =>
      tag < program.functions.size and fields == program.functions[tag].captures
    :call(call) => can_enter(program, call)
      and can_compile(program, call.record)
      and every argument in call.arguments { can_compile(program, argument) }
    :branch(condition, yes, no) =>
      can_compile(program, condition) and can_compile(program, yes) and can_compile(program, no)
    :block(statements, last) => can_compile(program, last) and every statement in statements {
      match statement {
        :bind(_, part) | :run(part) => can_compile(program, part)
      }
    }
  }
}

// Whether the targets all have bodies, take the call's arguments, and are in one variant.
spec fn can_enter<P: Owned>(program: Program<P>, call: Call<P>) -> Bool {
  tags = promises.cases(call.target, program.dispatchers)
  (if call.target is :dispatcher(id) { id < program.dispatchers.size }) and every tag in tags {
    program.functions.get(tag) is some(function)
      and function.body is not none
      and function.parameters.size == call.arguments.size
      and every other in tags { program.functions.get(other)?.variant == function.variant }
  }
}
