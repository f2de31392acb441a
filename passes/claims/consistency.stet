// What a backend takes for granted about a rewritten program. This looks at that program alone, and
// knows nothing of how it was made.
import ./promises
import ../layout
import ../../target { Call, Expr, Program, VariantId }

part consistency_proof

pub spec fn is_consistent<P: Owned>(program: Program<P>) -> Bool {
  can_compile(program, program.main) and every function in program.functions {
    if function.body is some(body) { can_compile(program, body) }
  }
}

// Whether each record has its function's captures, and each call can enter any of its targets.
pub spec fn can_compile<P: Owned>(program: Program<P>, expr: Expr<P>) -> Bool {
  match expr {
    :variable(_) => true
    :primitive(_, arguments) => every argument in arguments { can_compile(program, argument) }
    :record(tag, fields) =>
      tag < program.functions.size and fields == program.functions[tag].captures
    :call(call) => can_enter(program, call)
      and can_compile(program, call.record)
      and every argument in call.arguments { can_compile(program, argument) }
    :branch(condition, yes, no) =>
      can_compile(program, condition) and can_compile(program, yes) and can_compile(program, no)
    :block(statements, last) => can_compile(program, last) and every statement in statements {
      match statement {
        :bind(_, part) | :run(part) => can_compile(program, part)
      }
    }
  }
}

// Whether the targets all have bodies, take the call's arguments, and are in one variant.
spec fn can_enter<P: Owned>(program: Program<P>, call: Call<P>) -> Bool {
  tags = promises.cases(call.target, program.dispatchers)
  (if call.target is :dispatcher(id) { id < program.dispatchers.size }) and every tag in tags {
    program.functions.get(tag) is some(function)
      and function.body is not none
      and function.parameters.size == call.arguments.size
      and every other in tags { program.functions.get(other)?.variant == function.variant }
  }
}

// Whether the order has each variant once, and each is the lowest that could be declared next.
pub spec fn can_declare<P: Owned>(program: Program<P>) -> Bool {
  (every id: VariantId {
    program.order.count_of(id) == if id < program.variants.size { 1 } else { 0 }
  })
    and every at, id in program.order {
      earlier = program.order[..at]
      is_sized(program, id, earlier) and every lower: VariantId {
        if lower < id and is_sized(program, lower, earlier) { earlier.has(lower) }
      }
    }
}

// Whether a variant's size follows from those of the earlier ones, as it holds no other by value.
spec fn is_sized<P: Owned>(program: Program<P>, id: VariantId, earlier: [VariantId]) -> Bool {
  program.variants.get(id) is some(variant) and every case in variant.cases {
    program.boxed.get(case.tag) is some(boxed)
      and boxed.size == case.fields.size
      and every at, field in case.fields {
        if field.variant is some(held) { boxed[at] or earlier.has(held) }
      }
  }
}
