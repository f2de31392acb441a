// Why a backend can give each dispatcher one signature.
import ./promises { Context }
import ./result_proof { has_same_tables, has_tables, variants }
import ../flow
import ../found { Found }
import ../resolve
import ../trim
import ../../source { Route }
import ../../target { Call, Expr, Program, Tag, VariableId, VariantId }

part signatures_proof

// Whether every call's targets agree on the records that it passes and gets back.
pub spec fn calls_agree<P: Owned>(program: Program<P>, routes: fn(P, Size) -> List<Route>) -> Bool {
  all_agree(program, program.main, routes) and every function in program.functions {
    if function.body is some(body) { all_agree(program, body, routes) }
  }
}

pub spec fn all_agree<P: Owned>(
  program: Program<P>,
  expr: Expr<P>,
  routes: fn(P, Size) -> List<Route>,
) -> Bool {
  match expr {
    :variable(_) | :record(_, _) => true
    :primitive(_, arguments) => every argument in arguments { all_agree(program, argument, routes) }
    :call(call) => targets_agree(program, call, routes)
      and all_agree(program, call.record, routes)
      and every argument in call.arguments { all_agree(program, argument, routes) }
    :branch(condition, yes, no) => all_agree(program, condition, routes)
      and all_agree(program, yes, routes)
      and all_agree(program, no, routes)
    :block(statements, last) => all_agree(program, last, routes) and every statement in statements {
      match statement {
        :bind(_, part) | :run(part) => all_agree(program, part, routes)
      }
    }
  }
}

spec fn targets_agree<P: Owned>(
  program: Program<P>,
  call: Call<P>,
  routes: fn(P, Size) -> List<Route>,
) -> Bool {
  tags = promises.cases(call.target, program.dispatchers)

  // Each of them takes the variant of any record that's passed.
  (every at, argument in call.arguments {
    every variant: VariantId {
      if may_be(program, argument, variant, routes) {
        every tag in tags { takes(program, tag, at, variant) }
      }
    }
  }) and return_alike(program, tags)
}

// Whether those that return records all return one variant.
spec fn return_alike<P: Owned>(program: Program<P>, tags: [Tag]) -> Bool {
  every a in tags {
    every b in tags {
      if program.functions.get(a)?.returns is some(first)
          and program.functions.get(b)?.returns is some(second) {
        first == second
      }
    }
  }
}

spec fn takes<P: Owned>(program: Program<P>, tag: Tag, at: Int, variant: VariantId) -> Bool {
  program.functions.get(tag) is some(function)
    and function.parameters.get(at) is some(id)
    and if id < program.variables.size { program.variables[id].variant == variant }
}

// Whether an expression may give a record of this variant, going by the program's tables.
spec fn may_be<P: Owned>(
  program: Program<P>,
  expr: Expr<P>,
  variant: VariantId,
  routes: fn(P, Size) -> List<Route>,
) -> Bool {
  match expr {
    :variable(id) => program.variables.get(id)?.variant == variant
    :primitive(primitive, arguments) => any route in routes(primitive, arguments.size) {
      route.to is :returned and match route.from {
        :argument(at) => at < arguments.size and may_be(program, arguments[at], variant, routes)
        :store(name) => program.stores.get(name) == variant
      }
    }
    :record(tag, _) => program.functions.get(tag)?.variant == variant
    :call(call) => any tag in promises.cases(call.target, program.dispatchers) {
      program.functions.get(tag)?.returns == variant
    }
    :branch(_, yes, no) =>
      may_be(program, yes, variant, routes) or may_be(program, no, variant, routes)
    :block(_, last) => may_be(program, last, variant, routes)
  }
}
