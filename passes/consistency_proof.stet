// Why a program that keeps the promises is consistent.
part of consistency

pub proof fn follows_from_promises<P: Owned>(
  program: Program<P>,
  before: resolve.Program<P>,
  found: Found,
  routes: fn(P, Size) -> List<Route>,
) {
  require promises.are_kept(program, before, found, routes), found.traced.lists_places()
  claim is_consistent(program)

  context = Context { functions: before.functions, found, dispatchers: program.dispatchers }
  compiles(program, context, program.main, before.main, routes)

  // A function only has a body if it's called, and then the analysis followed that body as well.
  prove every tag, function in program.functions {
    if function.body is some(body) { can_compile(program, body) }
  } by {
    if function.body is some(after) and before.functions[tag].body is some(original) {
      compiles(program, context, after, original, routes)
    }
  }
}

// What the promises say about the program's tables.
spec fn agrees<P: Owned>(program: Program<P>, context: Context<P>) -> Bool {
  found = context.found
  nodes = found.traced.graph.functions
  context.dispatchers == program.dispatchers
    and context.functions.size == program.functions.size
    and nodes.size == program.functions.size
    and (every tag, function in program.functions {
      function.captures == context.functions[tag].captures
        and function.parameters.size == nodes[tag].parameters.size
        and (function.body is not none) == found.is_called(tag)
    })
    and every node, _ in found.traced.graph.calls {
      promises.has_one_variant(node, program.functions.map(function => function.variant), found)
    }
}

proof fn compiles<P: Owned>(
  program: Program<P>,
  context: Context<P>,
  after: Expr<P>,
  before: resolve.Expr<P>,
  routes: fn(P, Size) -> List<Route>,
) {
  require agrees(program, context), context.is_rewritten(after, before)
  require context.found.follows(before, routes)
  claim can_compile(program, after)
}

// The layout was made from the functions' captures, which are the cases' fields.
pub proof fn follows_from_layout<P: Owned>(program: Program<P>, is_lean: Bool) {
  require promises.lists_cases(program), promises.has_fields(program, is_lean)
  require layout.is_laid_out(
    program.boxed, program.order, program.functions, program.variables, program.variants.size,
  )
  claim can_declare(program)

  prove every at in 0..program.order.size {
    every id: VariantId {
      if id < program.variants.size {
        is_sized(program, id, program.order[..at]) == layout.has_parts(
          program.boxed,
          program.functions,
          program.variables,
          id,
          program.order[..at],
        )
      }
    }
  } by {
    if id < program.variants.size {
      is_sized_by_captures(program, is_lean, id, program.order[..at])
    }
  }
}

proof fn is_sized_by_captures<P: Owned>(
  program: Program<P>,
  is_lean: Bool,
  id: VariantId,
  earlier: [VariantId],
) {
  require promises.lists_cases(program), promises.has_fields(program, is_lean)
  require layout.marks_all(program.boxed, program.functions), id < program.variants.size
  claim is_sized(program, id, earlier)
    == layout.has_parts(program.boxed, program.functions, program.variables, id, earlier)

  cases = program.variants[id].cases
  tags = cases.map(case => case.tag)
  prove every case in cases {
    tags.has(case.tag) and program.functions[case.tag].variant == id
  }
}
