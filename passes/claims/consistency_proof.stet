// Why a program that keeps the promises is consistent.
part of consistency

pub proof fn follows_from_promises<P: Owned>(
  program: Program<P>,
  before: resolve.Program<P>,
  found: Found,
  routes: fn(P, Size) -> List<Route>,
) {
  require promises.are_kept(program, before, found, routes), found.traced.lists_places()
  claim is_consistent(program)

  context = Context { functions: before.functions, found, dispatchers: program.dispatchers }
  compiles(program, context, program.main, before.main, routes)

  // A function only has a body if it's called, and then the analysis followed that body as well.
  prove every tag, function in program.functions {
    if function.body is some(body) { can_compile(program, body) }
  } by {
    if function.body is some(after) and before.functions[tag].body is some(original) {
      compiles(program, context, after, original, routes)
    }
  }
}

// What the promises say about the program's tables.
spec fn agrees<P: Owned>(program: Program<P>, context: Context<P>) -> Bool {
  found = context.found
  nodes = found.traced.graph.functions
  context.dispatchers == program.dispatchers
    and context.functions.size == program.functions.size
    and nodes.size == program.functions.size
    and (every tag, function in program.functions {
      function.captures == context.functions[tag].captures
        and function.parameters.size == nodes[tag].parameters.size
        and (function.body is not none) == found.is_called(tag)
    })
    and every node, _ in found.traced.graph.calls {
      promises.has_one_variant(node, program.functions.map(function => function.variant), found)
    }
}

proof fn compiles<P: Owned>(
  program: Program<P>,
  context: Context<P>,
  after: Expr<P>,
  before: resolve.Expr<P>,
  routes: fn(P, Size) -> List<Route>,
) {
  require agrees(program, context), context.is_rewritten(after, before)
  require context.found.follows(before, routes)
  claim can_compile(program, after)
}

// The layout was made from the functions' captures, which are the cases' fields.
pub proof fn follows_from_layout<P: Owned>(program: Program<P>, is_lean: Bool) {
  require promises.lists_cases(program), promises.lists_fields(program, is_lean)
  require layout.is_laid_out(
    program.boxed, program.order, program.functions, program.variables, program.variants.size,
  )
  claim can_declare(program)

  prove every at in 0..program.order.size {
    every id: VariantId {
      if id < program.variants.size {
        is_sized(program, id, program.order[..at]) == layout.has_parts(
          program.boxed,
          program.functions,
          program.variables,
          id,
          program.order[..at],
        )
      }
    }
  } by {
    if id < program.variants.size {
      is_sized_by_captures(program, is_lean, id, program.order[..at])
    }
  }
}

proof fn is_sized_by_captures<P: Owned>(
  program: Program<P>,
  is_lean: Bool,
  id: VariantId,
  earlier: [VariantId],
) {
  require promises.lists_cases(program), promises.lists_fields(program, is_lean)
  require layout.marks_all(program.boxed, program.functions), id < program.variants.size
  claim is_sized(program, id, earlier)
    == layout.has_parts(program.boxed, program.functions, program.variables, id, earlier)

  cases = program.variants[id].cases
  tags = cases.map(case => case.tag)
  prove every case in cases {
    tags.has(case.tag) and program.functions[case.tag].variant == id
  }
}

pub proof fn survives_trimming<P: Owned>(
  after: Program<P>,
  before: Program<P>,
  resolved: resolve.Program<P>,
) {
  require trim.is_trimmed(after, before, resolved), is_consistent(before), can_declare(before)
  claim is_consistent(after)
  claim can_declare(after)

  has_fields = before.functions.map(function => function.captures.size > 0)
  prove every code: Expr<P> {
    every original: Expr<P> {
      every reads: Set<VariableId> {
        if trim.is_expression(code, original, has_fields, reads) and can_compile(before, original) {
          can_compile(after, code)
        }
      }
    }
  } by {
    still_compiles(after, before, has_fields, code, original, reads)
  }
}

spec fn has_same_tables<P: Owned>(
  after: Program<P>,
  before: Program<P>,
  has_fields: [Bool],
) -> Bool {
  after.dispatchers == before.dispatchers
    and after.functions.size == before.functions.size
    and has_fields.size == before.functions.size
    and every tag, function in before.functions {
      after.functions[tag].captures == function.captures
        and after.functions[tag].parameters == function.parameters
        and after.functions[tag].variant == function.variant
        and (after.functions[tag].body is none) == (function.body is none)
        and has_fields[tag] == (function.captures.size > 0)
    }
}

proof fn still_compiles<P: Owned>(
  after: Program<P>,
  before: Program<P>,
  has_fields: [Bool],
  code: Expr<P>,
  original: Expr<P>,
  reads: Set<VariableId>,
) {
  require has_same_tables(after, before, has_fields),
    trim.is_expression(code, original, has_fields, reads)
  require can_compile(before, original)
  claim can_compile(after, code)
}
