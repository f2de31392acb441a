// Why the variants can be declared in the order that layout.stet gave them.
part of consistency

// The layout was made from the functions' captures, which are the cases' fields.
pub proof fn follows_from_layout<P: Owned>(program: Program<P>, is_lean: Bool) {
  require promises.lists_cases(program), promises.lists_fields(program, is_lean)
  require layout.is_laid_out(
    program.boxed, program.order, program.functions, program.variables, program.variants.size,
  )
  claim can_declare(program)

  prove every at in 0..program.order.size {
    every id: VariantId {
      if id < program.variants.size {
        is_sized(program, id, program.order[..at]) == layout.has_parts(
          program.boxed,
          program.functions,
          program.variables,
          id,
          program.order[..at],
        )
      }
    }
  } by {
    if id < program.variants.size {
      is_sized_by_captures(program, is_lean, id, program.order[..at])
    }
  }
}

proof fn is_sized_by_captures<P: Owned>(
  program: Program<P>,
  is_lean: Bool,
  id: VariantId,
  earlier: [VariantId],
) {
  require promises.lists_cases(program), promises.lists_fields(program, is_lean)
  require layout.marks_all(program.boxed, program.functions), id < program.variants.size
  claim is_sized(program, id, earlier)
    == layout.has_parts(program.boxed, program.functions, program.variables, id, earlier)

  cases = program.variants[id].cases
  tags = cases.map(case => case.tag)
  prove every case in cases {
    tags.has(case.tag) and program.functions[case.tag].variant == id
  }
}
