// A record that's passed reaches each target's parameter, and all their results reach the call's.
part of signatures

pub proof fn follows_from_promises<P: Owned>(
  program: Program<P>,
  before: resolve.Program<P>,
  found: Found,
  routes: fn(P, Size) -> List<Route>,
) {
  require promises.are_kept(program, before, found, routes)
  require found.traced.lists_places(), found.is_solved()
  claim calls_agree(program, routes)

  context = Context { functions: before.functions, found, dispatchers: program.dispatchers }
  code_agrees(program, context, program.main, before.main, routes)

  // A function only has a body if it's called, and then the analysis followed that body as well.
  prove every tag, function in program.functions {
    if function.body is some(body) { all_agree(program, body, routes) }
  } by {
    if function.body is some(after) and before.functions[tag].body is some(original) {
      code_agrees(program, context, after, original, routes)
    }
  }
}

spec fn variants<P: Owned>(program: Program<P>) -> [VariantId] {
  program.functions.map(function => function.variant)
}

// What the promises say about the program's tables.
spec fn has_tables<P: Owned>(program: Program<P>, context: Context<P>) -> Bool {
  found = context.found
  nodes = found.traced.graph.functions
  context.dispatchers == program.dispatchers
    and nodes.size == program.functions.size
    and flow.is_closed(found.traced.graph, found.solution)
    and promises.types_places(program, variants(program), found)
    and (every tag, function in program.functions {
      function.parameters.size == nodes[tag].parameters.size
        and every at, id in function.parameters {
          found.traced.variables.get(id) == nodes[tag].parameters[at]
        }
    })
    and every _, call in found.traced.graph.calls {
      promises.has_one_variant(call.output, variants(program), found)
    }
}

proof fn code_agrees<P: Owned>(
  program: Program<P>,
  context: Context<P>,
  after: Expr<P>,
  before: resolve.Expr<P>,
  routes: fn(P, Size) -> List<Route>,
) {
  require has_tables(program, context), context.is_rewritten(after, before)
  require context.found.follows(before, routes)
  claim all_agree(program, after, routes)

  if after is :call(call) and before is :call(site, callee, arguments) {
    call_agrees(program, context, call, site, callee, arguments, routes)
  }
}

proof fn call_agrees<P: Owned>(
  program: Program<P>,
  context: Context<P>,
  call: Call<P>,
  site: resolve.Site,
  callee: resolve.Expr<P>,
  arguments: [resolve.Expr<P>],
  routes: fn(P, Size) -> List<Route>,
) {
  require has_tables(program, context), context.has_targets(call, site)
  require context.are_rewritten(call.arguments, arguments)
  require context.found.follows_call(site, callee, arguments, routes)
  claim targets_agree(program, call, routes)

  tags = promises.cases(call.target, program.dispatchers)
  prove every at, argument in call.arguments {
    every variant: VariantId {
      if may_be(program, argument, variant, routes) {
        every tag in tags { takes(program, tag, at, variant) }
      }
    }
  } by {
    was_found(program, context, argument, arguments[at], variant, routes)
  }

  // Each target's results reach the call's output, which is a place and so has one variant.
  found = context.found
  output = found.traced.graph.calls[found.traced.sites[site]].output
  prove every tag in tags {
    if program.functions.get(tag)?.returns is some(variant) {
      has_variant(program, found, output, variant)
    }
  } by {
    prove flow.carries(found.solution.values, found.traced.graph.functions[tag].output, output)
  }
}

spec fn has_variant<P: Owned>(
  program: Program<P>,
  found: Found,
  node: flow.Node,
  variant: VariantId,
) -> Bool {
  any tag: Tag {
    variants(program).get(tag) == variant and found.in_node(node, :function(tag))
  }
}

// The tables only give an expression a variant if it was found to give one of that variant's tags.
proof fn was_found<P: Owned>(
  program: Program<P>,
  context: Context<P>,
  after: Expr<P>,
  before: resolve.Expr<P>,
  variant: VariantId,
  routes: fn(P, Size) -> List<Route>,
) {
  require has_tables(program, context), context.is_rewritten(after, before)
  claim if may_be(program, after, variant, routes) {
    any tag: Tag {
      variants(program).get(tag) == variant
        and context.found.may_give(before, :function(tag), routes)
    }
  }

  if after is :primitive(_, arguments) and before is :primitive(_, originals) {
    prove every at, argument in arguments {
      if may_be(program, argument, variant, routes) {
        any tag: Tag {
          variants(program).get(tag) == variant
            and context.found.may_give(originals[at], :function(tag), routes)
        }
      }
    } by {
      was_found(program, context, argument, originals[at], variant, routes)
    }
  } else if after is :branch(_, yes, no) and before is :branch(_, a, b) {
    was_found(program, context, yes, a, variant, routes)
    was_found(program, context, no, b, variant, routes)
  } else if after is :block(_, last) and before is :block(_, value) {
    was_found(program, context, last, value, variant, routes)
  }
}

pub proof fn survives_trimming<P: Owned>(
  after: Program<P>,
  before: Program<P>,
  resolved: resolve.Program<P>,
  routes: fn(P, Size) -> List<Route>,
) {
  require trim.is_trimmed(after, before, resolved), calls_agree(before, routes)
  claim calls_agree(after, routes)

  has_fields = before.functions.map(function => function.captures.size > 0)
  prove every code: Expr<P> {
    every original: Expr<P> {
      every reads: Set<VariableId> {
        if trim.is_expression(code, original, has_fields, reads)
            and all_agree(before, original, routes) {
          all_agree(after, code, routes)
        }
      }
    }
  } by {
    still_agrees(after, before, has_fields, code, original, reads, routes)
  }
}

spec fn has_same_types<P: Owned>(after: Program<P>, before: Program<P>) -> Bool {
  after.dispatchers == before.dispatchers
    and after.variables == before.variables
    and identical(after.stores, before.stores)
    and after.functions.size == before.functions.size
    and every tag, function in before.functions {
      after.functions[tag].parameters == function.parameters
        and after.functions[tag].variant == function.variant
        and after.functions[tag].returns == function.returns
    }
}

proof fn still_agrees<P: Owned>(
  after: Program<P>,
  before: Program<P>,
  has_fields: [Bool],
  code: Expr<P>,
  original: Expr<P>,
  reads: Set<VariableId>,
  routes: fn(P, Size) -> List<Route>,
) {
  require has_same_types(after, before), trim.is_expression(code, original, has_fields, reads)
  require all_agree(before, original, routes)
  claim all_agree(after, code, routes)

  if code is :call(call) and original is :call(same) {
    prove every at, argument in call.arguments {
      every variant: VariantId {
        if may_be(after, argument, variant, routes) {
          may_be(before, same.arguments[at], variant, routes)
        }
      }
    } by {
      gains_no_variant(
        after,
        before,
        has_fields,
        argument,
        same.arguments[at],
        reads,
        variant,
        routes,
      )
    }
  }
}

proof fn gains_no_variant<P: Owned>(
  after: Program<P>,
  before: Program<P>,
  has_fields: [Bool],
  code: Expr<P>,
  original: Expr<P>,
  reads: Set<VariableId>,
  variant: VariantId,
  routes: fn(P, Size) -> List<Route>,
) {
  require has_same_types(after, before), trim.is_expression(code, original, has_fields, reads)
  claim if may_be(after, code, variant, routes) { may_be(before, original, variant, routes) }
}
