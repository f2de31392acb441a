// The steps of result_proof.stet that only a call's signature needs. A record that's passed reaches
// each target's parameter, and all their results reach the call's.
part of signatures

pub proof fn call_agrees<P: Owned>(
  program: Program<P>,
  context: Context<P>,
  call: Call<P>,
  site: resolve.Site,
  callee: resolve.Expr<P>,
  arguments: [resolve.Expr<P>],
  routes: fn(P, Size) -> List<Route>,
) {
  require has_tables(program, context), context.has_targets(call, site)
  require context.are_rewritten(call.arguments, arguments)
  require context.found.follows_call(site, callee, arguments, routes)
  claim targets_agree(program, call, routes)

  tags = promises.cases(call.target, program.dispatchers)
  prove every at, argument in call.arguments {
    every variant: VariantId {
      if may_be(program, argument, variant, routes) {
        every tag in tags { takes(program, tag, at, variant) }
      }
    }
  } by {
    was_found(program, context, argument, arguments[at], variant, routes)
  }

  // Each target's results reach the call's output, which is a place and so has one variant.
  found = context.found
  output = found.traced.graph.calls[found.traced.sites[site]].output
  prove every tag in tags {
    if program.functions.get(tag)?.returns is some(variant) {
      has_variant(program, found, output, variant)
    }
  } by {
    prove flow.carries(found.solution.values, found.traced.graph.functions[tag].output, output)
  }
}

spec fn has_variant<P: Owned>(
  program: Program<P>,
  found: Found,
  node: flow.Node,
  variant: VariantId,
) -> Bool {
  any tag: Tag {
    variants(program).get(tag) == variant and found.in_node(node, :function(tag))
  }
}

// The tables only give an expression a variant if it was found to give one of that variant's tags.
proof fn was_found<P: Owned>(
  program: Program<P>,
  context: Context<P>,
  after: Expr<P>,
  before: resolve.Expr<P>,
  variant: VariantId,
  routes: fn(P, Size) -> List<Route>,
) {
  require has_tables(program, context), context.is_rewritten(after, before)
  claim if may_be(program, after, variant, routes) {
    any tag: Tag {
      variants(program).get(tag) == variant
        and context.found.may_give(before, :function(tag), routes)
    }
  }

  if after is :primitive(_, arguments) and before is :primitive(_, originals) {
    prove every at, argument in arguments {
      if may_be(program, argument, variant, routes) {
        any tag: Tag {
          variants(program).get(tag) == variant
            and context.found.may_give(originals[at], :function(tag), routes)
        }
      }
    } by {
      was_found(program, context, argument, originals[at], variant, routes)
    }
  } else if after is :branch(_, yes, no) and before is :branch(_, a, b) {
    was_found(program, context, yes, a, variant, routes)
    was_found(program, context, no, b, variant, routes)
  } else if after is :block(_, last) and before is :block(_, value) {
    was_found(program, context, last, value, variant, routes)
  }
}

// Trimming leaves a call its targets, and gives its arguments no new variants.
pub proof fn call_still_agrees<P: Owned>(
  after: Program<P>,
  before: Program<P>,
  call: Call<P>,
  original: Call<P>,
  reads: Set<VariableId>,
  routes: fn(P, Size) -> List<Route>,
) {
  require has_same_tables(after, before), targets_agree(before, original, routes)
  require trim.is_expression(:call(call), :call(original), trim.which_have_fields(before), reads)
  claim targets_agree(after, call, routes)

  prove every at, argument in call.arguments {
    every variant: VariantId {
      if may_be(after, argument, variant, routes) {
        may_be(before, original.arguments[at], variant, routes)
      }
    }
  } by {
    gains_no_variant(after, before, argument, original.arguments[at], reads, variant, routes)
  }
}

proof fn gains_no_variant<P: Owned>(
  after: Program<P>,
  before: Program<P>,
  code: Expr<P>,
  original: Expr<P>,
  reads: Set<VariableId>,
  variant: VariantId,
  routes: fn(P, Size) -> List<Route>,
) {
  require has_same_tables(after, before)
  require trim.is_expression(code, original, trim.which_have_fields(before), reads)
  claim if may_be(after, code, variant, routes) { may_be(before, original, variant, routes) }
}
