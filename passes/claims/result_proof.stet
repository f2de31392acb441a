// Why the result is consistent, and its calls agree with their targets. Both follow from the
// promises by one walk over the code, and survive trimming by another. Consistency then needs no
// more steps, and those for a call's signature are in signatures_proof.stet.
import ./consistency { can_compile, can_declare, is_consistent }
import ./promises { Context }
import ./signatures { all_agree, calls_agree }
import ../capture
import ../flow
import ../found { Found }
import ../resolve
import ../trim
import ../../source { Route }
import ../../target { Expr, Program, VariableId, VariantId }

// What both say of main, or of one body.
spec fn is_sound<P: Owned>(
  program: Program<P>,
  code: Expr<P>,
  routes: fn(P, Size) -> List<Route>,
) -> Bool {
  can_compile(program, code) and all_agree(program, code, routes)
}

pub proof fn follows_from_promises<P: Owned>(
  program: Program<P>,
  before: capture.Program<P>,
  found: Found,
  routes: fn(P, Size) -> List<Route>,
) {
  require promises.are_kept(program, before, found, routes)
  require found.traced.lists_places(), found.is_solved()
  claim is_consistent(program)
  claim calls_agree(program, routes)

  context = Context { functions: before.functions, found, dispatchers: program.dispatchers }
  code_is_sound(program, context, program.main, before.main, routes)

  // A function only has a body if it's called, and then the analysis followed that body as well.
  prove every tag, function in program.functions {
    if function.body is some(body) { is_sound(program, body, routes) }
  } by {
    if function.body is some(after) {
      code_is_sound(program, context, after, before.functions[tag].body, routes)
    }
  }
}

pub spec fn variants<P: Owned>(program: Program<P>) -> [VariantId] {
  program.functions.map(function => function.variant)
}

// What the promises say about the program's tables.
pub spec fn has_tables<P: Owned>(program: Program<P>, context: Context<P>) -> Bool {
  found = context.found
  nodes = found.traced.graph.functions
  context.dispatchers == program.dispatchers
    and context.functions.size == program.functions.size
    and nodes.size == program.functions.size
    and flow.is_closed(found.traced.graph, found.solution)
    and promises.types_places(program, variants(program), found)
    and (every tag, function in program.functions {
      function.captures == context.functions[tag].captures
        and (function.body is not none) == found.is_called(tag)
        and function.parameters.size == nodes[tag].parameters.size
        and every at, id in function.parameters {
          found.traced.variables.get(id) == nodes[tag].parameters[at]
        }
    })
    and every callee, call in found.traced.graph.calls {
      promises.has_one_variant(callee, variants(program), found)
        and promises.has_one_variant(call.output, variants(program), found)
    }
}

proof fn code_is_sound<P: Owned>(
  program: Program<P>,
  context: Context<P>,
  after: Expr<P>,
  before: resolve.Expr<P>,
  routes: fn(P, Size) -> List<Route>,
) {
  require has_tables(program, context), context.is_rewritten(after, before)
  require context.found.follows(before, routes)
  claim is_sound(program, after, routes)

  if after is :call(call) and before is :call(site, callee, arguments) {
    signatures.call_agrees(program, context, call, site, callee, arguments, routes)
  }
}

pub proof fn survives_trimming<P: Owned>(
  after: Program<P>,
  before: Program<P>,
  has_helper_block: [Bool],
  routes: fn(P, Size) -> List<Route>,
) {
  require trim.is_trimmed(after, before, has_helper_block)
  require is_consistent(before), calls_agree(before, routes), can_declare(before)
  claim is_consistent(after)
  claim calls_agree(after, routes)
  claim can_declare(after)

  prove every code: Expr<P> {
    every original: Expr<P> {
      every reads: Set<VariableId> {
        if trim.is_expression(code, original, trim.which_have_fields(before), reads)
            and is_sound(before, original, routes) {
          is_sound(after, code, routes)
        }
      }
    }
  } by {
    code_stays_sound(after, before, code, original, reads, routes)
  }
}

// What trimming leaves alone.
pub spec fn has_same_tables<P: Owned>(after: Program<P>, before: Program<P>) -> Bool {
  after.dispatchers == before.dispatchers
    and after.variables == before.variables
    and identical(after.stores, before.stores)
    and after.functions.size == before.functions.size
    and every tag, function in before.functions {
      after.functions[tag].captures == function.captures
        and after.functions[tag].parameters == function.parameters
        and after.functions[tag].variant == function.variant
        and after.functions[tag].returns == function.returns
        and (after.functions[tag].body is none) == (function.body is none)
    }
}

proof fn code_stays_sound<P: Owned>(
  after: Program<P>,
  before: Program<P>,
  code: Expr<P>,
  original: Expr<P>,
  reads: Set<VariableId>,
  routes: fn(P, Size) -> List<Route>,
) {
  require has_same_tables(after, before), is_sound(before, original, routes)
  require trim.is_expression(code, original, trim.which_have_fields(before), reads)
  claim is_sound(after, code, routes)

  if code is :call(call) and original is :call(same) {
    signatures.call_still_agrees(after, before, call, same, reads, routes)
  }
}
