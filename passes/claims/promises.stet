// What `rewrite` claims of the program that it returns.
import ../capture
import ../flow { Node, Value }
import ../found { Found }
import ../partition
import ../resolve
import ../../source { Route }
import ../../target {
  Call, Dispatcher, Expr, Program, Statement, Tag, Target, Variable, VariableId, VariantId,
}

pub spec fn are_kept<P: Owned>(
  after: Program<P>,
  before: capture.Program<P>,
  found: Found,
  routes: fn(P, Size) -> List<Route>,
) -> Bool {
  found.follows_program(before, routes)
    and is_rewriting(after, before, found)
    and has_variants(after, found)
}

// Whether `after` is `before` with a record for each literal, and the right target for each call.
pub spec fn is_rewriting<P: Owned>(
  after: Program<P>,
  before: capture.Program<P>,
  found: Found,
) -> Bool {
  context = Context { functions: before.functions, found, dispatchers: after.dispatchers }
  context.is_rewritten(after.main, before.main)
    and after.functions.size == before.functions.size
    and after.variables.map(variable => variable.name) == before.names
    and after.globals == before.globals
    and after.origins.size == before.functions.size
    and every tag, original in before.functions {
      after.origins[tag] == original.origin and context.is_function(after.functions[tag], tag)
    }
}

// What an expression's records and calls are compared with.
pub spec data Context<P: Owned> {
  functions: List<capture.Function<P>>,
  found: Found,
  dispatchers: List<Dispatcher>,
}

pub spec fn Context.is_function(self, after: target.Function<P>, tag: Tag) -> Bool {
  before = @functions.get(tag) else return false
  after.captures == before.captures
    and after.parameters == before.parameters
    and (after.body is not none) == @found.is_called(tag)
    and if after.body is some(body) { @is_rewritten(body, before.body) }
}

pub spec fn Context.is_rewritten(self, after: Expr<P>, before: resolve.Expr<P>) -> Bool {
  match before {
    :variable(id) => after is :variable(same) and same == id
    :primitive(primitive, arguments) => after is :primitive(same, rewritten)
      and identical(same, primitive)
      and @are_rewritten(rewritten, arguments)
    :function(tag) => after is :record(same, fields)
      and same == tag
      and tag < @functions.size
      and fields == @functions[tag].captures
    :call(site, callee, arguments) => after is :call(call)
      and @has_targets(call, site)
      and @is_rewritten(call.record, callee)
      and @are_rewritten(call.arguments, arguments)
    :branch(condition, yes, no) => after is :branch(a, b, c)
      and @is_rewritten(a, condition)
      and @is_rewritten(b, yes)
      and @is_rewritten(c, no)
    :block(statements, last) => after is :block(rewritten, value)
      and rewritten.size == statements.size
      and (every i, statement in statements { @is_statement(rewritten[i], statement) })
      and @is_rewritten(value, last)
  }
}

pub spec fn Context.are_rewritten(self, after: [Expr<P>], before: [resolve.Expr<P>]) -> Bool {
  after.size == before.size and every i, expr in before { @is_rewritten(after[i], expr) }
}

pub spec fn Context.is_statement(self, after: Statement<P>, before: resolve.Statement<P>) -> Bool {
  match before {
    :bind(id, value) =>
      after is :bind(same, rewritten) and same == id and @is_rewritten(rewritten, value)
    :run(effect) => after is :run(rewritten) and @is_rewritten(rewritten, effect)
  }
}

pub spec fn Context.has_targets(self, call: Call<P>, site: resolve.Site) -> Bool {
  tags = cases(call.target, @dispatchers)

  // It covers each function that arrives and fits, and no other.
  (every tag: Tag { tags.has(tag) == @found.is_target(site, tag) })
    // It has a dispatcher only if there are two different ones to choose from.
    and (if call.target is :dispatcher(_) {
      tags.size >= 2 and every i in 1..tags.size { tags[i - 1] < tags[i] }
    })
    // It's checked just when something else can arrive.
    and call.needs_check == any value: Value {
      @found.at_call(site, value) and not (value is :function(tag) and tags.has(tag))
    }
}

pub spec fn cases(target: Target, dispatchers: [Dispatcher]) -> [Tag] {
  match target {
    :direct(tag) => [tag]
    :dispatcher(id) => if id < dispatchers.size { dispatchers[id].cases } else { [] }
    :nowhere => []
  }
}

// Whether the variants have one case for each tag, fit each place, and are as small as they can be.
pub spec fn has_variants<P: Owned>(program: Program<P>, found: Found) -> Bool {
  variants = program.functions.map(function => function.variant)
  lists_cases(program)
    and types_places(program, variants, found)
    and (every node in found.traced.places { has_one_variant(node, variants, found) })
    and partition.is_finest(variants, found.solution.values, found.traced.places)
}

// Whether each tag has one case in its function's variant and none in another, and none is empty.
pub spec fn lists_cases<P: Owned>(program: Program<P>) -> Bool {
  (every function in program.functions { function.variant < program.variants.size })
    and every id, variant in program.variants {
      tags = variant.cases.map(case => case.tag)
      tags.size > 0 and every tag: Tag {
        tags.count_of(tag) == if program.functions.get(tag)?.variant == id { 1 } else { 0 }
      }
    }
}

// Whether each case's fields are its function's captures.
pub spec fn lists_fields<P: Owned>(program: Program<P>, is_lean: Bool) -> Bool {
  every variant in program.variants {
    every case in variant.cases {
      program.functions.get(case.tag) is some(function)
        and are_fields(case.fields, function.captures, program.variables, is_lean)
    }
  }
}

pub spec fn are_fields(
  fields: [Variable],
  ids: [VariableId],
  variables: [Variable],
  is_lean: Bool,
) -> Bool {
  (every id in ids { id < variables.size }) and {
    captured = ids.map(id => variables[id])
    if is_lean { are_named_apart(fields, captured) } else { fields == captured }
  }
}

// Whether the fields are these variables under different names, and the first of a name keeps it.
pub spec fn are_named_apart(fields: [Variable], variables: [Variable]) -> Bool {
  fields.size == variables.size and every i, field in fields {
    field.variant == variables[i].variant
      and (every j in 0..i { fields[j].name != field.name })
      and (field.name == variables[i].name
        or any j in 0..i { variables[j].name == variables[i].name })
  }
}

// Whether each variable, store and result has the variant of all the tags that reach it.
pub spec fn types_places<P: Owned>(
  program: Program<P>,
  variants: [VariantId],
  found: Found,
) -> Bool {
  traced = found.traced
  is_typed(program.returns, traced.output, variants, found)
    and (every id, variable in program.variables {
      traced.variables.get(id) is some(node) and is_typed(variable.variant, node, variants, found)
    })
    and (every name, node in traced.stores {
      is_typed(program.stores.get(name), node, variants, found)
    })
    and (every name, _ in program.stores { traced.stores.has(name) })
    and every tag, function in program.functions {
      traced.graph.functions.get(tag) is some(nodes)
        and is_typed(function.returns, nodes.output, variants, found)
    }
}

// A node has no variant if no tag reaches it.
pub spec fn is_typed(held: VariantId?, node: Node, variants: [VariantId], found: Found) -> Bool {
  (every tag, variant in variants {
    if found.in_node(node, :function(tag)) { held == variant }
  })
    and if held is not none {
      any tag: Tag { tag < variants.size and found.in_node(node, :function(tag)) }
    }
}

pub spec fn has_one_variant(node: Node, variants: [VariantId], found: Found) -> Bool {
  every a, first in variants {
    every b, second in variants {
      if found.in_node(node, :function(a)) and found.in_node(node, :function(b)) { first == second }
    }
  }
}
