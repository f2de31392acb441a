// The pass that writes the result. It puts a record in place of each literal, and gives each call
// its target.
import ./capture
import ./claims/promises { Context }
import ./flow
import ./found { Found }
import ./layout
import ./partition { Partition }
import ./plan { Plans }
import ./resolve
import ../target {
  Call, Case, Expr, Function, Program, Statement, Tag, Variable, VariableId, Variant,
}

pub fn emit<P: Owned + Copy>(
  program: capture.Program<P>,
  found: Found,
  plans: Plans,
  partitioned: Partition,
  is_lean: Bool,
) -> Program<P> {
  claim if plan.is_complete(plans, found.traced.graph, found.solution) {
    promises.is_rewriting(result, program, found)
  }

  claim if found.traced.lists_places()
      and partitioned.variants.size == program.functions.size
      and partition.fits_places(partitioned, found.solution.values, found.traced.places) {
    promises.has_variants(result, found) and promises.lists_fields(result, is_lean)
  }

  claim layout.is_laid_out(
    result.boxed, result.order, result.functions, result.variables, result.variants.size,
  )

  traced = found.traced
  emitter = Emitter { functions: program.functions, found, plans, partitioned }
  variables = List.filled_by(program.names.size, id => Variable {
    name: program.names[id],
    variant: partitioned.held[traced.variables[id]],
  })

  functions = List.filled_by(program.functions.size, tag => emitter.function(tag))
  laid_out = layout.lay_out(functions, variables, partitioned.tags.size)
  Program {
    main: emitter.expression(program.main),
    returns: partitioned.held[traced.output],
    stores: store_variants(traced.stores, partitioned),
    functions,
    origins: program.functions.map(function => function.origin),
    dispatchers: plans.dispatchers.keys(),
    variants: partitioned.tags.map(tags => emitter.variant(tags, variables, is_lean)),
    variables,
    globals: program.globals,
    boxed: laid_out.boxed,
    order: laid_out.order,
  }
}

fn store_variants(
  stores: Map<Text, flow.Node>,
  partitioned: Partition,
) -> Map<Text, target.VariantId> {
  claim every name, node in stores {
    node < partitioned.held.size and result.get(name) == partitioned.held[node]
  }

  claim every name, _ in result { stores.has(name) }

  var variants = Map<Text, target.VariantId>()
  for name, node in stores {
    invariant every done, at in stores {
      if _rest.has(done) {
        not variants.has(done)
      } else {
        at < partitioned.held.size and variants.get(done) == partitioned.held[at]
      }
    }

    if partitioned.held[node] is some(variant) { variants[name] = variant }
  }

  variants
}

type Emitter<P: Owned> {
  functions: [capture.Function<P>],
  found: read Found,
  plans: read Plans,
  partitioned: read Partition,
}

fn Emitter.variant(self, tags: [Tag], variables: [Variable], is_lean: Bool) -> Variant {
  claim result.cases.map(case => case.tag) == tags

  Variant {
    cases: tags.map(tag => Case {
      tag,
      fields: fields(@functions[tag].captures, variables, is_lean),
    }),
  }
}

// Only a lean record can hold a variable that another of the same name has hidden.
fn fields(captures: [VariableId], variables: [Variable], is_lean: Bool) -> List<Variable> {
  claim promises.are_fields(result, captures, variables, is_lean)

  captured = captures.map(id => variables[id])
  if is_lean { named_apart(captured, captures) } else { captured }
}

// Renames each variable that has an earlier one's name, after its id.
fn named_apart(captured: [Variable], ids: [VariableId]) -> List<Variable> {
  claim promises.are_named_apart(result, captured)

  reserved = Set.of(captured.map(variable => variable.name))
  var named = List<Variable>(), given = Set<Text>()
  for at, variable in captured {
    invariant every field in named { given.has(field.name) }
    invariant every name in given {
      not reserved.has(name) or any j in 0..at { captured[j].name == name }
    }

    var name = copy variable.name
    if given.has(name) {
      name.add("_{ids[at]}")
      while given.has(name) or reserved.has(name) { name.push('_') }
    }

    given.add(name)
    named.push(Variable { name, variant: variable.variant })
  }

  named
}

// The analysis skips a function that's never called, so there's nothing true to say of its calls.
fn Emitter.function<P: Owned + Copy>(self, tag: Tag) -> Function<P> {
  claim if @is_planned() { @context().is_function(result, tag) }

  function = @functions[tag]
  Function {
    variant: @partitioned.variants[tag],
    captures: function.captures,
    parameters: function.parameters,
    returns: @partitioned.held[@found.traced.graph.functions[tag].output],
    body: if @found.solution.is_called[tag] { @expression(function.body) } else { none },
  }
}

fn Emitter.expression<P: Owned + Copy>(self, expr: resolve.Expr<P>) -> Expr<P> {
  claim if @is_planned() { @context().is_rewritten(result, expr) }

  match expr {
    :variable(variable) => :variable(variable)
    :primitive(primitive, arguments) => :primitive(primitive, @expressions(arguments))
    :function(tag) => :record(tag, @functions[tag].captures)
    :call(site, callee, arguments) => {
      chosen = @plans.calls[@found.traced.sites[site]]
      :call(Call {
        target: chosen.target,
        needs_check: chosen.needs_check,
        record: @expression(callee),
        arguments: @expressions(arguments),
      })
    }
    :branch(condition, yes, no) =>
      :branch(@expression(condition), @expression(yes), @expression(no))
    :block(statements, last) => :block(statements.map(each => @statement(each)), @expression(last))
  }
}

fn Emitter.expressions<P: Owned + Copy>(self, exprs: [resolve.Expr<P>]) -> List<Expr<P>> {
  claim if @is_planned() { @context().are_rewritten(result, exprs) }

  exprs.map(expr => @expression(expr))
}

fn Emitter.statement<P: Owned + Copy>(self, statement: resolve.Statement<P>) -> Statement<P> {
  claim if @is_planned() { @context().is_statement(result, statement) }

  match statement {
    :bind(variable, value) => :bind(variable, @expression(value))
    :run(effect) => :run(@expression(effect))
  }
}

spec fn Emitter.is_planned(self) -> Bool {
  plan.is_complete(@plans, @found.traced.graph, @found.solution)
}

spec fn Emitter.context(self) -> Context<P> {
  Context { functions: @functions, found: @found, dispatchers: @plans.dispatchers.keys() }
}
