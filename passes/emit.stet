// The last pass. It puts a record in place of each literal, and gives each call its target.
import ./plan { Plans }
import ./resolve
import ./trace { Traced }
import ../target { Call, Expr, Function, Program, Statement, Variable }

pub fn emit<P: Owned + Copy>(
  program: resolve.Program<P>,
  traced: Traced,
  is_called: [Bool],
  plans: Plans,
) -> Program<P> {
  emitter = Emitter { functions: program.functions, traced, plans }
  Program {
    main: emitter.expression(program.main),
    functions: List.filled_by(program.functions.size, tag => emitter.function(tag, is_called[tag])),
    origins: program.functions.map(function => function.origin),
    dispatchers: plans.dispatchers.keys(),
    variables: program.names.map(name => Variable { name }),
  }
}

type Emitter<P: Owned> { functions: [resolve.Function<P>], traced: read Traced, plans: read Plans }

// The analysis skips a function that's never called, so there's nothing true to say of its calls.
fn Emitter.function<P: Owned + Copy>(self, tag: target.Tag, is_called: Bool) -> Function<P> {
  function = @functions[tag]
  body = function.body else panic("a resolved function has a body")
  Function {
    captures: function.captures,
    parameters: function.parameters,
    body: if is_called { @expression(body) } else { none },
  }
}

fn Emitter.expression<P: Owned + Copy>(self, expr: resolve.Expr<P>) -> Expr<P> {
  match expr {
    :variable(variable) => :variable(variable)
    :primitive(primitive, arguments) => :primitive(primitive, @expressions(arguments))
    :function(tag) => :record(tag, @functions[tag].captures)
    :call(site, callee, arguments) => {
      chosen = @plans.calls[@traced.sites[site]]
      :call(Call {
        target: chosen.target,
        needs_check: chosen.needs_check,
        record: @expression(callee),
        arguments: @expressions(arguments),
      })
    }
    :branch(condition, yes, no) =>
      :branch(@expression(condition), @expression(yes), @expression(no))
    :block(statements, last) => :block(statements.map(each => @statement(each)), @expression(last))
  }
}

fn Emitter.expressions<P: Owned + Copy>(self, exprs: [resolve.Expr<P>]) -> List<Expr<P>> {
  exprs.map(expr => @expression(expr))
}

fn Emitter.statement<P: Owned + Copy>(self, statement: resolve.Statement<P>) -> Statement<P> {
  match statement {
    :bind(variable, value) => :bind(variable, @expression(value))
    :run(effect) => :run(@expression(effect))
  }
}
