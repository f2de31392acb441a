// Lists the code of a rewritten program.
import ./lisp { Op }
import ../../target { Expr, Program, Statement }

// Main, and each body.
pub fn bodies(program: Program<Op>) -> List<Expr<Op>> {
  [program.main] + program.functions.filter_map(function => function.body)
}

// An expression, and all those inside it.
pub fn parts(expr: Expr<Op>) -> List<Expr<Op>> {
  children: List<Expr<Op>> = match expr {
    :variable(_) => []
    :record(_, fields) => fields.map(id => Expr<Op>.variable(id))
    :primitive(_, arguments) => arguments
    :call(call) => [call.record] + call.arguments
    :branch(condition, yes, no) => [condition, yes, no]
    :block(statements, last) => statements.map(value) + [last]
  }

  [expr] + children.flat_map(parts)
}

fn value(statement: Statement<Op>) -> Expr<Op> {
  match statement {
    :bind(_, part) | :run(part) => part
  }
}
