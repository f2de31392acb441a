// Why trimmed code reads the variables that were found beforehand, and loses nothing that it needs.
part of trim

spec fn will_read<P: Owned>(expr: Expr<P>, id: VariableId, has_fields: [Bool]) -> Bool {
  match expr {
    :variable(same) => same == id
    :record(_, _) => false
    :primitive(_, arguments) => any argument in arguments { will_read(argument, id, has_fields) }
    :call(call) => (new_callee(call, has_fields) is none and will_read(call.record, id, has_fields))
      or any argument in call.arguments { will_read(argument, id, has_fields) }
    :branch(condition, yes, no) => will_read(condition, id, has_fields)
      or will_read(yes, id, has_fields)
      or will_read(no, id, has_fields)
    :block(statements, last) => will_read(last, id, has_fields) or any statement in statements {
      match statement {
        :bind(_, part) | :run(part) => will_read(part, id, has_fields)
      }
    }
  }
}

proof fn keeps_reads<P: Owned>(
  after: Expr<P>,
  before: Expr<P>,
  has_fields: [Bool],
  reads: Set<VariableId>,
) {
  require is_expression(after, before, has_fields, reads)
  claim every id: VariableId { is_read(after, id) == will_read(before, id, has_fields) }
}

proof fn keeps_bindings<P: Owned>(
  after: Expr<P>,
  before: Expr<P>,
  has_fields: [Bool],
  reads: Set<VariableId>,
) {
  require is_expression(after, before, has_fields, reads)
  claim every id: VariableId {
    if binds(after, id, only_empty: true) { reads.has(id) }
  }

  claim every id in reads {
    if binds(before, id, only_empty: false) { binds(after, id, only_empty: false) }
  }
}

proof fn keeps_steps<P: Owned>(
  after: Expr<P>,
  before: Expr<P>,
  has_fields: [Bool],
  reads: Set<VariableId>,
) {
  require is_expression(after, before, has_fields, reads)
  claim step_count(after) == step_count(before)

  if after is :primitive(_, arguments) and before is :primitive(_, originals) {
    prove every i, argument in arguments { step_count(argument) == step_count(originals[i]) } by {
      keeps_steps(argument, originals[i], has_fields, reads)
    }
  } else if after is :call(call) and before is :call(original) {
    if new_callee(original, has_fields) is none {
      keeps_steps(call.record, original.record, has_fields, reads)
    }

    prove every i, argument in call.arguments {
      step_count(argument) == step_count(original.arguments[i])
    } by {
      keeps_steps(argument, original.arguments[i], has_fields, reads)
    }
  } else if after is :branch(condition, yes, no) and before is :branch(a, b, c) {
    keeps_steps(condition, a, has_fields, reads)
    keeps_steps(yes, b, has_fields, reads)
    keeps_steps(no, c, has_fields, reads)
  } else if after is :block(statements, last) and before is :block(originals, value) {
    keeps_steps(last, value, has_fields, reads)
    kept = originals.filter(statement => stays(statement, reads))
    prove every i, statement in statements {
      statement_steps(statement) == statement_steps(kept[i])
    } by {
      match statement {
        :bind(_, part) | :run(part) => match kept[i] {
          :bind(_, original) | :run(original) => keeps_steps(part, original, has_fields, reads)
        }
      }
    }

    prove kept.sum(statement => statement_steps(statement))
      == originals.sum(statement => statement_steps(statement))
  }
}
