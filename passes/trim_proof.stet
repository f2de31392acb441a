// Why the variables that are found before the code is trimmed are those that it reads afterward.
part of trim

spec fn will_read<P: Owned>(expr: Expr<P>, id: VariableId, has_fields: [Bool]) -> Bool {
  match expr {
    :variable(same) => same == id
    :record(_, _) => false
    :primitive(_, arguments) => any argument in arguments { will_read(argument, id, has_fields) }
    :call(call) => (new_callee(call, has_fields) is none and will_read(call.record, id, has_fields))
      or any argument in call.arguments { will_read(argument, id, has_fields) }
    :branch(condition, yes, no) => will_read(condition, id, has_fields)
      or will_read(yes, id, has_fields)
      or will_read(no, id, has_fields)
    :block(statements, last) => will_read(last, id, has_fields) or any statement in statements {
      match statement {
        :bind(_, part) | :run(part) => will_read(part, id, has_fields)
      }
    }
  }
}

proof fn keeps_reads<P: Owned>(
  after: Expr<P>,
  before: Expr<P>,
  has_fields: [Bool],
  reads: Set<VariableId>,
) {
  require is_expression(after, before, has_fields, reads)
  claim every id: VariableId { is_read(after, id) == will_read(before, id, has_fields) }
}
