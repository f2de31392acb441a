// The pass that follows emit.stet for lean records. It keeps empty records out of variables.
//
// It edits the code in place, and never looks at a record's fields. Those can far outnumber the
// expressions, and no helper is among them.
import ../target { Call, Expr, Program, Tag }

pub fn trim<P: Owned>(edit program: Program<P>) {
  has_fields = program.functions.map(function => not function.captures.is_empty())
  trim_expression(edit program.main, has_fields)
  for edit function in program.functions {
    if edit function.body is some(body) { trim_expression(edit body, has_fields) }
  }
}

fn trim_expression<P: Owned>(edit expr: Expr<P>, has_fields: [Bool]) {
  match edit expr {
    :variable(_) | :record(_, _) => {}
    :primitive(_, arguments) => for edit argument in arguments {
      trim_expression(edit argument, has_fields)
    }
    :call(call) => {
      if empty_callee(call, has_fields) is some(tag) {
        call.record = :record(tag, [])
      } else {
        trim_expression(edit call.record, has_fields)
      }

      for edit argument in call.arguments { trim_expression(edit argument, has_fields) }
    }
    :branch(condition, yes, no) => {
      trim_expression(edit condition, has_fields)
      trim_expression(edit yes, has_fields)
      trim_expression(edit no, has_fields)
    }
    :block(statements, last) => {
      for edit statement in statements {
        match edit statement {
          :bind(_, part) | :run(part) => trim_expression(edit part, has_fields)
        }
      }

      trim_expression(edit last, has_fields)
    }
  }
}

// The tag whose empty record can stand in for a call's callee. A call with a check needs the real
// value, to know whether to fail.
fn empty_callee<P: Owned>(call: Call<P>, has_fields: [Bool]) -> Tag? {
  :direct(tag) = call.target else return none
  if has_fields[tag] or call.needs_check or not is_inert(call.record) { none } else { tag }
}

// Whether nothing but its value is lost by leaving an expression out. Any primitive may have an
// effect, a call may fail or never end, and a block may bind a global.
fn is_inert<P: Owned>(expr: Expr<P>) -> Bool {
  match expr {
    :variable(_) | :record(_, _) => true
    :branch(condition, yes, no) => is_inert(condition) and is_inert(yes) and is_inert(no)
    :primitive(_, _) | :call(_) | :block(_, _) => false
  }
}
