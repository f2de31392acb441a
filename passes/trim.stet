// The pass that follows emit.stet for lean records. It keeps empty records out of variables.
//
// It edits the code in place, and never looks at a record's fields. Those can far outnumber the
// expressions, and no helper is among them.
import ./lean
import ./resolve
import ../target { Call, Expr, Program, Statement, Tag, VariableId }

pub fn trim<P: Owned>(edit program: Program<P>, resolved: resolve.Program<P>) {
  has_fields = program.functions.map(function => not function.captures.is_empty())
  trim_code(edit program.main, has_fields)
  for tag, edit function in program.functions {
    var body = function.body.take() else continue
    trim_code(edit body, has_fields)
    makes_helpers = lean.makes_helpers(resolved.functions[tag], resolved.roles)
    function.body = if makes_helpers { without_empty_block(body) } else { body }
  }
}

// Trims main or a body.
fn trim_code<P: Owned>(edit code: Expr<P>, has_fields: [Bool]) {
  var reads = Set<VariableId>()
  add_reads(code, has_fields, edit reads)
  trim_expression(edit code, has_fields, reads)
}

fn without_empty_block<P: Owned>(take body: Expr<P>) -> Expr<P> {
  match take body {
    :block([], last) => last
    other => other
  }
}

// Adds the variables that an expression will still read once its callees have been replaced.
fn add_reads<P: Owned>(expr: Expr<P>, has_fields: [Bool], edit reads: Set<VariableId>) {
  match expr {
    :variable(id) => reads.add(id)
    :record(_, _) => {}
    :primitive(_, arguments) => for argument in arguments {
      add_reads(argument, has_fields, edit reads)
    }
    :call(call) => {
      if empty_callee(call, has_fields) is none { add_reads(call.record, has_fields, edit reads) }
      for argument in call.arguments { add_reads(argument, has_fields, edit reads) }
    }
    :branch(condition, yes, no) => {
      add_reads(condition, has_fields, edit reads)
      add_reads(yes, has_fields, edit reads)
      add_reads(no, has_fields, edit reads)
    }
    :block(statements, last) => {
      for statement in statements {
        match statement {
          :bind(_, part) | :run(part) => add_reads(part, has_fields, edit reads)
        }
      }

      add_reads(last, has_fields, edit reads)
    }
  }
}

fn trim_expression<P: Owned>(edit expr: Expr<P>, has_fields: [Bool], reads: Set<VariableId>) {
  match edit expr {
    :variable(_) | :record(_, _) => {}
    :primitive(_, arguments) => for edit argument in arguments {
      trim_expression(edit argument, has_fields, reads)
    }
    :call(call) => {
      if empty_callee(call, has_fields) is some(tag) {
        call.record = :record(tag, [])
      } else {
        trim_expression(edit call.record, has_fields, reads)
      }

      for edit argument in call.arguments { trim_expression(edit argument, has_fields, reads) }
    }
    :branch(condition, yes, no) => {
      trim_expression(edit condition, has_fields, reads)
      trim_expression(edit yes, has_fields, reads)
      trim_expression(edit no, has_fields, reads)
    }
    :block(statements, last) => {
      statements.retain(statement => is_needed(statement, reads))
      for edit statement in statements {
        match edit statement {
          :bind(_, part) | :run(part) => trim_expression(edit part, has_fields, reads)
        }
      }

      trim_expression(edit last, has_fields, reads)
    }
  }
}

// Only a helper is bound directly to a record.
fn is_needed<P: Owned>(statement: Statement<P>, reads: Set<VariableId>) -> Bool {
  :bind(id, :record(_, fields)) = statement else return true
  not fields.is_empty() or reads.has(id)
}

// The tag whose empty record can stand in for a call's callee. A call with a check needs the real
// value, to know whether to fail.
fn empty_callee<P: Owned>(call: Call<P>, has_fields: [Bool]) -> Tag? {
  :direct(tag) = call.target else return none
  if has_fields[tag] or call.needs_check or not is_inert(call.record) { none } else { tag }
}

// Whether nothing but its value is lost by leaving an expression out. Any primitive may have an
// effect, a call may fail or never end, and a block may bind a global.
fn is_inert<P: Owned>(expr: Expr<P>) -> Bool {
  match expr {
    :variable(_) | :record(_, _) => true
    :branch(condition, yes, no) => is_inert(condition) and is_inert(yes) and is_inert(no)
    :primitive(_, _) | :call(_) | :block(_, _) => false
  }
}
