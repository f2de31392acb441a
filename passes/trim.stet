// Keeps empty records out of variables, once emit.stet has written a program with lean records.
//
// It edits the code in place, and never looks at a record's fields. Those can far outnumber the
// expressions, and no helper is among them.
import ../target { Call, Expr, Function, Program, Statement, Tag, VariableId }

part claims/trim_proof

// By tag, `has_helper_block` says whether capture.stet gave a body its outermost block.
pub fn trim<P: Owned>(edit program: Program<P>, has_helper_block: [Bool]) {
  claim is_trimmed(program, old program, has_helper_block)

  has_fields = program.functions.map(function => not function.captures.is_empty())
  trim_code(edit program.main, has_fields)
  for tag, edit function in program.functions {
    invariant every i in 0..tag {
      is_function(
        program.functions[i],
        (old program).functions[i],
        has_fields,
        has_helper_block.get(i) == true,
      )
    }

    var body = function.body.take() else continue
    trim_code(edit body, has_fields)
    function.body = if has_helper_block[tag] { without_empty_block(body) } else { body }
  }
}

// Trims main or a body.
fn trim_code<P: Owned>(edit code: Expr<P>, has_fields: [Bool]) {
  claim is_code(code, old code, has_fields)

  // No empty record is bound for nothing, and nothing that's read loses its binding.
  claim every id: VariableId {
    (if binds(code, id, only_empty: true) { is_read(code, id) })
      and if is_read(code, id) and binds(old code, id, only_empty: false) {
        binds(code, id, only_empty: false)
      }
  }

  // Nothing that could fail or have an effect is lost.
  claim step_count(code) == step_count(old code)

  var reads = Set<VariableId>()
  add_reads(code, has_fields, edit reads)
  trim_expression(edit code, has_fields, reads)
  proof keeps_reads(code, old code, has_fields, reads)
  proof keeps_bindings(code, old code, has_fields, reads)
  proof keeps_steps(code, old code, has_fields, reads)
}

fn without_empty_block<P: Owned>(take body: Expr<P>) -> Expr<P> {
  match take body {
    :block([], last) => last
    other => other
  }
}

// Adds the variables that an expression will still read once its callees have been replaced.
fn add_reads<P: Owned>(expr: Expr<P>, has_fields: [Bool], edit reads: Set<VariableId>) {
  claim every id: VariableId {
    reads.has(id) == ((old reads).has(id) or will_read(expr, id, has_fields))
  }

  match expr {
    :variable(id) => reads.add(id)
    :record(_, _) => {}
    :primitive(_, arguments) => for argument in arguments {
      add_reads(argument, has_fields, edit reads)
    }
    :call(call) => {
      if empty_callee(call, has_fields) is none { add_reads(call.record, has_fields, edit reads) }
      for argument in call.arguments { add_reads(argument, has_fields, edit reads) }
    }
    :branch(condition, yes, no) => {
      add_reads(condition, has_fields, edit reads)
      add_reads(yes, has_fields, edit reads)
      add_reads(no, has_fields, edit reads)
    }
    :block(statements, last) => {
      for at, statement in statements {
        invariant every id: VariableId {
          reads.has(id)
            == ((old reads).has(id) or any i in 0..at {
              match statements[i] {
                :bind(_, part) | :run(part) => will_read(part, id, has_fields)
              }
            })
        }

        match statement {
          :bind(_, part) | :run(part) => add_reads(part, has_fields, edit reads)
        }
      }

      add_reads(last, has_fields, edit reads)
    }
  }
}

// allow(may-not-terminate): each call is on a part of the tree, whose depth `rewrite` has limited.
fn trim_expression<P: Owned>(edit expr: Expr<P>, has_fields: [Bool], reads: Set<VariableId>) {
  claim is_expression(expr, old expr, has_fields, reads)

  match edit expr {
    :variable(_) | :record(_, _) => {}
    :primitive(_, arguments) => trim_expressions(edit arguments, has_fields, reads)
    :call(call) => {
      if empty_callee(call, has_fields) is some(tag) {
        call.record = :record(tag, [])
      } else {
        trim_expression(edit call.record, has_fields, reads)
      }

      trim_expressions(edit call.arguments, has_fields, reads)
    }
    :branch(condition, yes, no) => {
      trim_expression(edit condition, has_fields, reads)
      trim_expression(edit yes, has_fields, reads)
      trim_expression(edit no, has_fields, reads)
    }
    :block(statements, last) => {
      trim_statements(edit statements, has_fields, reads)
      trim_expression(edit last, has_fields, reads)
    }
  }
}

fn trim_expressions<P: Owned>(edit exprs: [Expr<P>], has_fields: [Bool], reads: Set<VariableId>) {
  claim every i, expr in exprs { is_expression(expr, (old exprs)[i], has_fields, reads) }

  for edit expr in exprs { trim_expression(edit expr, has_fields, reads) }
}

fn trim_statements<P: Owned>(
  edit statements: List<Statement<P>>,
  has_fields: [Bool],
  reads: Set<VariableId>,
) {
  spec kept = (old statements).filter(statement => stays(statement, reads))

  claim statements.size == kept.size
    and every i, statement in statements { is_statement(statement, kept[i], has_fields, reads) }

  statements.retain(statement => is_needed(statement, reads))
  for edit statement in statements {
    match edit statement {
      :bind(_, part) | :run(part) => trim_expression(edit part, has_fields, reads)
    }
  }
}

// Only a helper is bound directly to a record.
fn is_needed<P: Owned>(statement: Statement<P>, reads: Set<VariableId>) -> Bool {
  claim result == stays(statement, reads)

  :bind(id, :record(_, fields)) = statement else return true
  not fields.is_empty() or reads.has(id)
}

// The tag whose empty record can stand in for a call's callee. A call with a check needs the real
// value, to know whether to fail. And only a variable or a record can be left out, since a
// primitive may have an effect, a call may fail or never end, a branch may fail, and a block may
// bind a global.
fn empty_callee<P: Owned>(call: Call<P>, has_fields: [Bool]) -> Tag? {
  claim result == new_callee(call, has_fields)

  :direct(tag) = call.target else return none
  if has_fields[tag] or call.needs_check { return none }
  if call.record is :variable(_) | :record(_, _) { tag } else { none }
}

// The claims above are written in terms of these definitions.

// Whether `after` is `before` with its code trimmed, and is otherwise the same.
pub spec fn is_trimmed<P: Owned>(
  after: Program<P>,
  before: Program<P>,
  has_helper_block: [Bool],
) -> Bool {
  has_fields = which_have_fields(before)
  identical(after, Program { ..before, main: after.main, functions: after.functions })
    and is_code(after.main, before.main, has_fields)
    and after.functions.size == before.functions.size
    and every tag, function in before.functions {
      is_function(after.functions[tag], function, has_fields, has_helper_block.get(tag) == true)
    }
}

// By tag.
pub spec fn which_have_fields<P: Owned>(program: Program<P>) -> [Bool] {
  program.functions.map(function => function.captures.size > 0)
}

// A body loses its outermost block just when that was made for helpers, and is left empty.
pub spec fn is_function<P: Owned>(
  after: Function<P>,
  before: Function<P>,
  has_fields: [Bool],
  has_block: Bool,
) -> Bool {
  original = before.body else return identical(after, before)
  body = after.body else return false
  identical(after, Function { ..before, body: after.body })
    and ((has_block and is_code(:block([], body), original, has_fields))
      or (not (has_block and body is :block([], _)) and is_code(body, original, has_fields)))
}

// Whether main or a body has been trimmed, going by what it reads afterward.
pub spec fn is_code<P: Owned>(after: Expr<P>, before: Expr<P>, has_fields: [Bool]) -> Bool {
  any reads: Set<VariableId> {
    (every id: VariableId { reads.has(id) == is_read(after, id) })
      and is_expression(after, before, has_fields, reads)
  }
}

pub spec fn is_expression<P: Owned>(
  after: Expr<P>,
  before: Expr<P>,
  has_fields: [Bool],
  reads: Set<VariableId>,
) -> Bool {
  match after {
    :variable(_) | :record(_, _) => identical(after, before)
    :primitive(primitive, arguments) => before is :primitive(same, originals)
      and identical(same, primitive)
      and arguments.size == originals.size
      and every i, argument in arguments {
        is_expression(argument, originals[i], has_fields, reads)
      }
    :call(call) => before is :call(original)
      and call.target == original.target
      and call.needs_check == original.needs_check
      and (if new_callee(original, has_fields) is some(tag) {
        call.record is :record(same, []) and same == tag
      } else {
        is_expression(call.record, original.record, has_fields, reads)
      })
      and call.arguments.size == original.arguments.size
      and every i, argument in call.arguments {
        is_expression(argument, original.arguments[i], has_fields, reads)
      }
    :branch(condition, yes, no) => before is :branch(a, b, c)
      and is_expression(condition, a, has_fields, reads)
      and is_expression(yes, b, has_fields, reads)
      and is_expression(no, c, has_fields, reads)
    :block(statements, last) => before is :block(originals, value) and {
      kept = originals.filter(statement => stays(statement, reads))
      statements.size == kept.size
        and (every i, statement in statements {
          is_statement(statement, kept[i], has_fields, reads)
        })
        and is_expression(last, value, has_fields, reads)
    }
  }
}

pub spec fn is_statement<P: Owned>(
  after: Statement<P>,
  before: Statement<P>,
  has_fields: [Bool],
  reads: Set<VariableId>,
) -> Bool {
  match after {
    :bind(id, value) => before is :bind(same, original)
      and same == id
      and is_expression(value, original, has_fields, reads)
    :run(effect) => before is :run(original) and is_expression(effect, original, has_fields, reads)
  }
}

pub spec fn stays<P: Owned>(statement: Statement<P>, reads: Set<VariableId>) -> Bool {
  if statement is :bind(id, :record(_, [])) { reads.has(id) }
}

spec fn new_callee<P: Owned>(call: Call<P>, has_fields: [Bool]) -> Tag? {
  if call.target is :direct(tag)
      and has_fields.get(tag) == false
      and not call.needs_check
      and call.record is :variable(_) | :record(_, _) {
    tag
  } else {
    none
  }
}

// This leaves out records' fields, which are never helpers.
pub spec fn is_read<P: Owned>(expr: Expr<P>, id: VariableId) -> Bool {
  match expr {
    :variable(same) => same == id
    :record(_, _) => false
    :primitive(_, arguments) => any argument in arguments { is_read(argument, id) }
    :call(call) => is_read(call.record, id)
      or any argument in call.arguments { is_read(argument, id) }
    :branch(condition, yes, no) => is_read(condition, id) or is_read(yes, id) or is_read(no, id)
    :block(statements, last) => is_read(last, id) or any statement in statements {
      match statement {
        :bind(_, part) | :run(part) => is_read(part, id)
      }
    }
  }
}

// With `only_empty`, it has to be bound directly to an empty record.
spec fn binds<P: Owned>(expr: Expr<P>, id: VariableId, only_empty: Bool) -> Bool {
  match expr {
    :variable(_) | :record(_, _) => false
    :primitive(_, arguments) => any argument in arguments { binds(argument, id, only_empty) }
    :call(call) => binds(call.record, id, only_empty)
      or any argument in call.arguments { binds(argument, id, only_empty) }
    :branch(condition, yes, no) =>
      binds(condition, id, only_empty) or binds(yes, id, only_empty) or binds(no, id, only_empty)
    :block(statements, last) => binds(last, id, only_empty) or any statement in statements {
      match statement {
        :bind(same, value) => (same == id and (not only_empty or value is :record(_, [])))
          or binds(value, id, only_empty)
        :run(effect) => binds(effect, id, only_empty)
      }
    }
  }
}

// How many primitives, calls and branches are written in an expression.
spec fn step_count<P: Owned>(expr: Expr<P>) -> Int {
  match expr {
    :variable(_) | :record(_, _) => 0
    :primitive(_, arguments) => 1 + arguments.sum(argument => step_count(argument))
    :call(call) =>
      1 + step_count(call.record) + call.arguments.sum(argument => step_count(argument))
    :branch(condition, yes, no) => 1 + step_count(condition) + step_count(yes) + step_count(no)
    :block(statements, last) =>
      step_count(last) + statements.sum(statement => statement_steps(statement))
  }
}

spec fn statement_steps<P: Owned>(statement: Statement<P>) -> Int {
  match statement {
    :bind(_, part) | :run(part) => step_count(part)
  }
}
