// A small language for the tests to use, and a way to write its programs as text:
//
//   (fn (x y) BODY)   (if A B C)   (F A B)   (do STATEMENT … RESULT)
//
// A statement is (let x VALUE), (rec (f (x) BODY) …) or an expression. A literal's label is its
// line and column.
import scan
import ../../source { Expr, Function, Route, Statement }

pub type Op =
  | number(Int)
  // A constant that isn't a valid condition.
  | text
  | add
  | subtract
  | multiply
  | less
  // Prints its argument, and returns it.
  | print
  // Returns its second argument if the first is true, and otherwise its third.
  | select
  // Each cell is of a kind, and the operations on one kind refuse the others.
  | cell(Text)
  | get(Text)
  | set(Text)
  // Makes a cell of the second kind from one of the first.
  | convert(Text, Text)
  // Makes a cell with any number of values. The operations above use the first of them.
  | list(Text)
  // Takes a cell, a position and a default, and returns the value there if there is one.
  | get_or(Text)
  // Sets a cell, and returns what it held before.
  | exchange(Text)

pub fn routes(op: Op, argument_count: Size) -> List<Route> {
  match op {
    :number(_) | :text | :add | :subtract | :multiply | :less => []
    :print => [Route { from: :argument(0), to: :returned }]
    :select => [
      Route { from: :argument(1), to: :returned },
      Route { from: :argument(2), to: :returned },
    ]
    :cell(kind) => [Route { from: :argument(0), to: :store(kind) }]
    :get(kind) => [Route { from: :store(kind), to: :returned }]
    :set(kind) => [Route { from: :argument(1), to: :store(kind) }]
    :convert(from, to) => [Route { from: :store(from), to: :store(to) }]
    :list(kind) =>
      List.filled_by(argument_count, at => Route { from: :argument(at), to: :store(kind) })
    :get_or(kind) => [
      Route { from: :argument(2), to: :returned },
      Route { from: :store(kind), to: :returned },
    ]
    :exchange(kind) => [
      Route { from: :argument(1), to: :store(kind) },
      Route { from: :store(kind), to: :returned },
    ]
  }
}

pub fn parse(text: Str) -> Expr<Op> {
  var input = scan.new(text)
  program = expression(edit input, scan.LineIndex.new(text))
  input.expect_end()
  program
}

const word_bytes = ascii_set_where(c => c > ' ' and c != '(' and c != ')')

fn word(edit input: scan.Scanner) -> Text {
  found = input.eat_word(word_bytes)
  if found.is_empty() { fail input.error("expected a word") }
  found
}

fn expression(edit input: scan.Scanner, lines: scan.LineIndex) -> Expr<Op> {
  if not input.eat_token("(") {
    name = word(edit input)
    return if name.to_int() is some(n) { :primitive(:number(n), []) } else { :variable(name) }
  }

  if input.eat_keyword("fn", word_bytes) { return :function(function(edit input, lines)) }
  if input.eat_keyword("do", word_bytes) { return block(edit input, lines) }

  var parts = List<Expr<Op>>()
  while not input.eat_token(")") { parts.push(expression(edit input, lines)) }
  arguments = parts.split_off(1)
  head = parts.remove(0)
  if head is :variable(name) {
    if name == "if" { return :branch(arguments[0], arguments[1], arguments[2]) }
    if operation(name) is some(op) { return :primitive(op, arguments) }
  }

  :call(head, arguments)
}

fn operation(name: Str) -> Op? {
  match name.split('.').list() {
    ["text"] => :text
    ["+"] => :add
    ["-"] => :subtract
    ["*"] => :multiply
    ["<"] => :less
    ["print"] => :print
    ["select"] => :select
    ["cell", kind] => :cell(kind)
    ["get", kind] => :get(kind)
    ["set", kind] => :set(kind)
    ["convert", from, to] => :convert(from, to)
    ["list", kind] => :list(kind)
    ["get_or", kind] => :get_or(kind)
    ["exchange", kind] => :exchange(kind)
    else => none
  }
}

// Reads from the parameters to the closing parenthesis.
fn function(edit input: scan.Scanner, lines: scan.LineIndex) -> Function<Op> {
  input.expect_token("(")
  start = lines.position(input.offset() - 1)
  var parameters = List<Text>()
  while not input.eat_token(")") { parameters.push(word(edit input)) }
  body = expression(edit input, lines)
  input.expect_token(")")
  Function { parameters, body, label: "{start.line}:{start.column}" }
}

fn block(edit input: scan.Scanner, lines: scan.LineIndex) -> Expr<Op> {
  var statements = List<Statement<Op>>()
  while not input.eat_token(")") { statements.push(statement(edit input, lines)) }
  some(:run(last)) = statements.pop() else fail input.error("a block needs a result")
  :block(statements, last)
}

fn statement(edit input: scan.Scanner, lines: scan.LineIndex) -> Statement<Op> {
  if input.eat_token("(let ") {
    name = word(edit input)
    value = expression(edit input, lines)
    input.expect_token(")")
    return :bind(name, value)
  }

  if not input.eat_token("(rec ") { return :run(expression(edit input, lines)) }
  var members = List<(Text, Function<Op>)>()
  while not input.eat_token(")") {
    input.expect_token("(")
    members.push((word(edit input), function(edit input, lines)))
  }

  :recursive(members)
}
