// Random programs with no types. They have long lists of parameters and arguments, which those of
// generate.tests don't, and some have mistakes for which they should be refused.
import random
import ./support/lisp { Op }
import ./support/source_interpreter
import ./support/target_interpreter
import ../source { Expr, Function, Invalid, Statement }
import ../stored_functions

// Nearly all of a program's literals and calls have the same arity, so that most calls fit.
type Generator { rng: random.Rng, arity: Size, declared: List<Text> = [] }

fn program(seed: u64) -> Expr<Op> {
  var rng = random.new(seed)
  arity = rng.below(7)
  var generator = Generator { rng, arity }
  generator.block([], 4)
}

fn Generator.is_slip(edit self) -> Bool { @rng.below(100) == 0 }

fn Generator.count(edit self) -> Size {
  if @is_slip() { @rng.below(7) } else { @arity }
}

fn Generator.number(edit self) -> Expr<Op> { :primitive(:number(@rng.below(3)), []) }

// They're all different, unless it slips.
fn Generator.new_names(edit self, count: Size) -> List<Text> {
  var names = @rng.sample(List.filled_by(20, i => "x{i}"), count)
  if count > 1 and @is_slip() {
    repeated = copy names[@rng.below(count)]
    names[@rng.below(count)] = repeated
  }

  @declared.extend(names)
  names
}

// When it slips, it takes a name that was declared lately, whose scope may have ended.
fn Generator.variable(edit self, scope: List<Text>) -> Expr<Op> {
  names = if @is_slip() { copy @declared.last_items(10) } else { copy scope }
  :variable(@rng.choice(names) else return @number())
}

fn Generator.expression(edit self, scope: List<Text>, depth: Int) -> Expr<Op> {
  if depth <= 0 {
    return if @rng.below(4) == 0 { @number() } else { @variable(scope) }
  }

  inner = depth - 1
  match @rng.below(8) {
    0 => :function(@function(scope, inner))
    1 => :call(:function(@function(scope, inner)), @expressions(@count(), scope, inner - 1))
    2 => :call(@expression(scope, inner), @expressions(@count(), scope, inner - 1))
    3 => :branch(@expression(scope, 0), @expression(scope, inner), @expression(scope, inner))
    4 => {
      argument_count = if @rng.below(8) == 0 { @rng.below(3) } else { 3 }
      :primitive(:select, @expressions(argument_count, scope, inner))
    }
    5 => {
      items = Expr<Op>.primitive(:list("a"), @expressions(1 + @count(), scope, inner - 1))
      :primitive(:get_or("a"), [items, @number(), @expression(scope, inner)])
    }
    else => @block(scope, inner)
  }
}

fn Generator.expressions(edit self, count: Size, scope: List<Text>, depth: Int) -> List<Expr<Op>> {
  List.filled_by(count, _ => @expression(scope, depth))
}

fn Generator.function(edit self, scope: List<Text>, depth: Int) -> Function<Op> {
  label = if @rng.below(4) == 0 { "" } else { "{@rng.below(1_000_000)}" }
  parameters = @new_names(@count())
  Function { parameters, body: @expression(scope + parameters, depth), label }
}

fn Generator.block(edit self, scope: List<Text>, depth: Int) -> Expr<Op> {
  var inner = copy scope
  statements = List.filled_by(@rng.below(4), _ => @statement(edit inner, depth - 1))
  :block(statements, @expression(inner, depth))
}

fn Generator.statement(edit self, edit scope: List<Text>, depth: Int) -> Statement<Op> {
  match @rng.below(3) {
    0 => :run(@expression(scope, depth))
    1 => {
      names = @new_names(1)
      value = @expression(scope, depth)
      scope.extend(names)
      :bind(names[0], value)
    }
    else => {
      names = @new_names(@rng.below(6))
      scope.extend(names)
      :recursive(names.map(name => (name, @function(scope, depth))))
    }
  }
}

// Every reason to refuse an expression, by a plain reading that shares nothing with the package.
fn mistakes(expr: Expr<Op>, scope: List<Text>, inside: Text?) -> List<Invalid> {
  match expr {
    :variable(name) => if scope.has(name) {
      []
    } else {
      [Invalid { problem: :unbound_variable(name), inside }]
    }
    :primitive(op, arguments) =>
      missing_arguments(op, arguments.size, inside) + mistakes_in_all(arguments, scope, inside)
    :function(literal) => mistakes_in_literal(literal, scope)
    :call(callee, arguments) => mistakes_in_all([callee] + arguments, scope, inside)
    :branch(condition, yes, no) => mistakes_in_all([condition, yes, no], scope, inside)
    :block(statements, last) => {
      var inner = copy scope, found = List<Invalid>()
      for statement in statements {
        match statement {
          :bind(name, value) => {
            found += mistakes(value, inner, inside)
            inner.push(name)
          }
          :run(effect) => found += mistakes(effect, inner, inside)
          :recursive(members) => {
            names = members.map(((name, _)) => name)
            inner.extend(names)
            found += duplicates(names, inside)
            for (_, literal) in members { found += mistakes_in_literal(literal, inner) }
          }
        }
      }

      found + mistakes(last, inner, inside)
    }
  }
}

fn mistakes_in_all(exprs: [Expr<Op>], scope: List<Text>, inside: Text?) -> List<Invalid> {
  exprs.flat_map(expr => mistakes(expr, scope, inside))
}

fn mistakes_in_literal(literal: Function<Op>, scope: List<Text>) -> List<Invalid> {
  duplicates(literal.parameters, literal.label)
    + mistakes(literal.body, scope + literal.parameters, literal.label)
}

fn duplicates(names: [Text], inside: Text?) -> List<Invalid> {
  repeated = names.filter(name => names.count(other => other == name) > 1)
  repeated.map(name => Invalid { problem: :duplicate_name(name), inside })
}

fn missing_arguments(op: Op, argument_count: Size, inside: Text?) -> List<Invalid> {
  lisp.routes(op, argument_count).filter_map(route => {
    :argument(at) = route.from else return none
    if at < argument_count { none } else { Invalid { problem: :missing_argument(at), inside } }
  })
}

fn refusal(tree: Expr<Op>, lean_records: Bool = false) -> Invalid? {
  _ = stored_functions.rewrite(tree, lisp.routes, lean_records) catch e { return e }
  none
}

test "a program is refused just when it has a mistake, and for one that it has" (seed: u64) {
  for offset in 0..10 {
    tree = program(seed +% u64(offset))
    found = mistakes(tree, [], none)
    if refusal(tree) is some(reason) { expect found.has(reason) } else { expect found == [] }
    expect refusal(tree, lean_records: true) == refusal(tree)
  }
}

test "a program with no mistake runs as it did, however many arguments its calls have" (seed: u64) {
  for offset in 0..10 {
    tree = program(seed +% u64(offset))
    if not mistakes(tree, [], none).is_empty() { continue }
    expected = source_interpreter.run(tree)
    for is_lean in [false, true] {
      expect target_interpreter.run(stored_functions.rewrite(tree, lisp.routes, is_lean))
        == expected
    }
  }
}

// Without this, a change to the generator could leave the tests above with little to compare.
test "the untyped programs have each kind of mistake, and many have none and run to their end" {
  var counts = Map<Text, Int>()
  for seed in 0..400 {
    tree = program(u64(seed))
    counts.increment(match mistakes(tree, [], none) {
      [] => if source_interpreter.run(tree).ending == "bad_call" { "stopped" } else { "ran" }
      [first, ..] => "{first.problem}".cut('(').0
    })
  }

  expect counts["ran"] >= 100
  expect ["unbound_variable", "duplicate_name", "missing_argument"].all(kind => counts[kind] >= 10)
}
