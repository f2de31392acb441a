// Random programs with no types. They have long lists of parameters and arguments, which those of
// typed.tests don't, and some have mistakes for which they should be refused.
import random
import ../support/lisp { Op }
import ../../source { Expr, Function, Statement }

// Nearly all of a program's literals and calls have the same arity, so that most calls fit.
type Generator { rng: random.Rng, arity: Size, declared: List<Text> = [] }

pub fn program(seed: u64) -> Expr<Op> {
  var rng = random.new(seed)
  arity = rng.below(7)
  var generator = Generator { rng, arity }
  generator.block([], 4)
}

fn Generator.is_slip(edit self) -> Bool { @rng.below(100) == 0 }

fn Generator.count(edit self) -> Size {
  if @is_slip() { @rng.below(7) } else { @arity }
}

fn Generator.number(edit self) -> Expr<Op> { :primitive(:number(@rng.below(3)), []) }

// They're all different, unless it slips.
fn Generator.new_names(edit self, count: Size) -> List<Text> {
  var names = @rng.sample(List.filled_by(20, i => "x{i}"), count)
  if count > 1 and @is_slip() {
    repeated = copy names[@rng.below(count)]
    names[@rng.below(count)] = repeated
  }

  @declared.extend(names)
  names
}

// When it slips, it takes a name that was declared lately, whose scope may have ended.
fn Generator.variable(edit self, scope: List<Text>) -> Expr<Op> {
  names = if @is_slip() { copy @declared.last_items(10) } else { copy scope }
  :variable(@rng.choice(names) else return @number())
}

fn Generator.expression(edit self, scope: List<Text>, depth: Int) -> Expr<Op> {
  if depth <= 0 {
    return if @rng.below(4) == 0 { @number() } else { @variable(scope) }
  }

  inner = depth - 1
  match @rng.below(8) {
    0 => :function(@function(scope, inner))
    1 => :call(:function(@function(scope, inner)), @expressions(@count(), scope, inner - 1))
    2 => :call(@expression(scope, inner), @expressions(@count(), scope, inner - 1))
    3 => :branch(@expression(scope, 0), @expression(scope, inner), @expression(scope, inner))
    4 => {
      argument_count = if @rng.below(8) == 0 { @rng.below(3) } else { 3 }
      :primitive(:select, @expressions(argument_count, scope, inner))
    }
    5 => {
      items = Expr<Op>.primitive(:list("a"), @expressions(1 + @count(), scope, inner - 1))
      :primitive(:get_or("a"), [items, @number(), @expression(scope, inner)])
    }
    else => @block(scope, inner)
  }
}

fn Generator.expressions(edit self, count: Size, scope: List<Text>, depth: Int) -> List<Expr<Op>> {
  List.filled_by(count, _ => @expression(scope, depth))
}

fn Generator.function(edit self, scope: List<Text>, depth: Int) -> Function<Op> {
  label = if @rng.below(4) == 0 { "" } else { "{@rng.below(1_000_000)}" }
  parameters = @new_names(@count())
  Function { parameters, body: @expression(scope + parameters, depth), label }
}

fn Generator.block(edit self, scope: List<Text>, depth: Int) -> Expr<Op> {
  var inner = copy scope
  statements = List.filled_by(@rng.below(4), _ => @statement(edit inner, depth - 1))
  :block(statements, @expression(inner, depth))
}

fn Generator.statement(edit self, edit scope: List<Text>, depth: Int) -> Statement<Op> {
  match @rng.below(3) {
    0 => :run(@expression(scope, depth))
    1 => {
      names = @new_names(1)
      value = @expression(scope, depth)
      scope.extend(names)
      :bind(names[0], value)
    }
    else => {
      names = @new_names(@rng.below(6))
      scope.extend(names)
      :recursive(names.map(name => (name, @function(scope, depth))))
    }
  }
}
