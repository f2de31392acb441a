// The random programs that most tests use. Each expression is made to have a type, so that runs get
// far and pass many functions around, but a few are given the wrong one on purpose.
import random
import ../support/lisp { Op }
import ../../source { Expr, Function, Statement }

type Type = number | cell(Type) | function(List<Type>, Type)
type Scope = List<(Text, Type)>
type Generator { rng: random.Rng, literal_count: Size = 0 }

// With so few, names often hide each other.
const names: List<Text> = ["a", "b", "c", "d", "e", "f", "g"]

// Each literal's label is its place in the order that they're made, which is the source's order.
pub fn program(seed: u64) -> Expr<Op> {
  var generator = Generator { rng: random.new(seed) }
  generator.block(:number, [], 4)
}

fn Generator.any_type(edit self, depth: Int = 2) -> Type {
  if depth == 0 { return :number }
  match @rng.below(8) {
    0..=1 => :number
    2 => :cell(@any_type(depth - 1))
    else => :function(@parameter_types(depth - 1), @any_type(depth - 1))
  }
}

fn Generator.parameter_types(edit self, depth: Int) -> List<Type> {
  List.filled_by([0, 1, 1, 1, 1, 2][@rng.below(6)], _ => @any_type(depth))
}

fn Generator.expression(edit self, wanted: Type, scope: Scope, depth: Int) -> Expr<Op> {
  if @rng.below(200) == 0 { return @literal(@any_type(), scope, 0) }
  if depth <= 0 {
    return @variable(wanted, scope) else @literal(wanted, scope, 0)
  }

  inner = depth - 1
  match @rng.below(12) {
    0 => @variable(wanted, scope) else @literal(wanted, scope, depth)
    1 => :branch(
      @condition(scope, inner),
      @expression(wanted, scope, inner),
      @expression(wanted, scope, inner),
    )
    2 => :primitive(:select, [
      @condition(scope, inner),
      @expression(wanted, scope, inner),
      @expression(wanted, scope, inner),
    ])
    3 => :primitive(:print, [@expression(wanted, scope, inner)])
    4 => @read_cell(wanted, scope, inner)
    5 => @block(wanted, scope, inner)
    6..=9 => @call(wanted, scope, inner)
    else => @literal(wanted, scope, depth)
  }
}

fn Generator.read_cell(edit self, held: Type, scope: Scope, depth: Int) -> Expr<Op> {
  cell = @expression(:cell(held), scope, depth)
  match @rng.below(4) {
    0 => :primitive(:get("{held}"), [cell])
    1 => :primitive(:exchange("{held}"), [cell, @expression(held, scope, depth - 1)])
    else => {
      position = Expr<Op>.primitive(:number(@rng.below(3)), [])
      :primitive(:get_or("{held}"), [cell, position, @expression(held, scope, depth - 1)])
    }
  }
}

fn Generator.condition(edit self, scope: Scope, depth: Int) -> Expr<Op> {
  :primitive(:less, [@expression(:number, scope, depth - 1), @expression(:number, scope, 0)])
}

fn Generator.variable(edit self, wanted: Type, scope: Scope) -> Expr<Op>? {
  (name, _) = try @rng.choice(scope.filter(entry => entry.1 == wanted))
  :variable(name)
}

// Prefers the type of a function that's in scope, so that those get called.
fn Generator.call(edit self, wanted: Type, scope: Scope, depth: Int) -> Expr<Op> {
  known = scope.filter_map(((_, type_of)) => {
    if type_of is :function(parameters, returned) and returned == wanted {
      parameters
    } else {
      none
    }
  })

  parameters = @rng.choice(known) else @parameter_types(1)
  callee = @expression(:function(parameters, wanted), scope, depth - @rng.below(3))
  :call(callee, parameters.map(parameter => @expression(parameter, scope, depth - 1)))
}

fn Generator.literal(edit self, wanted: Type, scope: Scope, depth: Int) -> Expr<Op> {
  match wanted {
    :number if depth <= 0 => :primitive(:number(@rng.below(10)), [])
    :number => :primitive(:add, List.filled_by(2, _ => @expression(:number, scope, depth - 1)))
    :cell(held) if @rng.below(4) == 0 => {
      spare = Expr<Op>.primitive(:cell("spare"), [@expression(held, scope, depth - 1)])
      :primitive(:convert("spare", "{held}"), [spare])
    }
    :cell(held) if @rng.below(3) == 0 => {
      items = List.filled_by(@rng.between(1, 3), _ => @expression(held, scope, depth - 1))
      :primitive(:list("{held}"), items)
    }
    :cell(held) => :primitive(:cell("{held}"), [@expression(held, scope, depth - 1)])
    :function(parameters, returned) => :function(@function(parameters, returned, scope, depth))
  }
}

fn Generator.function(
  edit self,
  types: [Type],
  returned: Type,
  scope: Scope,
  depth: Int,
) -> Function<Op> {
  label = "{@literal_count}"
  @literal_count += 1
  parameters = @rng.sample(names, types.size)
  var inner = copy scope
  for i, name in parameters { declare(edit inner, name, types[i]) }
  Function { parameters, body: @expression(returned, inner, depth - 1), label }
}

fn Generator.block(edit self, wanted: Type, scope: Scope, depth: Int) -> Expr<Op> {
  var inner = copy scope
  statements = List.filled_by(@rng.below(2 * depth + 2), _ => @statement(edit inner, depth))
  :block(statements, @expression(wanted, inner, depth))
}

fn Generator.statement(edit self, edit scope: Scope, depth: Int) -> Statement<Op> {
  type_of = @any_type()
  match @rng.below(6) {
    0 if @rng.below(3) == 0 => {
      // Calls a hook if it's been set, which it hasn't. So the call goes nowhere, and never runs.
      hook = Expr<Op>.primitive(:number(0), [])
      :run(:branch(hook, :call(hook, [@expression(type_of, scope, depth - 1)]), hook))
    }
    0 => :run(@call(:number, scope, depth))
    1 => {
      held = @rng.choice(scope.filter_map(entry => if entry.1 is :cell(each) {
        each
      } else {
        none
      })) else type_of

      cell = @expression(:cell(held), scope, 0)
      :run(:primitive(:set("{held}"), [cell, @expression(held, scope, depth - 1)]))
    }
    2 => {
      members = @rng.sample(names, @rng.between(1, 3))
      parameters = @parameter_types(1)
      returned = @any_type(1)
      for name in members { declare(edit scope, name, :function(parameters, returned)) }
      :recursive(members.map(name => (name, @function(parameters, returned, scope, depth))))
    }
    else => {
      name = names[@rng.below(names.size)]
      value = @expression(type_of, scope, depth - 1)
      declare(edit scope, name, type_of)
      :bind(name, value)
    }
  }
}

fn declare(edit scope: Scope, name: Str, take type_of: Type) {
  scope.retain(entry => entry.0 != name)
  scope.push((name, type_of))
}
