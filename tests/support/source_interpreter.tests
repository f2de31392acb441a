// What a source program means: an interpreter whose closures keep their whole environment.
import ./lisp { Op, parse }
import ./machine { Machine, Run, Stop, Value }
import ../../source { Expr, Function }

type Scope = List<(Text, Frozen<Value<Closure>>)>
type Group = Frozen<List<(Text, Function<Op>)>>

// The group is what was declared along with a recursive function, and is empty for any other.
type Closure { function: Function<Op>, scope: Frozen<Scope>, group: Group }

pub fn run(program: Expr<Op>) -> Run {
  var machine = Machine<Closure> {}
  ending = evaluate(edit machine, program, []).describe() catch e { "{e}" }
  Run { steps: machine.steps, ending }
}

fn evaluate(edit machine: Machine<Closure>, expr: Expr<Op>, scope: Scope) -> Value<Closure> {
  match expr {
    :variable(name) => {
      (_, value) = scope.last_where(entry => entry.0 == name) else panic("{name} isn't bound")
      value.value
    }
    :primitive(op, arguments) => {
      values = arguments.map(argument => evaluate(edit machine, argument, scope))
      machine.apply(op, values)
    }
    :function(function) =>
      :function(Closure { function, scope: Frozen.of(scope), group: Frozen.of([]) })
    :call(callee, arguments) => {
      called = evaluate(edit machine, callee, scope)
      values = arguments.map(argument => evaluate(edit machine, argument, scope))
      :function(closure) = called else fail Stop.bad_call
      if closure.function.parameters.size != values.size { fail Stop.bad_call }
      machine.enter(closure.function.label)
      var inner = with_group(closure.scope, closure.group)
      for i, name in closure.function.parameters { inner.push((name, Frozen.of(values[i]))) }
      evaluate(edit machine, closure.function.body, inner)
    }
    :branch(condition, yes, no) => {
      tested = evaluate(edit machine, condition, scope)
      evaluate(edit machine, if machine.branch(tested) { yes } else { no }, scope)
    }
    :block(statements, last) => {
      var inner = copy scope
      for statement in statements {
        match statement {
          :bind(name, value) => inner.push((name, Frozen.of(evaluate(edit machine, value, inner))))
          :run(effect) => _ = evaluate(edit machine, effect, inner)
          :recursive(group) => inner = with_group(Frozen.of(inner), Frozen.of(group))
        }
      }

      evaluate(edit machine, last, inner)
    }
  }
}

fn with_group(scope: Frozen<Scope>, group: Group) -> Scope {
  var inner = copy scope.value
  for (name, function) in group.value {
    inner.push((name, Frozen.of(:function(Closure { function, scope, group }))))
  }

  inner
}

fn ending(text: Str) -> Text { run(parse(text)).ending }

test ending {
  "(do (let x 1) (let f (fn () x)) (let x 2) (+ (f) x))" => "3"
  "(do (rec (sum (n) (if n (+ n (sum (- n 1))) 0))) (sum 4))" => "10"
  "(do (let c (cell.a 0)) (set.a c (fn (x) x)) ((get.a c) 7))" => "7"
  "((fn (x) x))"                                         => "bad_call"
  "(if (text) 1 1)"                                      => "bad_condition"
  "(+ 1 (fn () 1))"                                      => "bad_primitive"
  "(do (rec (spin () (spin))) (spin))"                   => "out_of_calls"
}

test "a bad call fails after its callee and arguments have been evaluated" {
  expect run(parse("(1 2)")) == Run { steps: ["number(1) ", "number(2) "], ending: "bad_call" }
}

test "a run lists its conditions and calls among its primitives" {
  expect run(parse("((if 0 1 (fn () 2)))")).steps
    == ["number(0) ", "if 0", "call 1:14", "number(2) "]
}
