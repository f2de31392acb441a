// Rewrites this program, whose primitives keep a list of click handlers, and prints the result:
//
//   1  let adder = fn(n) fn(x) add(x, n)
//   2  let twice = fn(f) fn(x) f(f(x))
//   3  on_click(twice(adder(5)))
//   4  on_click(fn(x) print(x))
//   5  next_handler()(1)
import ../listing
import ../source { Expr, Function, Route }
import ../stored_functions

type Op = number(Int) | add | print | on_click | next_handler

// Only the last two can pass a function on.
fn routes(op: Op, _argument_count: Size) -> List<Route> {
  match op {
    :number(_) | :add | :print => []
    :on_click => [Route { from: :argument(0), to: :store("handlers") }]
    :next_handler => [Route { from: :store("handlers"), to: :returned }]
  }
}

fn literal(line: Int, parameter: Str, take body: Expr<Op>) -> Expr<Op> {
  :function(Function { parameters: [parameter], body, label: "line {line}" })
}

fn call(name: Str, take argument: Expr<Op>) -> Expr<Op> { :call(:variable(name), [argument]) }
fn number(n: Int) -> Expr<Op> { :primitive(:number(n), []) }

fn example() -> Expr<Op> {
  adder = literal(1, "n", literal(1, "x", :primitive(:add, [:variable("x"), :variable("n")])))
  twice = literal(2, "f", literal(2, "x", call("f", call("f", :variable("x")))))
  statements: List<source.Statement<Op>> = [
    :bind("adder", adder),
    :bind("twice", twice),
    :run(:primitive(:on_click, [call("twice", call("adder", number(5)))])),
    :run(:primitive(:on_click, [literal(4, "x", :primitive(:print, [:variable("x")]))])),
  ]

  :block(statements, :call(:primitive(:next_handler, []), [number(1)]))
}

fn main() {
  program = stored_functions.rewrite(example(), routes)
  Console.print(listing.text(program, op => if op is :number(n) { "{n}" } else { "{op}" }))
  for tag, origin in program.origins { Console.print("#{tag} came from {origin.label}") }
}
