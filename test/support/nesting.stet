// Deeply nested programs, for any type of primitive.
import ../../source { Expr, Function }

// Each place where one expression can be directly inside another. A level's stack depends only on
// its place, so no mixture of these needs more than the worst of them.
pub type Place =
  | primitive
  | literal
  | callee
  | argument
  | condition
  | yes
  | no
  | binding
  | statement
  | last
  | group

// A constant that's been wrapped in the same place again and again. `leaf` is the constants'
// primitive, and `wrapper` is the one that has an argument.
pub fn nested<P: Owned + Copy>(place: Place, wrappings: Size, leaf: P, wrapper: P) -> Expr<P> {
  constant = Expr<P>.primitive(leaf, [])
  var tree = copy constant
  for _ in 0..wrappings { tree = wrap(place, tree, constant, wrapper) }
  tree
}

fn wrap<P: Owned + Copy>(
  place: Place,
  take inner: Expr<P>,
  constant: Expr<P>,
  wrapper: P,
) -> Expr<P> {
  match place {
    :primitive => :primitive(wrapper, [inner])
    :literal => :function(function(inner))
    :callee => :call(inner, [])
    :argument => :call(constant, [inner])
    :condition => :branch(inner, constant, constant)
    :yes => :branch(constant, inner, constant)
    :no => :branch(constant, constant, inner)
    :binding => :block([:bind("x", inner)], :variable("x"))
    :statement => :block([:run(inner)], constant)
    :last => :block([], inner)
    :group => :block([:recursive([("g", function(inner))])], :variable("g"))
  }
}

fn function<P: Owned>(take body: Expr<P>) -> Function<P> { Function { parameters: ["x"], body } }
