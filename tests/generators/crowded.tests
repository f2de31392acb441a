// Random programs that are full of helpers whose variables have been hidden, which typed.tests
// seldom makes. Their names are all in scope from the start, and their functions take no arguments.
import random
import ../support/lisp { Op }
import ../../source { Expr }

pub fn program(seed: u64) -> Expr<Op> {
  var rng = random.new(seed)
  start = "(let a 1) (let b 2) (let a_0 3) (let f (fn () a)) (let g (fn () b))"
  lisp.parse("(do {start} {block(edit rng, 3)})")
}

fn number_name(edit rng: random.Rng) -> Str { ["a", "a", "b", "a_0"][rng.below(4)] }
fn function_name(edit rng: random.Rng) -> Str { ["f", "g"][rng.below(2)] }

fn number(edit rng: random.Rng, depth: Int) -> Text {
  match rng.below(if depth <= 0 { 2 } else { 6 }) {
    0 => number_name(edit rng)
    1 => "({function_name(edit rng)})"
    2 => "((fn ({number_name(edit rng)}) {number(edit rng, depth - 1)}) {rng.below(100)})"
    3 => block(edit rng, depth - 1)
    else => "(+ {number(edit rng, depth - 1)} {number(edit rng, depth - 1)})"
  }
}

fn block(edit rng: random.Rng, depth: Int) -> Text {
  statements = List.filled_by(rng.below(7), _ => match rng.below(8) {
    0..=2 => "(let {number_name(edit rng)} (+ {rng.below(100)} {number(edit rng, 0)}))"
    3..=5 => "(let {function_name(edit rng)} (fn () {number(edit rng, depth)}))"
    6 => "(let {function_name(edit rng)} (if {rng.below(2)} f g))"
    else => "(rec (f () {number(edit rng, depth)}) (g () (if 0 (f) {number_name(edit rng)})))"
  })

  "(do {statements.join(" ")} {number(edit rng, depth)})"
}
