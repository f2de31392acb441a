// Random programs with every kind of callee. Those of typed.tests seldom call a function that no
// primitive has touched, except by its name. The functions take one argument, and n is a number.
import random
import ../support/lisp { Op }
import ../../source { Expr }

pub fn program(seed: u64) -> Expr<Op> {
  var rng = random.new(seed)
  lisp.parse("(do (let n 0) (let f (fn (n) 1)) (let g f) {number(edit rng, 4)})")
}

fn name(edit rng: random.Rng) -> Str { ["f", "g"][rng.below(2)] }

fn number(edit rng: random.Rng, depth: Int) -> Text {
  if depth <= 0 { return ["n", "0", "1"][rng.below(3)] }
  inner = depth - 1
  match rng.below(5) {
    0 => "(do {statements(edit rng, inner)} {number(edit rng, inner)})"
    1 => "((fn ({name(edit rng)}) {number(edit rng, inner)}) {function(edit rng, inner)})"
    2 => "(+ {number(edit rng, inner)} {number(edit rng, inner)})"
    else => "({function(edit rng, inner)} {number(edit rng, inner)})"
  }
}

fn function(edit rng: random.Rng, depth: Int) -> Text {
  if depth <= 0 { return name(edit rng) }
  inner = depth - 1
  match rng.below(12) {
    0..=2 => "(fn (n) {number(edit rng, depth)})"
    3..=4 => {
      condition = if rng.below(3) == 0 { function(edit rng, inner) } else { number(edit rng, 0) }
      "(if {condition} {function(edit rng, inner)} {function(edit rng, 0)})"
    }
    5 => "(do {statements(edit rng, inner)} {function(edit rng, inner)})"
    6 => "((fn () {function(edit rng, inner)}))"
    7 => if rng.below(2) == 0 { "(print {name(edit rng)})" } else { "(if n n {name(edit rng)})" }
    else => name(edit rng)
  }
}

fn statements(edit rng: random.Rng, depth: Int) -> Text {
  List
    .filled_by(rng.below(4), _ => match rng.below(6) {
      0 => function(edit rng, depth)
      1 => "(rec (f (n) {number(edit rng, depth)}) (g (n) (if n (f 0) n)))"
      2..=3 => "(let {name(edit rng)} (fn (n) {number(edit rng, depth)}))"
      else => "(let {name(edit rng)} {function(edit rng, depth)})"
    })
    .join(" ")
}
