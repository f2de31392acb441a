// Random programs that pass both records and plain data to one parameter, which typed ones seldom
// do. They have a few functions, which are called alone and through choices.
import random
import ../support/lisp { Op }
import ../../source { Expr }

pub fn program(seed: u64) -> Expr<Op> {
  var rng = random.new(seed)
  functions =
    List.filled_by(4, i => "(let f{i} (fn (x y) {["0", "x", "y", "(fn () 1)"][rng.below(4)]}))")
  calls = List.filled_by(5, _ => mixed_call(edit rng, 2))
  lisp.parse("(do (let kept (cell.a 0)) {functions.join(" ")} {calls.join(" ")})")
}

fn mixed_call(edit rng: random.Rng, depth: Int) -> Text {
  callee = if rng.below(3) == 0 {
    "(if 0 f{rng.below(4)} f{rng.below(4)})"
  } else {
    "f{rng.below(4)}"
  }

  "({callee} {mixed_value(edit rng, depth - 1)} {mixed_value(edit rng, depth - 1)})"
}

fn mixed_value(edit rng: random.Rng, depth: Int) -> Text {
  match rng.below(10) {
    0..=2 => "(fn () 2)"
    3 if depth > 0 => mixed_call(edit rng, depth)
    4 if depth > 0 => "(exchange.a kept {mixed_value(edit rng, depth - 1)})"
    5 if depth > 0 => "(if 1 0 (print {mixed_value(edit rng, depth - 1)}))"
    else => "0"
  }
}
