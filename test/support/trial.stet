// Rewrites one large program against the clock, and reports what's wrong with the result.
import ./shapes { Op }
import ../../listing
import ../../source { Expr }
import ../../stored_functions
import ../../target { Program }

pub data Trial { title: Text, program: Program<Op>, time: Duration }

pub fn timed(name: Str, tree: Expr<Op>, is_lean: Bool) -> Trial {
  start = Clock.monotonic()
  program = stored_functions.rewrite(tree, shapes.routes, lean_records: is_lean)
  time = Clock.monotonic() - start
  Trial { title: if is_lean { "{name}, lean" } else { name }, program, time }
}

// Also prints the time, and checks that the result can be listed.
pub fn reported(name: Str, tree: Expr<Op>, is_lean: Bool) -> Trial {
  trial = timed(name, tree, is_lean)
  Console.print("{trial.title}: {trial.time}")
  trial.check("a whole listing", listing.text(trial.program, op => op.name).contains("main = "))
  trial
}

pub fn Trial.check(self, expected: Str, holds: Bool) {
  if not holds { panic("{@title}: expected {expected}") }
}
