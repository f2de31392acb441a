// Rewrites a program of the tests' language, and shows what came of it.
import ./lisp { Op }
import ./source_interpreter
import ./target_interpreter
import ../../listing
import ../../source
import ../../stored_functions
import ../../target { Program }

pub fn rewritten(text: Str, is_lean: Bool = false) -> Program<Op> {
  stored_functions.rewrite(lisp.parse(text), lisp.routes, is_lean)
}

pub fn lean(tree: source.Expr<Op>) -> Program<Op> {
  stored_functions.rewrite(tree, lisp.routes, lean_records: true)
}

// How a program ends. The test fails if rewriting it changes anything that can be seen of its run.
pub fn ending(text: Str, is_lean: Bool = false) -> Text {
  run = target_interpreter.run(rewritten(text, is_lean))
  expect run == source_interpreter.run(lisp.parse(text))
  run.ending
}

// The listing after its variants, with a line for each body, and then how the program ends.
pub fn code(text: Str, is_lean: Bool = false) -> List<Text> {
  program = rewritten(text, is_lean)
  var lines = List<Text>()
  for line in listing.text(program, op_name).lines()[program.variants.size..] {
    if line.starts_with(" ") or line.starts_with("}") {
      edit last = lines[lines.size - 1]
      last.add(if last.ends_with("\{") or line.trim().starts_with("}") { " " } else { "; " })
      last.add(line.trim())
    } else {
      lines.push(line)
    }
  }

  lines + ["gives {ending(text, is_lean)}"]
}

pub fn op_name(op: Op) -> Text {
  if op is :number(n) { "{n}" } else { "{op}" }
}
