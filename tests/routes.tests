// What happens when a primitive's routes are left out, which the package can't know.
import random
import ./generators/typed
import ./support/lisp { Op }
import ./support/rewriting { rewritten }
import ./support/source_interpreter
import ./support/target_interpreter
import ../source { Route }
import ../stored_functions

// It keeps f, puts g in its place by another primitive, and calls what's there.
const swapped = """
  (do (let f (fn () 1)) (let g (fn () 2))
      (let kept (cell.a f))
      (set.a kept g)
      ((get.a kept)))
  """

fn routes_without_set(op: Op, argument_count: Size) -> List<Route> {
  if op is :set(_) { [] } else { lisp.routes(op, argument_count) }
}

test "with a route missing, only its check keeps a call from the wrong function" {
  program = stored_functions.rewrite(lisp.parse(swapped), routes_without_set, each(false, true))
  expect program.main is :block(_, :call(call)) and call.target == :direct(0) and call.needs_check
  expect program.functions[1].body is none
  expect target_interpreter.run(program, checks_variants: false).ending == "bad_call"
}

test "with that route, the call goes to a dispatcher of both functions" {
  program = rewritten(swapped, each(false, true))
  expect program.main is :block(_, :call(call))
    and call.target == :dispatcher(0)
    and call.needs_check
  expect program.dispatchers[0].cases == [0, 1]
  expect target_interpreter.run(program).ending == "2"
}

test "with no routes, a call's check refuses a function that came through a primitive" {
  tree = lisp.parse("((if 0 (fn () 1) (select 1 (fn () 2) 0)))")
  expect target_interpreter.run(stored_functions.rewrite(tree, (_, _) => [])).ending == "bad_call"
}

// Leaves out a third of the routes, and says how the run compares with the source's.
fn with_some_routes(seed: u64, is_lean: Bool) -> Text {
  tree = typed.program(seed)
  var rng = random.new(seed)
  program = stored_functions.rewrite(
    tree,
    (op, argument_count) => lisp.routes(op, argument_count).filter(_ => rng.below(3) > 0),
    is_lean,
  )

  run = target_interpreter.run(program, checks_variants: false)
  expected = source_interpreter.run(tree)
  if run == expected { return "same" }
  is_start = run.steps == expected.steps.first_items(run.steps.size)
  if is_start and run.ending == "bad_call" { "failed a check" } else { "wrong" }
}

test "whichever routes are missing, a run is the source's until a check fails" (
  seed: u64,
  is_lean: Bool,
) {
  for offset in 0..5 {
    expect with_some_routes(seed +% u64(offset), is_lean) != "wrong"
  }
}

// Without this, a change to the generator could leave the test above with little to compare.
test "the missing routes often matter" {
  outcomes = List.filled_by(200, seed => with_some_routes(u64(seed), is_lean: false))
  expect outcomes.count(outcome => outcome == "failed a check") >= 20
}
