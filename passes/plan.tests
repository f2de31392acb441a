import ./capture
import ./resolve
import ./trace
import ../tests/support/lisp

// Each call's target, with a question mark if it needs a check, and then each dispatcher's cases.
fn planned(text: Str) -> Text {
  program = capture.capture(resolve.resolve(lisp.parse(text)), is_lean: false)
  traced = trace.trace(program, lisp.routes)
  plans = plan(traced.graph, flow.solve(traced.graph))
  calls = traced.sites.keys().sorted().map(site => {
    chosen = plans.calls[traced.sites[site]]
    "{chosen.target}{if chosen.needs_check { "?" } else { "" }}"
  })

  (calls + plans.dispatchers.map(dispatcher => "{dispatcher.cases}")).join(" ")
}

test "a call with one target is direct, however the function got there" {
  expect planned("((fn () 1))") == "direct(0)"
  expect planned("((fn (f) (f)) (fn () 1))") == "direct(0) direct(1)"
  expect planned("(do (let f (fn () 1)) ((if 1 f f)))") == "direct(0)"
}

test "a dispatcher has only the functions that reach its call" {
  expect planned(
    "(do (let a (fn () 1)) (let b (fn () 2)) (let c (fn () 3)) ((if 1 a b)) ((if 1 c b)))"
  ) == "dispatcher(0) dispatcher(1) [0, 1] [1, 2]"
}

test "calls with the same targets share a dispatcher" {
  expect planned("(do (let a (fn () 1)) (let b (fn () 2)) ((if 1 a b)) ((if 1 b a)))")
    == "dispatcher(0) dispatcher(0) [0, 1]"
}

test "a call is checked if plain data or a function that doesn't fit can reach it" {
  expect planned("((if 1 0 (fn () 1)))") == "direct(0)?"
  expect planned("((if 1 (fn (x) x) (fn () 1)))") == "direct(1)?"
  expect planned("((select 1 (fn () 1) (fn () 2)))") == "dispatcher(0)? [0, 1]"
  expect planned("(7)") == "nowhere?"
}
