// Examples of what a record holds and which records a function makes afresh, with lean records and
// without.
import ./support/rewriting { code, rewritten }

test "a lean function makes its helpers in the order that it mentions them" {
  text = "((fn (k) (do (let a (fn () k)) (let b (fn () (+ k 1))) ((fn () (- (b) (a)))))) 5)"
  expect code(text, is_lean: true)[3]
    == `fn #3[k.0]() = { let b.2 = b#2[k.0]; let a.1 = a#1[k.0]; subtract(b#2(b.2), a#1(a.1)) }`
  expect code(text)[3] == "fn #3[a.1, b.2]() = subtract(b#2(b.2), a#1(a.1))"
  expect code(text, each(false, true)).last() == "gives 1"
}

test "so does a member of a group, though main binds them as they were declared" {
  expect code("(do (rec (f () (- (h) (g))) (g () 1) (h () 3)) (f))") == [
    `fn f#0[]() = { let h.2 = h#2[]; let g.1 = g#1[]; subtract(h#2(h.2), g#1(g.1)) }`,
    "fn g#1[]() = 1",
    "fn h#2[]() = 3",
    `main = { let f.0 = f#0[]; let g.1 = g#1[]; let h.2 = h#2[]; f#0(f.0) }`,
    "gives 2",
  ]
}

test "a mention in an inner literal counts toward that order, unless the records are lean" {
  text = "((fn (k) (do (rec (f () (do (fn () h) g h)) (g () k) (h () k)) (f) 0)) 1)"
  expect code(text)[1]
    == `fn f#1[k.0]() = { let h.3 = h#4[k.0]; let g.2 = g#3[k.0]; { #2[h.3]; g.2; h.3 } }`
  expect code(text, is_lean: true)[1]
    == `fn f#1[k.0]() = { let g.2 = g#3[k.0]; let h.3 = h#4[k.0]; { #2[k.0]; g.2; h.3 } }`
}

test "a member makes a sibling for the literal inside it, but a lean literal makes its own" {
  text = "((fn (k) (do (rec (f () (fn () (g))) (g () k)) ((f)))) 7)"
  expect code(text)[1..3]
    == [`fn f#1[k.0]() = { let g.2 = g#3[k.0]; #2[g.2] }`, "fn #2[g.2]() = g#3(g.2)"]

  expect code(text, is_lean: true)[1..3]
    == ["fn f#1[k.0]() = #2[k.0]", `fn #2[k.0]() = { let g.2 = g#3[k.0]; g#3(g.2) }`]

  expect code(text, each(false, true)).last() == "gives 7"
}

test "a function that main only returns has its record, and no body" {
  text = "(do (let n 1) (fn () n))"
  program = rewritten(text, each(false, true))
  expect program.functions[0].body is none and program.returns == 0
  expect code(text) == [`main = { let n.0 = 1; #0[n.0] }`, "gives function"]
  expect code(text, is_lean: true)
    == ["global n.0", `main = { let n.0 = 1; #0[] }`, "gives function"]
}

test "a group with no members leaves its block empty" {
  expect code("((fn () (do (rec ) 1)))", each(false, true))
    == [`fn #0[]() = { 1 }`, "main = #0(#0[])", "gives 1"]
}
