import ./tests/support/rewriting { op_name, rewritten }

test "a listing shows the variants, the dispatchers and each kind of expression" {
  program = rewritten("""
    (do (rec (sum (n k) (if n (sum (- n 1) (fn (rest) (k (+ n rest)))) (k 0))))
        (fn () 1)
        (7)
        (sum 10 (fn (x) x)))
    """)

  expect text(program, op_name).lines() == [
    "variant V0 = sum#0[]",
    "variant V1 = #1[n, k: box V1] | #3[]",
    "variant V2 = #2[]",
    "dispatcher D0 = #1 | #3",
    "fn sum#0[](n.1, k.2) = \{",
    "  let sum.0 = sum#0[]",
    "  (if n.1 then sum#0(sum.0, subtract(n.1, 1), #1[n.1, k.2]) else D0(k.2, 0))",
    "}",
    "fn #1[n.1, k.2](rest.3) = D0(k.2, add(n.1, rest.3))",
    "fn #3[](x.4) = x.4",
    "main = \{",
    "  let sum.0 = sum#0[]",
    "  #2[]",
    "  nowhere?(7)",
    "  sum#0(sum.0, 10, #3[])",
    "}",
  ]
}

test "a listing marks only the boxed fields, and none in a program that has no layout" {
  program = rewritten("(do (let f (fn () 1)) (let wrap (fn (k) (fn () (f k)))) (wrap (wrap 0)))")
  expect text(program, op => "{op}").lines().has("variant V2 = #2[f: V0, k: box V2]")
  expect text(Program { ..program, boxed: [] }, op => "{op}")
    .lines()
    .has("variant V2 = #2[f: V0, k: V2]")
}

test "a listing shows the globals, and where a helper's record is made afresh" {
  program = rewritten("(do (let n 1) (let f (fn () n)) (let g f) ((fn () (g f))))", is_lean: true)
  expect text(program, op => "{op}").lines()[2..8] == [
    "global n.0",
    "global g.2: V0",
    "fn #1[]() = \{",
    "  let f.1 = f#0[]",
    "  nowhere?(g.2, f.1)",
    "}",
  ]
}
