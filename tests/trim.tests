// Examples of what lean records do with the records that are empty.
import ./support/rewriting { code, rewritten }

fn lean_code(text: Str) -> List<Text> { code(text, is_lean: true) }

test "a helper that's only called is bound nowhere, and without the option it still is" {
  text = """
    (do (let rate 3)
        (let scale (fn (x) (* x rate)))
        (let twice (fn (x) (scale (scale x))))
        (twice 5))
    """

  expect lean_code(text) == [
    "global rate.0",
    "fn scale#0[](x.1) = multiply(x.1, rate.0)",
    "fn twice#1[](x.3) = scale#0(scale#0[], scale#0(scale#0[], x.3))",
    `main = { let rate.0 = 3; twice#1(twice#1[], 5) }`,
    "gives 45",
  ]

  expect code(text) == [
    "fn scale#0[rate.0](x.1) = multiply(x.1, rate.0)",
    "fn twice#1[scale.2](x.3) = scale#0(scale.2, scale#0(scale.2, x.3))",
    `main = { let rate.0 = 3; let scale.2 = scale#0[rate.0]; let twice.4 = twice#1[scale.2]; `
      + `twice#1(twice.4, 5) }`,
    "gives 45",
  ]
}

test "a function with no helper to make has no block for that, and the source's block stays" {
  expect lean_code("""
    (do (rec (even (n) (if n (odd (- n 1)) 1)) (odd (n) (if n (even (- n 1)) 0)))
        (even 4))
    """)
    == [
      "fn even#0[](n.2) = (if n.2 then odd#1(odd#1[], subtract(n.2, 1)) else 1)",
      "fn odd#1[](n.3) = (if n.3 then even#0(even#0[], subtract(n.3, 1)) else 0)",
      `main = { even#0(even#0[], 4) }`,
      "gives 1",
    ]
}

test "a body that's a block in the source stays one, whether or not it had helpers to make" {
  expect lean_code("""
    (do (let f (fn () (do (let inner (fn () 1)) (inner))))
        (let g (fn () (do (f))))
        (g))
    """)
    == [
      `fn f#0[]() = { inner#1(inner#1[]) }`,
      "fn inner#1[]() = 1",
      `fn g#2[]() = { f#0(f#0[]) }`,
      `main = { g#2(g#2[]) }`,
      "gives 1",
    ]
}

test "a helper is bound only in the code that passes it" {
  expect lean_code("""
    (do (let inc (fn (x) (+ x 1)))
        (let apply (fn (f) (f 1)))
        (let go (fn () (+ (apply inc) (inc 5))))
        (go))
    """)
    == [
      "fn inc#0[](x.0) = add(x.0, 1)",
      "fn apply#1[](f.2) = inc#0(inc#0[], 1)",
      `fn go#2[]() = { let inc.1 = inc#0[]; add(apply#1(apply#1[], inc.1), inc#0(inc#0[], 5)) }`,
      `main = { go#2(go#2[]) }`,
      "gives 8",
    ]
}

test "a helper with fields is still bound, and its calls keep their callees" {
  expect lean_code("""
    ((fn (k)
       (do (let add (fn (x) (+ x k)))
           (let neg (fn (x) (- 0 x)))
           (let both (fn (x) (neg (add x))))
           (both 2)))
     40)
    """)
    == [
      `fn #0[](k.0) = { let add.2 = add#1[k.0]; let both.6 = both#3[k.0]; both#3(both.6, 2) }`,
      "fn add#1[k.0](x.1) = add(x.1, k.0)",
      "fn neg#2[](x.3) = subtract(0, x.3)",
      `fn both#3[k.0](x.5) = { let add.2 = add#1[k.0]; neg#2(neg#2[], add#1(add.2, x.5)) }`,
      "main = #0(#0[], 40)",
      "gives -42",
    ]
}

test "a dispatcher keeps its callee, and a spare helper keeps its tag, its case and its origin" {
  text = "(do (let a (fn () 1)) (let b (fn () 2)) (let spare (fn () 3)) (let f (if 0 a b)) (f))"
  expect lean_code(text) == [
    "dispatcher D0 = a#0 | b#1",
    "fn a#0[]() = 1",
    "fn b#1[]() = 2",
    `main = { let a.0 = a#0[]; let b.1 = b#1[]; let f.3 = (if 0 then a.0 else b.1); D0(f.3) }`,
    "gives 2",
  ]

  program = rewritten(text, is_lean: true)
  expect program.origins[2].name == "spare"
  expect program.variants[program.functions[2].variant].cases.map(case => case.tag) == [2]
}

test "a second name for a helper is still a global, though its call doesn't read it" {
  expect lean_code("(do (let one (fn () 1)) (let same one) (let g (fn () (same))) (g))") == [
    "global same.1: V0",
    "fn one#0[]() = 1",
    "fn g#1[]() = one#0(one#0[])",
    `main = { let one.0 = one#0[]; let same.1 = one.0; g#1(g#1[]) }`,
    "gives 1",
  ]
}

test "a record keeps a field that its function no longer reads" {
  expect lean_code(
    "(do (let later (fn (p) (fn () (p 5)))) (let inc (fn (x) (+ x 1))) ((later inc)))"
  )
    == [
      "fn later#0[](p.0) = #1[p.0]",
      "fn #1[p.0]() = inc#2(inc#2[], 5)",
      "fn inc#2[](x.2) = add(x.2, 1)",
      `main = { let inc.3 = inc#2[]; #1(later#0(later#0[], inc.3)) }`,
      "gives 6",
    ]
}

// The body of a function whose parameter f can only be one literal, and how the program ends.
fn given_f(body: Str) -> Text {
  lines = lean_code("((fn (f c) {body}) (fn () 7) 0)")
  outer = lines.first_where(line => line.starts_with("fn #0")) else panic("it is called")
  "{outer.trim_prefix("fn #0[](f.0, c.1) = ")} {lines[lines.size - 1]}"
}

test given_f {
  // A variable is replaced.
  "(f)"                                 => "#1(#1[]) gives 7"
  // A callee that tests a condition, or runs a primitive or a call, still does.
  "((if c f (if f f f)))"               => "#1((if c.1 then f.0 else (if f.0 then f.0 else f.0))) gives 7"
  "((if (print c) f f))"                => "#1((if print(c.1) then f.0 else f.0)) gives 7"
  "((if (c) f f))"                      => "#1((if nowhere?(c.1) then f.0 else f.0)) gives bad_call"
  "(((fn () f)))"                       => "#2(#1(#1[f.0])) gives 7"
  "((if (f) f f))"                      => "#1((if #1(#1[]) then f.0 else f.0)) gives 7"
  "((do (print c) f))"                  => `#1({ print(c.1); f.0 }) gives 7`
  // The source's blocks and bindings stay.
  "((do f))"                            => `#1({ f.0 }) gives 7`
  "((if c f (do (let g f) g)))"         => `#1((if c.1 then f.0 else { let g.2 = f.0; g.2 })) gives 7`
  // A call that may fail still can.
  "((if c f c))"                        => "#1?((if c.1 then f.0 else c.1)) gives bad_call"
  "(do (let g (if c f c)) (g))"         => `{ let g.2 = (if c.1 then f.0 else c.1); #1?(g.2) } gives bad_call`
  "(f c)"                               => "nowhere?(f.0, c.1) gives bad_call"
  // A callee that stays reads its helper, and so does a statement. One that's replaced doesn't.
  "(do (let h (fn () 1)) (h 2))"        => `{ let h.2 = h#1[]; nowhere?(h.2, 2) } gives bad_call`
  "(do (let h (fn () 1)) h 2)"          => `{ let h.2 = h#1[]; h.2; 2 } gives 2`
  "(do (let h (fn () 1)) ((if h f f)))" => `{ let h.2 = h#1[]; #2((if h.2 then f.0 else f.0)) } gives 7`
  "(do (let h (fn () 1)) (h))"          => `{ h#1(h#1[]) } gives 1`
}

test "any other binding stays, read or not" {
  expect given_f("(do (let g f) (g))") == `{ let g.2 = f.0; #1(#1[]) } gives 7`
  expect given_f("(do (let h (fn () c)) 1)") == `{ let h.2 = h#1[c.1]; 1 } gives 1`
  expect given_f("(do (let g (do (fn () 0))) 1)") == `{ let g.2 = { #1[] }; 1 } gives 1`
}

test "a callee still binds its global" {
  expect lean_code("(do (let one (fn () 1)) ((do (let k one) (fn () ((print k))))))").last()
    == "gives 1"
}

test "a callee that never ends still doesn't" {
  expect lean_code("(do (rec (spin (f) (if f (spin f) f))) ((spin (fn () 1))))").last()
    == "gives out_of_calls"
}

test "a callee still stops at a bad condition" {
  (condition, listed, ending) = each(("(text)", "text", "bad_condition"), ("1", "1", "1"))
  expect lean_code("(do (let f (fn () 1)) (let c {condition}) ((if c f f)))") == [
    "fn f#0[]() = 1",
    "main = \{ let f.0 = f#0[]; let c.1 = {listed}; f#0((if c.1 then f.0 else f.0)) }",
    "gives {ending}",
  ]
}

test "a function makes the helper that its callee's branch reads" {
  expect lean_code("(do (let f (fn () 1)) (let g (fn (c) ((if c f f)))) (g 0))") == [
    "fn f#0[]() = 1",
    `fn g#1[](c.1) = { let f.0 = f#0[]; f#0((if c.1 then f.0 else f.0)) }`,
    `main = { g#1(g#1[], 0) }`,
    "gives 1",
  ]
}

test "a variable gives way to the empty record even if a branch chose it, and so does a literal" {
  expect lean_code("(do (let f (fn () 1)) (let h (if 0 f f)) (h))") == [
    "fn f#0[]() = 1",
    `main = { let f.0 = f#0[]; let h.1 = (if 0 then f.0 else f.0); f#0(f#0[]) }`,
    "gives 1",
  ]

  expect lean_code("((fn () 1))") == ["fn #0[]() = 1", "main = #0(#0[])", "gives 1"]
}
