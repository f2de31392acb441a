// Examples of lean records.
import ./support/rewriting { ending, rewritten }
import ./support/target_interpreter
import ../listing

// The globals, each tag's fields and how the program ends.
fn summary(text: Str, is_lean: Bool = true) -> Text {
  program = rewritten(text, is_lean)
  globals = program.globals.map(id => "{program.variables[id].name} ")
  cases = program.variants.flat_map(variant => variant.cases).sorted_by(case => case.tag)
  records = cases.map(case => "[{case.fields.map(field => field.name).join(" ")}]")
  "{globals.join("")}{records.join("")} {ending(text, is_lean)}"
}

test "a variable at the top becomes a global if a literal refers to it, and a helper isn't held" {
  text = """
    (do (let rate 3) (let n 5)
        (let scale (fn (x) (* x rate)))
        (let twice (fn (x) (scale (scale x))))
        (twice n))
    """

  expect summary(text) == "rate [][] 45"
  expect summary(text, is_lean: false) == "[rate][scale] 45"
  listed = listing.text(rewritten(text, is_lean: true), op => "{op}")
  expect listed.contains("scale#0(scale#0[], scale#0(scale#0[], x.4))")
  expect listed.contains("twice#1(twice#1[], n.1)")
}

test "thirty helpers that share a variable each hold it once" {
  helpers = List.filled_by(30, n => {
    body = if n < 2 { "(+ x g)" } else { "(if x (f{n - 1} x) (f{n - 2} x))" }
    "(let f{n} (fn (x) {body}))"
  })

  expect summary("((fn (g) (do {helpers.join(" ")} (f29 1))) 1)") == "[]{"[g]".repeat(30)} 2"
}

test "a global is bound once, and is read after its block has ended" {
  text = """
    (do (let f (if 1 (do (let k (print 7)) (fn () k)) (fn () 0)))
        (let g (fn () (f)))
        (+ (g) (g)))
    """

  expect summary(text) == "k f [][][] 14"
  program = rewritten(text, is_lean: true)
  expect target_interpreter.run(program).steps.count(step => step == "print 7") == 1
  expect program.functions[2].body is some(:call(call)) and call.target == :dispatcher(0)
  expect program.dispatchers[0].cases == [0, 1]
}

test "of two variables with one name, the first keeps it" {
  expect summary("""
    (do (let make (fn (x) (do (let h (fn () x)) (let x 10) (fn () (+ (h) x)))))
        (let a (make 1))
        (let b (make 2))
        (+ (a) (b)))
    """)
    == "[][x][x x_2] 23"
}

test "a new name isn't that of any other field, earlier or later" {
  expect summary("""
    ((fn (x x_3)
       (do (let h (fn () x))
           (let x 20)
           (let i (fn () x))
           (let x 300)
           (let x_3_ 4000)
           ((fn () (+ (+ (h) (i)) (+ x (+ x_3 x_3_)))))))
     1 50000)
    """)
    == "[][x][x][x x_3 x_3__ x_5 x_3_] 54321"
}

test "a record holds its helpers' fields, and a second name for a helper is an ordinary variable" {
  text = """
    ((fn (a b c)
       (do (let h (fn () a))
           (let k h)
           (rec (even (n) (if n (odd (- n 1)) (h)))
                (odd (n) (if n (even (- n 1)) b))
                (other () (+ (k) c)))
           (+ (even 3) (other))))
     1 20 300)
    """

  expect summary(text) == "[][a][a b][a b][c k] 321"
  program = rewritten(text, is_lean: true)
  expect program.variants[4].cases[0].fields[1].variant == program.functions[1].variant
  expect program.boxed[4] == [false, false]
}

test "a helper is made afresh to be passed, stored or returned" {
  use = each("((fn (f) (f)) h)", "((get.a (cell.a h)))", "((print h))")
  expect summary("((fn (x) (do (let h (fn () x)) ((fn () {use})))) 7)").ends_with(" 7")
  expect summary("((((fn (x) (do (let h (fn () x)) (fn () h))) 7)))") == "[][x][x] 7"
}

test summary {
  // A literal that's never called still makes a global, even from a branch that isn't taken.
  "(if 0 (do (let a 1) (fn () (fn () a))) 2)"                            => "a [][] 2"
  // A name for a block or a choice isn't a helper, whatever that gives.
  "(do (let a (do (fn () 1))) (let b (if 1 a a)) ((fn () (+ (a) (b)))))" => "a b [][] 2"
  // A literal inside a recursive function needs all that the function does.
  "((fn (x y) (do (rec (f (n) (if n (fn () (f 0)) (g))) (g () y)) ((f x)))) 1 2)" => "[][y][y][y] 2"
  // An inner helper's fields go no further out than the function that declares them.
  "((fn (x) ((fn (y) (do (let h (fn () (+ x y))) ((fn () (h))))) 2)) 1)" => "[][x][x y][x y] 3"
  // A failure comes at the same point, though a global is never bound.
  "(do (let a (1)) ((fn () a)))"                                         => "a [] bad_call"
}
