import ../tests/support/lisp { parse }

// The names that each literal captures, in the order of their tags.
fn fields(text: Str) -> Text {
  program = capture(resolve.resolve(parse(text)), is_lean: false)
  program.functions.map(each => "[{each.captures.map(id => program.names[id]).join(" ")}]").join("")
}

test fields {
  "(fn (x) x)"                                   => "[]"
  "(fn (x y unused) (fn () (+ y (+ x y))))"      => "[][x y]"
  "(fn (x) (fn () (fn () x)))"                   => "[][x][x]"
  "(fn (x) (fn () (+ ((fn () x)) ((fn () x)))))" => "[][x][x][x]"
  "(fn (x) (fn (x) x))"                          => "[][]"
  "(fn (x) (fn () (do (let x x) x)))"            => "[][x]"
  "(fn (x) (fn () (do (do (let x 1) x) x)))"     => "[][x]"
}

test "a recursive function captures what the siblings that it reaches need, and no more" {
  expect fields("(fn (x) (do (rec (f () (f))) f))") == "[][]"
  expect fields("(fn (x y z) (do (rec (f () (g x)) (g (n) (h y)) (h (n) (g z))) f))")
    == "[][x y z][y z][y z]"
  expect fields("(fn (x) (do (rec (f () (fn () (g))) (g () x)) f))") == "[][x][g][x]"
  expect fields("(fn (x) (do (rec (f () (do (rec (g () (f x))) g))) (fn () f)))") == "[][x][x f][f]"
}
